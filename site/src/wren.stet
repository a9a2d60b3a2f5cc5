// The wren faces left, in a box that's 120 wide and 104 high.
pub view Wren(is_singing: Bool = false) {
  <g class="wren" class.singing={is_singing}>
    <path class="legs" d="M 52 84 L 49 101 M 41 102 H 56 M 66 84 L 65 101 M 58 102 H 72"/>
    <g class="tail">
      <path fill="#80502c" d="M 76 56 L 93 10 Q 102 5 109 15 L 93 66 Z"/>
      <path class="bars" d="M 92 18 l 13 4 M 89 27 l 13 4 M 86 36 l 13 4 M 83 45 l 14 4"/>
    </g>
    <path
      fill="#a0683a"
      d="M 17 42 C 18 24 42 18 53 33 C 60 42 74 42 84 46 C 102 56 90 88 58 89 C 32 89 17 70 17 42 Z"
    />
    <path fill="#e6c89a" d="M 17 46 C 30 48 36 54 40 64 C 46 76 62 82 77 84 C 48 98 18 80 17 46 Z"/>
    <path fill="#774826" d="M 46 54 C 56 44 80 50 96 68 C 78 80 48 76 46 54 Z"/>
    <path
      class="bars pale"
      d="M 60 54 q 2 8 -2 14 M 68 55 q 2 8 -2 16 M 76 58 q 2 7 -2 14 M 84 63 q 1 4 -1 8"
    />
    <path fill="#d9a85c" d="M 19 38 Q 8 38 0 43 L 19 43 Z"/>
    <path class="jaw" fill="#b98540" d="M 19 43 L 2 43.5 Q 10 47 19 46.5 Z"/>
    <path class="eyebrow" d="M 22 34 Q 33 28 45 37"/>
    <circle cx="30" cy="39" r="3.3" fill="#1d130b"/>
    <circle cx="29" cy="38" r="1" fill="white"/>
  </g>
}
