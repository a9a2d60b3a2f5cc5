// The mailbox from above, with its roof cut away and its door hanging open to the right.

pub view Mailbox() {
  <defs>
    <linearGradient id="floor-light">
      <stop offset="0" stop-color="#22333b"/>
      <stop offset="1" stop-color="#3c5660"/>
    </linearGradient>
  </defs>
  <path
    class="ground-shadow"
    d="M -310 -290 H 430 A 200 200 0 0 1 630 -90 V 122 A 200 200 0 0 1 430 322 H -310 Z"
  />
  <Ivy transform="translate(-300 312) rotate(-4)"/>
  <Ivy transform="translate(500 -292) rotate(28)"/>
  <Ivy transform="translate(612 176) rotate(119)"/>
  <Door/>
  <rect x="-304" y="-294" width="612" height="588" fill="url(#floor-light)"/>
  for rib in -4..=4 {
    <rect class="rib" x="-276" y={rib * 62 - 9} width="552" height="18" rx="9"/>
  }
  <Letter/>
  <path class="wall-shadow" d="M 304 -286 H -296 V 286 H 304"/>
  <path class="wall" d="M 300 -301 H -311 V 301 H 300"/>
  <path class="wall-shine" d="M 298 -304 H -314 V 298 H 298"/>
  for y in [-215, 145] {
    <rect class="hinge" x="297" y={y} width="15" height="70" rx="6"/>
  }
  <Flag/>
}

view Door() {
  <path
    class="door"
    d="M 310 -298 H 418 A 196 196 0 0 1 614 -102 V 102 A 196 196 0 0 1 418 298 H 310 Z"
  />
  <path
    class="rib"
    d="M 336 -270 H 416 A 170 170 0 0 1 586 -100 V 100 A 170 170 0 0 1 416 270 H 336 Z"
  />
  <rect class="hinge" x="606" y="-26" width="22" height="52" rx="9"/>
}

view Flag() {
  <path class="flag" d="M 214 -322 H 30 V -346 H -56 L -42 -329 L -56 -312 H 214 Z"/>
  <circle class="hinge" cx="208" cy="-316" r="10"/>
}

view Letter() {
  <g class="letter" transform="translate(-262 156) rotate(9)">
    <rect width="150" height="92" rx="3" fill="#efe6cf"/>
    <rect
      x="4"
      y="4"
      width="142"
      height="84"
      fill="none"
      stroke="#b8483a"
      stroke-width="4"
      stroke-dasharray="10 8"
    />
    <rect x="112" y="13" width="24" height="28" fill="#4f8291"/>
    <circle cx="106" cy="33" r="13" fill="none" stroke="#444"/>
    <path d="M 24 50 h 58 M 24 61 h 74 M 24 72 h 42" stroke="#444" stroke-width="2"/>
  </g>
}

view Ivy(transform: Str) {
  <g class="ivy" transform={transform}>
    for leaf in 0..7 {
      turn = if leaf % 2 == 0 { -20 + leaf * 9 } else { 190 - leaf * 11 }
      <path
        d="M 0 0 C -12 6 -28 0 -32 -14 L -18 -20 C -16 -32 -8 -42 0 -48 C 8 -42 16 -32 18 -20 L 32 -14 C 28 0 12 6 0 0 V -36 M -21 -11 L 0 -4 M 0 -4 L 21 -11"
        transform="translate({leaf * 28} {leaf * leaf}) rotate({turn}) scale({1.0 - F64(leaf) * 0.06})"
        fill="hsl({96 + leaf * 17 % 30} 34% {36 + leaf * 7 % 16}%)"
      />
    }
  </g>
}

pub view NoteOnTheDoor() {
  <g transform="translate(446 -108) rotate(-5)">
    <g class="note stays-level">
      <rect x="-97" y="-74" width="200" height="156" fill="#0003"/>
      <rect x="-100" y="-78" width="200" height="156" fill="#ece1c2"/>
      <rect x="-34" y="-90" width="68" height="24" fill="#fff7" transform="rotate(3)"/>
      <text y="-22" font-size="25" font-weight="bold">"Wren nesting!"</text>
      <text y="14">"Please leave letters"</text>
      <text y="42">"on the porch. Again."</text>
    </g>
  </g>
}
