// Draws the egg test: the holes, and the eggs that stay or fall.
import ./egg { EggTest, egg_radius }
import ./paths
import ./twig { thickness }
import ./vector { Vector }

// Safe holes are lined with moss. Wide ones are red, and so is any part of the ring that's bare.
pub view Holes(found: EggTest, ring: F64) {
  <pattern
    id="moss"
    width="46"
    height="38"
    patternUnits="userSpaceOnUse"
    patternTransform="rotate(24)"
  >
    <rect width="46" height="38" fill="#47672b"/>
    for tuft in 0..34 {
      <circle
        cx={2 + tuft * 29 % 43}
        cy={2 + tuft * tuft * 5 % 37 * 34 / 36}
        r={1.3 + F64(tuft % 3) * 0.6}
        fill="hsl({78 + tuft * 7 % 26} 44% {24 + tuft * 11 % 24}%)"
      />
    }
  </pattern>
  <mask id="off-the-mat">
    <circle r={ring} fill="white"/>
    for at, rim in found.rims key at {
      <path d={paths.polygon(rim.points)} stroke="black" stroke-width={thickness}/>
    }
  </mask>
  if found.verdict != :no_mat { <circle class="bare" r={ring} mask="url(#off-the-mat)"/> }
  for at, hole in found.holes key at {
    if hole.drop is some(drop) {
      <path class="wide-hole" d={paths.polygon(hole.outline.points)}/>
      <circle class="gauge" r={egg_radius} transform={paths.translate(drop)}/>
    } else {
      <path
        class="moss"
        fill="url(#moss)"
        d={paths.polygon(hole.outline.points)}
        style.animation-delay="{at * 600 / found.holes.size}ms"
      />
    }
  }
}

// One egg lies in the middle, and several lie with their points together.
pub view Clutch(count: Int) {
  for number in 0..count {
    <g transform="rotate({20 + number * 360 / count}) translate(0 {if count == 1 { 0 } else { 36 + 6 * count }})">
      <g class="laid" style.animation-delay="{number * 220}ms"><Egg/></g>
    </g>
  }
}

pub view FallingEgg(through: Vector) {
  <g class="rolling" style.translate="{through.x}px {through.y}px">
    <g class="splat">
      <path
        fill="#fff9"
        d="M -24 -6 C -30 -26 -6 -18 2 -26 C 14 -32 16 -16 26 -10 C 36 2 20 8 18 20 C 12 32 0 20 -12 24 C -30 26 -18 6 -24 -6 Z"
      />
      <circle r="10" fill="#f7b924"/>
      <path
        fill="#fbf1e2"
        d="M 10 -22 l 7 2 l 1 6 l 7 1 l 1 7 q 8 -20 -16 -16 M -24 6 l 6 3 l 1 6 l 7 1 v 7 q -18 0 -14 -17"
      />
    </g>
    <g class="dropping"><Egg/></g>
  </g>
}

// It's drawn 70 wide, which is the width that the test uses.
view Egg() {
  <g class="egg">
    <path
      fill="#e6cfb8"
      stroke="#3a2a1c"
      d="M 0 -47 C 20 -47 35 -18 35 7 A 35 36 0 0 1 -35 7 C -35 -18 -20 -47 0 -47 Z"
    />
    <path
      fill="#fdf4e7"
      d="M -1 -45 C 15 -45 28 -18 28 3 A 30 32 0 0 1 -33 5 C -33 -18 -19 -45 -1 -45 Z"
    />
    for speck in 0..30 {
      at = Vector.at_angle(F64(speck * speck)) * (5.2 * F64(speck).sqrt())
      <circle cx={at.x} cy={at.y + 9.0} r={0.8 + F64(speck % 4) * 0.45} fill="#a9563aaa"/>
    }
  </g>
}
