import ./crossing { Crossing }
import ./nest { Nest }
import ./paths
import ./trial { Grip }
import ./twig { Twig }

// Draws some of a nest's twigs, woven together. No order of painting could show a weave, so each
// twig has a mask that hides it wherever another is on top.
pub view WovenTwigs(nest: Nest, shown: [Twig], grips: [Grip]) {
  live crossings = nest.crossings().filter(found => shown.has(nest.twigs[nest.top(found.pair)]))

  <path class="underside" d={paths.center_lines(shown)}/>
  for twig in shown {
    <mask
      id="under-{twig.id}"
      maskUnits="userSpaceOnUse"
      x="-350"
      y="-350"
      width="1000"
      height="700"
    >
      <rect x="-350" y="-350" width="1000" height="700" fill="white"/>
      <Covers d={covers(nest, @crossings, twig.id)}/>
    </mask>
    <g mask="url(#under-{twig.id})"><TwigShape twig={twig} grip={grips[twig.id]}/></g>
  }
}

// The wider strokes fade the lower twig into its dark underside, which looks like a shadow.
view Covers(d: Str) {
  <path class="cover faint" d={d}/>
  <path class="cover soft" d={d}/>
  <path class="cover solid" d={d}/>
}

// The parts of other twigs that lie on this one.
fn covers(nest: Nest, crossings: [Crossing], twig: Int) -> Text {
  crossings
    .filter(found => found.pair.has(twig) and nest.top(found.pair) != twig)
    .map(found => cover(nest, crossings, found))
    .join(" ")
}

// If two twigs cross twice, each crossing decides for the half that's nearer to it.
fn cover(nest: Nest, crossings: [Crossing], found: Crossing) -> Text {
  top = nest.top(found.pair)
  line = nest.twigs[top].arc()
  twin = crossings.first_where(other => other.pair == found.pair.reversed())
    else return paths.center_line(line)
  between = (found.along(top) + twin.along(top)) / 2.0
  if found.along(top) < between {
    paths.stretch(line, -line.half_length, between)
  } else {
    paths.stretch(line, between, line.half_length)
  }
}

pub view TwigShape(twig: Twig, grip: Grip) {
  live line = twig.arc()

  <g class="twig grip-{grip.name}" data-twig={twig.id}>
    for bud in 0..3 {
      along = @line.half_length * (0.55 * F64(bud) - 0.7 + 0.08 * F64(twig.grain % 5))
      side = if (bud + twig.grain) % 2 == 0 { 1 } else { -1 }
      <path
        class="bark"
        d="M -6 2 Q 0 11 7 10 Q 6 5 3 1 Z"
        transform="{paths.onto(@line, along)} scale(1 {side})"
      />
    }
    <g transform={paths.onto(@line, @line.half_length - 6.0)}>
      <path
        class="leaves"
        d="M 0 0 C -4 -14 4 -24 17 -27 C 19 -14 13 -3 0 0 l 11 -18 M -4 0 C -6 11 0 19 10 21 C 11 11 6 3 -4 0 l 9 14"
      />
    </g>
    <path class="bark" d={paths.bark(twig)}/>
    <path class="shine" d={paths.center_line(@line)} stroke-dashoffset={twig.grain * 37}/>
    <path class="flecks" d={paths.center_line(@line)} stroke-dashoffset={twig.grain * 23}/>
  </g>
}
