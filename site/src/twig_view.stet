import ./crossing { Crossing, crossings_along }
import ./holding { Pass }
import ./nest { Nest }
import ./paths
import ./trial { Grip }
import ./twig { Twig }

// A twig is shaded the most within this distance of one that lies on it.
const deep_shadow = 12.0

// Draws some of a nest's twigs, woven together. No order of painting could show a weave, so each
// twig has a mask that hides it wherever another is on top.
//
// In a crowd, that would hide them all. So the mask then lights the twig again wherever it lies on
// another, and hides it there only under twigs that were painted before it. Later ones paint over
// it. Of those that overlap, the first that lies on another is never hidden, so some bark shows.
pub view WovenTwigs(nest: Nest, shown: [Twig], grips: [Grip]) {
  live crossings = nest.crossings().filter(found => {
    shown.has(nest.twigs[found.pair.first]) and shown.has(nest.twigs[found.pair.second])
  })

  <path class="underside" d={paths.center_lines(shown)}/>
  for twig in shown.sorted_by(it => it.id) {
    <mask
      id="under-{twig.id}"
      maskUnits="userSpaceOnUse"
      x="-350"
      y="-350"
      width="1000"
      height="700"
    >
      <rect x="-350" y="-350" width="1000" height="700" fill="white"/>
      <Covers d={covers(nest, @crossings, twig.id)}/>
      <path class="lit" d={lit(nest, @crossings, twig.id)}/>
      <path class="cover close" d={earlier_covers(nest, @crossings, twig.id)}/>
    </mask>
    <g mask="url(#under-{twig.id})"><TwigShape twig={twig} grip={grips[twig.id]}/></g>
  }
}

// The wider strokes fade the lower twig into its dark underside, which looks like a shadow.
view Covers(d: Str) {
  <path class="cover faint" d={d}/>
  <path class="cover soft" d={d}/>
  <path class="cover solid" d={d}/>
}

// The parts of other twigs that lie on this one.
fn covers(nest: Nest, crossings: [Crossing], twig: Int) -> Text {
  parts(nest, crossings, twig, pass => not pass.is_over)
}

fn earlier_covers(nest: Nest, crossings: [Crossing], twig: Int) -> Text {
  parts(nest, crossings, twig, pass => not pass.is_over and pass.other < twig)
}

// The parts of other twigs that this one lies on, and its own stretches between two twigs that lie
// so close together on it that their shadows would meet.
fn lit(nest: Nest, crossings: [Crossing], twig: Int) -> Text {
  var path = parts(nest, crossings, twig, pass => pass.is_over)
  line = nest.twigs[twig].arc()
  under = crossings_along(crossings, twig).filter(found => nest.top(found.pair) != twig)
  for at in 1..under.size {
    (from, to) = (under[at - 1].along(twig), under[at].along(twig))
    tops = under[at - 1..at + 1].map(found => nest.twigs[nest.top(found.pair)].arc())
    if tops.all(top => top.distance_to(line.point_at((from + to) / 2.0)) < deep_shadow) {
      path.add(" {paths.stretch(line, from, to)}")
    }
  }

  path
}

// The parts of other twigs that this one passes in a certain way.
fn parts(nest: Nest, crossings: [Crossing], twig: Int, is_wanted: fn(Pass) -> Bool) -> Text {
  crossings
    .filter(found => found.pair.has(twig) and is_wanted(nest.pass(twig, found.pair)))
    .map(found => part(nest, crossings, found, found.pair.other(twig)))
    .join(" ")
}

// If two twigs cross twice, each crossing decides for the half that's nearer to it.
fn part(nest: Nest, crossings: [Crossing], found: Crossing, twig: Int) -> Text {
  line = nest.twigs[twig].arc()
  twin = crossings.first_where(other => other.pair == found.pair.reversed())
    else return paths.center_line(line)
  between = (found.along(twig) + twin.along(twig)) / 2.0
  if found.along(twig) < between {
    paths.stretch(line, -line.half_length, between)
  } else {
    paths.stretch(line, between, line.half_length)
  }
}

pub view TwigShape(twig: Twig, grip: Grip) {
  live line = twig.arc()

  <g class="twig grip-{grip.name}" data-twig={twig.id}>
    for bud in 0..3 {
      along = @line.half_length * (0.55 * F64(bud) - 0.7 + 0.08 * F64(twig.grain % 5))
      side = if (bud + twig.grain) % 2 == 0 { 1 } else { -1 }
      <path
        class="bark"
        d="M -6 2 Q 0 11 7 10 Q 6 5 3 1 Z"
        transform="{paths.onto(@line, along)} scale(1 {side})"
      />
    }
    <g transform={paths.onto(@line, @line.half_length - 6.0)}>
      <path
        class="leaves"
        d="M 0 0 C -4 -14 4 -24 17 -27 C 19 -14 13 -3 0 0 l 11 -18 M -4 0 C -6 11 0 19 10 21 C 11 11 6 3 -4 0 l 9 14"
      />
    </g>
    <path class="bark" d={paths.bark(twig)}/>
    <path class="shine" d={paths.center_line(@line)} stroke-dashoffset={twig.grain * 37}/>
    <path class="flecks" d={paths.center_line(@line)} stroke-dashoffset={twig.grain * 23}/>
  </g>
}
