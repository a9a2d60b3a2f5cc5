// The mask that lets a twig show only where the weave says that it should.
import ./camera { long_side, margin, short_side }
import ./crossing { Crossing, crossings_along }
import ./holding { Pass }
import ./nest { Nest }
import ./paths

// A twig is shaded the most within this distance of one that lies on it.
const deep_shadow = 12.0

// White shows the twig and black hides it. There are four layers, each painted over the last:
//
// 1. The twig shows all over the picture.
// 2. It's hidden and shaded along the twigs above it.
// 3. It shows along the twigs below it, and between two above it whose shadows would meet.
// 4. It's hidden right under any above it that were painted earlier. Later ones paint over it.
//
// So where twigs crowd, and each is under another, some bark still shows: the first of them that
// lies on another is never hidden.
pub view TwigMask(nest: Nest, crossings: [Crossing], twig: Int) {
  <mask
    id="under-{twig}"
    maskUnits="userSpaceOnUse"
    x={-margin}
    y={-margin}
    width={long_side}
    height={short_side}
  >
    <rect x={-margin} y={-margin} width={long_side} height={short_side} fill="white"/>
    <GapAndShadow d={lines_above(nest, crossings, twig)}/>
    <path
      class="uncover"
      d={lines_below(nest, crossings, twig) + stretches_between_shadows(nest, crossings, twig)}
    />
    <path class="cover close" d={earlier_lines_above(nest, crossings, twig)}/>
  </mask>
}

// The wider strokes fade the lower twig into its dark underside, which looks like a shadow.
view GapAndShadow(d: Str) {
  <path class="cover faint" d={d}/>
  <path class="cover soft" d={d} style.stroke-width={2.0 * deep_shadow}/>
  <path class="cover solid" d={d}/>
}

fn lines_above(nest: Nest, crossings: [Crossing], twig: Int) -> Text {
  lines_passed(nest, crossings, twig, pass => not pass.is_over)
}

fn earlier_lines_above(nest: Nest, crossings: [Crossing], twig: Int) -> Text {
  lines_passed(nest, crossings, twig, pass => not pass.is_over and pass.other < twig)
}

fn lines_below(nest: Nest, crossings: [Crossing], twig: Int) -> Text {
  lines_passed(nest, crossings, twig, pass => pass.is_over)
}

// The center lines of the other twigs that this one passes in a certain way, as one path.
fn lines_passed(nest: Nest, crossings: [Crossing], twig: Int, is_wanted: fn(Pass) -> Bool) -> Text {
  crossings
    .filter(found => found.pair.has(twig) and is_wanted(nest.pass(twig, found.pair)))
    .map(found => line_decided_by(found, nest, crossings, found.pair.other(twig)))
    .join(" ")
}

// The part of a twig's center line for which this crossing says who's on top. That's all of it,
// unless the two twigs cross twice, and then it's the part that's nearer to this crossing.
fn line_decided_by(found: Crossing, nest: Nest, crossings: [Crossing], twig: Int) -> Text {
  line = nest.twigs[twig].arc()
  twin = crossings.first_where(other => other.pair == found.pair.reversed())
    else return paths.center_line(line)
  between = (found.along(twig) + twin.along(twig)) / 2.0
  if found.along(twig) < between {
    paths.stretch(line, -line.half_length, between)
  } else {
    paths.stretch(line, between, line.half_length)
  }
}

// This twig's own stretches between two that lie so close together on it that their shadows meet.
fn stretches_between_shadows(nest: Nest, crossings: [Crossing], twig: Int) -> Text {
  var path = ""
  line = nest.twigs[twig].arc()
  under = crossings_along(crossings, twig).filter(found => nest.top(found.pair) != twig)
  for at in 1..under.size {
    (from, to) = (under[at - 1].along(twig), under[at].along(twig))
    tops = under[at - 1..at + 1].map(found => nest.twigs[nest.top(found.pair)].arc())
    if tops.all(top => top.distance_to(line.point_at((from + to) / 2.0)) < deep_shadow) {
      path.add(" {paths.stretch(line, from, to)}")
    }
  }

  path
}
