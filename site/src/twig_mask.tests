import ./player { ends_of }
import ./samples { scatter }
import ./twig { Pose, Twig }

// The x at which a path starts, and the x at which it ends.
fn span_of(path: Str) -> (F64, F64) {
  (start, end) = ends_of(path)
  (start.x.round(), end.x.round())
}

// Both twigs reach from x = -165 to 165. The first runs to the right, and the second to the left.
test "where two twigs cross twice, each hides the other only on the side where it's on top" {
  arch = Twig { id: 0, length: 400, bend: 120, pose: Pose { x: 0, y: -30, heading: 0 } }
  lens = Nest([arch, Twig { ..arch, pose: Pose { x: 0, y: 30, heading: 180 } }], [])
  expect lens.weave()[0].map(pass => pass.is_over) == [true, false]
  expect span_of(lines_above(lens, lens.crossings(), 1)) == (-165.0, 0.0)
  expect span_of(lines_above(lens, lens.crossings(), 0)) == (165.0, 0.0)
}

test "where two twigs cross once, the top one hides the other and isn't hidden by it" (seed: u32) {
  nest = scatter(seed, 14)
  crossings = nest.crossings()
  lines = nest.twigs.map(twig => paths.center_line(twig.arc()))
  masks = nest.twigs.map(twig => lines_above(nest, crossings, twig.id))
  for found in crossings {
    if crossings.any(other => other.pair == found.pair.reversed()) { continue }
    top = nest.top(found.pair)
    bottom = found.pair.other(top)
    expect masks[bottom].contains(lines[top]) and not masks[top].contains(lines[bottom])
  }
}
