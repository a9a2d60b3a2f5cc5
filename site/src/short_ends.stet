// Ends that stop just short of another twig's center line, and so look like crossings but aren't.
import ./arc { Arc }
import ./twig { Twig, thickness }

// `side` is -1 for the twig's butt, and 1 for its tip.
pub data End { twig: Twig, side: Int }

pub fn short_ends(twigs: [Twig]) -> List<End> {
  ends = twigs.map(twig => End { twig, side: -1 }) + twigs.map(twig => End { twig, side: 1 })
  ends.filter(end => twigs.any(other => falls_short_of(end, other)))
}

// A twig that ran on would stay on its circle, so its old crossings would stay where they are, and
// any that's past its end is new. No twig crosses its own circle.
fn falls_short_of(end: End, other: Twig) -> Bool {
  (line, theirs) = (end.twig.arc(), other.arc())
  longer = Arc { ..line, half_length: line.half_length + thickness }
  [longer.crossed_by(theirs), theirs.crossed_by(longer)].any(found => {
    found is some(point) and line.along(point) * F64(end.side) > line.half_length
  })
}
