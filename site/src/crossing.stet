// Where twigs cross, whichever of them is on top.
import json { Json }
import ./arc { Arc }
import ./vector { Vector }

// Names the crossing at which the second twig passes from the first one's left to its right. There
// is at most one, so a crossing keeps its name while the twigs slide about.
pub data Pair { first: Int, second: Int } where first != second
pub Pair is Json

pub fn Pair.has(self, twig: Int) -> Bool { twig == @first or twig == @second }

pub fn Pair.other(self, twig: Int) -> Int {
  if twig == @first { @second } else { @first }
}

pub fn Pair.reversed(self) -> Pair { Pair { first: @second, second: @first } }

pub data Crossing { key pair: Pair, point: Vector, along_first: F64, along_second: F64 }

// How far along one of its two twigs the crossing is.
pub fn Crossing.along(self, twig: Int) -> F64 {
  if twig == @pair.first { @along_first } else { @along_second }
}

pub spec fn names(crossings: [Crossing], pair: Pair) -> Bool {
  any found in crossings { found.pair == pair }
}

spec fn cross_at(arcs: [Arc], pair: Pair) -> Bool {
  0 <= pair.first < arcs.size
    and 0 <= pair.second < arcs.size
    and arcs[pair.first].crossed_by(arcs[pair.second]) is not none
}

spec fn is_placed_on(found: Crossing, first: Arc, second: Arc) -> Bool {
  identical(some(found.point), first.crossed_by(second))
    and identical(found.along(found.pair.first), first.along(found.point))
    and identical(found.along(found.pair.second), second.along(found.point))
}

// Twigs are numbered by their positions in `arcs`.
pub fn find_crossings(arcs: [Arc]) -> List<Crossing> {
  claim every found in result {
    0 <= found.pair.first < arcs.size and 0 <= found.pair.second < arcs.size
  }

  claim every found in result {
    is_placed_on(found, arcs[found.pair.first], arcs[found.pair.second])
  }

  // No crossing is missed, or given twice.
  claim every pair: Pair { names(result, pair) == cross_at(arcs, pair) }
  claim result.all_distinct(found => found.pair)
  claim never panics

  var crossings = List<Crossing>()
  for first, one in arcs {
    for second, another in arcs {
      invariant every pair: Pair {
        names(crossings, pair)
          == (cross_at(arcs, pair) and (pair.first, pair.second) < (first, second))
      }

      invariant every found in crossings { (found.pair.first, found.pair.second) < (first, second) }

      if first != second and one.crossed_by(another) is some(point) {
        crossings.push(Crossing {
          pair: Pair { first, second },
          point,
          along_first: one.along(point),
          along_second: another.along(point),
        })
      }
    }
  }

  crossings
}

// One twig's crossings, from its butt to its tip.
pub fn crossings_along(crossings: [Crossing], twig: Int) -> List<Crossing> {
  claim is_permutation(result, crossings.filter(crossing => crossing.pair.has(twig)))
  claim every at in 1..result.size {
    result[at - 1].along(twig).ordered_bits() <= result[at].along(twig).ordered_bits()
  }

  crossings
    .filter(crossing => crossing.pair.has(twig))
    .sorted_by(crossing => crossing.along(twig).ordered_bits())
}
