// Where twigs cross, whichever of them is on top.
import json { Json }
import ./arc { Arc }
import ./vector { Vector }

// Names the crossing at which the second twig passes from the first one's left to its right. There
// is at most one, so a crossing keeps its name while the twigs slide about.
pub data Pair { first: Int, second: Int } where first != second
pub Pair is Json

pub fn Pair.has(self, twig: Int) -> Bool { twig == @first or twig == @second }

pub fn Pair.other(self, twig: Int) -> Int {
  if twig == @first { @second } else { @first }
}

pub fn Pair.reversed(self) -> Pair { Pair { first: @second, second: @first } }

pub data Crossing { key pair: Pair, point: Vector, along_first: F64, along_second: F64 }

// How far along one of its two twigs the crossing is.
pub fn Crossing.along(self, twig: Int) -> F64 {
  if twig == @pair.first { @along_first } else { @along_second }
}

// Twigs are numbered by their positions in `arcs`.
pub fn find_crossings(arcs: [Arc]) -> List<Crossing> {
  claim every found in result {
    0 <= found.pair.first < arcs.size and 0 <= found.pair.second < arcs.size
  }

  var crossings = List<Crossing>()
  for first, one in arcs {
    for second, another in arcs {
      if first != second and one.crossed_by(another) is some(point) {
        crossings.push(Crossing {
          pair: Pair { first, second },
          point,
          along_first: one.along(point),
          along_second: another.along(point),
        })
      }
    }
  }

  crossings
}

// One twig's crossings, from its butt to its tip.
pub fn crossings_along(crossings: [Crossing], twig: Int) -> List<Crossing> {
  claim is_permutation(result, crossings.filter(crossing => crossing.pair.has(twig)))
  claim every at in 1..result.size {
    result[at - 1].along(twig).ordered_bits() <= result[at].along(twig).ordered_bits()
  }

  crossings
    .filter(crossing => crossing.pair.has(twig))
    .sorted_by(crossing => crossing.along(twig).ordered_bits())
}
