// Nests that are simple enough to work out by hand.
import ./nest { Nest }
import ./twig { Length, Pose, Twig }

// These twigs are all but straight.
pub fn across(y: Int, x: Int = 0, length: Length = 400) -> Twig {
  Twig { id: 0, length, bend: 5, pose: Pose { x, y, heading: 0 } }
}

pub fn down(x: Int, y: Int = 0, length: Length = 400) -> Twig {
  Twig { id: 0, length, bend: 5, pose: Pose { x, y, heading: 90 } }
}

// Rows and then columns, which go over and under one another in turn.
pub fn basket(rows: [Int], columns: [Int]) -> Nest {
  woven(rows.map(y => across(y)) + columns.map(x => down(x)))
}

// The lower-numbered twig is on top wherever the two numbers add up to an odd one.
pub fn woven(twigs: [Twig]) -> Nest {
  pairs = Nest(twigs, []).crossings().map(crossing => crossing.pair)
  Nest(twigs, pairs.filter(pair => {
    ((pair.first + pair.second) % 2 == 1) == (pair.first < pair.second)
  }))
}
