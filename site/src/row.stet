// The row that the spare twigs make on the door, whenever a twig is added or removed.
import ./crossing { Pair }
import ./nest { Nest }
import ./trial { spare_twigs }
import ./twig { Pose, Twig }

const center = 466
const widest_gap = 32
const room = 260

// Places are counted from 0, at the hinge.
fn place_in_row(at: Int, count: Int) -> Pose {
  require 0 <= at < count

  gap = min(widest_gap, room / count)
  Pose { x: (2 * center - gap * (count - 1)) / 2 + gap * at, y: 0, heading: 90 }
}

// Lines the spare twigs up, and then lays a twig of this shape at the end of their row.
pub fn add_to_row(edit nest: Nest, shape: Twig) {
  count = spare_twigs(nest).size + 1
  nest = Row.of(nest, count).neatest()
  nest.add(Twig { ..shape, pose: place_in_row(count - 1, count) })
}

pub fn line_up(edit nest: Nest) { nest = Row.of(nest, spare_twigs(nest).size).neatest() }

// `wanted` has each twig as it would lie if nothing were in the way.
data Row { nest: Nest, spare: List<Int>, wanted: List<Twig> }

fn Row.of(take nest: Nest, count: Int) -> Row {
  spare = spare_twigs(nest)
  wanted = nest.twigs.map(twig => {
    if spare.find(twig.id) is some(at) {
      Twig { ..twig, pose: place_in_row(at, count) }
    } else {
      twig
    }
  })

  Row { nest, spare, wanted }
}

// Each spare twig in turn takes its place, unless that would leave a new crossing.
fn Row.neatest(self) -> Nest {
  var movers = Set<Int>()
  for twig in @spare {
    if @make_way(copy movers, twig) is some(more) { movers = more }
  }

  @after_moving(movers)
}

// Adds a twig to the movers, with any that have to move out of its way, or out of theirs. This is
// none if two of them would still cross.
fn Row.make_way(self, take movers: Set<Int>, twig: Int) -> Set<Int>? {
  movers.add(twig)
  loop {
    pair = @new_crossing(movers) else return movers
    if movers.has(pair.first) and movers.has(pair.second) { return none }
    movers.add(pair.first)
    movers.add(pair.second)
  }
}

fn Row.new_crossing(self, movers: Set<Int>) -> Pair? {
  pairs = @after_moving(movers).crossings().map(found => found.pair)
  pairs.first_where(pair => @spare.has(pair.first) or @spare.has(pair.second))
}

fn Row.after_moving(self, movers: Set<Int>) -> Nest {
  twigs = @nest.twigs.map(twig => if movers.has(twig.id) { @wanted[twig.id] } else { twig })
  Nest.with_grains(twigs, @nest.raised.keys())
}
