// The search for the spare twigs that can move to their places in the row.
import ./crossing { Pair }
import ./nest { Nest }
import ./row_places { are_too_near, place_in_row }
import ./trial { is_spare, spare_twigs }
import ./twig { Twig }

// A twig that's new, or has moved at all, has its middle at least 10 units from every other's.
pub spec fn hides_no_twig(before: Nest, after: Nest) -> Bool {
  every id, twig in after.twigs {
    if before.twigs.get(id) != twig {
      every other_id, other in after.twigs {
        (x, y) = (twig.pose.x - other.pose.x, twig.pose.y - other.pose.y)
        other_id == id or x * x + y * y >= 10 * 10
      }
    }
  }
}

pub spec fn is_woven_alike(before: Nest, after: Nest) -> Bool {
  every pair: Pair {
    after.has_crossing(pair) == before.has_crossing(pair) and after.top(pair) == before.top(pair)
  }
}

// `wanted` has each twig as it would lie if nothing were in the way.
pub type Row { nest: Nest, spare: List<Int>, wanted: List<Twig> }
  claim every twig: Int { @spare.has(twig) == is_spare(@nest, twig) }
  claim @wanted.size == @nest.twigs.size
  claim every id, twig in @wanted {
    twig.id == id and (@spare.has(id) or twig == @nest.twigs[id])
  }

spec fn Row.twig_after(self, movers: Set<Int>, id: Int) -> Twig {
  if movers.has(id) { @wanted[id] } else { @nest.twigs[id] }
}

// Whether this pair is a reason that the movers can't move. Afterward it would be a crossing that a
// spare twig is part of, or its first twig would lie somewhere new, and too near to its second.
spec fn Row.clashes(self, movers: Set<Int>, pair: Pair) -> Bool {
  if not (0 <= pair.first < @wanted.size and 0 <= pair.second < @wanted.size) { return false }
  (first, second) = (@twig_after(movers, pair.first), @twig_after(movers, pair.second))
  has_a_spare = @spare.has(pair.first) or @spare.has(pair.second)
  (has_a_spare and first.arc().crossed_by(second.arc()) is not none)
    or (first != @nest.twigs[pair.first] and are_too_near(first.pose, second.pose))
}

spec fn Row.can_move(self, movers: Set<Int>) -> Bool {
  every pair: Pair { not @clashes(movers, pair) }
}

spec fn includes(larger: Set<Int>, smaller: Set<Int>) -> Bool {
  every twig: Int {
    if smaller.has(twig) { larger.has(twig) }
  }
}

pub fn Row.of(take nest: Nest, count: Int) -> Row {
  claim every id, twig in result.wanted {
    if result.spare.find(id) is some(at) { twig.pose == place_in_row(at, count) }
  }

  spare = spare_twigs(nest)
  wanted = nest.twigs.map(twig => {
    if spare.find(twig.id) is some(at) {
      Twig { ..twig, pose: place_in_row(at, count) }
    } else {
      twig
    }
  })

  Row { nest, spare, wanted }
}

pub fn Row.neatest(self) -> Nest {
  claim is_woven_alike(@nest, result)
  claim hides_no_twig(@nest, result)
  claim if @movers() returns group {
    every id, twig in result.twigs { twig == @twig_after(group, id) }
  }

  movers = @movers()
  prove every first in 0..@wanted.size {
    every second in 0..@wanted.size {
      first == second or not @clashes(movers, Pair { first, second })
    }
  }

  @after_moving(movers)
}

// Each spare twig in turn takes its place, unless that would leave a clash.
fn Row.movers(self) -> Set<Int> {
  claim @can_move(result)

  // No twig that stays could go to its place too, whichever others went with it.
  claim every group: Set<Int> {
    if @can_move(group) and includes(group, result) {
      every twig in @spare { group.has(twig) == result.has(twig) }
    }
  }

  var movers = Set<Int>()
  for at, twig in @spare {
    invariant @can_move(movers)

    // A twig that's refused stays refused, whichever others move later, so one pass is enough.
    invariant every group: Set<Int> {
      if @can_move(group) and includes(group, movers) {
        every tried in @spare[..at] { group.has(tried) == movers.has(tried) }
      }
    }

    if @make_way(copy movers, twig) is some(more) { movers = more }
  }

  movers
}

// Adds a twig to the movers, with any that have to move out of its way, or out of theirs. This is
// none if two of them would still clash.
fn Row.make_way(self, take movers: Set<Int>, twig: Int) -> Set<Int>? {
  claim if result is some(more) {
    @can_move(more) and includes(more, old movers) and more.has(twig)
  }

  claim every group: Set<Int> {
    if @can_move(group) and includes(group, old movers) and group.has(twig) { result is not none }
  }

  claim terminates

  movers.add(twig)
  loop {
    decreases @wanted.count(other => not movers.has(other.id))
    invariant includes(movers, old movers) and movers.has(twig)
    invariant every group: Set<Int> {
      if @can_move(group) and includes(group, old movers) and group.has(twig) {
        includes(group, movers)
      }
    }

    pair = @find_clash(movers) else return movers
    if movers.has(pair.first) and movers.has(pair.second) { return none }
    movers.add(pair.first)
    movers.add(pair.second)
  }
}

fn Row.find_clash(self, movers: Set<Int>) -> Pair? {
  claim if result is some(pair) { @clashes(movers, pair) } else { @can_move(movers) }

  after = @after_moving(movers)
  crossed = after.crossings().map(found => found.pair)
  if crossed.first_where(pair => @spare.has(pair.first) or @spare.has(pair.second)) is some(pair) {
    return pair
  }

  for first, twig in after.twigs {
    if twig == @nest.twigs[first] { continue }
    if after.twigs.first_where(other => other.id != first and are_too_near(twig.pose, other.pose))
        is some(other) {
      return Pair { first, second: other.id }
    }
  }

  none
}

fn Row.after_moving(self, movers: Set<Int>) -> Nest {
  claim result.twigs.size == @wanted.size
  claim every id, twig in result.twigs { twig == @twig_after(movers, id) }
  claim every pair: Pair { result.top(pair) == @nest.top(pair) }

  twigs = @nest.twigs.map(twig => if movers.has(twig.id) { @wanted[twig.id] } else { twig })
  Nest.with_grains(twigs, @nest.raised.keys())
}
