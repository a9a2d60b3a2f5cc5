// The twigs in the mailbox, and which is on top wherever two of them cross.
import ./crossing { Crossing, Pair, crossings_along, find_crossings, names }
import ./holding { Pass, Weave }
import ./twig { Bend, Length, Pose, Twig }
import ./vector { Vector }

// A crossing's first twig is on top if its pair is in `raised`, and otherwise its second is. So
// there's no way to write down a crossing that has both on top, or neither.
pub type Nest { pub readonly twigs: List<Twig>, pub readonly raised: Set<Pair> }
  claim every id, twig in @twigs { twig.id == id }

// This numbers the twigs from 0, and gives each a grain of its own.
pub fn Nest.new(twigs: [Twig], raised: [Pair]) -> Nest {
  Nest.with_grains(List.filled_by(twigs.size, grain => Twig { ..twigs[grain], grain }), raised)
}

// The same, for twigs that have their grains already.
pub fn Nest.with_grains(twigs: [Twig], raised: [Pair]) -> Nest {
  Nest { twigs: List.filled_by(twigs.size, id => Twig { ..twigs[id], id }), raised: Set.of(raised) }
}

pub spec fn Nest.has_crossing(self, pair: Pair) -> Bool {
  0 <= pair.first < @twigs.size
    and 0 <= pair.second < @twigs.size
    and @twigs[pair.first].arc().crossed_by(@twigs[pair.second].arc()) is not none
}

pub fn Nest.crossings(self) -> List<Crossing> {
  claim every pair: Pair { names(result, pair) == @has_crossing(pair) }
  claim result.all_distinct(found => found.pair)

  find_crossings(@twigs.map(twig => twig.arc()))
}

pub fn Nest.top(self, pair: Pair) -> Int {
  if @raised.has(pair) { pair.first } else { pair.second }
}

// A crossing as one of its twigs meets it.
pub fn Nest.pass(self, twig: Int, pair: Pair) -> Pass {
  Pass { other: pair.other(twig), is_over: @top(pair) == twig }
}

pub proof fn exactly_one_twig_is_on_top(nest: Nest, pair: Pair) {
  claim nest.pass(pair.first, pair).is_over != nest.pass(pair.second, pair).is_over
  claim nest.pass(nest.top(pair), pair).is_over
  claim nest.pass(pair.first, pair).other == pair.second
  claim nest.pass(pair.second, pair).other == pair.first
}

pub fn Nest.weave(self) -> Weave {
  claim result.size == @twigs.size
  claim every twig, passes in result {
    passes == crossings_along(@crossings(), twig).map(crossing => @pass(twig, crossing.pair))
  }

  // Both twigs of a crossing meet it, and a twig meets nothing that isn't there.
  claim every pair: Pair {
    if @has_crossing(pair) {
      result[pair.first].has(@pass(pair.first, pair))
        and result[pair.second].has(@pass(pair.second, pair))
    }
  }

  claim every twig, passes in result {
    every pass in passes {
      any pair: Pair {
        @has_crossing(pair) and pair.has(twig) and pass == @pass(twig, pair)
      }
    }
  }

  crossings = @crossings()

  // Sorting a twig's crossings brings in none that aren't its own.
  prove every twig in 0..@twigs.size {
    every found in crossings_along(crossings, twig) {
      @has_crossing(found.pair) and found.pair.has(twig)
    }
  }

  List.filled_by(@twigs.size, twig => {
    crossings_along(crossings, twig).map(crossing => @pass(twig, crossing.pair))
  })
}

// Swaps over for under at one crossing.
pub fn Nest.flip(edit self, pair: Pair) {
  claim every other: Pair { (@top(other) != (old self).top(other)) == (other == pair) }
  claim identical(@twigs, old @twigs)

  if @raised.has(pair) { @raised.swap_remove(pair) } else { @raised.add(pair) }
}

// Moves a twig. The crossings that it had stay as they were, and it lies on top at any new ones.
pub fn Nest.move(edit self, twig: Int, pose: Pose) {
  require 0 <= twig < @twigs.size
  claim @twigs == (old @twigs).with_item_at(twig, Twig { ..old @twigs[twig], pose })
  claim every pair: Pair {
    if @has_crossing(pair) {
      @top(pair) == if (old self).has_crossing(pair) { (old self).top(pair) } else { twig }
    }
  }

  // It never undoes the weaving of two other twigs.
  claim every pair: Pair {
    if (old self).has_crossing(pair) and not pair.has(twig) {
      @has_crossing(pair) and @top(pair) == (old self).top(pair)
    }
  }

  @lay(Twig { ..@twigs[twig], pose })
}

// Gives a twig another shape. Its crossings go as in a move.
pub fn Nest.reshape(edit self, twig: Int, length: Length, bend: Bend) {
  require 0 <= twig < @twigs.size
  claim @twigs == (old @twigs).with_item_at(twig, @twigs[twig])
  claim @twigs[twig].length == length and @twigs[twig].bend == bend
  claim @twigs[twig].pose.heading == old @twigs[twig].pose.heading
  claim @differs_only_at(old self, twig)
  claim if length == old @twigs[twig].length and bend == old @twigs[twig].bend {
    identical(self, old self)
  }

  was = @twigs[twig]
  if (length, bend) == (was.length, was.bend) { return }
  @lay(Twig { ..was, length, bend }.slid(Vector {}))
}

// Lays one more twig, on top of any that it crosses.
pub fn Nest.add(edit self, twig: Twig) {
  claim @twigs.size == (old @twigs).size + 1 and @twigs[..@twigs.size - 1] == old @twigs
  claim @twigs.last() is some(added) and added == Twig { ..twig, id: added.id, grain: added.grain }
  claim @differs_only_at(old self, @twigs.size - 1)

  var grain = 0
  while @twigs.any(other => other.grain == grain) { grain += 1 }
  @lay(Twig { ..twig, id: @twigs.size, grain })
}

// The other twigs cross just as they did. This one has kept its old crossings, if it still has
// them, and lies on top at any new ones.
pub spec fn Nest.differs_only_at(self, before: Nest, twig: Int) -> Bool {
  every pair: Pair {
    (pair.has(twig) or @has_crossing(pair) == before.has_crossing(pair))
      and if @has_crossing(pair) {
        @top(pair) == if before.has_crossing(pair) { before.top(pair) } else { twig }
      }
  }
}

// Puts a twig in place of the one that has its number, or else after the last.
fn Nest.lay(edit self, twig: Twig) {
  require 0 <= twig.id <= @twigs.size
  claim @twigs
    == if twig.id < (old @twigs).size {
      (old @twigs).with_item_at(twig.id, twig)
    } else {
      old @twigs + [twig]
    }

  claim @differs_only_at(old self, twig.id)

  before = Set.of(@crossings().map(crossing => crossing.pair))
  if twig.id < @twigs.size { @twigs[twig.id] = twig } else { @twigs.push(twig) }
  after = @crossings().map(crossing => crossing.pair)
  @raised = Set.of(after.filter(pair => {
    if before.has(pair) { @raised.has(pair) } else { pair.first == twig.id }
  }))
}

// Takes a twig out, and moves the later ones down a number.
pub fn Nest.remove(edit self, twig: Int) {
  require 0 <= twig < @twigs.size
  claim @twigs.size == (old @twigs).size - 1
  claim every id, left in @twigs { left == Twig { ..old @twigs[number_before(id, twig)], id } }

  // The others lie exactly where they did, and cross as they did.
  claim every id, left in @twigs {
    identical(left.arc(), old @twigs[number_before(id, twig)].arc())
  }

  claim every pair: Pair {
    if 0 <= pair.first < @twigs.size and 0 <= pair.second < @twigs.size {
      @has_crossing(pair) == (old self).has_crossing(pair_before(pair, twig))
    }
  }

  claim every pair: Pair {
    if @has_crossing(pair) {
      number_before(@top(pair), twig) == (old self).top(pair_before(pair, twig))
    }
  }

  var rest = Nest.with_grains(@twigs[..twig] + @twigs[twig + 1..], [])
  pairs = rest.crossings().map(crossing => crossing.pair)
  rest.raised = Set.of(pairs.filter(pair => @raised.has(pair_before(pair, twig))))
  self = rest
}

// The number that a twig had before another was removed.
fn number_before(id: Int, removed: Int) -> Int {
  if id < removed { id } else { id + 1 }
}

fn pair_before(pair: Pair, removed: Int) -> Pair {
  Pair { first: number_before(pair.first, removed), second: number_before(pair.second, removed) }
}
