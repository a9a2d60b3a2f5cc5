// Which twigs hold, and which fall when the nest is lifted. This knows nothing of shapes: a twig is
// a number, and all that matters is what it passes over and under.

// One crossing, as one of its two twigs meets it.
pub data Pass { other: Int, is_over: Bool }

// For each twig, its passes in order from its butt to its tip.
pub type Weave = List<List<Pass>>

pub data Lift {
  kept: Set<Int>,
  shed: List<Int>,  // These are in the order that they fall.
}

// The puzzle's rule: three crossings with twigs of the group go over, under, over, or the reverse.
// They needn't be neighbors. If they had to be neighbors among the crossings that are left, losing
// one twig could tighten another, and the survivors would depend on the order of checking.
pub spec fn alternates(passes: [Pass], group: Set<Int>) -> Bool {
  alternates_on(passes, twig => group.has(twig))
}

spec fn alternates_on(passes: [Pass], counts: fn(Int) -> Bool) -> Bool {
  any middle in 0..passes.size {
    any first in 0..middle {
      any last in middle + 1..passes.size {
        counts(passes[first].other)
          and counts(passes[middle].other)
          and counts(passes[last].other)
          and passes[first].is_over != passes[middle].is_over
          and passes[middle].is_over != passes[last].is_over
      }
    }
  }
}

// Every twig of the group is held by twigs of the group.
pub spec fn is_locked(weave: Weave, group: Set<Int>) -> Bool {
  every twig in group { 0 <= twig < weave.size and alternates(weave[twig], group) }
}

pub spec fn has_every_locked_twig(weave: Weave, group: Set<Int>) -> Bool {
  every other: Set<Int> {
    if is_locked(weave, other) {
      every twig in other { group.has(twig) }
    }
  }
}

// As each twig falls, it isn't held by the twigs that haven't fallen yet.
pub spec fn each_falls_loose(weave: Weave, falls: [Int]) -> Bool {
  every at, twig in falls { is_loose_without(weave, twig, falls[..at]) }
}

pub spec fn is_loose_without(weave: Weave, twig: Int, fallen: [Int]) -> Bool {
  0 <= twig < weave.size
    and not alternates_on(weave[twig], other => 0 <= other < weave.size and not fallen.has(other))
}

pub fn is_held_by(passes: [Pass], group: Set<Int>) -> Bool {
  claim result == alternates(passes, group)

  for middle, pass in passes {
    if group.has(pass.other)
        and has_opposite(passes, 0, middle, pass, group)
        and has_opposite(passes, middle + 1, passes.size, pass, group) {
      return true
    }
  }

  false
}

// Whether a pass from `start` up to `end` meets a twig of the group, and goes the other way.
fn has_opposite(passes: [Pass], start: Int, end: Int, pass: Pass, group: Set<Int>) -> Bool {
  require 0 <= start <= end <= passes.size
  claim result == any at in start..end {
    passes[at].is_over != pass.is_over and group.has(passes[at].other)
  }

  for at in start..end {
    if passes[at].is_over != pass.is_over and group.has(passes[at].other) { return true }
  }

  false
}

// Sheds loose twigs one at a time, always the first that it finds in `order`, until none is loose.
pub fn lift(weave: Weave, order: [Int]) -> Lift {
  proved require names_every_twig(order, weave)
  claim is_locked(weave, result.kept)
  claim has_every_locked_twig(weave, result.kept)
  claim every twig in 0..weave.size { result.kept.has(twig) != result.shed.has(twig) }
  claim every twig in result.shed { 0 <= twig < weave.size }
  claim result.shed.all_distinct(twig => twig)
  claim each_falls_loose(weave, result.shed)
  claim terminates
  claim never panics

  var kept = Set.of(order), shed = List<Int>()
  loop {
    invariant has_every_locked_twig(weave, kept)
    invariant every twig: Int {
      kept.has(twig) == (0 <= twig < weave.size and not shed.has(twig))
    }

    invariant each_falls_loose(weave, shed)

    loose = order.first_where(twig => kept.has(twig) and not is_held_by(weave[twig], kept))
      else return Lift { kept, shed }

    // A locked group is part of `kept`, so it can't hold a twig that all of `kept` doesn't.
    prove every group: Set<Int> {
      if is_locked(weave, group) { not group.has(loose) }
    } by {
      prove every twig in group { kept.has(twig) }
      prove not alternates(weave[loose], group)
    }

    prove is_loose_without(weave, loose, shed)
    kept.swap_remove(loose)
    shed.push(loose)
  }
}

pub spec fn names_every_twig(order: [Int], weave: Weave) -> Bool {
  (every twig in order { 0 <= twig < weave.size })
    and (every twig in 0..weave.size { order.has(twig) })
}

pub proof fn order_never_matters(weave: Weave, one: [Int], another: [Int]) {
  require names_every_twig(one, weave) and names_every_twig(another, weave)
  claim every twig: Int {
    lift(weave, one).kept.has(twig) == lift(weave, another).kept.has(twig)
  }
}

// A twig that nothing crosses holds nothing, so the others are just as loose if it's left behind.
pub proof fn uncrossed_twigs_need_not_fall(weave: Weave, shed: [Int], left: [Int]) {
  require each_falls_loose(weave, shed)
  require every passes in weave {
    every pass in passes { not left.has(pass.other) }
  }

  claim each_falls_loose(weave, shed.filter(twig => not left.has(twig)))

  if shed.last() is some(last) {
    earlier = shed[..shed.size - 1]
    uncrossed_twigs_need_not_fall(weave, earlier, left)
    prove is_loose_without(weave, last, earlier.filter(twig => not left.has(twig)))
  }
}

// Before anything has fallen, a twig is loose just when all the twigs together don't hold it.
pub proof fn loose_at_the_start(weave: Weave, twig: Int, group: Set<Int>) {
  require 0 <= twig < weave.size
  require every other in group { 0 <= other < weave.size }
  claim if alternates(weave[twig], group) { not is_loose_without(weave, twig, []) }
  claim if every other in 0..weave.size { group.has(other) } {
    alternates(weave[twig], group) or is_loose_without(weave, twig, [])
  }
}
