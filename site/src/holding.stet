// Which twigs hold, and which fall when the nest is lifted. This knows nothing of shapes: a twig is
// a number, and all that matters is what it passes over and under.

// One crossing, as one of its two twigs meets it.
pub data Pass { other: Int, is_over: Bool }

// For each twig, its passes in order from its butt to its tip.
pub type Weave = List<List<Pass>>

pub data Lift {
  kept: Set<Int>,
  shed: List<Int>,  // These are in the order that they fall.
}

// The puzzle's rule: three crossings with twigs of the group go over, under, over, or the reverse.
// They needn't be neighbors. If they had to be, losing one twig could tighten another, and the
// survivors would depend on the order of checking.
pub spec fn alternates(passes: [Pass], group: Set<Int>) -> Bool {
  any middle in 0..passes.size {
    any first in 0..middle {
      any last in middle + 1..passes.size {
        group.has(passes[first].other)
          and group.has(passes[middle].other)
          and group.has(passes[last].other)
          and passes[first].is_over != passes[middle].is_over
          and passes[middle].is_over != passes[last].is_over
      }
    }
  }
}

// Every twig of the group is held by twigs of the group.
pub spec fn is_locked(weave: Weave, group: Set<Int>) -> Bool {
  every twig in group { 0 <= twig < weave.size and alternates(weave[twig], group) }
}

pub spec fn has_every_locked_twig(weave: Weave, group: Set<Int>) -> Bool {
  every other: Set<Int> {
    if is_locked(weave, other) {
      every twig in other { group.has(twig) }
    }
  }
}

pub fn is_held_by(passes: [Pass], group: Set<Int>) -> Bool {
  claim result == alternates(passes, group)

  for middle, pass in passes {
    if group.has(pass.other)
        and has_opposite(passes, 0, middle, pass, group)
        and has_opposite(passes, middle + 1, passes.size, pass, group) {
      return true
    }
  }

  false
}

// Whether a pass from `start` up to `end` meets a twig of the group, and goes the other way.
fn has_opposite(passes: [Pass], start: Int, end: Int, pass: Pass, group: Set<Int>) -> Bool {
  require 0 <= start <= end <= passes.size
  claim result == any at in start..end {
    passes[at].is_over != pass.is_over and group.has(passes[at].other)
  }

  for at in start..end {
    if passes[at].is_over != pass.is_over and group.has(passes[at].other) { return true }
  }

  false
}

// Sheds loose twigs one at a time, always the first that it finds in `order`, until none is loose.
pub fn lift(weave: Weave, order: [Int]) -> Lift {
  proved require names_every_twig(order, weave)
  claim is_locked(weave, result.kept)
  claim has_every_locked_twig(weave, result.kept)
  claim every twig in 0..weave.size { result.kept.has(twig) != result.shed.has(twig) }
  claim terminates

  var kept = Set.of(order), shed = List<Int>()
  loop {
    invariant has_every_locked_twig(weave, kept)

    loose = order.first_where(twig => kept.has(twig) and not is_held_by(weave[twig], kept))
      else return Lift { kept, shed }
    kept.swap_remove(loose)
    shed.push(loose)
  }
}

pub spec fn names_every_twig(order: [Int], weave: Weave) -> Bool {
  (every twig in order { 0 <= twig < weave.size })
    and (every twig in 0..weave.size { order.has(twig) })
}

pub proof fn order_never_matters(weave: Weave, one: [Int], another: [Int]) {
  require names_every_twig(one, weave) and names_every_twig(another, weave)
  claim every twig: Int {
    lift(weave, one).kept.has(twig) == lift(weave, another).kept.has(twig)
  }
}
