// What the pointer is on, and what dragging it does to the nest.
import ./crossing { Crossing, Pair }
import ./nest { Nest }
import ./twig { Twig }
import ./vector { Vector }

// This much of each end of a twig turns it, and the rest slides it.
fn end_length(twig: Twig) -> F64 { min(40.0, F64(twig.length) / 5.0) }

pub type Target = body(twig: Int) | end(twig: Int) | crossing(Crossing)

// The chosen twig has a handle a little way past each end, clear of its own crossings.
pub fn handles(twig: Twig) -> List<Vector> {
  line = twig.arc()
  [-1.0, 1.0].map(side => line.point_at(side * (line.half_length + 26.0)))
}

// `reach` is how far from something the pointer may be, and still be on it.
pub fn target_at(nest: Nest, chosen: Int?, point: Vector, reach: F64) -> Target? {
  if chosen is some(id) and handles(nest.twigs[id]).any(at => at.distance_to(point) <= reach) {
    return :end(id)
  }

  if nest.crossings().min_by(found => found.point.distance_to(point)) is some(found)
      and found.point.distance_to(point) <= reach {
    return :crossing(found)
  }

  nearest = try nest.twigs.min_by(twig => twig.arc().distance_to(point))
  if nearest.arc().distance_to(point) > reach { return none }
  if is_at_an_end(nearest, point) { :end(nearest.id) } else { :body(nearest.id) }
}

fn is_at_an_end(twig: Twig, point: Vector) -> Bool {
  twig.arc().along(point).abs() > twig.arc().half_length - end_length(twig)
}

// A press of the pointer, which is a click until it has gone further than `slack`.
pub data Gesture {
  pointer: Int,
  target: Target,
  twig: Int,
  from: Vector,
  slack: F64,
  dragged_to: Vector? = none,
}

// A drag from a crossing takes the chosen twig if that's one of the two, and otherwise the top one.
pub fn Target.twig(self, nest: Nest, chosen: Int?) -> Int {
  match self {
    :body(id) | :end(id) => id
    :crossing(found) => if chosen is some(id) and found.pair.has(id) {
      id
    } else {
      nest.top(found.pair)
    }
  }
}

pub fn Gesture.follow(edit self, point: Vector) {
  if @dragged_to is not none or point.distance_to(@from) > @slack { @dragged_to = point }
}

// Whether the drag turns its twig, or else slides it. A crossing is on two twigs, so only once one
// has been taken can we ask whether the press was at an end of it.
fn Gesture.turns(self, held: Twig) -> Bool {
  match @target {
    :body(_) => false
    :end(_) => true
    :crossing(_) => is_at_an_end(held, @from)
  }
}

// The nest as the drag would leave it. This always starts from the nest as it was at the press, so
// a twig that's pulled out and brought back without letting go is still woven in.
pub fn Gesture.applied_to(self, take nest: Nest) -> Nest {
  // A drag changes one twig's pose, and flips nothing.
  claim result.twigs.size == (old nest).twigs.size
  claim every id, twig in (old nest).twigs {
    result.twigs[id]
      == if id == @twig { Twig { ..twig, pose: result.twigs[id].pose } } else { twig }
  }

  claim every pair: Pair {
    if (old nest).has_crossing(pair) and result.has_crossing(pair) {
      result.top(pair) == (old nest).top(pair)
    }
  }

  // The dragged twig lies on top at any new crossing, and a click moves nothing.
  claim every pair: Pair {
    if result.has_crossing(pair) and not (old nest).has_crossing(pair) { result.top(pair) == @twig }
  }

  claim if @dragged_to is none { identical(result, old nest) }

  to = @dragged_to else return nest
  held = nest.twigs[@twig]
  moved = if @turns(held) {
    turn = (to - held.pose.middle()).degrees() - (@from - held.pose.middle()).degrees()
    held.turned(turn.round().to_int_clamped(-360, 360))
  } else {
    held.slid(to - @from)
  }

  nest.move(@twig, moved.pose)
  nest
}
