// A player's own design, written down. Its types hold the limits, so nothing outside them is read.
import bytes { Bytes }
import json { Json }
import ./crossing { Pair }
import ./design { Design, Ring, most_twigs }
import ./nest { Nest }
import ./twig { Bend, Length, Pose, Twig }

type Number = Int where 0 <= it < most_twigs

// `raised` has the second twig of each of the nest's raised pairs in which this one is first.
data PlannedTwig { grain: Number, length: Length, bend: Bend, pose: Pose, raised: List<Number> }
  where pose.is_in_the_mailbox()

pub data Plan { ring: Ring, twigs: List<PlannedTwig> } where twigs.size <= most_twigs
pub Plan is Json, Bytes

pub fn Plan.of(design: Design) -> Plan {
  twigs = design.nest.twigs.map(twig => PlannedTwig {
    grain: twig.grain,
    length: twig.length,
    bend: twig.bend,
    pose: twig.pose,
    raised: raised_by(design.nest, twig.id),
  })

  Plan { ring: design.ring, twigs }
}

fn raised_by(nest: Nest, first: Int) -> List<Number> {
  claim every second: Number {
    result.has(second)
      == (second < nest.twigs.size and second != first and nest.raised.has(Pair { first, second }))
  }

  var seconds = List<Number>()
  for second in 0..nest.twigs.size {
    if second != first and nest.raised.has(Pair { first, second }) { seconds.push(second) }
  }

  seconds
}

// This is none if two twigs have one grain, or a twig is raised over itself or one that's missing.
pub fn Plan.restored(self) -> Design? {
  claim if result is some(design) { design.is_valid() }

  twigs = List.filled_by(@twigs.size, id => {
    PlannedTwig { grain, length, bend, pose, .. } = @twigs[id]
    Twig { id, length, bend, pose, grain }
  })

  design = Design { nest: Nest.with_grains(twigs, try @raised_pairs()), ring: @ring }
  if design.is_valid() { design } else { none }
}

fn Plan.raised_pairs(self) -> List<Pair>? {
  claim (result is not none) == every first, planned in @twigs {
    every second in planned.raised { second != first and second < @twigs.size }
  }

  claim if result is some(pairs) {
    every pair: Pair {
      pairs.has(pair)
        == (0 <= pair.first < @twigs.size
          and any second in @twigs[pair.first].raised { second == pair.second })
    }
  }

  var pairs = List<Pair>()
  for first, planned in @twigs {
    if planned.raised.any(second => second == first or second >= @twigs.size) { return none }
    pairs.extend(planned.raised.map(second => Pair { first, second }))
  }

  pairs
}

// The same ring and the same twigs, with the same one on top wherever two of them could cross.
pub spec fn are_alike(one: Design, another: Design) -> Bool {
  one.ring == another.ring and one.nest.twigs == another.nest.twigs and every pair: Pair {
    if 0 <= pair.first < one.nest.twigs.size and 0 <= pair.second < one.nest.twigs.size {
      one.nest.top(pair) == another.nest.top(pair)
    }
  }
}

pub proof fn a_design_is_restored_as_it_was(design: Design) {
  require design.is_valid()
  claim if Plan.of(design) returns plan {
    if plan.restored() returns read { read is some(again) and are_alike(again, design) }
  }
}
