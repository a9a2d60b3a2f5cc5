// A player's own design, written down. Its types hold the limits, so nothing outside them is read.
import bytes { Bytes }
import json { Json }
import ./crossing { Pair }
import ./design { Design, Ring, most_twigs }
import ./nest { Nest }
import ./twig { Bend, Length, Pose, Twig }

type Number = Int where 0 <= it < most_twigs

// `raised` has the second twig of each of the nest's raised pairs in which this one is first.
data PlannedTwig { grain: Number, length: Length, bend: Bend, pose: Pose, raised: List<Number> }
  where pose.is_in_the_mailbox()

pub data Plan { ring: Ring, twigs: List<PlannedTwig> } where twigs.size <= most_twigs
pub Plan is Json, Bytes

pub fn Plan.of(design: Design) -> Plan {
  twigs = design.nest.twigs.map(twig => PlannedTwig {
    grain: twig.grain,
    length: twig.length,
    bend: twig.bend,
    pose: twig.pose,
    raised: raised_by(design.nest, twig.id),
  })

  Plan { ring: design.ring, twigs }
}

fn raised_by(nest: Nest, first: Int) -> List<Number> {
  var seconds = List<Number>()
  for second in 0..nest.twigs.size {
    if second != first and nest.raised.has(Pair { first, second }) { seconds.push(second) }
  }

  seconds
}

// This is none if two twigs have one grain, or a twig is raised over itself or one that's missing.
pub fn Plan.restored(self) -> Design? {
  var twigs = List<Twig>(), raised = List<Pair>()
  for id, planned in @twigs {
    PlannedTwig { grain, length, bend, pose, .. } = planned
    if twigs.any(earlier => earlier.grain == grain) { return none }
    if planned.raised.any(second => second == id or second >= @twigs.size) { return none }
    twigs.push(Twig { id, length, bend, pose, grain })
    raised.extend(planned.raised.map(second => Pair { first: id, second }))
  }

  Design { nest: Nest.with_grains(twigs, raised), ring: @ring }
}
