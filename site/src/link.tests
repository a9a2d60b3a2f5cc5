import ./crossing { Pair }
import ./design { Ring }
import ./nest { Nest }
import ./samples { own_basket }
import ./trial { Trial }
import ./twig { Pose, Twig }

test "a link opens the design that was copied, which lifts the same way" (seed: u32, ring: Ring) {
  var nest = samples.heap(seed)
  nest.remove(Int(seed) % nest.twigs.size)
  opened = design_in(fragment_for(Design { nest, ring })) else panic("it was refused")
  expect opened == Design { nest, ring }
  expect Trial.of(opened.nest, F64(opened.ring)) == Trial.of(nest, F64(ring))
}

test "a nest with no twigs has a link too" {
  design = Design { nest: Nest([], []), ring: 40 }
  expect design_in(fragment_for(design)) == design
}

test "the longest link, with the longest numbers and every pair raised, is under 2,000 long" {
  twig = Twig { id: 0, length: 560, bend: 200, pose: Pose { x: -300, y: -290, heading: 359 } }
  var raised = List<Pair>()
  for first in 0..20 {
    for second in 0..20 {
      if first != second { raised.push(Pair { first, second }) }
    }
  }

  design = Design { nest: Nest(List.filled(20, twig), raised), ring: 250 }
  expect "#{fragment_for(design)}".size < 2000 and design_in(fragment_for(design)) == design
}

test "a link that's cut short anywhere, or runs on, is refused" {
  whole = fragment_for(own_basket())
  for size in 0..whole.size { expect design_in(whole.first_bytes(size)) is none }
  for size in 0..whole.size - ending.size {
    expect design_in(whole.first_bytes(size) + ending) is none
  }

  for extra in ["A", "AA", "AAAAAAAA", "=", "."] { expect design_in(whole + extra) is none }
}

test "a link with any one character changed is refused" {
  whole = fragment_for(own_basket())
  for at in 0..whole.size {
    for wrong in ["A", "7", "é"] {
      changed = whole[..at] + wrong + whole[at + 1..]
      expect changed == whole or design_in(changed) is none
    }
  }
}

test "any other bytes are refused, even under a sound checksum" (body: List<u8>) {
  expect design_in(sealed(body)) is none
}

// These are written as a plan is, and have none of its limits.
data ForgedPose { x: Int = 0, y: Int = 0, heading: Int = 0 }

data ForgedTwig {
  grain: Int = 0,
  length: Int = 440,
  bend: Int = 30,
  pose: ForgedPose = ForgedPose {},
  raised: List<Int> = [],
}

data Forged is bytes.Bytes { ring: Int = 60, twigs: List<ForgedTwig> = [] }

fn opens(forged: Forged) -> Bool { design_in(sealed(bytes.encode(forged))) is not none }

test "a link that's outside any limit is refused, even under a sound checksum" {
  expect opens(Forged { twigs: List.filled_by(20, grain => ForgedTwig { grain }) })
  expect not opens(Forged { twigs: List.filled_by(21, grain => ForgedTwig { grain }) })
  for ring in [39, 251] { expect not opens(Forged { ring }) }
  for twig in [
    ForgedTwig { length: 99 },
    ForgedTwig { length: 561 },
    ForgedTwig { bend: 4 },
    ForgedTwig { bend: 201 },
    ForgedTwig { pose: ForgedPose { x: -301 } },
    ForgedTwig { pose: ForgedPose { x: 601 } },
    ForgedTwig { pose: ForgedPose { y: -291 } },
    ForgedTwig { pose: ForgedPose { y: 291 } },
    ForgedTwig { pose: ForgedPose { heading: 360 } },
    ForgedTwig { raised: [0] },
    ForgedTwig { raised: [1] },
  ] {
    expect not opens(Forged { twigs: [twig] })
  }
}

test "a link that has been sent goes on opening" {
  sent = "MQVV8IIxDEylGEamBTgotUxjp8W1LOEYHkCDXYiLrfiyGFo4OwAZuAEAGB5Ag12Ii634shhaAAAZuAEBGB5Ag12I"
    + "i634shhaGDwAGbgBAhgeQQGDXYiLrfiyAAA4Oxm4AQMYHkIAAoNdiIut-LIAAAAZuAEEGB5BAYNdiIut-LIAABg8"
    + "GbgBBQ.nest"
  expect design_in(sent) == own_basket(ring: 70)
}
