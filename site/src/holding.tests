import random

// Reads passes such as "o1 u2", which go over twig 1 and then under twig 2.
fn passes(text: Str) -> List<Pass> {
  text.split(' ').list().map(word => Pass {
    other: word[1..].to_int() else panic("a pass names a twig"),
    is_over: word.starts_with("o"),
  })
}

// The smallest lock of straight twigs, in which each of four crosses the other three.
fn four_locked() -> Weave { ["o1 u2 o3", "u0 o2 u3", "o0 u1 o3", "u0 o1 u2"].map(passes) }

test "three crossings hold a twig only if they alternate" {
  everyone = Set.of([1, 2, 3, 4])
  expect is_held_by(passes("o1 u2 o3"), everyone)
  expect is_held_by(passes("u1 o2 u3"), everyone)
  expect not is_held_by(passes("o1 o2 u3 u4"), everyone)
  expect not is_held_by(passes("o1 u2"), everyone)
  expect not is_held_by([], everyone)
}

test "the three crossings needn't be neighbors" {
  expect is_held_by(passes("o1 u2 u3 o4"), Set.of([1, 2, 3, 4]))
}

test "a crossing with a twig that has gone doesn't count" {
  gone = each(1..4)
  expect not is_held_by(passes("o1 u2 o3"), Set.of([1, 2, 3].filter(twig => twig != gone)))
}

test "twigs that hold one another all stay" {
  expect lift(four_locked(), [0, 1, 2, 3]) == Lift { kept: Set.of([0, 1, 2, 3]), shed: [] }
}

test "loosening one twig frees the others in turn" {
  weave = ["o1 u2 o3", "u0 o2 u3", "o0 u1 u3", "u0 o1 o2"].map(passes)
  expect lift(weave, [0, 1, 2, 3]) == Lift { kept: Set(), shed: [2, 0, 1, 3] }
}

test "a twig that only lies on top falls alone" {
  weave = ["o1 u2 o3 u4", "u0 o2 u3 u4", "o0 u1 o3 u4", "u0 o1 u2", "o0 o1 o2"].map(passes)
  expect lift(weave, [0, 1, 2, 3, 4]).shed == [4]
}

test "any order of checking leaves the same twigs" (seed: u32) {
  var rng = random.new(seed), weave = List.filled(8, List<Pass>())
  for twig in 0..8 {
    for other in 0..twig {
      if rng.chance(0.15) { continue }
      is_over = rng.chance(0.5)
      weave[twig].push(Pass { other, is_over })
      weave[other].push(Pass { other: twig, is_over: not is_over })
    }
  }

  var order = List.filled_by(8, twig => twig)
  expected = lift(weave, order).kept
  rng.shuffle(edit order)
  expect lift(weave, order).kept == expected
}
