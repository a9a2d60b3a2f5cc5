import ./crossing { Pair }

test "a flip that's flipped back isn't counted, and one too many loses the feather" {
  var nest = starting_nest(:crossing)
  extra = nest.crossings()[0].pair
  nest.flip(Pair { first: 2, second: 4 })
  nest.flip(extra)
  expect spent(:crossing, nest) == 2 and award_for(:crossing, nest, :safe) == :egg
  nest.flip(extra)
  expect spent(:crossing, nest) == 1 and award_for(:crossing, nest, :safe) == :feather
}

test "moving a twig loses a feather that's for flips alone" {
  var nest = starting_nest(:crossing)
  nest.move(0, nest.twigs[0].turned(1).pose)
  expect spent(:crossing, nest) is none and award_for(:crossing, nest, :safe) == :egg
}

test "a twig that's only tidied on the door isn't used" {
  var nest = starting_nest(:scratch)
  nest.move(6, nest.twigs[6].turned(1).pose)
  expect spent(:scratch, nest) == 0
}

expect Award.feather.or_better(:egg) == :feather
expect Award.nothing.or_better(:egg) == :egg
