import ./samples { down }

expect outermost == 589

test "a new twig goes no further out than 589, and past the hinge if the door is full" {
  (count, lands_at) = each((7, 456), (19, 228))
  taken = List.filled_by(count, at => down(580 - 19 * at))
  expect nearest_free(place_in_row(19, 20), taken).x == lands_at
}
