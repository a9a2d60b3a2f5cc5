import ./pieces { pieces_of }
import ./samples { across, down, scatter }

test "pieces with the same middle still part" {
  found = drifts([[across(-150), across(150)], [down(0, length: 100)]])
  expect found == [Vector { x: -45.0 }, Vector { x: 45.0 }]
}

test "every piece moves visibly away from every other" (seed: u32) {
  pieces = pieces_of(scatter(seed, 6).twigs)
  found = drifts(pieces)
  for later, piece in pieces {
    for earlier in 0..later {
      (apart, moved) =
        (middle_of(piece) - middle_of(pieces[earlier]), found[later] - found[earlier])
      expect moved.length() > 89.0 and (apart + moved).length() > apart.length()
    }
  }
}
