import ./nest { Nest }
import ./samples { across, down, heap, scatter, woven }

fn numbers_in_pieces(nest: Nest) -> List<List<Int>> {
  pieces_of(nest.twigs).map(piece => piece.map(twig => twig.id).sorted())
}

expect pieces_of([]) == []

test "twigs that don't cross are joined by one that crosses both, wherever it's listed" {
  rows = [across(-50), across(50)]
  expect numbers_in_pieces(woven(rows)) == [[0], [1]]
  expect numbers_in_pieces(woven(rows + [down(0)])) == [[0, 1, 2]]
}

test "a knot inside a frame is a piece of its own" {
  frame = [across(-150), across(150), down(-150), down(150)]
  expect numbers_in_pieces(woven(frame + [across(0, length: 100), down(0, length: 100)]))
    == [[0, 1, 2, 3], [4, 5]]
}

test "the pieces are those that merging at each of the nest's crossings leaves" (seed: u32) {
  nest = each(heap(seed), scatter(seed, 14))
  var model = nest.twigs.map(twig => List.filled(1, twig.id))
  for found in nest.crossings() {
    met = model.filter(piece => piece.any(twig => found.pair.has(twig)))
    model.retain(piece => not met.has(piece))
    model.push(met.flat_map(piece => piece).sorted())
  }

  expect numbers_in_pieces(nest) == model.sorted()
}
