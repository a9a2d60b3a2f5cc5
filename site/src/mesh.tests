import ./nest { Nest }
import ./samples { across, basket, down, heap, scatter, woven }

fn mesh_of(nest: Nest) -> Mesh { Mesh.of(nest.twigs.map(twig => twig.arc())) }

test "three twigs each way make four holes" {
  found = mesh_of(basket([-50, 0, 50], [-40, 0, 60]))
  hundreds = found.holes.map(hole => (hole.area() / 100.0).round().to_int_clamped())
  expect hundreds.sorted() == [20, 20, 30, 30]
  expect found.rims.size == 1
}

test "twigs that cross without enclosing anything make no hole" {
  expect mesh_of(basket([0], [-40, 0, 60])) == Mesh { holes: [], rims: [] }
}

test "a twig that ends inside a hole doesn't divide it" {
  square = [across(-50), across(50), down(-50), down(50), down(0, y: -190)]
  expect mesh_of(woven(square)).holes.size == 1
}

// Euler's formula says how many faces a drawing in the plane has, and a wrong turn would break it.
test "no hole is lost or merged, even where twigs coincide" (seed: u32) {
  nest = heap(seed)
  (arcs, crossings) = (nest.twigs.map(twig => twig.arc()), nest.crossings())
  strands = List.filled_by(arcs.size, twig => crossings_along(crossings, twig))
  var piece_of = List.filled_by(arcs.size, twig => twig)
  for found in crossings {
    (from, to) = (piece_of[found.pair.first], piece_of[found.pair.second])
    piece_of = piece_of.map(piece => if piece == from { to } else { piece })
  }

  pieces = Set.of(crossings.map(found => piece_of[found.pair.first])).size
  stretches = strands.sum(strand => max(Int(strand.size) - 1, 0))
  expect Maze { arcs, strands }.outlines().size == stretches - crossings.size + 2 * pieces
}

test "the holes fill the rims" (seed: u32) {
  nest = each(heap(seed), scatter(seed, 14))
  found = mesh_of(nest)
  var unfilled = 0.0
  for outline in found.rims + found.holes { unfilled -= outline.area() }

  // Only slivers with an area of up to 1 are left out, and there are fewer holes than crossings.
  expect unfilled.abs() <= F64(nest.crossings().size - found.holes.size)
}

test "an outline never strays from the twigs, even round the tightest bend" (seed: u32) {
  nest = scatter(seed, 10)
  (arcs, found) = (nest.twigs.map(twig => twig.arc()), mesh_of(nest))
  for outline in found.rims + found.holes {
    for at, point in outline.points {
      halfway = (point + outline.points[(at + 1) % outline.points.size]) / 2.0
      expect arcs.any(line => line.distance_to(halfway) < 0.5)
    }
  }
}
