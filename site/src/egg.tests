import math { pi }
import random
import ./crossing { Crossing, Pair, find_crossings }
import ./samples { across, basket, down, heap, scatter, woven }

test "with no twigs there's no mat" { expect test_egg([], 10.0).verdict == :no_mat }

// An egg is 70 wide and a twig is 10, so the limit is 80 from one twig's center to the next.
test "a hole drops the egg as soon as it's wider both ways" {
  expect test_egg(basket([-40, 39], [-40, 39]).twigs, 30.0).verdict == :safe
  expect test_egg(basket([-40, 41], [-40, 41]).twigs, 30.0).verdict == :wide_holes(1)
  expect test_egg(basket([-40, 39], [-150, 150]).twigs, 30.0).verdict == :safe
}

// Three to eight twigs that bow round a circle, at uneven angles, and whose center lines touch it.
fn fence(seed: u32, middle: Vector, distance: F64) -> List<Arc> {
  var rng = random.new(seed), arcs = List<Arc>()
  (sides, first_angle) = (3 + rng.below(6), 2.0 * pi * rng.float())
  for side in 0..sides {
    outward =
      Vector.at_angle(first_angle + 2.0 * pi * (F64(side) + 0.15 * rng.float()) / F64(sides))
    radius = 100.0 + 900.0 * rng.float()
    arcs.push(Arc {
      center: middle + outward * (distance - radius),
      radius,
      outward,
      half_length: 150.0,
    })
  }

  arcs
}

// An egg and half a twig reach 40 from the egg's middle, and 0.4% of its radius is 0.14.
test "a hole of any shape drops an egg if it's 0.4% wider, and never if it's narrower" (seed: u32) {
  (middle, distance) = (Vector { x: 120.0, y: -70.0 }, each(39.99, 40.14))
  arcs = fence(seed, middle, distance)
  hole =
    Mesh.of(arcs).holes.first_where(found => found.contains(middle)) else panic("it's fenced in")
  expect (find_drop(hole, arcs) is not none) == (distance > 40.0)
}

test "a wide hole counts even outside the ring, and the egg falls through its middle" {
  found = test_egg(basket([-30, 30, 130], [-30, 30, 130]).twigs, 20.0)
  expect found.verdict == :wide_holes(1)
  drops = found.holes.filter_map(hole => hole.drop)
  expect drops[0].distance_to(Vector { x: 80.0, y: 80.0 }) < 3.0
}

test "a wide hole is found in any corner of the mailbox, though separate pieces come first" {
  (x, y) = (each(-240, 540), each(-230, 230))
  mat = basket([-30, 30], [-30, 30]).twigs
  frame = [-42, 42].flat_map(side => [
    across(y + side, x: x, length: 100),
    down(x + side, y: y, length: 100),
  ])
  expect test_egg(mat, 20.0).verdict == :safe
  found = test_egg(woven(mat + frame).twigs, 20.0)
  expect found.holes.count(hole => hole.drop is not none) == 1
  expect found.verdict == :in_pieces(2) and found.way_down(mat + frame) is none
}

test "a bare frame drops the egg, however large it is" {
  half = each(45, 125, 270)
  frame = [-half, half].flat_map(side => [across(side, length: 560), down(side, length: 560)])
  expect test_egg(woven(frame).twigs, 40.0).verdict == :wide_holes(1)
}

test "the end of a twig that pokes into a hole can stop the egg" {
  square = [across(-43), across(43), down(-43), down(43), down(0, y: -190)]
  expect test_egg(woven(square[..4]).twigs, 30.0).verdict == :wide_holes(1)
  expect test_egg(woven(square).twigs, 30.0).verdict == :safe
}

test "the mat has to cover all of the ring, up to its twigs' outer edges" {
  (wide, narrow) = ([-60, 0, 60], each([-60, 0, 50], [-50, 0, 60]))
  mat = each(basket(wide, narrow), basket(narrow, wide)).twigs
  expect test_egg(mat, 54.0).verdict == :safe
  expect test_egg(mat, 56.0).verdict == :ring_uncovered
}

test "a mat that's beside the ring doesn't cover it" {
  expect test_egg(basket([100, 150], [100, 150]).twigs, 20.0).verdict == :ring_uncovered
}

test "the search agrees with trying the egg all over each hole" (seed: u32) {
  mat = heap(seed).twigs
  arcs = mat.map(twig => twig.arc())
  for hole in test_egg(mat, 30.0).holes {
    if hole.drop is some(drop) {
      bark = arcs.flat_map(line => line.trace(-line.half_length, line.half_length))
      expect hole.outline.contains(drop) and bark.all(point => point.distance_to(drop) >= 40.0)
    } else if hole.outline.area() > 5000.0 {  // An egg and half a twig round it cover 5,027.
      expect not has_room_on_grid(hole.outline, arcs)
    }
  }
}

fn has_room_on_grid(hole: Outline, arcs: [Arc]) -> Bool {
  (middle, reach) = (hole.middle(), hole.reach().to_int_clamped())
  for x in -reach..reach by 4 {
    for y in -reach..reach by 4 {
      point = middle + Vector { x: F64(x), y: F64(y) }
      if hole.contains(point) and arcs.all(line => line.distance_to(point) > 40.125) { return true }
    }
  }

  false
}

test "wherever an egg would fit, it's in a wide hole just if twigs surround it" (seed: u32) {
  nest = scatter(seed, 14)
  (arcs, crossings) = (nest.twigs.map(twig => twig.arc()), nest.crossings())
  found = test_egg(nest.twigs, 30.0)
  for x in -260..=560 by 40 {
    for y in -240..=240 by 40 {
      point = Vector { x: F64(x), y: F64(y) }
      if arcs.any(line => line.distance_to(point) <= 40.125) { continue }
      is_inside = is_surrounded(point, arcs, crossings)
      expect found.holes.any(hole => hole.drop is not none and hole.outline.contains(point))
        == is_inside
      expect found.rims.any(rim => rim.contains(point)) == is_inside
    }
  }
}

test "a ring is only taken as covered if each part is under a twig or surrounded" (seed: u32) {
  (nest, ring) = (heap(seed), each(30.0, 62.0, 100.0))
  (arcs, crossings) = (nest.twigs.map(twig => twig.arc()), nest.crossings())
  if not Mesh.of(arcs).rims.any(rim => covers(rim, ring)) { return }

  // A twig's bark reaches 5 from its center line, and an outline cuts its corners by under 0.25.
  for degrees in 0..360 by 10 {
    point = Vector.at_angle(F64(degrees).to_radians()) * ring
    expect arcs.any(line => line.distance_to(point) < 5.25) or is_surrounded(point, arcs, crossings)
  }
}

// This knows nothing of holes or outlines. It follows the twigs from crossing to crossing, and adds
// up how far it has gone round the point. If two routes differ by a turn, they surround it. It
// takes long steps, so the point has to be clear of the twigs' bark.
fn is_surrounded(point: Vector, arcs: [Arc], crossings: [Crossing]) -> Bool {
  var piece_of = List.filled_by(arcs.size, twig => twig), bearings = List.filled(arcs.size, 0.0)
  for found in crossings {
    Pair { first, second } = found.pair
    gap = (bearings[first] + sweep(point, arcs[first], found.along_first))
      - (bearings[second] + sweep(point, arcs[second], found.along_second))
    (ours, theirs) = (piece_of[first], piece_of[second])
    if ours == theirs and gap.abs() > pi { return true }
    for twig in 0..arcs.size {
      if piece_of[twig] == theirs {
        (piece_of[twig], bearings[twig]) = (ours, bearings[twig] + gap)
      }
    }
  }

  false
}

// The angle that's swept out, as seen from a point, in going along a twig from its middle.
fn sweep(point: Vector, line: Arc, along: F64) -> F64 {
  var angle = 0.0, from = line.point_at(0.0) - point
  for step in 1..=4 {
    to = line.point_at(along * F64(step) / 4.0) - point
    (angle, from) = (angle + from.cross(to).atan2(from.dot(to)), to)
  }

  angle
}

// The rows' ends stick out too close together for an egg, so it has to go round them.
test "an egg rolls off at the nearest place that's clear of the mat" {
  mat = basket([-60, 0, 60], [-60, -20, 20]).twigs
  point = test_egg(mat, 50.0).way_down(mat) else panic("the ring is uncovered")
  expect point.x.is_near(59.0, 5.0) and point.y.abs().is_near(100.0, 5.0)
}

test "an egg that's lost is shown falling clear of every twig" (seed: u32) {
  for mat in pieces_of(each(heap(seed), scatter(seed, 6)).twigs) {
    arcs = mat.map(twig => twig.arc())
    found = test_egg(mat, 280.0)
    point = found.way_down(mat) else panic("none of these mats covers so wide a ring")
    expect arcs.all(line => line.distance_to(point) >= 40.0) and point.length() < 700.0
    expect is_surrounded(point, arcs, find_crossings(arcs)) == (found.verdict is :wide_holes(_))
  }
}

test "the searches' limits leave room for the longest twig in the farthest place" (twig: Twig) {
  farthest = twig.pose.middle().length() + F64(twig.length) / 2.0
  expect farthest + thickness + egg_radius < F64(beyond_every_twig)
  expect (2.0 * farthest).ldexp(-most_halvings) < precision / 8.0
}
