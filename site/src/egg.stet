// The egg test. An egg may roll anywhere on the mat, so no hole may be wide enough to drop it. It
// may be laid anywhere in a ring round the floor's middle, so the mat has to cover that ring.
// A mat that's in several pieces gets no egg at all.
import ./arc { Arc }
import ./mesh { Mesh }
import ./outline { Outline }
import ./pieces { is_one_piece, pieces_of }
import ./twig { Twig, thickness }
import ./vector { Vector }

// An egg slips through end first, so only its width matters.
pub const egg_radius = 35.0

// A hole that's wider than an egg by less than this may be taken for a safe one.
const precision = 0.25

// A Coordinate is at most 1,000 and half a Length is 280, so an egg is clear of any mat this far
// out.
const beyond_every_twig = 2000

// This takes a square that's several times that size down to well below `precision`.
const most_halvings = 20

pub data Hole {
  outline: Outline,
  drop: Vector?,  // This is where an egg would fall through, if there's room for one.
}

pub type Verdict = no_mat | in_pieces(count: Int) | wide_holes(count: Int) | ring_uncovered | safe

pub fn Verdict.gets_an_egg(self) -> Bool { self is not :no_mat | :in_pieces(_) }

pub data EggTest {
  pieces: List<List<Twig>>,
  holes: List<Hole>,
  rims: List<Outline>,
  verdict: Verdict,
}

pub fn test_egg(mat: [Twig], ring: F64) -> EggTest {
  claim (result.verdict is :safe)
    == (not mat.is_empty()
      and is_one_piece(mat)
      and result.holes.all(hole => hole.drop is none)
      and result.rims.any(rim => covers(rim, ring)))
  claim (result.verdict is :no_mat) == mat.is_empty()
  claim (result.verdict is :in_pieces(_)) == not is_one_piece(mat)
  claim identical(result.pieces, pieces_of(mat))
  claim match result.verdict {
    :in_pieces(count) => count == result.pieces.size
    :wide_holes(count) => 0 < count == result.holes.count(hole => hole.drop is not none)
    :ring_uncovered | :safe => result.holes.all(hole => hole.drop is none)
    :no_mat => true
  }

  // Every hole is measured, wherever it is, and against all of the mat's twigs.
  spec lines = mat.map(twig => twig.arc())
  claim identical(result.holes.map(hole => hole.outline), Mesh.of(lines).holes)
  claim every hole in result.holes { identical(hole.drop, find_drop(hole.outline, lines)) }
  claim identical(result.rims, Mesh.of(lines).rims)

  pieces = pieces_of(mat)
  arcs = mat.map(twig => twig.arc())
  found = Mesh.of(arcs)
  holes = found.holes.map(outline => Hole { outline, drop: find_drop(outline, arcs) })
  wide = holes.count(hole => hole.drop is not none)
  verdict: Verdict = if mat.is_empty() {
    :no_mat
  } else if pieces.size > 1 {
    :in_pieces(pieces.size)
  } else if wide > 0 {
    :wide_holes(wide)
  } else if found.rims.any(rim => covers(rim, ring)) {
    :safe
  } else {
    :ring_uncovered
  }

  EggTest { pieces, holes, rims: found.rims, verdict }
}

// Where to show an egg falling: through a wide hole, or else just past the mat's nearest edge.
pub fn EggTest.way_down(self, mat: [Twig]) -> Vector? {
  claim terminates
  claim never panics

  match @verdict {
    :wide_holes(_) => @holes.filter_map(hole => hole.drop).min_by(drop => drop.length())
    :ring_uncovered => nearest_open_air(@rims, mat.map(twig => twig.arc()))
    :no_mat | :in_pieces(_) | :safe => none
  }
}

// Spirals out from the floor's middle. No twig is far outside the mailbox, so this soon ends.
fn nearest_open_air(rims: [Outline], arcs: [Arc]) -> Vector {
  for thousandths in 0..1000 * beyond_every_twig by 15 {
    distance = F64(thousandths) / 1000.0
    point = Vector.at_angle(2.0 * distance) * distance
    if room_at(point, arcs) >= egg_radius and not rims.any(rim => rim.contains(point)) {
      return point
    }
  }

  Vector { x: F64(beyond_every_twig) }
}

fn covers(rim: Outline, ring: F64) -> Bool {
  rim.contains(Vector {}) and rim.nearest_to(Vector {}).length() + thickness / 2.0 >= ring
}

// Finds the roomiest point of a hole, if an egg fits there. It cuts the hole into ever smaller
// squares, and gives up on each square as soon as no point in it could be roomy enough.
fn find_drop(hole: Outline, arcs: [Arc]) -> Vector? {
  claim if result is some(drop) { egg_fits(drop, hole, arcs) }

  var squares: List<Vector> = [hole.middle()], half_side = hole.reach()
  var best: Vector? = none, wanted = egg_radius
  if half_side < egg_radius { return none }

  for _ in 0..most_halvings {
    invariant wanted >= egg_radius and if best is some(drop) { egg_fits(drop, hole, arcs) }

    if squares.is_empty() or half_side <= precision / 8.0 { break }
    var smaller = List<Vector>()
    for center in squares {
      room = if hole.contains(center) { room_at(center, arcs) } else { 0.0 }
      if room >= wanted { (best, wanted) = (some(center), room + 0.5) }

      // No point of a square is more than 1.5 half sides from its center.
      if room + 1.5 * half_side >= wanted { smaller.extend(quarters(center, half_side / 2.0)) }
    }

    (squares, half_side) = (smaller, half_side / 2.0)
  }

  best
}

spec fn egg_fits(point: Vector, hole: Outline, arcs: [Arc]) -> Bool {
  hole.contains(point) and room_at(point, arcs) >= egg_radius
}

fn quarters(center: Vector, step: F64) -> [Vector; 4] {
  aslant = Vector { x: step, y: -step }
  [center + step, center - step, center + aslant, center - aslant]
}

// The radius of the widest egg that could pass this point without touching a twig.
fn room_at(point: Vector, arcs: [Arc]) -> F64 {
  var nearest = F64.infinity()
  for line in arcs { nearest = min(nearest, line.distance_to(point)) }
  nearest - thickness / 2.0
}
