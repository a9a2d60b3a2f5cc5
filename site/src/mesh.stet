// Finds the holes in a heap of twigs by walking along them, and turning right at every crossing.
// Such a walk goes clockwise round one hole, or counterclockwise round the outside of the heap.
import ./arc { Arc }
import ./crossing { Crossing, crossings_along, find_crossings, names }
import ./outline { Outline }
import ./vector { Vector }

pub data Mesh {
  holes: List<Outline>,
  rims: List<Outline>,  // There's one for each separate piece of the mat.
}

// Setting off from a twig's crossing number `at`, toward its tip (1) or its butt (-1).
data Step { twig: Int, at: Int, direction: Int }

// `strands` has each twig's crossings, in order.
type Maze { arcs: [Arc], strands: List<List<Crossing>> }
  claim @strands.size == @arcs.size
  // A crossing is on both of its twigs, so a walk can always turn there.
  claim every twig, strand in @strands {
    every found in strand {
      0 <= found.pair.other(twig) < @strands.size
        and names(@strands[found.pair.other(twig)], found.pair)
    }
  }

spec fn Maze.has(self, step: Step) -> Bool {
  0 <= step.twig < @strands.size
    and 0 <= step.at < @strands[step.twig].size
    and step.direction is 1 | -1
}

pub fn Mesh.of(arcs: [Arc]) -> Mesh {
  // Only slivers are left out, so a hole counts however large it is and wherever it lies.
  claim identical(result.holes, Maze.of(arcs).outlines().filter(found => found.area() > 1.0))
  claim identical(result.rims, Maze.of(arcs).outlines().filter(found => found.area() < -1.0))

  outlines = Maze.of(arcs).outlines()

  // A walk round twigs that enclose nothing has no area, apart from rounding errors.
  Mesh {
    holes: outlines.filter(found => found.area() > 1.0),
    rims: outlines.filter(found => found.area() < -1.0),
  }
}

fn Maze.of(arcs: [Arc]) -> Maze {
  crossings = find_crossings(arcs)
  Maze { arcs, strands: List.filled_by(arcs.size, twig => crossings_along(crossings, twig)) }
}

fn Maze.outlines(self) -> List<Outline> {
  var taken = Set<Step>(), outlines = List<Outline>()
  for twig, strand in @strands {
    for at in 0..strand.size {
      for direction in [1, -1] {
        start = Step { twig, at, direction }
        if not taken.has(start) { outlines.push(@walk(start, edit taken)) }
      }
    }
  }

  outlines
}

fn Maze.walk(self, start: Step, edit taken: Set<Step>) -> Outline {
  proved require @has(start) and every earlier in taken { @has(earlier) }
  claim every earlier in taken { @has(earlier) }
  claim terminates
  claim never panics

  var points: List<Vector> = [@strands[start.twig][start.at].point], step = start
  while taken.add(step) {
    invariant @has(step) and every earlier in taken { @has(earlier) }
    decreases @steps().size - taken.size

    proof steps_run_out(self, taken)
    strand = @strands[step.twig]
    if strand.get(step.at + step.direction) is some(next) {
      stretch = @arcs[step.twig].trace(strand[step.at].along(step.twig), next.along(step.twig))
      points.extend(stretch[1..])
      step = @turn_right(Step { ..step, at: step.at + step.direction })
    } else {
      // The twig ends, so the walk goes round the end and comes back to the same crossing.
      step = @turn_right(Step { ..step, direction: -step.direction })
    }
  }

  Outline { points }
}

// A crossing's second twig points to the right of its first, so the first points to the left of
// the second.
fn Maze.turn_right(self, step: Step) -> Step {
  proved require @has(step)
  claim @has(result)
  claim never panics

  pair = @strands[step.twig][step.at].pair
  twig = pair.other(step.twig)
  at = @strands[twig].find_where(crossing => crossing.pair == pair)
    else panic("a crossing is on both of its twigs")
  Step { twig, at, direction: if twig == pair.second { step.direction } else { -step.direction } }
}

spec fn Maze.steps(self) -> [Step] {
  range_list(0, @strands.size).flat_map(twig => steps_along(twig, @strands[twig].size))
}

spec fn steps_along(twig: Int, crossings: Int) -> [Step] {
  require 0 <= twig <= Int.max_value() and 0 <= crossings <= Int.max_value()
  claim every step: Step {
    if step.twig == twig and 0 <= step.at < crossings and step.direction is 1 | -1 {
      result.has(step)
    }
  } by {
    prove result[if step.direction == 1 { step.at } else { crossings + step.at }] == step
  }

  range_list(0, crossings).map(at => Step { twig, at, direction: 1 })
    + range_list(0, crossings).map(at => Step { twig, at, direction: -1 })
}

// A walk ends because it never takes a step twice, and the maze has only so many.
proof fn steps_run_out(maze: Maze, taken: Set<Step>) {
  require every step in taken { maze.has(step) }
  claim taken.size <= maze.steps().size

  prove every step in taken { maze.steps().has(step) } by {
    prove range_list(0, maze.strands.size)[step.twig] == step.twig
  }

  pigeonhole(taken.keys(), step => step, maze.steps())
}
