// Turns shapes into the text of SVG attributes.
import ./arc { Arc }
import ./twig { Twig, thickness }
import ./vector { Vector }

fn coordinates(point: Vector) -> Text { "{point.x.to_fixed(1)} {point.y.to_fixed(1)}" }

pub fn translate(to: Vector) -> Text { "translate({coordinates(to)})" }

// A transform that puts a drawing on an arc, facing toward its tip.
pub fn onto(line: Arc, along: F64) -> Text {
  "{translate(line.point_at(along))} rotate({line.heading_at(along).degrees().to_fixed(0)})"
}

pub fn polygon(points: [Vector]) -> Text { "M {points.map(coordinates).join(" L ")} Z" }

// A browser finds an arc's center from its ends, and near a half circle their rounding would throw
// that far out. So this is drawn in two halves, which turn through 100 degrees at most.
pub fn stretch(line: Arc, from: F64, to: F64) -> Text {
  radius = line.radius.to_fixed(1)
  (start, end) = (coordinates(line.point_at(from)), coordinates(line.point_at(to)))
  middle = coordinates(line.point_at((from + to) / 2.0))
  "M {start} A {radius} {radius} 0 0 1 {middle} A {radius} {radius} 0 0 1 {end}"
}

pub fn center_line(line: Arc) -> Text { stretch(line, -line.half_length, line.half_length) }

pub fn center_lines(twigs: [Twig]) -> Text { twigs.map(twig => center_line(twig.arc())).join(" ") }

// A twig's outline. It tapers and has knots, but stays close to the thickness that the rules use.
pub fn bark(twig: Twig) -> Text { polygon(edge(twig, 1.0) + edge(twig, -1.0).reversed()) }

fn edge(twig: Twig, side: F64) -> List<Vector> {
  (line, steps, phase) = (twig.arc(), twig.length / 7, F64(twig.grain) * 2.1 + side)
  List.filled_by(steps + 1, step => {
    fraction = F64(step) / F64(steps) * 2.0 - 1.0
    along = fraction * line.half_length
    knots = 1.5 * (along / 27.0 + phase).sin().powi(24) + 0.4 * (along / 11.0 + phase * 3.0).sin()
    line.point_at(along) + line.outward_at(along) * side * (thickness / 2.0 - fraction + knots)
  })
}
