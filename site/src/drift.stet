// Where the pieces of a nest that has come apart drift to.
import ./twig { Twig }
import ./vector { Vector }

const gap = 90.0

// The pieces spread out along one line, in the order that they already lie along it. So each moves
// away from every other, even if one is inside another.
pub fn drifts(pieces: [List<Twig>]) -> List<Vector> {
  middles = pieces.map(middle_of)
  widest = middles.flat_map(from => middles.map(to => to - from)).max_by(span => span.length())
    else return []
  way = Vector.at_angle(widest.degrees().to_radians())
  places = List.filled_by(middles.size, at => (middles[at].dot(way), at))
  places.map(place => {
    way * gap * (F64(places.count(other => other < place)) - F64(places.size - 1) / 2.0)
  })
}

fn middle_of(piece: [Twig]) -> Vector {
  var total = Vector {}
  for twig in piece { total += twig.pose.middle() }
  total / F64(piece.size)
}
