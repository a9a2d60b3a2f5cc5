// The row that the spare twigs make on the door, whenever a twig is added or removed.
import ./nest { Nest }
import ./row_landing { is_nearest_free, nearest_free }
import ./row_places { place_in_row }
import ./row_search { Row, hides_no_twig, is_woven_alike }
import ./trial { is_spare, spare_twigs }
import ./twig { Twig }

// Lines the spare twigs up, and then lays a twig of this shape at the end of their row, or as
// near to there as it can be seen.
pub fn add_to_row(edit nest: Nest, shape: Twig) {
  spec added = (old nest).twigs.size
  spec in_row = spare_twigs(old nest).size + 1
  claim nest.twigs.size == added + 1 and moves_only_spare_twigs(old nest, nest, in_row)
  claim is_nearest_free(
    nest.twigs[added].pose,
    place_in_row(in_row - 1, in_row),
    nest.twigs[..added],
  )
  claim nest.twigs[added].length == shape.length and nest.twigs[added].bend == shape.bend
  claim nest.differs_only_at(old nest, added)
  claim hides_no_twig(old nest, nest)

  count = spare_twigs(nest).size + 1
  nest = Row.of(nest, count).neatest()
  nest.add(Twig { ..shape, pose: nearest_free(place_in_row(count - 1, count), nest.twigs) })
}

pub fn line_up(edit nest: Nest) {
  claim nest.twigs.size == (old nest).twigs.size
  claim moves_only_spare_twigs(old nest, nest, spare_twigs(old nest).size)
  claim is_woven_alike(old nest, nest)
  claim hides_no_twig(old nest, nest)

  // So it never costs the player a spare twig.
  claim every twig: Int { is_spare(nest, twig) == is_spare(old nest, twig) }

  nest = Row.of(nest, spare_twigs(nest).size).neatest()
}

// Each twig is as it was, unless it was spare and has gone to its own place in a row of `count`.
spec fn moves_only_spare_twigs(before: Nest, after: Nest, count: Int) -> Bool {
  every id, twig in before.twigs {
    after.twigs[id] == twig
      or (is_spare(before, id)
        and spare_twigs(before).find(id) is some(at)
        and after.twigs[id] == Twig { ..twig, pose: place_in_row(at, count) })
  }
}
