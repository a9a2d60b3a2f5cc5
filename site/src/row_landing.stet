// Where a new twig lands, which is as near to its place in the row as it can be seen.
import ./design { most_twigs }
import ./row_places { are_too_near, place_in_row }
import ./twig { Pose, Twig, back_wall }

// A new twig goes no further out than the last place in the longest row.
const outermost = place_in_row(most_twigs - 1, most_twigs).x

pub fn is_taken(place: Pose, twigs: [Twig]) -> Bool {
  twigs.any(twig => are_too_near(place, twig.pose))
}

// There are 890 whole values of x from the back wall to `outermost`. A twig takes at most 19 of
// them, so nineteen twigs take at most 361, and there's always one left.
pub fn nearest_free(place: Pose, twigs: [Twig]) -> Pose {
  claim is_nearest_free(result, place, twigs)

  across = List.filled_by(outermost - back_wall + 1, step => back_wall + step)
  free = across.filter(at => not is_taken(Pose { ..place, x: at }, twigs))
  prove every at in back_wall..=outermost {
    across[at - back_wall] == at and (is_taken(Pose { ..place, x: at }, twigs) or free.has(at))
  }

  x = free.min_by(at => ((at - place.x).abs(), -at))
    else panic("twenty twigs can't fill the mailbox")
  Pose { ..place, x }
}

// It differs from the place only in x, and any free x that's as near as this one is smaller.
pub spec fn is_nearest_free(pose: Pose, place: Pose, twigs: [Twig]) -> Bool {
  pose == Pose { ..place, x: pose.x }
    and back_wall <= pose.x <= outermost
    and not is_taken(pose, twigs)
    and every x in back_wall..=outermost {
      (strayed, other) = ((pose.x - place.x).abs(), (x - place.x).abs())
      is_taken(Pose { ..place, x }, twigs) or other > strayed or (other == strayed and x <= pose.x)
    }
}
