// All that a lift depends on: a nest, and the ring that it has to cover.
import ./nest { Nest }

pub const most_twigs = 20

// A ring's radius.
pub type Ring = Int where 40 <= it <= 250

pub data Design { nest: Nest, ring: Ring }

// A twig's length, bend and heading, and the ring, are limited by their types.
pub fn Design.is_within_limits(self) -> Bool {
  @nest.twigs.size <= most_twigs
    and @nest.twigs.all(twig => twig.pose.is_in_the_mailbox() and 0 <= twig.grain < most_twigs)
    and @nest.twigs.all(
      twig => @nest.twigs.all(other => other.grain != twig.grain or other.id == twig.id)
    )
}
