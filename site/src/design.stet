// All that a lift depends on: a nest, and the ring that it has to cover.
import ./nest { Nest }

pub const most_twigs = 20

// A ring's radius.
pub type Ring = Int where 40 <= it <= 250

pub data Design { nest: Nest, ring: Ring }

// Whether the design can be saved and shared.
pub fn Design.is_valid(self) -> Bool { @is_within_limits() and @has_distinct_grains() }

// A twig's length, bend and heading, and the ring, are limited by their types.
fn Design.is_within_limits(self) -> Bool {
  @nest.twigs.size <= most_twigs and @nest.twigs.all(twig => twig.pose.is_in_the_mailbox())
}

// A grain gives a twig the tiny offset that orders crossings at one point, so no two may share one.
// A new twig takes the lowest that's free, so there are only as many grains as there can be twigs.
fn Design.has_distinct_grains(self) -> Bool {
  @nest.twigs.all(twig => {
    0 <= twig.grain < most_twigs
      and @nest.twigs.all(other => other.grain != twig.grain or other.id == twig.id)
  })
}
