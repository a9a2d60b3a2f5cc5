// All that a lift depends on: a nest, and the ring that it has to cover.
import ./nest { Nest }

pub const most_twigs = 20

// A ring's radius.
pub type Ring = Int where 40 <= it <= 250

pub data Design { nest: Nest, ring: Ring }
