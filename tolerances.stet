// How much is allowed for rounding, and how far a tolerance goes. The claims about insets and cuts
// write these numbers out for themselves, so that a slip here can't change them too.

// How far rounding may move a point, in a polygon's standard form. It's the least tolerance that a
// caller can have.
pub const rounding = 1e-13

// Rounding adds up over many events, even if the tolerance is zero.
pub const total_rounding = 1e-10

// Rounding has kept a sound skeleton from being found.
pub data Unstable {}

pub Unstable is Shown {
  fn text(self) -> Text {
    "the polygon has slits or slivers that are too fine to tell apart from rounding"
  }
}

// The whole tolerance only applies from this many tolerances deep.
const tolerances_deep = 8.0

// How close things have to be to coincide at a depth, in any units. It's less near the outline, so
// that an event can't reach across a narrow gap in the polygon, or flatten a facet. It's 0 at the
// outline itself, so an inset of no depth is the polygon.
pub fn tolerance_at(tolerance: F64, depth: F64) -> F64 { min(tolerance, depth / tolerances_deep) }

// The same, for finding and checking a skeleton in standard form. Points that are worked out there
// are off by rounding however shallow they are, so a tiny depth doesn't take the tolerance below
// that. Insets and cuts are in the caller's units, where `rounding` isn't a length.
pub fn standard_tolerance_at(tolerance: F64, depth: F64) -> F64 {
  tolerance_at(tolerance, max(depth, tolerances_deep * rounding))
}

// Merging moves nodes, and may bend a facet by up to this many tolerances.
const tolerances_from_flat = 8.0

// How far from flat a facet may be, in standard form.
pub fn allowed_error(tolerance: F64, depth: F64) -> F64 {
  tolerances_from_flat * standard_tolerance_at(tolerance, depth) + total_rounding
}
