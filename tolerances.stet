// How much is allowed for rounding, and how far a tolerance goes.

// Rounding has kept a sound skeleton from being found.
pub data Unstable {}

pub Unstable is Shown {
  fn text(self) -> Text {
    "the polygon has slits or slivers that are too fine to tell apart from rounding"
  }
}

// How far rounding may move a point, in a polygon's standard form. It's the least tolerance that a
// caller can have.
pub const rounding = 1e-13

// How close things have to be to coincide, at a given depth.
pub fn tolerance_at(tolerance: F64, depth: F64) -> F64 {
  min(tolerance, max(most_tolerance_at(depth), rounding))
}

// The tolerance is less near the outline, so that an event can't reach across a narrow gap in the
// polygon, or flatten a facet.
pub fn most_tolerance_at(depth: F64) -> F64 { depth / 8.0 }

// Rounding adds up over many events, even if the tolerance is zero.
pub const total_rounding = 1e-10

pub fn allowed_error(tolerance: F64, depth: F64) -> F64 {
  8.0 * tolerance_at(tolerance, depth) + total_rounding
}
