// Two rings that have just joined have a thin neck between their new corners. For a moment, the
// sides on one side of it are within reach of an event on the other, and cutting them there would
// pull the rings apart again. These are three ways to tell, and each catches some that the others
// miss.

part of wavefront

// Whether a point is behind the place where an outward corner has only just set out.
fn Wavefront.is_behind_new_corner(
  self,
  corner: Corner,
  point: Point,
  delay: F64,
  outward: Point,
) -> Bool {
  @has_holes
    and not corner.is_inward()
    and corner.age + delay <= @radius_at(corner.origin.depth)
    and (point - corner.origin.point).dot(outward) > 0.0
}

// Whether an event is at one of the corners that a join made, and this side ends at another.
fn Wavefront.is_across_neck(self, ring: Ring, side: Place, event: Event) -> Bool {
  proved require side.at < ring.corners.size
  proved require every known in event.sides {
    known.ring != side.ring or known.at < ring.corners.size
  }

  if not @has_holes { return false }
  for end in [side.at, ring.after(side.at)] {
    Corner { node, origin, .. } = ring.corners[end]
    if (event.point - origin.point).length() > 2.0 * @radius_at(ring.depth) { continue }
    for known in event.sides {
      if known.ring != side.ring { continue }
      if [known.at, ring.after(known.at)].any(at => at != end and ring.corners[at].node == node) {
        return true
      }
    }
  }

  false
}

// Whether a corner that's about to hit a side of its own ring would cut off a loop that turns the
// wrong way. Two new corners share a whole turn and the old corner's, and neither gets more than
// one.
fn Wavefront.would_undo_join(self, ring: Ring, at: Size, side: Size, delay: F64) -> Bool {
  proved require at < ring.corners.size and side < ring.corners.size

  if not @has_holes or delay > @radius_at(ring.depth) { return false }
  cut_out = ring.turning_between(side, at)
  is_island = ring.is_hole and cut_out < ring.corners[at].turn
  turn = cut_out + if is_island { 2.0 * tau } else { 0.0 }
  not (ring.corners[at].turn <= turn <= tau)
}
