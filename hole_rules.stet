// Four rules that keep sides out of events, where the polygon has holes.
//
// Three are about necks. Two rings that have just joined have a thin neck between their two new
// corners. For a moment, the sides on one side of it are within the radius of an event on the
// other, and cutting them there would pull the rings apart again. The facets then don't close, or
// aren't flat, and the attempt fails. That's rare for one hole, but among thousands with walls that
// are parallel but for rounding, nearly every attempt would fail if any one rule were left out.
//
// A plain polygon has no necks, since its rings never join, and it goes without all four rules.
// They can't tell a join's corners from those of any other event, so they'd only change which of
// its close events are merged, and with that its answers. A rounded star's middle would often gain
// or lose a node.

part of wavefront

// Whether a point is behind the place where an outward corner has only just set out. A side counts
// as running on past its end by the radius, so without this it would reach right over the neck. A
// corner on the far side could then run into it, or an event there could take it in.
fn Wavefront.is_behind_new_corner(
  self,
  corner: Corner,
  point: Point,
  delay: F64,
  outward: Point,
) -> Bool {
  @has_holes
    and not corner.is_inward()
    and corner.age + delay <= @radius_at(corner.origin.depth)
    and (point - corner.origin.point).dot(outward) > 0.0
}

// Whether an event is at one of the corners that a join made, and this side ends at another. The
// rule above misses such a side if the event isn't behind that other corner. Without this, the
// event would take the side in, as it may where two holes have met tip to tip.
fn Wavefront.is_across_neck(self, ring: Ring, side: Place, event: Event) -> Bool {
  proved require side.at < ring.corners.size
  proved require every known in event.sides {
    known.ring != side.ring or known.at < ring.corners.size
  }

  if not @has_holes { return false }
  for end in [side.at, ring.after(side.at)] {
    Corner { node, origin, .. } = ring.corners[end]
    if (event.point - origin.point).length() > 2.0 * @radius_at(ring.depth) { continue }
    for known in event.sides {
      if known.ring != side.ring { continue }
      if [known.at, ring.after(known.at)].any(at => at != end and ring.corners[at].node == node) {
        return true
      }
    }
  }

  false
}

// Whether a corner that's about to hit a side of its own ring would cut off a ring that turns the
// wrong way. Two new corners share a whole turn and the old corner's, and neither gets more than
// one. The rules above go by where the corners are, so without this, a corner that's right at the
// neck could start an event of its own with a side across it.
fn Wavefront.would_undo_join(self, ring: Ring, at: Size, side: Size, delay: F64) -> Bool {
  proved require at < ring.corners.size and side < ring.corners.size

  if not @has_holes or delay > @radius_at(ring.depth) { return false }
  cut_out = ring.turning_between(side, at)
  is_island = ring.is_hole and cut_out < ring.corners[at].turn
  turn = cut_out + if is_island { 2.0 * tau } else { 0.0 }
  not (ring.corners[at].turn <= turn <= tau)
}

// The share of an event's radius by which a corner may miss a side, and still run into it. `rate`
// is how fast it's closing on the side's line.
//
// Holes often have edges in line, and a corner that grazes one's line crosses it at almost any
// time. With the whole radius, it would bring on an event before the other holes had got there, and
// a surveyed grille would have several events at a crossing.
fn Wavefront.share_of_radius(self, rate: F64) -> F64 {
  if @has_holes { min(rate, 1.0) } else { 1.0 }
}
