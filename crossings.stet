// Finds where an inset's outlines go through themselves or each other by more than rounding. Sides
// that only touch don't count.

import ./gauges { Gauge }
import ./insets { Outline }
import ./polygon { Point }

// The part of an outline that came from one edge.
pub data Side { start: Point, end: Point, edge: Size }

pub fn sides_of(piece: Outline) -> List<Side> {
  count = min(piece.points.size, piece.edges.size)
  List.filled_by(count, at => {
    Side { start: piece.points[at], end: piece.points[(at + 1) % count], edge: piece.edges[at] }
  })
}

pub fn outline_of(ring: [Side]) -> Outline {
  Outline { points: ring.map(side => side.start), edges: ring.map(side => side.edge) }
}

// A side, and where the side after it ends.
pub data Place { side: Side, next: Point }

// A side's ring, and its position among the sides of all the rings.
pub data Position { ring: Size, at: Size }

pub data Crossing { first: Position, second: Position }

// Whether each crossing is between two of these rings' sides.
pub spec fn are_among(found: [Crossing], rings: [List<Side>]) -> Bool {
  count = rings.sum(ring => ring.size)
  every crossing in found { crossing.first.at < count and crossing.second.at < count }
}

// The box around a side.
data Bounds { position: Position, low: Point, high: Point }

// Sweeps from left to right, and compares only the sides whose boxes overlap.
pub fn find_crossings(rings: [List<Side>], gauge: Gauge) -> List<Crossing> {
  claim are_among(result, rings)

  var places = List<Place>(), boxes = List<Bounds>(), found = List<Crossing>()
  for ring, sides in rings {
    invariant places.size == rings[..ring].sum(done => done.size)
    invariant every box in boxes { box.position.at < places.size }

    places.reserve(sides.size)
    boxes.reserve(sides.size)
    for at, side in sides {
      (low, high) = (side.start.min(side.end), side.start.max(side.end))
      boxes.push(Bounds { position: Position { ring, at: places.size }, low, high })
      places.push(Place { side, next: sides[(at + 1) % sides.size].end })
    }
  }

  margin = 4.0 * gauge.slack * gauge.size
  boxes.sort_by(box => box.low.x)
  prove every box in boxes { box.position.at < places.size }
  for at, box in boxes {
    place = places[box.position.at]
    along = gauge.offset(place.side.start, place.side.end)
    direction = along / along.length()
    for other in boxes[at + 1..] {
      if other.low.x > box.high.x { break }
      if other.low.y > box.high.y or box.low.y > other.high.y { continue }

      // Long, slanting sides have thousands of boxes over theirs, so this rules most out quickly.
      across = places[other.position.at]
      before = direction.cross(across.side.start - place.side.start)
      after = direction.cross(across.side.end - place.side.start)
      if (before > margin and after > margin) or (before < -margin and after < -margin) { continue }
      if crossing_point(place, across, gauge) is none { continue }
      found.push(Crossing { first: box.position, second: other.position })
    }
  }

  found
}

pub inline fn crossing_point(first: Place, second: Place, gauge: Gauge) -> Point? {
  if crosses_at_end(first, second, gauge) { return first.side.end }
  if crosses_at_end(second, first, gauge) { return second.side.end }

  share = try share_to_line(first.side, second.side, gauge)
  if share_to_line(second.side, first.side, gauge) is none { return none }
  first.side.start + (first.side.end - first.side.start) * share
}

// How far along a side it meets another's line, if it goes through by more than rounding.
fn share_to_line(side: Side, line: Side, gauge: Gauge) -> F64? {
  before = gauge.left_of(line.start, line.end, side.start)
  after = gauge.left_of(line.start, line.end, side.end)
  if gauge.are_opposite(before, after) { before / (before - after) } else { none }
}

// Whether a ring goes through another right at the corner where a side ends. Pieces that have just
// split share a corner, and symmetry can put a corner in the middle of a side.
fn crosses_at_end(place: Place, other: Place, gauge: Gauge) -> Bool {
  corner = place.side.end
  is_shared = corner == other.side.end
  if not is_shared and not is_partway_along(other.side, corner, gauge) { return false }

  bend = Bend { start: place.side.start, corner, end: place.next }
  across = Bend {
    start: other.side.start,
    corner,
    end: if is_shared { other.next } else { other.side.end },
  }

  bend.separates(across, gauge) and across.separates(bend, gauge)
}

// A path along two sides in a row.
data Bend { start: Point, corner: Point, end: Point }

// Whether another path starts on one side of this one, and ends on the other.
fn Bend.separates(self, other: Bend, gauge: Gauge) -> Bool {
  gauge.are_opposite(@left_of(other.start, gauge), @left_of(other.end, gauge))
}

fn Bend.left_of(self, spot: Point, gauge: Gauge) -> F64 {
  (first, second) = (gauge.left_of(@start, @corner, spot), gauge.left_of(@corner, @end, spot))
  if gauge.left_of(@start, @corner, @end) > 0.0 { min(first, second) } else { max(first, second) }
}

fn is_partway_along(side: Side, spot: Point, gauge: Gauge) -> Bool {
  gauge.offset(spot, side.start).dot(gauge.offset(spot, side.end)) < 0.0
    and gauge.left_of(side.start, side.end, spot).abs() <= gauge.slack
}
