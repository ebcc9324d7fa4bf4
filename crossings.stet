// Finds where an inset's outlines go through themselves or each other by more than rounding. Sides
// that only touch don't count.

import ./gauges { Gauge }
import ./insets { Outline }
import ./polygon { Point }

// The part of an outline that came from one edge.
pub data Side { start: Point, end: Point, edge: Size }

pub fn sides_of(outline: Outline) -> List<Side> {
  count = min(outline.points.size, outline.edges.size)
  List.filled_by(count, at => {
    Side {
      start: outline.points[at],
      end: outline.points[(at + 1) % count],
      edge: outline.edges[at],
    }
  })
}

pub fn outline_of(sides: [Side]) -> Outline {
  Outline { points: sides.map(side => side.start), edges: sides.map(side => side.edge) }
}

// A side, and where the side after it ends.
pub data LinkedSide { side: Side, next: Point }

// A side's outline, and its position among the sides of all the outlines.
pub data Position { outline: Size, at: Size }

pub data Crossing { first: Position, second: Position }

// Whether each crossing is between two of these outlines' sides.
pub spec fn are_among(found: [Crossing], outlines: [List<Side>]) -> Bool {
  count = outlines.sum(sides => sides.size)
  every crossing in found { crossing.first.at < count and crossing.second.at < count }
}

// The box around a side.
data SideBox { position: Position, low: Point, high: Point }

// Sweeps from left to right, and compares only the sides whose boxes overlap.
pub fn find_crossings(outlines: [List<Side>], gauge: Gauge) -> List<Crossing> {
  claim are_among(result, outlines)

  var linked = List<LinkedSide>(), boxes = List<SideBox>(), found = List<Crossing>()
  for outline, sides in outlines {
    invariant linked.size == outlines[..outline].sum(done => done.size)
    invariant every box in boxes { box.position.at < linked.size }

    linked.reserve(sides.size)
    boxes.reserve(sides.size)
    for at, side in sides {
      (low, high) = (side.start.min(side.end), side.start.max(side.end))
      boxes.push(SideBox { position: Position { outline, at: linked.size }, low, high })
      linked.push(LinkedSide { side, next: sides[(at + 1) % sides.size].end })
    }
  }

  margin = 4.0 * gauge.slack * gauge.size
  boxes.sort_by(box => box.low.x)
  prove every box in boxes { box.position.at < linked.size }
  for at, box in boxes {
    own = linked[box.position.at]
    along = gauge.offset(own.side.start, own.side.end)
    direction = along / along.length()
    for other in boxes[at + 1..] {
      if other.low.x > box.high.x { break }
      if other.low.y > box.high.y or box.low.y > other.high.y { continue }

      // Long, slanting sides have thousands of boxes over theirs, so this rules most out quickly.
      across = linked[other.position.at]
      before = direction.cross(across.side.start - own.side.start)
      after = direction.cross(across.side.end - own.side.start)
      if (before > margin and after > margin) or (before < -margin and after < -margin) { continue }
      if crossing_point(own, across, gauge) is none { continue }
      found.push(Crossing { first: box.position, second: other.position })
    }
  }

  found
}

pub inline fn crossing_point(first: LinkedSide, second: LinkedSide, gauge: Gauge) -> Point? {
  if crosses_at_end(first, second, gauge) { return first.side.end }
  if crosses_at_end(second, first, gauge) { return second.side.end }

  share = try share_to_line(first.side, second.side, gauge)
  if share_to_line(second.side, first.side, gauge) is none { return none }
  first.side.start + (first.side.end - first.side.start) * share
}

// How far along a side it meets another's line, if it goes through by more than rounding.
fn share_to_line(side: Side, line: Side, gauge: Gauge) -> F64? {
  before = gauge.left_of(line.start, line.end, side.start)
  after = gauge.left_of(line.start, line.end, side.end)
  if gauge.are_opposite(before, after) { before / (before - after) } else { none }
}

// Whether an outline goes through another right at the corner where a side ends. Pieces that have
// just split share a corner, and symmetry can put a corner in the middle of a side.
fn crosses_at_end(own: LinkedSide, other: LinkedSide, gauge: Gauge) -> Bool {
  corner = own.side.end
  is_shared = corner == other.side.end
  if not is_shared and not is_partway_along(other.side, corner, gauge) { return false }

  elbow = Elbow { start: own.side.start, corner, end: own.next }
  across = Elbow {
    start: other.side.start,
    corner,
    end: if is_shared { other.next } else { other.side.end },
  }

  elbow.separates(across, gauge) and across.separates(elbow, gauge)
}

// A path along two sides in a row.
data Elbow { start: Point, corner: Point, end: Point }

// Whether another path starts on one side of this one, and ends on the other.
fn Elbow.separates(self, other: Elbow, gauge: Gauge) -> Bool {
  gauge.are_opposite(@left_of(other.start, gauge), @left_of(other.end, gauge))
}

fn Elbow.left_of(self, spot: Point, gauge: Gauge) -> F64 {
  (first, second) = (gauge.left_of(@start, @corner, spot), gauge.left_of(@corner, @end, spot))
  if gauge.left_of(@start, @corner, @end) > 0.0 { min(first, second) } else { max(first, second) }
}

fn is_partway_along(side: Side, spot: Point, gauge: Gauge) -> Bool {
  gauge.offset(spot, side.start).dot(gauge.offset(spot, side.end)) < 0.0
    and gauge.left_of(side.start, side.end, spot).abs() <= gauge.slack
}
