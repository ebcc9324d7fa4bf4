// Among merged events the facets aren't quite flat, so a piece of an inset can be inside out, or
// cross itself or another. Such pieces are cut where they cross and closed into loops that don't,
// and the outermost loops that run the right way round are kept. What's left of a side stays where
// it was, so only slivers and twists are lost.
//
// A piece's holes are mended along with it, as loops that run the other way.

import ./insets { Outline }
import ./nesting { encloses, uncovered }
import ./polygon { Point }
import ./wavefront { rounding }

// Measures pieces in units of their polygon's size, so that no product overflows.
pub data Gauge {
  size: F64,
  sense: F64,  // 1 if the polygon runs counterclockwise, and otherwise -1.
  slack: F64,  // How far rounding may move a point. It's more when far from the origin.
  // Holes only grow, so a backward loop with less area than this is just an inside-out sliver.
  least_hole: F64 = F64.infinity(),
}

pub fn Gauge.of(points: [Point], is_clockwise: Bool) -> Gauge {
  var size = 0.0, furthest = 0.0
  for point in points {
    size = max(size, (point - points[0]).max_abs_component())
    furthest = max(furthest, point.max_abs_component())
  }

  Gauge {
    size,
    sense: if is_clockwise { -1.0 } else { 1.0 },
    slack: max(rounding, furthest / size * F64.epsilon()),
  }
}

// Half of the hole's area leaves room for rounding.
pub fn Gauge.allow_for_hole(edit self, points: [Point]) {
  @least_hole = min(@least_hole, @area_within(points).abs() / 2.0)
}

// Cutting a side rounds its new end, so mended pieces need a little more slack.
pub fn Gauge.after_cutting(self) -> Gauge { Gauge { ..self, slack: 2.0 * @slack } }

pub fn Gauge.offset(self, from: Point, to: Point) -> Point { (to - from) / @size }

// How far a spot is to the left of the line from one point to another.
pub fn Gauge.left_of(self, from: Point, to: Point, spot: Point) -> F64 {
  along = @offset(from, to)
  along.cross(@offset(from, spot)) / along.length()
}

// Whether one distance is to the left and the other to the right, both by more than rounding.
fn Gauge.are_opposite(self, first: F64, second: F64) -> Bool {
  min(first, second) < -@slack and max(first, second) > @slack
}

// Keeps the sound pieces as they are, and untangles the others.
pub fn mend(take pieces: List<Outline>, gauge: Gauge) -> List<Outline> {
  claim is_mended(result, old pieces, gauge)
  claim if (old pieces).is_empty() { result.is_empty() }

  kept = sound_pieces(pieces, gauge)
  if kept.size == pieces.size { return pieces }

  untangled = untangle_unsound(pieces, kept, gauge)
  outlines = uncovered(kept + untangled, gauge)
    .filter(piece => not is_hole(piece, gauge) and not kept.has(piece))

  // If rounding were to leave some unsound, the smallest would be given up first. A hole can only
  // be given up along with all that's around it, or it would be filled.
  holes = untangled.filter(piece => is_hole(piece, gauge))
  in_turn = holes + outlines.sorted_by(piece => -area(piece, gauge))
  for count in reverse holes.size..=in_turn.size {
    var mended = copy kept
    for piece in in_turn[..count] { insert_in_order(edit mended, piece) }

    if are_sound(mended, gauge.after_cutting()) { return mended }
  }

  clear_of_holes(kept, untangled, gauge)
}

// Each is untangled alone first, so that a sliver that's dropped leaves no mark on its neighbor.
fn untangle_unsound(pieces: [Outline], sound: [Outline], gauge: Gauge) -> List<Outline> {
  tangled = pieces.filter(piece => not sound.has(piece))
  untangle(tangled.flat_map(piece => untangle_alone(piece, gauge)), gauge)
}

// The pieces that go round none of the holes among these loops.
fn clear_of_holes(pieces: [Outline], loops: [Outline], gauge: Gauge) -> List<Outline> {
  claim includes(pieces, result)
  claim if not loops.any(hole => is_hole(hole, gauge)) { identical(result[..], pieces) }

  holes = loops.filter(hole => is_hole(hole, gauge))
  if holes.is_empty() { return pieces }
  pieces.filter(piece => not holes.any(hole => encloses(piece, hole, gauge)))
}

// Whether every piece has passed the check, and those that were sound are all kept, unless they go
// round a hole that couldn't be mended.
pub spec fn is_mended(mended: [Outline], plain: [Outline], gauge: Gauge) -> Bool {
  kept = sound_pieces(plain, gauge)
  if kept.size == plain.size {
    identical(mended, plain)
  } else {
    identical(mended, clear_of_holes(kept, untangle_unsound(plain, kept, gauge), gauge)[..])
      or (includes(mended, kept) and are_sound(mended, gauge.after_cutting()))
  }
}

pub spec fn includes(pieces: [Outline], wanted: [Outline]) -> Bool {
  every piece in wanted {
    any other in pieces { identical(other, piece) }
  }
}

// Pieces are listed by the lowest edge that each has a side from.
fn insert_in_order(edit pieces: List<Outline>, piece: Outline) {
  claim includes(pieces, old pieces)

  first = piece.edges.find_min_by(edge => edge) else return
  lowest = piece.edges[first]
  at = pieces.find_where(other => other.edges.all(edge => edge > lowest)) else pieces.size
  pieces.insert(at, outline_of(starting_at(sides_of(piece), first)))
}

pub fn are_sound(pieces: [Outline], gauge: Gauge) -> Bool {
  sound_pieces(pieces, gauge).size == pieces.size
}

// The pieces that have three points or more, run the right way round or are holes, and cross
// nothing.
pub fn sound_pieces(pieces: [Outline], gauge: Gauge) -> List<Outline> {
  claim result.size <= pieces.size

  found = crossings(pieces.map(piece => sides_of(piece)), gauge)
  crossed = Set.of(found.flat_map(crossing => [crossing.first.ring, crossing.second.ring]))
  var sound = List<Outline>()
  for at, piece in pieces {
    if has_shape(piece, gauge) and not crossed.has(at) { sound.push(piece) }
  }

  sound
}

fn has_shape(piece: Outline, gauge: Gauge) -> Bool {
  piece.points.size >= 3 and (area(piece, gauge) > 0.0 or is_hole(piece, gauge))
}

pub fn is_hole(piece: Outline, gauge: Gauge) -> Bool { area(piece, gauge) < -gauge.least_hole }

// It's negative if the piece runs the opposite way round to the polygon.
pub fn area(piece: Outline, gauge: Gauge) -> F64 { gauge.area_within(piece.points) }

fn Gauge.area_within(self, points: [Point]) -> F64 {
  var total = 0.0
  for at in 2..points.size {
    total += @offset(points[0], points[at - 1]).cross(@offset(points[0], points[at]))
  }

  @sense * total / 2.0
}

data Side { start: Point, end: Point, edge: Size }

fn sides_of(piece: Outline) -> List<Side> {
  count = min(piece.points.size, piece.edges.size)
  List.filled_by(count, at => {
    Side { start: piece.points[at], end: piece.points[(at + 1) % count], edge: piece.edges[at] }
  })
}

fn outline_of(ring: [Side]) -> Outline {
  Outline { points: ring.map(side => side.start), edges: ring.map(side => side.edge) }
}

fn starting_at(ring: [Side], first: Size) -> List<Side> {
  List.filled_by(ring.size, at => ring[(first + at) % ring.size])
}

// A side, its position among some rings, and where the side after it ends.
data Place { ring: Size, at: Size, side: Side, next: Point }

data Crossing { first: Place, second: Place, point: Point }

// The box around a side.
data Bounds { place: Place, low: Point, high: Point }

// Sweeps from left to right, and compares only the sides whose boxes overlap.
fn crossings(rings: [List<Side>], gauge: Gauge) -> List<Crossing> {
  var boxes = List<Bounds>(), found = List<Crossing>()
  for ring, sides in rings {
    boxes.reserve(sides.size)
    for at, side in sides {
      (low, high) = (side.start.min(side.end), side.start.max(side.end))
      next = sides[(at + 1) % sides.size].end
      boxes.push(Bounds { place: Place { ring, at, side, next }, low, high })
    }
  }

  boxes.sort_by(box => box.low.x)
  for at, box in boxes {
    for other in boxes[at + 1..] {
      if other.low.x > box.high.x { break }
      if other.low.y > box.high.y or box.low.y > other.high.y { continue }
      point = crossing_point(box.place, other.place, gauge) else continue
      found.push(Crossing { first: box.place, second: other.place, point })
    }
  }

  found
}

fn crossing_point(first: Place, second: Place, gauge: Gauge) -> Point? {
  if crosses_at_end(first, second, gauge) { return first.side.end }
  if crosses_at_end(second, first, gauge) { return second.side.end }

  share = try share_to_line(first.side, second.side, gauge)
  if share_to_line(second.side, first.side, gauge) is none { return none }
  first.side.start + (first.side.end - first.side.start) * share
}

// How far along a side it meets another's line, if it goes through by more than rounding.
fn share_to_line(side: Side, line: Side, gauge: Gauge) -> F64? {
  before = gauge.left_of(line.start, line.end, side.start)
  after = gauge.left_of(line.start, line.end, side.end)
  if gauge.are_opposite(before, after) { before / (before - after) } else { none }
}

// Whether a ring goes through another right at the corner where a side ends. Pieces that have just
// split share a corner, and symmetry can put a corner in the middle of a side.
fn crosses_at_end(place: Place, other: Place, gauge: Gauge) -> Bool {
  corner = place.side.end
  is_shared = corner == other.side.end
  if not is_shared and not is_partway_along(other.side, corner, gauge) { return false }

  bend = Bend { start: place.side.start, corner, end: place.next }
  across = Bend {
    start: other.side.start,
    corner,
    end: if is_shared { other.next } else { other.side.end },
  }

  bend.separates(across, gauge) and across.separates(bend, gauge)
}

// A path along two sides in a row.
data Bend { start: Point, corner: Point, end: Point }

// Whether another path starts on one side of this one, and ends on the other.
fn Bend.separates(self, other: Bend, gauge: Gauge) -> Bool {
  gauge.are_opposite(@left_of(other.start, gauge), @left_of(other.end, gauge))
}

fn Bend.left_of(self, spot: Point, gauge: Gauge) -> F64 {
  (first, second) = (gauge.left_of(@start, @corner, spot), gauge.left_of(@corner, @end, spot))
  if gauge.left_of(@start, @corner, @end) > 0.0 { min(first, second) } else { max(first, second) }
}

fn is_partway_along(side: Side, spot: Point, gauge: Gauge) -> Bool {
  gauge.left_of(side.start, side.end, spot).abs() <= gauge.slack
    and gauge.offset(spot, side.start).dot(gauge.offset(spot, side.end)) < 0.0
}

// A hole's loops are all kept for now, since they only make sense inside its piece.
fn untangle_alone(piece: Outline, gauge: Gauge) -> List<Outline> {
  loops = untangle([piece], gauge)
  if is_hole(piece, gauge) { loops } else { uncovered(loops, gauge) }
}

// Cuts these pieces into loops that don't cross, and drops the inside-out slivers.
fn untangle(pieces: [Outline], gauge: Gauge) -> List<Outline> {
  var rings = pieces.map(piece => sides_of(piece))

  // Cutting at one crossing makes no new one.
  for _ in crossings(rings, gauge) {
    crossing = crossings(rings, gauge).first() else break
    rings = uncrossed(rings, crossing)
  }

  rings.map(ring => outline_of(ring)).filter(piece => has_shape(piece, gauge))
}

// Has each of two sides turn onto the other where they cross. That splits one ring, or joins two.
fn uncrossed(rings: [List<Side>], crossing: Crossing) -> List<List<Side>> {
  Crossing { first, second, point } = crossing
  var left = List<List<Side>>(), joined = List<Side>()
  for at, ring in rings {
    if at == first.ring and at == second.ring {
      left.push(loop_between(ring, first, second, point))
      left.push(loop_between(ring, second, first, point))
    } else if at == first.ring {
      joined.append(loop_between(ring, first, first, point))
    } else if at == second.ring {
      joined.append(loop_between(ring, second, second, point))
    } else {
      left.push(ring)
    }
  }

  if not joined.is_empty() { left.push(joined) }
  left
}

// The walk round a ring that leaves a point along one side, and comes back to it along another.
fn loop_between(ring: [Side], from: Place, to: Place, point: Point) -> List<Side> {
  var sides: List<Side> = [Side { ..from.side, start: point }]
  for step in 1..ring.size {
    at = (from.at + step) % ring.size
    if at == to.at { break }
    sides.push(ring[at])
  }

  sides.push(Side { ..to.side, end: point })
  sides.filter(side => side.start != side.end)
}
