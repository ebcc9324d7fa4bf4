// Among merged events the facets aren't quite flat, so a piece of an inset can be inside out, or
// cross itself or another. Such pieces are cut where they cross and closed into loops that don't,
// and the outermost loops that run the right way round are kept. What's left of a side stays where
// it was, so only slivers and twists are lost.
//
// A piece's holes are mended along with it, as loops that run the other way.

import ./gauges { Gauge }
import ./insets { Outline, includes }
import ./nesting { encloses, uncovered }
import ./polygon { Point }

// Keeps the sound pieces as they are, and untangles the others.
pub fn mend(take pieces: List<Outline>, gauge: Gauge) -> List<Outline> {
  claim is_mended(result, old pieces, gauge)
  claim if (old pieces).is_empty() { result.is_empty() }

  kept = sound_pieces(pieces, gauge)
  if kept.size == pieces.size { return pieces }

  untangled = untangle_unsound(pieces, kept, gauge)
  outlines = uncovered(kept + untangled, gauge)
    .filter(piece => not gauge.is_hole(piece.points) and not kept.has(piece))

  // If rounding were to leave some unsound, the smallest would be given up first, and twice as many
  // at each try. A hole can only be given up along with all that's around it, or it would be
  // filled.
  holes = untangled.filter(piece => gauge.is_hole(piece.points))
  in_turn = holes + outlines.sorted_by(piece => -gauge.area(piece.points))
  var count = in_turn.size
  loop {
    decreases count

    var mended = copy kept
    for piece in in_turn[..count] { insert_in_order(edit mended, piece) }

    if are_sound(mended, gauge.after_cutting()) { return mended }
    if count == holes.size { break }
    count = max(count - (in_turn.size - count) - 1, holes.size)
  }

  clear_of_holes(kept, untangled, gauge)
}

// Each is untangled alone first, so that a sliver that's dropped leaves no mark on its neighbor.
fn untangle_unsound(pieces: [Outline], sound: [Outline], gauge: Gauge) -> List<Outline> {
  tangled = pieces.filter(piece => not sound.has(piece))
  untangle(tangled.flat_map(piece => untangle_alone(piece, gauge)), gauge)
}

// The pieces that go round none of the holes among these loops.
fn clear_of_holes(pieces: [Outline], loops: [Outline], gauge: Gauge) -> List<Outline> {
  claim includes(pieces, result)
  claim if not loops.any(hole => gauge.is_hole(hole.points)) { identical(result[..], pieces) }

  holes = loops.filter(hole => gauge.is_hole(hole.points))
  if holes.is_empty() { return pieces }
  pieces.filter(piece => not holes.any(hole => encloses(piece, hole, gauge)))
}

// Whether every piece has passed the check, and those that were sound are all kept, unless they go
// round a hole that couldn't be mended.
pub spec fn is_mended(mended: [Outline], plain: [Outline], gauge: Gauge) -> Bool {
  kept = sound_pieces(plain, gauge)
  if kept.size == plain.size {
    identical(mended, plain)
  } else {
    identical(mended, clear_of_holes(kept, untangle_unsound(plain, kept, gauge), gauge)[..])
      or (includes(mended, kept) and are_sound(mended, gauge.after_cutting()))
  }
}

// Pieces are listed by the lowest edge that each has a side from.
fn insert_in_order(edit pieces: List<Outline>, piece: Outline) {
  claim includes(pieces, old pieces)

  first = piece.edges.find_min_by(edge => edge) else return
  lowest = piece.edges[first]
  at = pieces.find_where(other => other.edges.all(edge => edge > lowest)) else pieces.size
  pieces.insert(at, outline_of(starting_at(sides_of(piece), first)))
}

pub fn are_sound(pieces: [Outline], gauge: Gauge) -> Bool {
  sound_pieces(pieces, gauge).size == pieces.size
}

// The pieces that have three points or more, run the right way round or are holes, and cross
// nothing.
pub fn sound_pieces(pieces: [Outline], gauge: Gauge) -> List<Outline> {
  claim result.size <= pieces.size

  found = crossings(pieces.map(piece => sides_of(piece)), gauge)
  crossed = Set.of(found.flat_map(crossing => [crossing.first.ring, crossing.second.ring]))
  var sound = List<Outline>()
  for at, piece in pieces {
    if has_shape(piece, gauge) and not crossed.has(at) { sound.push(piece) }
  }

  sound
}

fn has_shape(piece: Outline, gauge: Gauge) -> Bool {
  piece.points.size >= 3 and (gauge.area(piece.points) > 0.0 or gauge.is_hole(piece.points))
}

data Side { start: Point, end: Point, edge: Size }

fn sides_of(piece: Outline) -> List<Side> {
  count = min(piece.points.size, piece.edges.size)
  List.filled_by(count, at => {
    Side { start: piece.points[at], end: piece.points[(at + 1) % count], edge: piece.edges[at] }
  })
}

fn outline_of(ring: [Side]) -> Outline {
  Outline { points: ring.map(side => side.start), edges: ring.map(side => side.edge) }
}

fn starting_at(ring: [Side], first: Size) -> List<Side> {
  List.filled_by(ring.size, at => ring[(first + at) % ring.size])
}

// A side, and where the side after it ends.
data Place { side: Side, next: Point }

// A side's ring, and its position among the sides of all the rings.
data Position { ring: Size, at: Size }

data Crossing { first: Position, second: Position }

// Whether each crossing is between two of these rings' sides.
spec fn are_among(found: [Crossing], rings: [List<Side>]) -> Bool {
  count = rings.sum(ring => ring.size)
  every crossing in found { crossing.first.at < count and crossing.second.at < count }
}

// The box around a side.
data Bounds { position: Position, low: Point, high: Point }

// Sweeps from left to right, and compares only the sides whose boxes overlap.
fn crossings(rings: [List<Side>], gauge: Gauge) -> List<Crossing> {
  claim are_among(result, rings)

  var places = List<Place>(), boxes = List<Bounds>(), found = List<Crossing>()
  for ring, sides in rings {
    invariant places.size == rings[..ring].sum(done => done.size)
    invariant every box in boxes { box.position.at < places.size }

    places.reserve(sides.size)
    boxes.reserve(sides.size)
    for at, side in sides {
      (low, high) = (side.start.min(side.end), side.start.max(side.end))
      boxes.push(Bounds { position: Position { ring, at: places.size }, low, high })
      places.push(Place { side, next: sides[(at + 1) % sides.size].end })
    }
  }

  margin = 4.0 * gauge.slack * gauge.size
  boxes.sort_by(box => box.low.x)
  prove every box in boxes { box.position.at < places.size }
  for at, box in boxes {
    place = places[box.position.at]
    along = gauge.offset(place.side.start, place.side.end)
    direction = along / along.length()
    for other in boxes[at + 1..] {
      if other.low.x > box.high.x { break }
      if other.low.y > box.high.y or box.low.y > other.high.y { continue }

      // Long, slanting sides have thousands of boxes over theirs, so this rules most out quickly.
      across = places[other.position.at]
      before = direction.cross(across.side.start - place.side.start)
      after = direction.cross(across.side.end - place.side.start)
      if (before > margin and after > margin) or (before < -margin and after < -margin) { continue }
      if crossing_point(place, across, gauge) is none { continue }
      found.push(Crossing { first: box.position, second: other.position })
    }
  }

  found
}

inline fn crossing_point(first: Place, second: Place, gauge: Gauge) -> Point? {
  if crosses_at_end(first, second, gauge) { return first.side.end }
  if crosses_at_end(second, first, gauge) { return second.side.end }

  share = try share_to_line(first.side, second.side, gauge)
  if share_to_line(second.side, first.side, gauge) is none { return none }
  first.side.start + (first.side.end - first.side.start) * share
}

// How far along a side it meets another's line, if it goes through by more than rounding.
fn share_to_line(side: Side, line: Side, gauge: Gauge) -> F64? {
  before = gauge.left_of(line.start, line.end, side.start)
  after = gauge.left_of(line.start, line.end, side.end)
  if gauge.are_opposite(before, after) { before / (before - after) } else { none }
}

// Whether a ring goes through another right at the corner where a side ends. Pieces that have just
// split share a corner, and symmetry can put a corner in the middle of a side.
fn crosses_at_end(place: Place, other: Place, gauge: Gauge) -> Bool {
  corner = place.side.end
  is_shared = corner == other.side.end
  if not is_shared and not is_partway_along(other.side, corner, gauge) { return false }

  bend = Bend { start: place.side.start, corner, end: place.next }
  across = Bend {
    start: other.side.start,
    corner,
    end: if is_shared { other.next } else { other.side.end },
  }

  bend.separates(across, gauge) and across.separates(bend, gauge)
}

// A path along two sides in a row.
data Bend { start: Point, corner: Point, end: Point }

// Whether another path starts on one side of this one, and ends on the other.
fn Bend.separates(self, other: Bend, gauge: Gauge) -> Bool {
  gauge.are_opposite(@left_of(other.start, gauge), @left_of(other.end, gauge))
}

fn Bend.left_of(self, spot: Point, gauge: Gauge) -> F64 {
  (first, second) = (gauge.left_of(@start, @corner, spot), gauge.left_of(@corner, @end, spot))
  if gauge.left_of(@start, @corner, @end) > 0.0 { min(first, second) } else { max(first, second) }
}

fn is_partway_along(side: Side, spot: Point, gauge: Gauge) -> Bool {
  gauge.offset(spot, side.start).dot(gauge.offset(spot, side.end)) < 0.0
    and gauge.left_of(side.start, side.end, spot).abs() <= gauge.slack
}

// A hole's loops are all kept for now, since they only make sense inside its piece.
fn untangle_alone(piece: Outline, gauge: Gauge) -> List<Outline> {
  loops = untangle([piece], gauge)
  if gauge.is_hole(piece.points) { loops } else { uncovered(loops, gauge) }
}

// Cuts these pieces into loops that don't cross, and drops the inside-out slivers.
fn untangle(pieces: [Outline], gauge: Gauge) -> List<Outline> {
  var rings = pieces.map(piece => sides_of(piece))
  var found = crossings(rings, gauge)

  // Cutting at one crossing makes no new one, so a single round nearly always does it.
  for _ in 0..found.size {
    rings = uncrossed(rings, found, gauge)
    found = crossings(rings, gauge)
    if found.is_empty() { break }
  }

  rings.map(ring => outline_of(ring)).filter(piece => has_shape(piece, gauge))
}

// Has each two sides that cross turn onto each other. That splits one ring, or joins two.
fn uncrossed(rings: [List<Side>], found: [Crossing], gauge: Gauge) -> List<List<Side>> {
  proved require are_among(found, rings)

  var strands = Strands.of(rings)
  for crossing in found {
    strands.uncross(crossing.first.at, crossing.second.at, gauge)
  }

  strands.rings()
}

// Sides that are linked into rings, so that a cut costs the same however long its rings are.
type Strands {
  sides: List<Side>,
  next: List<Size>,         // The position of the side that follows each.
  parts: List<List<Size>>,  // The positions of what each of the first sides has been cut into.
}
  claim @next.size == @sides.size and every at in @next { at < @sides.size }
  claim every whole in @parts {
    every at in whole { at < @sides.size }
  }

fn Strands.of(rings: [List<Side>]) -> Strands {
  claim result.parts.size == rings.sum(ring => ring.size)

  var sides = List<Side>(), next = List<Size>()
  for index, ring in rings {
    invariant sides.size == rings[..index].sum(done => done.size)

    next.append(List.filled_by(ring.size, at => sides.size + (at + 1) % ring.size))
    sides.extend(ring)
  }

  Strands { parts: List.filled_by(sides.size, at => [at]), sides, next }
}

// Earlier cuts may have left the crossing in any part of either side, or have undone it.
fn Strands.uncross(edit self, first: Size, second: Size, gauge: Gauge) {
  proved require first < @parts.size and second < @parts.size
  claim @parts.size == old @parts.size

  (ours, theirs, point) = @find_crossing(first, second, gauge) else return
  (our_rest, their_rest) = (@cut(first, ours, point), @cut(second, theirs, point))
  (@next[ours], @next[theirs]) = (their_rest, our_rest)
}

fn Strands.find_crossing(self, first: Size, second: Size, gauge: Gauge) -> (Size, Size, Point)? {
  proved require first < @parts.size and second < @parts.size
  claim if result is some((ours, theirs, _)) { ours < @sides.size and theirs < @sides.size }

  for ours in @parts[first] {
    for theirs in @parts[second] {
      point = crossing_point(@place(ours), @place(theirs), gauge) else continue
      return (ours, theirs, point)
    }
  }

  none
}

fn Strands.place(self, at: Size) -> Place {
  proved require at < @sides.size

  Place { side: @sides[at], next: @sides[@next[at]].end }
}

// Ends one part of a side at a point, and returns the position of what went on from there.
fn Strands.cut(edit self, whole: Size, part: Size, point: Point) -> Size {
  proved require whole < @parts.size and part < @sides.size
  claim result < @sides.size and @sides.size >= old @sides.size and @parts.size == old @parts.size

  if point == @sides[part].end { return @next[part] }
  rest = @sides.size
  @sides.push(Side { ..@sides[part], start: point })
  @next.push(@next[part])
  @parts[whole].push(rest)
  @sides[part].end = point
  rest
}

fn Strands.rings(self) -> List<List<Side>> {
  insets.loops(@next).map(ring => ring.map(at => @sides[at]).filter(side => side.start != side.end))
}
