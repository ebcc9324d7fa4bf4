// Among merged events the facets aren't quite flat, so a piece of an inset can be inside out, or
// cross itself or another. Such pieces are cut where they cross and closed into loops that don't,
// and the outermost loops that run the right way round are kept. What's left of a side stays where
// it was, so only slivers and twists are lost.
//
// A piece's holes are mended along with it, as loops that run the other way.

import ./crossings { Side, find_crossings, outline_of, sides_of }
import ./gauges { Gauge }
import ./insets { Outline, includes }
import ./nesting { encloses, uncovered }
import ./strands { untangle }

// Keeps the sound pieces as they are, and untangles the others.
pub fn mend(take pieces: List<Outline>, gauge: Gauge) -> List<Outline> {
  claim is_mended(result, old pieces, gauge)
  claim if (old pieces).is_empty() { result.is_empty() }

  kept = sound_pieces(pieces, gauge)
  if kept.size == pieces.size { return pieces }

  untangled = untangle_unsound(pieces, kept, gauge)
  outlines = uncovered(kept + untangled, gauge)
    .filter(piece => not gauge.is_hole(piece.points) and not kept.has(piece))

  // If rounding were to leave some unsound, the smallest would be given up first, and twice as many
  // at each try. A hole can only be given up along with all that's around it, or it would be
  // filled.
  holes = untangled.filter(piece => gauge.is_hole(piece.points))
  in_turn = holes + outlines.sorted_by(piece => -gauge.area(piece.points))
  var count = in_turn.size
  loop {
    decreases count

    var mended = copy kept
    for piece in in_turn[..count] { insert_in_order(edit mended, piece) }

    if are_sound(mended, gauge.after_cutting()) { return mended }
    if count == holes.size { break }
    count = max(count - (in_turn.size - count) - 1, holes.size)
  }

  clear_of_holes(kept, untangled, gauge)
}

// Each is untangled alone first, so that a sliver that's dropped leaves no mark on its neighbor.
fn untangle_unsound(pieces: [Outline], sound: [Outline], gauge: Gauge) -> List<Outline> {
  tangled = pieces.filter(piece => not sound.has(piece))
  without_crossings(tangled.flat_map(piece => untangle_alone(piece, gauge)), gauge)
}

// The pieces that go round none of the holes among these loops.
fn clear_of_holes(pieces: [Outline], loops: [Outline], gauge: Gauge) -> List<Outline> {
  claim includes(pieces, result)
  claim if not loops.any(hole => gauge.is_hole(hole.points)) { identical(result[..], pieces) }

  holes = loops.filter(hole => gauge.is_hole(hole.points))
  if holes.is_empty() { return pieces }
  pieces.filter(piece => not holes.any(hole => encloses(piece, hole, gauge)))
}

// Whether every piece has passed the check, and those that were sound are all kept, unless they go
// round a hole that couldn't be mended.
pub spec fn is_mended(mended: [Outline], plain: [Outline], gauge: Gauge) -> Bool {
  kept = sound_pieces(plain, gauge)
  if kept.size == plain.size {
    identical(mended, plain)
  } else {
    identical(mended, clear_of_holes(kept, untangle_unsound(plain, kept, gauge), gauge)[..])
      or (includes(mended, kept) and are_sound(mended, gauge.after_cutting()))
  }
}

// Pieces are listed by the lowest edge that each has a side from.
fn insert_in_order(edit pieces: List<Outline>, piece: Outline) {
  claim includes(pieces, old pieces)

  first = piece.edges.find_min_by(edge => edge) else return
  lowest = piece.edges[first]
  at = pieces.find_where(other => other.edges.all(edge => edge > lowest)) else pieces.size
  pieces.insert(at, outline_of(starting_at(sides_of(piece), first)))
}

pub fn are_sound(pieces: [Outline], gauge: Gauge) -> Bool {
  sound_pieces(pieces, gauge).size == pieces.size
}

// The pieces that have three points or more, run the right way round or are holes, and cross
// nothing.
pub fn sound_pieces(pieces: [Outline], gauge: Gauge) -> List<Outline> {
  claim result.size <= pieces.size

  found = find_crossings(pieces.map(piece => sides_of(piece)), gauge)
  crossed = Set.of(found.flat_map(crossing => [crossing.first.ring, crossing.second.ring]))
  var sound = List<Outline>()
  for at, piece in pieces {
    if has_shape(piece, gauge) and not crossed.has(at) { sound.push(piece) }
  }

  sound
}

fn has_shape(piece: Outline, gauge: Gauge) -> Bool {
  piece.points.size >= 3 and (gauge.area(piece.points) > 0.0 or gauge.is_hole(piece.points))
}

fn starting_at(ring: [Side], first: Size) -> List<Side> {
  List.filled_by(ring.size, at => ring[(first + at) % ring.size])
}

// A hole's loops are all kept for now, since they only make sense inside its piece.
fn untangle_alone(piece: Outline, gauge: Gauge) -> List<Outline> {
  loops = without_crossings([piece], gauge)
  if gauge.is_hole(piece.points) { loops } else { uncovered(loops, gauge) }
}

// Untangles these pieces, and drops the inside-out slivers.
fn without_crossings(pieces: [Outline], gauge: Gauge) -> List<Outline> {
  untangle(pieces, gauge).filter(piece => has_shape(piece, gauge))
}
