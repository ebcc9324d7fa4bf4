// Among merged events the facets aren't quite flat, so an inset's outline can be inside out, or
// cross itself or another. Such outlines are untangled into ones that don't cross, and those that
// have the inset on just one side are kept, whether they go round a piece or a hole. What's left of
// a side stays where it was, so only slivers and twists are lost.

import ./crossings { Side, find_crossings, outline_of, sides_of }
import ./gauges { Gauge }
import ./insets { Outline, includes }
import ./nesting { encloses, only_boundaries }
import ./strands { untangle }

// Keeps the sound outlines as they are, and untangles the others.
pub fn mend(take outlines: List<Outline>, gauge: Gauge) -> List<Outline> {
  claim is_mended(result, old outlines, gauge)
  claim if (old outlines).is_empty() { result.is_empty() }

  kept = sound_outlines(outlines, gauge)
  if kept.size == outlines.size { return outlines }

  untangled = untangle_unsound(outlines, kept, gauge)
  outer = only_boundaries(kept + untangled, gauge)
    .filter(outline => not gauge.is_hole(outline.points) and not kept.has(outline))

  // If rounding were to leave some unsound, the smallest would be given up first, and twice as many
  // at each try. A hole can only be given up along with all that's around it, or it would be
  // filled.
  holes = untangled.filter(outline => gauge.is_hole(outline.points))
  in_turn = holes + outer.sorted_by(outline => -gauge.area(outline.points))
  var count = in_turn.size
  loop {
    decreases count

    var mended = copy kept
    for outline in in_turn[..count] { insert_in_order(edit mended, outline) }

    if are_sound(mended, gauge.after_cutting()) { return mended }
    if count == holes.size { break }
    count = max(count - (in_turn.size - count) - 1, holes.size)
  }

  clear_of_holes(kept, untangled, gauge)
}

// Each is untangled alone first, so that a sliver that's dropped leaves no mark on its neighbor.
fn untangle_unsound(outlines: [Outline], sound: [Outline], gauge: Gauge) -> List<Outline> {
  tangled = outlines.filter(outline => not sound.has(outline))
  without_crossings(tangled.flat_map(outline => untangle_alone(outline, gauge)), gauge)
}

// The outlines that go round none of the holes among the others.
fn clear_of_holes(outlines: [Outline], others: [Outline], gauge: Gauge) -> List<Outline> {
  claim includes(outlines, result)
  claim if not others.any(hole => gauge.is_hole(hole.points)) { identical(result[..], outlines) }

  holes = others.filter(hole => gauge.is_hole(hole.points))
  if holes.is_empty() { return outlines }
  outlines.filter(outline => not holes.any(hole => encloses(outline, hole, gauge)))
}

// Whether every outline has passed the check, and those that were sound are all kept, unless they
// go round a hole that couldn't be mended.
pub spec fn is_mended(mended: [Outline], plain: [Outline], gauge: Gauge) -> Bool {
  kept = sound_outlines(plain, gauge)
  if kept.size == plain.size {
    identical(mended, plain)
  } else {
    identical(mended, clear_of_holes(kept, untangle_unsound(plain, kept, gauge), gauge)[..])
      or (includes(mended, kept) and are_sound(mended, gauge.after_cutting()))
  }
}

// Outlines are listed by the lowest edge that each has a side from.
fn insert_in_order(edit outlines: List<Outline>, outline: Outline) {
  claim includes(outlines, old outlines)

  first = outline.edges.find_min_by(edge => edge) else return
  lowest = outline.edges[first]
  at = outlines.find_where(other => other.edges.all(edge => edge > lowest)) else outlines.size
  outlines.insert(at, outline_of(starting_at(sides_of(outline), first)))
}

pub fn are_sound(outlines: [Outline], gauge: Gauge) -> Bool {
  sound_outlines(outlines, gauge).size == outlines.size
}

// The outlines that have three points or more, run the right way round or are holes, and cross
// nothing.
pub fn sound_outlines(outlines: [Outline], gauge: Gauge) -> List<Outline> {
  claim result.size <= outlines.size

  found = find_crossings(outlines.map(outline => sides_of(outline)), gauge)
  crossed = Set.of(found.flat_map(crossing => [crossing.first.outline, crossing.second.outline]))
  var sound = List<Outline>()
  for at, outline in outlines {
    if has_shape(outline, gauge) and not crossed.has(at) { sound.push(outline) }
  }

  sound
}

fn has_shape(outline: Outline, gauge: Gauge) -> Bool {
  outline.points.size >= 3 and (gauge.area(outline.points) > 0.0 or gauge.is_hole(outline.points))
}

fn starting_at(sides: [Side], first: Size) -> List<Side> {
  List.filled_by(sides.size, at => sides[(first + at) % sides.size])
}

// What a hole is cut into is all kept for now, since it only makes sense inside its piece.
fn untangle_alone(outline: Outline, gauge: Gauge) -> List<Outline> {
  parts = without_crossings([outline], gauge)
  if gauge.is_hole(outline.points) { parts } else { only_boundaries(parts, gauge) }
}

// Untangles these outlines, and drops the inside-out slivers.
fn without_crossings(outlines: [Outline], gauge: Gauge) -> List<Outline> {
  untangle(outlines, gauge).filter(outline => has_shape(outline, gauge))
}
