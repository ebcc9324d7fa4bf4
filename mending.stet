// Among merged events the facets aren't quite flat, so an inset's outline can be inside out, or
// cross itself or another. Such outlines are untangled into ones that don't cross, and those that
// have the inset on just one side are kept, whether they go round a piece or a hole. What's left of
// a side stays where it was, so only slivers and twists are lost.

import ./crossings { Side, find_crossings, outline_of, sides_of }
import ./gauges { Gauge }
import ./insets { Outline, includes }
import ./nesting { encloses, only_boundaries }
import ./strands { untangle }

// Keeps the sound outlines as they are, and untangles the others.
pub fn mend(take outlines: List<Outline>, gauge: Gauge) -> List<Outline> {
  claim is_mended(result, old outlines, gauge)
  claim if (old outlines).is_empty() { result.is_empty() }

  sound = sound_outlines(outlines, gauge)
  if sound.size == outlines.size { return outlines }

  untangled = untangle_unsound(outlines, sound, gauge)
  holes = untangled.filter(outline => gauge.is_hole(outline.points))
  largest_first = only_boundaries(sound + untangled, gauge)
    .filter(outline => not gauge.is_hole(outline.points) and not sound.has(outline))
    .sorted_by(outline => -gauge.area(outline.points))

  // If rounding has left some unsound, the smallest outer outlines are given up until the rest
  // pass.
  for count in counts_to_keep(largest_first.size) {
    var mended = copy sound
    for hole in holes { insert_in_order(edit mended, hole) }
    for outer in largest_first[..count] { insert_in_order(edit mended, outer) }
    if are_sound(mended, gauge.after_cutting()) { return mended }
  }

  // A hole can only be given up along with all that's around it, or it would be filled.
  clear_of_holes(sound, untangled, gauge)
}

// All of them at first, and none at last. Each check sweeps the whole inset, so about twice as many
// are given up each time.
fn counts_to_keep(total: Size) -> List<Size> {
  claim every count in result { count <= total }

  var counts = List<Size>(), given_up = 0
  while given_up < total {
    decreases total - given_up

    counts.push(total - given_up)
    given_up = 2 * given_up + 1
  }

  counts + [0]
}

// Each is untangled alone first, so that a sliver that's dropped leaves no mark on its neighbor.
fn untangle_unsound(outlines: [Outline], sound: [Outline], gauge: Gauge) -> List<Outline> {
  tangled = outlines.filter(outline => not sound.has(outline))
  without_crossings(tangled.flat_map(outline => untangle_alone(outline, gauge)), gauge)
}

// The outlines that go round none of the holes among the others.
fn clear_of_holes(outlines: [Outline], others: [Outline], gauge: Gauge) -> List<Outline> {
  claim includes(outlines, result)
  claim if not others.any(hole => gauge.is_hole(hole.points)) { identical(result[..], outlines) }

  holes = others.filter(hole => gauge.is_hole(hole.points))
  if holes.is_empty() { return outlines }
  outlines.filter(outline => not holes.any(hole => encloses(outline, hole, gauge)))
}

// Whether every outline has passed the check, and those that were sound are all kept, unless they
// go round a hole that couldn't be mended.
pub spec fn is_mended(mended: [Outline], plain: [Outline], gauge: Gauge) -> Bool {
  sound = sound_outlines(plain, gauge)
  if sound.size == plain.size {
    identical(mended, plain)
  } else {
    identical(mended, clear_of_holes(sound, untangle_unsound(plain, sound, gauge), gauge)[..])
      or (includes(mended, sound) and are_sound(mended, gauge.after_cutting()))
  }
}

// Outlines are listed by the lowest edge that each has a side from.
fn insert_in_order(edit outlines: List<Outline>, outline: Outline) {
  claim includes(outlines, old outlines)

  first = outline.edges.find_min_by(edge => edge) else return
  lowest = outline.edges[first]
  at = outlines.find_where(other => other.edges.all(edge => edge > lowest)) else outlines.size
  outlines.insert(at, outline_of(starting_at(sides_of(outline), first)))
}

fn are_sound(outlines: [Outline], gauge: Gauge) -> Bool {
  sound_outlines(outlines, gauge).size == outlines.size
}

// The outlines that have three points or more, run the right way round or are holes, and cross
// nothing.
fn sound_outlines(outlines: [Outline], gauge: Gauge) -> List<Outline> {
  claim result.size <= outlines.size

  found = find_crossings(outlines.map(outline => sides_of(outline)), gauge)
  crossed = Set.of(found.flat_map(crossing => [crossing.first.outline, crossing.second.outline]))
  var sound = List<Outline>()
  for at, outline in outlines {
    if has_shape(outline, gauge) and not crossed.has(at) { sound.push(outline) }
  }

  sound
}

fn has_shape(outline: Outline, gauge: Gauge) -> Bool {
  outline.points.size >= 3 and (gauge.area(outline.points) > 0.0 or gauge.is_hole(outline.points))
}

fn starting_at(sides: [Side], first: Size) -> List<Side> {
  List.filled_by(sides.size, at => sides[(first + at) % sides.size])
}

// What a hole is cut into is all kept for now, since it only makes sense inside its piece.
fn untangle_alone(outline: Outline, gauge: Gauge) -> List<Outline> {
  parts = without_crossings([outline], gauge)
  if gauge.is_hole(outline.points) { parts } else { only_boundaries(parts, gauge) }
}

// Untangles these outlines, and drops the inside-out slivers.
fn without_crossings(outlines: [Outline], gauge: Gauge) -> List<Outline> {
  untangle(outlines, gauge).filter(outline => has_shape(outline, gauge))
}
