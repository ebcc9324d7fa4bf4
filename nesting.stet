// Works out which of an inset's outlines lie inside others. None of them cross by now, but they may
// touch.

import ./insets { Outline, Piece }
import ./polygon { Point, box_around, surrounds }
import ./tangles { Gauge, Side, area, includes, is_hole, sides_of }

// Keeps just the loops that have ground on one side and none on the other. So an outline that lies
// on another piece is dropped, and so is a hole that's in no piece.
pub fn uncovered(take loops: List<Outline>, gauge: Gauge) -> List<Outline> {
  claim includes(old loops, result)

  found = enclosures(loops, gauge)
  if found.is_empty() and not loops.any(outline => is_hole(outline, gauge)) { return loops }

  // How many times the others wind round each loop.
  is_backward = loops.map(outline => is_hole(outline, gauge))
  var windings = List.filled(loops.size, 0)
  for Enclosure { outer, inner } in found {
    windings[inner] += if is_backward[outer] { -1 } else { 1 }
  }

  var kept = List<Outline>()
  for at, outline in loops {
    if windings[at] == Int(is_backward[at]) { kept.push(outline) }
  }

  kept
}

// Gives each hole to the smallest outline that's around it. A piece is listed where the first of
// its loops was.
pub fn pieces_of(loops: [Outline], gauge: Gauge) -> List<Piece> {
  areas = loops.map(outline => area(outline, gauge))
  is_backward = loops.map(outline => is_hole(outline, gauge))
  var owners = List.filled_by(loops.size, at => at)
  for Enclosure { outer, inner } in enclosures(loops, gauge) {
    if not is_backward[inner] or is_backward[outer] { continue }
    if owners[inner] == inner or areas[outer] < areas[owners[inner]] { owners[inner] = outer }
  }

  var pieces = Map<Size, Piece>()
  for at, owner in owners {
    if is_backward[owner] { continue }
    edit piece = pieces.get_or_insert_by(owner, () => Piece { outline: loops[owner], holes: [] })
    if at != owner { piece.holes.push(loops[at]) }
  }

  pieces.values()
}

// The positions of two outlines, one of which is inside the other.
data Enclosure { outer: Size, inner: Size }

data Extent { at: Size, low: Point, high: Point, area: F64 }

fn Extent.middle(self) -> Point { @low.mix(@high, 0.5) }

// Compares two outlines only if the smaller one's middle is in the box around the larger.
fn enclosures(outlines: [Outline], gauge: Gauge) -> List<Enclosure> {
  if outlines.size < 2 { return [] }
  var extents = List<Extent>(), found = List<Enclosure>()
  for at, outline in outlines {
    (low, high) = box_around(outline.points) else continue
    extents.push(Extent { at, low, high, area: area(outline, gauge) })
  }

  extents.sort_by(extent => extent.middle().x)
  for outer in extents {
    for inner in extents[extents.partition_point(other => other.middle().x < outer.low.x)..] {
      if inner.middle().x > outer.high.x { break }
      if outer.low.y <= inner.middle().y <= outer.high.y
          and is_larger(outer.area, inner.area)
          and is_within(outlines[inner.at], outlines[outer.at], gauge) {
        found.push(Enclosure { outer: outer.at, inner: inner.at })
      }
    }
  }

  found
}

pub fn encloses(outer: Outline, inner: Outline, gauge: Gauge) -> Bool {
  is_larger(area(outer, gauge), area(inner, gauge)) and is_within(inner, outer, gauge)
}

// Compares two areas. Of an outline and a hole that are the same size, the outline is the larger.
fn is_larger(first: F64, second: F64) -> Bool { (first.abs(), first) > (second.abs(), second) }

// The two may share corners or sides, so this goes by the middle of a side that's clear of the
// outer one. If there's none, an outline and a hole have ground between them that's thinner than
// rounding, and mustn't be parted.
fn is_within(inner: Outline, outer: Outline, gauge: Gauge) -> Bool {
  ring = sides_of(outer)
  middles = sides_of(inner).map(side => side.start.mix(side.end, 0.5))
  if middles.first_where(spot => not ring.any(side => is_on(side, spot, gauge))) is some(clear) {
    return surrounds(outer.points, clear)
  }

  is_hole(inner, gauge) != is_hole(outer, gauge)
    or middles.all(spot => surrounds(outer.points, spot))
}

fn is_on(side: Side, spot: Point, gauge: Gauge) -> Bool {
  (along, to_spot) = (gauge.offset(side.start, side.end), gauge.offset(side.start, spot))
  share = to_spot.dot(along) / along.length_squared()
  nearest = if share > 0.0 { along * min(share, 1.0) } else { Point.zero() }
  (to_spot - nearest).max_abs_component() <= gauge.after_cutting().slack
}
