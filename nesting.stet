// Works out which of an inset's outlines lie inside others. None of them cross by now, but they may
// touch.

import ./insets { Outline }
import ./polygon { Point, box_around, surrounds }
import ./tangles { Gauge, Side, area, includes, sides_of }

// Drops each piece that lies on another.
pub fn uncovered(take pieces: List<Outline>, gauge: Gauge) -> List<Outline> {
  claim includes(old pieces, result)

  covered = Set.of(enclosures(pieces, gauge).map(enclosure => enclosure.inner))
  if covered.is_empty() { return pieces }
  var kept = List<Outline>()
  for at, piece in pieces {
    if not covered.has(at) { kept.push(piece) }
  }

  kept
}

// The positions of two outlines, one of which is inside the other.
data Enclosure { outer: Size, inner: Size }

data Extent { at: Size, low: Point, high: Point, area: F64 }

fn Extent.middle(self) -> Point { @low.mix(@high, 0.5) }

// Compares two outlines only if the smaller one's middle is in the box around the larger.
fn enclosures(outlines: [Outline], gauge: Gauge) -> List<Enclosure> {
  if outlines.size < 2 { return [] }
  var extents = List<Extent>(), found = List<Enclosure>()
  for at, outline in outlines {
    (low, high) = box_around(outline.points) else continue
    extents.push(Extent { at, low, high, area: area(outline, gauge) })
  }

  extents.sort_by(extent => extent.middle().x)
  for outer in extents {
    for inner in extents[extents.partition_point(other => other.middle().x < outer.low.x)..] {
      if inner.middle().x > outer.high.x { break }
      if outer.low.y <= inner.middle().y <= outer.high.y
          and inner.area < outer.area
          and is_within(outlines[inner.at], outlines[outer.at], gauge) {
        found.push(Enclosure { outer: outer.at, inner: inner.at })
      }
    }
  }

  found
}

// The two may share corners or sides, so this goes by the middle of a side that's clear of the
// outer one, if there is one.
fn is_within(inner: Outline, outer: Outline, gauge: Gauge) -> Bool {
  ring = sides_of(outer)
  middles = sides_of(inner).map(side => side.start.mix(side.end, 0.5))
  if middles.first_where(spot => not ring.any(side => is_on(side, spot, gauge))) is some(clear) {
    return surrounds(outer.points, clear)
  }

  middles.all(spot => surrounds(outer.points, spot))
}

fn is_on(side: Side, spot: Point, gauge: Gauge) -> Bool {
  (along, to_spot) = (gauge.offset(side.start, side.end), gauge.offset(side.start, spot))
  share = to_spot.dot(along) / along.length_squared()
  nearest = if share > 0.0 { along * min(share, 1.0) } else { Point.zero() }
  (to_spot - nearest).max_abs_component() <= gauge.after_cutting().slack
}
