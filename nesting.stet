// Works out which of an inset's outlines lie inside others. None of them cross by now, but they may
// touch.

import ./gauges { Gauge }
import ./insets { Outline, Piece, includes }
import ./polygon { Point, box_around, crossing_at, surrounds }

// Keeps just the outlines that have ground on one side and none on the other. So an outer one that
// lies on another piece is dropped, and so is a hole that's in no piece.
pub fn only_boundaries(take outlines: List<Outline>, gauge: Gauge) -> List<Outline> {
  spec passes = are_boundaries(old outlines, gauge)
  claim every kept in result {
    any at, outline in old outlines { passes[at] and identical(outline, kept) }
  }

  claim every at, outline in old outlines {
    if passes[at] {
      any kept in result { identical(kept, outline) }
    }
  }

  claim if (old outlines).is_empty() { result.is_empty() }

  is_boundary = are_boundaries(outlines, gauge)
  if not is_boundary.has(false) { return outlines }
  var kept = List<Outline>()
  for at, outline in outlines {
    if is_boundary[at] { kept.push(outline) }
  }

  kept
}

// The others have to wind once round a hole, and not at all round an outer outline.
fn are_boundaries(outlines: [Outline], gauge: Gauge) -> List<Bool> {
  claim result.size == outlines.size

  is_backward = outlines.map(outline => gauge.is_hole(outline.points))
  var windings = List.filled(outlines.size, 0)
  for Enclosure { outer, inner } in enclosures(outlines, gauge) {
    windings[inner] += if is_backward[outer] { -1 } else { 1 }
  }

  List.filled_by(outlines.size, at => windings[at] == Int(is_backward[at]))
}

// Gives each hole to the smallest outer outline that's around it. A piece is listed where the first
// of its outlines was.
pub fn pieces_of(outlines: [Outline], gauge: Gauge) -> List<Piece> {
  claim every piece in result { is_made_of(piece, outlines) }
  claim every outline in outlines {
    gauge.is_hole(outline.points) or any piece in result { identical(piece.outline, outline) }
  }

  areas = outlines.map(outline => gauge.area(outline.points))
  is_backward = outlines.map(outline => gauge.is_hole(outline.points))
  var owners = List.filled_by(outlines.size, at => at)
  for Enclosure { outer, inner } in enclosures(outlines, gauge) {
    invariant every at, owner in owners {
      owner < outlines.size and (is_backward[at] or owner == at)
    }

    if not is_backward[inner] or is_backward[outer] { continue }
    if owners[inner] == inner or areas[outer] < areas[owners[inner]] { owners[inner] = outer }
  }

  var pieces = Map<Size, Piece>()
  for at, owner in owners {
    invariant every key, piece in pieces {
      key < outlines.size
        and identical(piece.outline, outlines[key])
        and is_made_of(piece, outlines)
    }

    invariant every done in 0..at { is_backward[done] or pieces.has(done) }

    if is_backward[owner] { continue }
    edit piece = pieces.get_or_insert_by(owner, () => Piece { outline: outlines[owner], holes: [] })
    if at != owner { piece.holes.push(outlines[at]) }
  }

  pieces.values()
}

pub spec fn is_made_of(piece: Piece, outlines: [Outline]) -> Bool {
  (any outline in outlines { identical(outline, piece.outline) })
    and includes(outlines, piece.holes)
}

// The positions of two outlines, one of which is inside the other.
data Enclosure { outer: Size, inner: Size }

data Extent { at: Size, low: Point, high: Point, area: F64 }

// Whether the middle of another box is in this one.
fn Extent.has_middle_of(self, other: Extent) -> Bool {
  middle = other.low.mix(other.high, 0.5)
  @low.x <= middle.x <= @high.x and @low.y <= middle.y <= @high.y
}

// Sweeps from left to right, and compares two outlines only if one's box has the middle of the
// other's.
fn enclosures(outlines: [Outline], gauge: Gauge) -> List<Enclosure> {
  claim every found in result { found.outer < outlines.size and found.inner < outlines.size }

  if outlines.size < 2 { return [] }
  var extents = List<Extent>(), found = List<Enclosure>()
  for at, outline in outlines {
    invariant every extent in extents { extent.at < outlines.size }

    (low, high) = box_around(outline.points) else continue
    extents.push(Extent { at, low, high, area: gauge.area(outline.points) })
  }

  var spots: List<Point?> = List.filled(outlines.size, none)
  extents.sort_by(extent => extent.low.x)
  for at, first in extents {
    for second in extents[at + 1..] {
      if second.low.x > first.high.x { break }
      if not first.has_middle_of(second) and not second.has_middle_of(first) { continue }
      (outer, inner) = if is_larger(first.area, second.area) {
        (first, second)
      } else {
        (second, first)
      }

      // The two may share corners and sides, or stray over each other by rounding, so this goes by
      // a spot that's well inside one. Either may be too thin to have one, unless it's a hole.
      if has_spot_of(outer.at, inner.at, outlines, edit spots)
          or (gauge.is_hole_area(outer.area)
            and has_spot_of(inner.at, outer.at, outlines, edit spots)) {
        found.push(Enclosure { outer: outer.at, inner: inner.at })
      }
    }
  }

  found
}

pub fn encloses(outer: Outline, inner: Outline, gauge: Gauge) -> Bool {
  enclosures([inner, outer], gauge).any(found => found.outer == 1)
}

// Compares two areas. Of two that are the same size, a hole's is the smaller.
fn is_larger(first: F64, second: F64) -> Bool { (first.abs(), first) > (second.abs(), second) }

// Each outline may be compared with thousands, so `spots` keeps the spots that have been found.
fn has_spot_of(at: Size, other: Size, outlines: [Outline], edit spots: [Point?]) -> Bool {
  proved require at < outlines.size and other < outlines.size and spots.size == outlines.size

  if spots[other] is none { spots[other] = spot_inside(outlines[other].points) }
  spots[other] is some(spot) and surrounds(outlines[at].points, spot)
}

// The middle of the longest stretch inside an outline, on the level that's furthest from a corner.
fn spot_inside(points: [Point]) -> Point? {
  y = try middle_of_widest(points.map(point => point.y), step: 1)
  var crossings = List<F64>()
  for at, start in points {
    if crossing_at(start, points[(at + 1) % points.size], y) is some(x) { crossings.push(x) }
  }

  Point { x: try middle_of_widest(crossings, step: 2), y }
}

type Step = Int where 1 <= it <= 2

// Of the gaps between these values, this looks at every one, or with a step of 2, at every other.
fn middle_of_widest(take values: List<F64>, step: Step) -> F64? {
  values.sort_by(value => value)
  var middle: F64? = none, widest = -1.0
  for at in 1..values.size by step {
    gap = values[at] - values[at - 1]
    if gap > widest { (middle, widest) = (values[at - 1] + gap / 2.0, gap) }
  }

  middle
}
