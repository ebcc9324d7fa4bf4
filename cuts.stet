// Cuts a skeleton off at a depth, as seen from above. It chooses the depth, keeps the part of each
// facet that's no deeper, and makes a top of the rest. roofs.stet then gives those their heights.

import ./facets { Facet }
import ./gauges { Gauge }
import ./insets { Outline, Piece, lie_between, outlines_at, point_at }
import ./mending { mend }
import ./nesting { only_boundaries, pieces_of }
import ./polygon { Point }
import ./seams { bends_on_way }
import ./tolerances { allowed_error, tolerance_at }
import ./tracks { Arc, Node, stay_within }

// What a cut reads of a skeleton.
pub data Uncut {
  nodes: [Node],
  arcs: [Arc],
  facets: [Facet],
  max_depth: F64,
  tolerance: F64,
  gauge: Gauge,
}

// Every skeleton meets this.
pub spec fn Uncut.is_valid(self) -> Bool {
  @tolerance >= 0.0
    and @max_depth >= 0.0
    and (every node in @nodes { 0.0 <= node.depth <= @max_depth })
    and stay_within(@arcs, @nodes.size)
    and lie_between(@arcs, @facets.size)
    and every facet in @facets {
      facet.nodes.size >= 2
        and facet.stays_within(@nodes.size)
        and @nodes[facet.nodes[0]].depth == 0.0
        and @nodes[facet.nodes[1]].depth == 0.0
    }
}

// The depth that was used, what's left of each facet, and the top that takes the place of the rest.
pub data Cut { depth: F64, facets: List<CutFacet>, top: List<Piece> }

// A cut may go this many tolerances deeper than it was asked to, to get clear of events.
const tolerances_to_move = 8.0

pub fn Uncut.cut_at(self, asked: F64) -> Cut {
  proved require @is_valid() and asked > 0.0
  claim 0.0 <= result.depth <= @max_depth and result.facets.size == @facets.size

  // A facet that doesn't go beyond the cut keeps its corners, though some may be raised to it.
  claim every edge, whole in @facets {
    whole.goes_beyond(@nodes, result.depth)
      or result.facets[edge].is_whole(whole.nodes, @nodes, result.depth, @tolerance)
  }

  limit = asked + tolerance_at(tolerances_to_move * @tolerance, asked)
  depth = depth_to_cut(@nodes, min(asked, @max_depth), limit, @tolerance)

  // A cut that's well above the roof takes nothing off, so it has to give exactly the whole roof.
  // It's made at the last event, where leveling would raise a ridge's end that's a rounding lower.
  is_above_roof = asked - @max_depth > tolerance_at(@tolerance, asked)
  nodes = if is_above_roof { copy @nodes } else { leveled(@nodes, depth, @tolerance, @gauge) }
  facets = @facets.map(facet => cut_facet(facet, nodes, depth, @tolerance, @gauge))
  top = @top_at(depth, nodes, facets)
  Cut { depth, facets, top }
}

// What was cut off the facets, as the pieces of an inset.
fn Uncut.top_at(self, depth: F64, nodes: [Node], kept: [CutFacet]) -> List<Piece> {
  proved require @is_valid() and nodes.size == @nodes.size and kept.size == @facets.size
  claim if depth >= @max_depth { result.is_empty() }

  if depth >= @max_depth { return [] }
  straight = outlines_at(nodes, @arcs, @facets, depth, reach: depth)

  // The seams don't cross, so all that can need mending is what's as thin as rounding.
  outlines = mend(straight.map(outline => along_seams(outline, kept)), @gauge)
  pieces_of(only_boundaries(outlines, @gauge), @gauge)
}

// Whether there's no event within the tolerance beyond a depth. One that's so close may be all that
// a piece of top has under it, and that piece is then a sliver.
pub spec fn is_clear(nodes: [Node], depth: F64, tolerance: F64) -> Bool {
  every node in nodes {
    not (depth < node.depth <= depth + min(tolerance, depth / 8.0))
  }
}

// The depth that a cut is made at, which is the first that's clear from `asked` to `limit`. If none
// is, it's the one with the widest gap before the next event. Moving the cut to an event, and not
// the event to the cut, keeps the facets flat.
fn depth_to_cut(nodes: [Node], asked: F64, limit: F64, tolerance: F64) -> F64 {
  proved require 0.0 <= asked <= limit and tolerance >= 0.0
  claim result == asked
    or any node in nodes { asked < node.depth <= limit and node.depth == result }
  claim every other: F64 {
    if asked <= other <= limit and is_clear(nodes, other, tolerance) {
      result <= other and is_clear(nodes, result, tolerance)
    }
  }

  beyond = nodes.map(node => node.depth).filter(next => next > asked).sorted_by(next => next)
  prove every node in nodes { not (node.depth > asked) or beyond.has(node.depth) }
  var depth = asked, clearest = asked, widest_gap = 0.0
  for at, next in beyond {
    invariant depth == if at == 0 { asked } else { beyond[at - 1] }
    invariant asked <= depth <= limit
    invariant every other: F64 {
      if asked <= other < depth { not is_clear(nodes, other, tolerance) }
    }

    if next > depth + tolerance_at(tolerance, depth) { break }
    prove any node in nodes { node.depth == next }
    prove every other: F64 {
      if depth <= other < next { next <= other + min(tolerance, other / 8.0) }
    } by {
      reach_grows(depth, other, tolerance)
    }

    if next - depth > widest_gap { (clearest, widest_gap) = (depth, next - depth) }
    if next > limit { return clearest }
    depth = next
  }

  depth
}

proof fn reach_grows(depth: F64, deeper: F64, tolerance: F64) {
  require 0.0 <= depth <= deeper and tolerance >= 0.0
  claim depth + min(tolerance, depth / 8.0) <= deeper + min(tolerance, deeper / 8.0)

  prove 0.0 <= depth / 8.0 <= deeper / 8.0
  prove 0.0 <= min(tolerance, depth / 8.0) <= min(tolerance, deeper / 8.0)
  prove depth + min(tolerance, depth / 8.0) <= depth + min(tolerance, deeper / 8.0)
}

// An event's depth may be off by this many times as much as rounding moves one point.
const roundings_in_depth = 8.0

// The nodes, with each event that's at a cut but for rounding put at exactly its depth. Otherwise
// the event's arcs would cross the cut right beside it.
fn leveled(nodes: [Node], depth: F64, tolerance: F64, gauge: Gauge) -> List<Node> {
  claim are_leveled(result, nodes, depth, tolerance)

  slack = min(roundings_in_depth * gauge.slack * gauge.size, tolerance_at(tolerance, depth))
  nodes.map(node => if node.depth > 0.0 and (node.depth - depth).abs() <= slack {
    Node { ..node, depth }
  } else {
    node
  })
}

spec fn are_leveled(nodes: [Node], before: [Node], depth: F64, tolerance: F64) -> Bool {
  nodes.size == before.size
    and every at, node in before { is_leveled(nodes[at], node, depth, tolerance) }
}

// Whether a node is as it was, except that an event within the tolerance of a depth may be at it.
spec fn is_leveled(node: Node, before: Node, depth: F64, tolerance: F64) -> Bool {
  identical(node, before)
    or (before.depth > 0.0
      and (before.depth - depth).abs() <= tolerance
      and identical(node, Node { ..before, depth }))
}

// The part of a facet that's no deeper than a cut, and those of its seams that aren't straight.
pub data CutFacet { corners: List<Node>, bent: List<Seam> }

// Whether its corners are just these nodes, though they may have been leveled.
pub spec fn CutFacet.is_whole(
  self,
  all: [Size],
  nodes: [Node],
  depth: F64,
  tolerance: F64,
) -> Bool {
  all.size == @corners.size and every at, node in all {
    node < nodes.size and is_leveled(@corners[at], nodes[node], depth, tolerance)
  }
}

// It runs the way that its facet does, which is the opposite way to the top.
pub data Seam { start: Point, bends: List<Point>, end: Point }

fn cut_facet(facet: Facet, nodes: [Node], depth: F64, tolerance: F64, gauge: Gauge) -> CutFacet {
  proved require facet.nodes.size >= 2 and facet.stays_within(nodes.size)
  proved require depth >= 0.0 and every node in nodes { node.depth >= 0.0 }
  proved require nodes[facet.nodes[0]].depth == 0.0 and nodes[facet.nodes[1]].depth == 0.0
  claim every corner in result.corners { 0.0 <= corner.depth <= depth }
  claim result.corners.size >= 2
    and identical(result.corners[0], nodes[facet.nodes[0]])
    and identical(result.corners[1], nodes[facet.nodes[1]])

  claim facet.goes_beyond(nodes, depth)
    or identical(result.corners, facet.nodes.map(node => nodes[node]))

  whole = facet.nodes.map(node => nodes[node])
  if whole.all(corner => corner.depth <= depth) { return CutFacet { corners: whole, bent: [] } }
  band = Band { start: whole[0].point, end: whole[1].point, depth, tolerance, gauge }
  may_bend = whole.any(corner => band.has(corner.point))

  border = with_crossings(whole, depth)
  points = border.map(corner => corner.point)
  var corners = List<Node>(), bent = List<Seam>(), last_kept = 0
  for at, corner in border {
    invariant if at <= 2 {
      corners.size == at and last_kept == max(at - 1, 0)
    } else {
      corners.size >= 2
    }

    invariant (at < 1 or identical(corners[0], border[0]))
      and (at < 2 or identical(corners[1], border[1]))

    if corner.depth > depth { continue }
    if may_bend and at > last_kept + 1 {
      // A way that bends outside the band has snagged on a twist that's as small as rounding.
      bends = bends_on_way(points[last_kept..] + points[..last_kept], at - last_kept, gauge)
        .filter(bend => band.has(bend))

      corners.append(bends.map(point => Node { point, depth }))
      if not bends.is_empty() {
        bent.push(Seam { start: points[last_kept], bends, end: corner.point })
      }
    }

    corners.push(corner)
    last_kept = at
  }

  CutFacet { corners: if bent.is_empty() { corners } else { without_spurs(corners, depth) }, bent }
}

// A seam may go back along a level side that leads to it. That spur has no ground in it, so it's
// left out, and the top meets whatever is on its other side.
fn without_spurs(corners: [Node], depth: F64) -> List<Node> {
  proved require corners.size >= 2
  claim result.size >= 2 and identical(result[0], corners[0]) and identical(result[1], corners[1])
  claim every kept in result {
    any corner in corners { identical(corner, kept) }
  }

  var kept = copy corners[..2]
  for corner in corners[2..] {
    if kept[2..] is [.., foot, tip]
        and foot == corner
        and foot.depth == depth
        and tip.depth == depth {
      _ = kept.pop()
    } else {
      kept.push(corner)
    }
  }

  kept
}

// The ground that's `depth` in from an edge, give or take how far its facet may be from flat. Only
// the facet's corners that are there can be in a seam's way.
data Band { start: Point, end: Point, depth: F64, tolerance: F64, gauge: Gauge }

fn Band.has(self, spot: Point) -> Bool {
  middle = @depth / @gauge.size
  error = allowed_error(@tolerance / @gauge.size, middle) + 2.0 * @gauge.slack
  (@gauge.sense * @gauge.left_of(@start, @end, spot)).is_near(middle, error)
}

// Has an outline that was read off the arcs follow the facets' seams.
fn along_seams(straight: Outline, facets: [CutFacet]) -> Outline {
  proved require straight.edges.size == straight.points.size
  proved require every edge in straight.edges { edge < facets.size }

  var points = List<Point>(), edges = List<Size>()
  for at, start in straight.points {
    (edge, end) = (straight.edges[at], straight.points[(at + 1) % straight.points.size])
    points.push(start)
    if facets[edge].bent.first_where(seam => seam.end == start and seam.start == end)
        is some(seam) {
      points.append(seam.bends.reversed())
    }

    edges.grow_to(points.size, edge)
  }

  Outline { points, edges }
}

// Adds a corner wherever a side goes through a depth. It's worked out from the side's lower end, so
// that the facet across the side and an inset both get the very same point.
fn with_crossings(corners: [Node], depth: F64) -> List<Node> {
  proved require corners.size >= 2 and corners[0].depth == corners[1].depth
  proved require every corner in corners { corner.depth >= 0.0 }
  claim every corner in result { corner.depth >= 0.0 }
  claim result.size >= 2 and identical(result[0], corners[0]) and identical(result[1], corners[1])

  var border = List<Node>()
  for at, from in corners {
    invariant if at < 2 {
      border.size == at
    } else {
      border.size >= 2 and identical(border[1], corners[1])
    }

    invariant at == 0 or identical(border[0], corners[0])

    to = corners.get(at + 1) else corners[0]
    (low, high) = if from.depth < to.depth { (from, to) } else { (to, from) }
    border.push(from)
    if low.depth < depth < high.depth {
      border.push(Node { point: point_at(low, high, depth), depth })
    }
  }

  border
}
