// Reads insets off a finished skeleton.
//
// An inset's corners are on the arcs that climb past its depth. Its sides join them across the
// facets, and close into outlines. Each piece has an outer outline, and one more for each of its
// holes.

import ./facets { Facet }
import ./polygon { Point }
import ./tracks { Arc, Node, stay_within }

// The outline of a piece of an inset, which runs the same way round as the polygon's, or of a hole
// in one, which runs the opposite way. The side from `points[i]` to the next point is what's left
// of the polygon's edge `edges[i]`.
pub data Outline { points: List<Point>, edges: List<Size> }

// One piece of an inset. An island in one of its holes is a piece of its own.
pub data Piece { outline: Outline, holes: List<Outline> }

// Whether an arc has begun by this depth, and hasn't yet ended.
pub spec fn crosses(nodes: [Node], arc: Arc, depth: F64) -> Bool {
  arc.from < nodes.size
    and arc.to < nodes.size
    and nodes[arc.from].depth <= depth < nodes[arc.to].depth
}

pub spec fn lie_between(arcs: [Arc], edge_count: Int) -> Bool {
  every arc in arcs { arc.edge_before < edge_count and arc.edge_after < edge_count }
}

pub spec fn has_side_from(outlines: [Outline], edge: Size) -> Bool {
  any outline in outlines { outline.edges.has(edge) }
}

pub spec fn includes(outlines: [Outline], wanted: [Outline]) -> Bool {
  every outline in wanted {
    any other in outlines { identical(other, outline) }
  }
}

// Whether an outline has corners, and each is on an arc at the start of the edge that follows it.
pub spec fn Outline.lies_on(self, nodes: [Node], arcs: [Arc], depth: F64, reach: F64) -> Bool {
  @points.size > 0 and @points.size == @edges.size and every at, point in @points {
    any arc in arcs {
      arc.edge_after == @edges[at]
        and crosses(nodes, arc, reach)
        and identical(point, place_at(nodes[arc.from], nodes[arc.to], depth))
    }
  }
}

// A corner moves at a steady speed from one node to the next.
spec fn place_at(from: Node, to: Node, depth: F64) -> Point {
  share = (depth - from.depth) / (to.depth - from.depth)
  if depth <= from.depth { from.point } else { from.point.mix(to.point, share) }
}

// An inset's `reach` is a little beyond its depth, and events that are no deeper count as having
// happened. Each outline starts at the lowest edge that it has a side from, and they're listed in
// that order.
pub fn outlines_at(
  nodes: [Node],
  arcs: [Arc],
  facets: [Facet],
  depth: F64,
  reach: F64,
) -> List<Outline> {
  proved require stay_within(arcs, nodes.size) and lie_between(arcs, facets.size)
  proved require every facet in facets { facet.stays_within(nodes.size) }
  claim every outline in result { outline.lies_on(nodes, arcs, depth, reach) }
  claim every arc in arcs {
    if crosses(nodes, arc, reach) { has_side_from(result, arc.edge_after) }
  }

  var crossings = arcs.filter(arc => nodes[arc.from].depth <= reach < nodes[arc.to].depth)
  crossings.sort_by_int(arc => arc.edge_after)

  var outlines = List<Outline>()
  traced = cycles(next_corners(crossings, nodes, facets, reach))
  for at, corners in traced {
    invariant every done in traced[..at] {
      every corner in done { has_side_from(outlines, crossings[corner].edge_after) }
    }

    outlines.push(outline_through(corners, crossings, nodes, depth))
  }

  prove every arc in crossings { has_side_from(outlines, arc.edge_after) }
  outlines
}

// `corners` are positions among the crossings.
fn outline_through(corners: [Size], crossings: [Arc], nodes: [Node], depth: F64) -> Outline {
  proved require stay_within(crossings, nodes.size) and every at in corners { at < crossings.size }
  claim result.points.size == corners.size and result.edges.size == corners.size
  claim every at, corner in corners {
    arc = crossings[corner]
    result.edges[at] == arc.edge_after
      and identical(result.points[at], place_at(nodes[arc.from], nodes[arc.to], depth))
  }

  Outline {
    points: corners.map(at => point_at(nodes[crossings[at].from], nodes[crossings[at].to], depth)),
    edges: corners.map(at => crossings[at].edge_after),
  }
}

// For each crossing, the position of the next one round its outline. A walk round a facet climbs
// past the depth at the end of a side, and comes back down at the start of that side.
fn next_corners(crossings: [Arc], nodes: [Node], facets: [Facet], reach: F64) -> List<Size> {
  proved require lie_between(crossings, facets.size)
  proved require every facet in facets { facet.stays_within(nodes.size) }
  claim result.size == crossings.size and every next in result { next < crossings.size }

  // Most edges have just one side, and their facets needn't be walked.
  var sides = List.filled(facets.size, 0), side_ends = List.filled(facets.size, Size(0))
  for at, arc in crossings {
    invariant every end in side_ends { end < crossings.size or end == 0 }

    sides[arc.edge_before] += 1
    side_ends[arc.edge_before] = at
  }

  var next = crossings.map(arc => side_ends[arc.edge_after])
  var positions = Map<(Size, Size), Size>()
  for at, arc in crossings {
    invariant every _, position in positions { position < crossings.size }

    if sides[arc.edge_before] > 1 or sides[arc.edge_after] > 1 {
      positions[(arc.from, arc.to)] = at
    }
  }

  for edge, facet in facets {
    if sides[edge] < 2 { continue }
    var side_end: Size? = none
    for at, from in facet.nodes {
      invariant if side_end is some(end) { end < crossings.size }

      to = facet.nodes.get(at + 1) else facet.nodes[0]
      if nodes[from].depth <= reach < nodes[to].depth {
        side_end = positions.get((from, to))
      } else if nodes[to].depth <= reach < nodes[from].depth
          and positions.get((to, from)) is some(start)
          and side_end is some(end) {
        next[start] = end
      }
    }
  }

  next
}

// Follows each position to the next, and groups them into cycles.
pub fn cycles(next: [Size]) -> List<List<Size>> {
  proved require every at in next { at < next.size }
  claim every found in result {
    found.size > 0 and every at in found { at < next.size }
  }

  claim every at in 0..next.size {
    any found in result { found.has(at) }
  }

  var is_taken = List.filled(next.size, false), all = List<List<Size>>()
  for first in 0..next.size {
    invariant every at in 0..next.size {
      if is_taken[at] {
        any other in all { other.has(at) }
      }
    }

    // Each step takes a new position, so the limit never cuts a cycle short. With a `while`,
    // `stet add` would warn that this may not end.
    var at = first, found = List<Size>()
    for step in 0..next.size {
      invariant if step == 0 { at == first } else { is_taken[first] }

      if is_taken[at] { break }
      is_taken[at] = true
      found.push(at)
      at = next[at]
    }

    if not found.is_empty() { all.push(found) }
  }

  all
}

pub fn point_at(from: Node, to: Node, depth: F64) -> Point {
  if depth <= from.depth { return from.point }
  from.point.mix(to.point, (depth - from.depth) / (to.depth - from.depth))
}
