// Reads insets off a finished skeleton.
//
// The nodes that are deeper than an inset fall into connected groups, and the inset has one outline
// around each group. Its corners are on the arcs that climb into that group.

import graph { UnionFind }
import ./polygon { Point }
import ./wavefront { Arc, Node, stay_within }

// One piece of an inset. It runs the same way round as the polygon. The side from `points[i]` to
// the next point is what's left of the polygon's edge `edges[i]`.
pub data Outline { points: List<Point>, edges: List<Size> }

// Whether an arc has begun by this depth, and hasn't yet ended.
pub spec fn crosses(nodes: [Node], arc: Arc, depth: F64) -> Bool {
  arc.from < nodes.size
    and arc.to < nodes.size
    and nodes[arc.from].depth <= depth < nodes[arc.to].depth
}

pub spec fn has_side_from(pieces: [Outline], edge: Size) -> Bool {
  any piece in pieces { piece.edges.has(edge) }
}

// Whether an outline has corners, and each is on an arc at the start of the edge that follows it.
pub spec fn Outline.lies_on(self, nodes: [Node], arcs: [Arc], depth: F64, passed: F64) -> Bool {
  @points.size > 0 and @points.size == @edges.size and every at, point in @points {
    any arc in arcs {
      arc.edge_after == @edges[at]
        and crosses(nodes, arc, passed)
        and identical(point, place_at(nodes[arc.from], nodes[arc.to], depth))
    }
  }
}

// A corner moves at a steady speed from one node to the next.
spec fn place_at(from: Node, to: Node, depth: F64) -> Point {
  share = (depth - from.depth) / (to.depth - from.depth)
  if depth <= from.depth { from.point } else { from.point.mix(to.point, share) }
}

// Events that are no deeper than `passed` count as having happened.
pub fn outlines_at(nodes: [Node], arcs: [Arc], depth: F64, passed: F64) -> List<Outline> {
  proved require nodes.size <= 1 << 32 and stay_within(arcs, nodes.size)
  claim every piece in result { piece.lies_on(nodes, arcs, depth, passed) }
  claim every arc in arcs {
    if crosses(nodes, arc, passed) { has_side_from(result, arc.edge_after) }
  }

  var groups = UnionFind.new()
  for arc in arcs {
    if nodes[arc.from].depth > passed { _ = groups.union(arc.from, arc.to) }
  }

  // An outline's sides are always in the same order as the edges that they came from.
  var crossings = arcs.filter(arc => nodes[arc.from].depth <= passed < nodes[arc.to].depth)
  crossings.sort_by_int(arc => arc.edge_after)

  var outlines = Map<Size, Outline>()
  for at, arc in crossings {
    invariant every _, piece in outlines { piece.lies_on(nodes, arcs, depth, passed) }
    invariant every done in crossings[..at] {
      any _, piece in outlines { piece.edges.has(done.edge_after) }
    }

    edit outline = outlines.get_or_insert(groups.find(arc.to), Outline { points: [], edges: [] })
    outline.points.push(point_at(nodes[arc.from], nodes[arc.to], depth))
    outline.edges.push(arc.edge_after)
  }

  outlines.values()
}

fn point_at(from: Node, to: Node, depth: F64) -> Point {
  if depth <= from.depth { return from.point }
  from.point.mix(to.point, (depth - from.depth) / (to.depth - from.depth))
}
