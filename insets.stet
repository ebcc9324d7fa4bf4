// Reads insets off a finished skeleton.
//
// The nodes that are deeper than an inset fall into connected groups, and the inset has one outline
// around each group. Its corners are on the arcs that climb into that group.

import graph { UnionFind }
import ./polygon { Point }
import ./wavefront { Arc, Node, stay_within }

// One piece of an inset. It runs the same way round as the polygon. The side from `points[i]` to
// the next point is what's left of the polygon's edge `edges[i]`.
pub data Outline { points: List<Point>, edges: List<Size> }

// Events that are no deeper than `passed` count as having happened.
pub fn outlines_at(nodes: [Node], arcs: [Arc], depth: F64, passed: F64) -> List<Outline> {
  proved require nodes.size <= 1 << 32 and stay_within(arcs, nodes.size)

  var groups = UnionFind.new()
  for arc in arcs {
    if nodes[arc.from].depth > passed { _ = groups.union(arc.from, arc.to) }
  }

  // An outline's sides are always in the same order as the edges that they came from.
  var crossings = arcs.filter(arc => nodes[arc.from].depth <= passed < nodes[arc.to].depth)
  crossings.sort_by_int(arc => arc.edge_after)

  var outlines = Map<Size, Outline>()
  for arc in crossings {
    edit outline = outlines.get_or_insert(groups.find(arc.to), Outline { points: [], edges: [] })
    outline.points.push(point_at(nodes[arc.from], nodes[arc.to], depth))
    outline.edges.push(arc.edge_after)
  }

  outlines.values()
}

fn point_at(from: Node, to: Node, depth: F64) -> Point {
  if depth <= from.depth { return from.point }
  from.point.mix(to.point, (depth - from.depth) / (to.depth - from.depth))
}
