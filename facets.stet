// Joins a skeleton's arcs into facets, and checks their shape.

import ./polygon { Edge }
import ./wavefront { Arc, Node, tolerance_at }

// The part of the polygon that one edge sweeps over. `nodes` go round it the same way as the
// polygon does, and the first two are the edge's start and end.
pub data Facet { edge: Size, nodes: List<Size> }

// Whether facet i belongs to edge i, and begins with the two ends of that edge.
pub spec fn is_one_per_edge(facets: [Facet]) -> Bool {
  every edge, facet in facets {
    facet.edge == edge
      and facet.nodes.size >= 2
      and facet.nodes[0] == edge
      and facet.nodes[1] == if edge + 1 == facets.size { 0 } else { edge + 1 }
  }
}

pub fn trace_facets(edge_count: Size, arcs: [Arc]) -> List<Facet> {
  claim result.size == edge_count and is_one_per_edge(result)

  // Going round a facet climbs the tracks of the corners at its edge's end, and descends those at
  // its start. The key is an edge and a node.
  var next_node = Map<(Size, Size), Size>()
  for arc in arcs {
    next_node[(arc.edge_before, arc.from)] = arc.to
    next_node[(arc.edge_after, arc.to)] = arc.from
  }

  var facets = List<Facet>()
  for edge in 0..edge_count {
    end = if edge + 1 == edge_count { 0 } else { edge + 1 }
    facets.push(trace_facet(edge, end, edit next_node))
  }

  facets
}

fn trace_facet(edge: Size, end: Size, edit next_node: Map<(Size, Size), Size>) -> Facet {
  claim result.edge == edge and result.nodes.size >= 2
  claim result.nodes[0] == edge and result.nodes[1] == end

  var nodes: List<Size> = [edge, end]
  loop {
    decreases next_node.size

    last = nodes[nodes.size - 1]
    node = next_node.swap_remove((edge, last)) else panic("the arcs surround every facet")
    if node == edge { return Facet { edge, nodes } }
    nodes.push(node)
  }
}

// Whether a facet is flat and doesn't fold over, to within what merging events may cost. This is
// all in the polygon's standard form.
pub fn is_sound(facet: Facet, edges: [Edge], nodes: [Node], tolerance: F64) -> Bool {
  edge = edges[facet.edge]
  var along = List<F64>(), deepest = 0.0
  for position, at in facet.nodes {
    Node { point, depth } = nodes[at]
    if not edge.depth_of(point).is_near(depth, allowed_error(tolerance, depth)) { return false }

    // An event that's as good as on the outline can't fold any area over.
    if position < 2 or depth > total_rounding { along.push(point.dot(edge.direction)) }
    deepest = max(deepest, depth)
  }

  goes_out_and_back(along, allowed_error(tolerance, deepest))
}

// Rounding adds up over many events, even if the tolerance is zero.
const total_rounding = 1e-10

fn allowed_error(tolerance: F64, depth: F64) -> F64 {
  8.0 * tolerance_at(tolerance, depth) + total_rounding
}

// A true facet is monotone: a walk round it goes out along its edge's direction once, and then
// comes back once.
fn goes_out_and_back(along: [F64], slack: F64) -> Bool {
  start = along.find_min_by(x => x) else panic("a facet has nodes")
  turning_point = along.find_max_by(x => x) else panic("a facet has nodes")
  var furthest = along[start], sense = 1.0
  for step in 0..along.size {
    at = (start + step) % along.size
    progress = (along[at] - furthest) * sense
    if progress < -slack { return false }
    if progress > 0.0 { furthest = along[at] }
    if at == turning_point { sense = -1.0 }
  }

  true
}
