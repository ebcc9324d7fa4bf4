// Joins a skeleton's arcs into facets, and checks their shape.

import ./polygon { Contour, Edge }
import ./tolerances { allowed_error, total_rounding }
import ./tracks { Arc, Node }

// The part of the polygon that one edge sweeps over. `nodes` go round it the same way as the
// outline does. The first two are the edge's points, which are swapped if its contour is reversed.
pub data Facet { edge: Size, nodes: List<Size> }

// Whether facet i belongs to edge i, and begins with the two ends of that edge.
pub spec fn is_one_per_edge(facets: [Facet], contours: [Contour]) -> Bool {
  (every edge, facet in facets {
    facet.edge == edge
      and facet.nodes.size >= 2
      and facet.nodes[0] < facets.size
      and facet.nodes[1] < facets.size
  })
    and every contour in contours {
      every edge, facet in facets {
        if contour.first <= edge < contour.end { facet.begins_on(contour) }
      }
    }
}

// Whether a facet begins with its edge's point and the next, swapped if their contour is reversed.
pub spec fn Facet.begins_on(self, contour: Contour) -> Bool {
  next = if @edge + 1 == contour.end { contour.first } else { @edge + 1 }
  @nodes.size >= 2
    and if contour.is_reversed {
      @nodes[0] == next and @nodes[1] == @edge
    } else {
      @nodes[0] == @edge and @nodes[1] == next
    }
}

pub spec fn begins_with(facet: Facet, edge: Edge) -> Bool {
  facet.nodes.size >= 2 and facet.nodes[0] == edge.from and facet.nodes[1] == edge.to
}

// Whether a facet's nodes are all among this many.
pub spec fn Facet.stays_within(self, node_count: Int) -> Bool {
  every node in @nodes { node < node_count }
}

pub spec fn Facet.goes_beyond(self, nodes: [Node], depth: F64) -> Bool {
  any node in @nodes { node < nodes.size and nodes[node].depth > depth }
}

// Whether a walk round a facet goes straight from one node to another, other than along its edge.
pub spec fn Facet.steps(self, from: Size, to: Size) -> Bool {
  any at in 1..@nodes.size { @nodes[at] == from and @node_after(at) == to }
}

pub spec fn Facet.node_after(self, at: Int) -> Size {
  @nodes.get(at + 1) else @nodes.first() else @edge
}

// Whether a facet has no sides but its edge and the arcs that border it.
pub spec fn Facet.follows(self, arcs: [Arc]) -> Bool {
  every at in 1..@nodes.size { is_border(arcs, @edge, @nodes[at], @node_after(at)) }
}

// Going round a facet climbs the tracks of the corners at its edge's end, and descends those at its
// start.
pub spec fn is_border(arcs: [Arc], edge: Size, from: Size, to: Size) -> Bool {
  any arc in arcs {
    (arc.edge_before == edge and arc.from == from and arc.to == to)
      or (arc.edge_after == edge and arc.to == from and arc.from == to)
  }
}

// Whether the facets' sides are just the arcs, with each walked up by the facet on one side of it
// and down by the facet on the other.
pub spec fn fit_together(facets: [Facet], arcs: [Arc]) -> Bool {
  (every facet in facets { facet.follows(arcs) }) and every arc in arcs {
    is_walked(facets, arc.edge_before, arc.from, arc.to)
      and is_walked(facets, arc.edge_after, arc.to, arc.from)
  }
}

pub spec fn is_walked(facets: [Facet], edge: Size, from: Size, to: Size) -> Bool {
  edge < facets.size and facets[edge].steps(from, to)
}

// Where a walk round a facet goes next. The key is the facet's edge and a node.
type Turns = Map<(Size, Size), Size>

// It's none unless the arcs close round every facet, with none left over.
pub fn trace_facets(edges: [Edge], arcs: [Arc]) -> List<Facet>? {
  claim if result is some(facets) {
    facets.size == edges.size
      and fit_together(facets, arcs)
      and every at, facet in facets { facet.edge == at and begins_with(facet, edges[at]) }
  }

  var turns = try turns_of(arcs)
  spec all = turns
  var facets = List<Facet>()
  for edge, Edge { from, to: end, .. } in edges {
    invariant facets.size == edge
    invariant every key, to in turns { all.get(key) == to }
    invariant every facet in facets { facet.follows(arcs) }
    invariant every key, to in all { turns.has(key) or is_walked(facets, key.0, key.1, to) }

    facets.push(try trace_facet(edge, from, end, edit turns))
  }

  if not turns.is_empty() { return none }
  facets
}

// It's none if a walk would have a choice.
fn turns_of(arcs: [Arc]) -> Turns? {
  claim if result is some(turns) {
    (every key, to in turns { is_border(arcs, key.0, key.1, to) }) and every arc in arcs {
      turns.get((arc.edge_before, arc.from)) == arc.to
        and turns.get((arc.edge_after, arc.to)) == arc.from
    }
  }

  var turns = Turns()
  turns.reserve(2 * arcs.size)
  for at, arc in arcs {
    invariant every done in arcs[..at] {
      turns.get((done.edge_before, done.from)) == done.to
        and turns.get((done.edge_after, done.to)) == done.from
    }

    count = turns.size
    turns[(arc.edge_before, arc.from)] = arc.to
    turns[(arc.edge_after, arc.to)] = arc.from
    if turns.size != count + 2 { return none }
  }

  turns
}

// Removes the turns that it takes.
fn trace_facet(edge: Size, start: Size, end: Size, edit turns: Turns) -> Facet? {
  claim every key, to in turns { (old turns).get(key) == to }
  claim if result is some(facet) {
    facet.edge == edge
      and facet.nodes.size >= 2
      and facet.nodes[0] == start
      and facet.nodes[1] == end
  }

  claim if result is some(facet) {
    (every at in 1..facet.nodes.size {
      (old turns).get((edge, facet.nodes[at])) == facet.node_after(at)
    })
      and every key, to in old turns {
        turns.has(key) or (key.0 == edge and facet.steps(key.1, to))
      }
  }

  var nodes: List<Size> = [start, end]
  loop {
    invariant every key, to in turns { (old turns).get(key) == to }
    invariant every at in 1..nodes.size - 1 { (old turns).get((edge, nodes[at])) == nodes[at + 1] }
    invariant every key, _ in old turns {
      turns.has(key) or (key.0 == edge and any at in 1..nodes.size - 1 { nodes[at] == key.1 })
    }

    decreases turns.size

    node = try turns.swap_remove((edge, nodes[nodes.size - 1]))
    if node == start { return Facet { edge, nodes } }
    nodes.push(node)
  }
}

// Whether a facet is flat and doesn't fold over, to within what merging events may cost. This is
// all in the polygon's standard form.
pub fn is_sound(facet: Facet, edges: [Edge], nodes: [Node], tolerance: F64) -> Bool {
  proved require facet.edge < edges.size and facet.stays_within(nodes.size)

  edge = edges[facet.edge]
  var along = List<F64>(), deepest = 0.0
  for position, at in facet.nodes {
    Node { point, depth } = nodes[at]
    if not edge.depth_of(point).is_near(depth, allowed_error(tolerance, depth)) { return false }

    // An event that's as good as on the outline can't fold any area over.
    if position < 2 or depth > total_rounding { along.push(point.dot(edge.direction)) }
    deepest = max(deepest, depth)
  }

  goes_out_and_back(along, allowed_error(tolerance, deepest))
}

// A true facet is monotone: a walk round it goes out along its edge's direction once, and then
// comes back once.
fn goes_out_and_back(along: [F64], slack: F64) -> Bool {
  start = along.find_min_by(x => x) else return false
  turning_point = along.find_max_by(x => x) else return false
  var furthest = along[start], sense = 1.0
  for step in 0..along.size {
    at = (start + step) % along.size
    progress = (along[at] - furthest) * sense
    if progress < -slack { return false }
    if progress > 0.0 { furthest = along[at] }
    if at == turning_point { sense = -1.0 }
  }

  true
}
