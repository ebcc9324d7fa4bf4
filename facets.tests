import vectors { vec2 }
import ./polygon { Polygon }
import ./shapes { rectangle, regular }

// Whether the bottom edge of a square could have a facet with these nodes, as (x, y, depth).
fn passes(upper_nodes: [(F64, F64, F64)]) -> Bool {
  edges = Polygon.of(rectangle(0.8, 0.8)).edges
  places = [(0.0, 0.0, 0.0), (0.8, 0.0, 0.0)] + upper_nodes
  nodes = places.map(((x, y, depth)) => Node { point: vec2(x, y), depth })
  is_sound(Facet { edge: 0, nodes: List.filled_by(nodes.size, at => at) }, edges, nodes, 0.001)
}

test "the check passes a flat facet, even one that's wider than its edge" {
  expect passes([(0.4, 0.4, 0.4)])
  expect passes([(0.9, 0.1, 0.1), (0.4, 0.3, 0.305), (-0.1, 0.1, 0.1)])
}

test "the check refuses a facet that's bent, folded or not finite" {
  expect not passes([(0.4, 0.4, 0.41)])
  expect not passes([(0.3, 0.2, 0.2), (0.5, 0.2, 0.2)])
  expect not passes([(0.4, F64.nan(), 0.4)])
}

fn triangle() -> List<Edge> { Polygon.of(regular(3)).edges }

// The tracks of a triangle's corners, which all end at node 3.
fn spokes() -> List<Arc> {
  List.filled_by(3, at => Arc { from: at, to: 3, edge_before: (at + 2) % 3, edge_after: at })
}

test "arcs that meet at a peak make a facet for each edge" {
  facets = trace_facets(triangle(), spokes()) else panic("the arcs close round every facet")
  expect facets.map(facet => facet.nodes) == [[0, 1, 3], [1, 2, 3], [2, 0, 3]]
}

test "arcs make no facets if one is missing, doubled, misdirected or left over" {
  at = each(0..3)
  var arcs = spokes()
  match each(0..4) {
    0 => _ = arcs.remove(at)
    1 => arcs.push(spokes()[at])
    2 => arcs[at].to = 4
    else => arcs.push(Arc { ..spokes()[at], from: 4, to: 5 })
  }

  expect trace_facets(triangle(), arcs) is none
}
