import ./shapes { outline }

// A facet with this outline, and its nodes.
fn facet_of(pairs: [(F64, F64)]) -> (Facet, List<Node>) {
  nodes = outline(pairs).map(point => Node { point, depth: point.y })
  (Facet { edge: 0, nodes: List.filled_by(nodes.size, at => at) }, nodes)
}

test "a twist is found however small it is, unless it's as small as rounding" {
  (size, is_found) = each((0.1, true), (1e-9, true), (2e-13, true), (0.5e-13, false))
  (facet, nodes) = facet_of([(0, 0), (1, 0), (1, 1.0 + size), (1.0 + size, 1), (0, 1)])
  expect is_twisted(facet, nodes) == is_found
}

test "a concave facet has nothing to merge" {
  (facet, nodes) = facet_of([(0, 0), (4, 0), (3, 3), (2, 1), (1, 3)])
  expect closest_in_twist(facet, nodes) is none
}

test "the closest events in a twist are chosen, and not closer ones elsewhere" {
  (facet, nodes) = facet_of([(0, 0), (9, 0), (6, 6), (7, 6), (8, 4), (1, 4), (0.9, 4)])
  expect closest_in_twist(facet, nodes) == (2, 3)
}

test "one of the polygon's own points is never chosen" {
  (facet, nodes) = facet_of([(0, 0), (1, 0), (1, 1), (5, 1)])
  expect closest_in_twist(facet, nodes) == (2, 3)
}
