import vectors { vec2 }
import ./shapes { cross, outline, rectangle, turned }

test "a square's facets are four triangles that meet at one peak" {
  square = Skeleton.of(rectangle(2.0, 2.0))
  expect square.nodes[4..] == [Node { point: vec2(1.0, 1.0), depth: 1.0 }]
  expect square.facets.map(facet => facet.nodes) == [[0, 1, 4], [1, 2, 4], [2, 3, 4], [3, 0, 4]]
  expect square.max_depth == 1.0
}

test "a facet runs the same way round as its polygon" {
  counterclockwise = Skeleton.of(rectangle(5.0, 2.0))
  expect counterclockwise.facets[0].nodes.map(node => counterclockwise.nodes[node].point)
    == outline([(0, 0), (5, 0), (4, 1), (1, 1)])

  clockwise = Skeleton.of(rectangle(5.0, 2.0).reversed())
  expect clockwise.facets[0].nodes.map(node => clockwise.nodes[node].point)
    == outline([(0, 2), (5, 2), (4, 1), (1, 1)])
}

test "the default tolerance suits any scale, and a house on a map" {
  (scale, shift) = each((1e-300, 0.0), (1e300, 0.0), (0.1, 2e7))
  points = turned(cross(), 0.3).map(point => point * scale + vec2(shift, shift))
  house = Skeleton.of(points)
  expect house.nodes.size == 12 + 5
  expect (house.max_depth / scale).is_near(1.0, 1e-6)
}

test "a tolerance has to be a distance" {
  tolerance = each(-1.0, F64.nan(), F64.infinity())
  expect Skeleton.of(rectangle(2.0, 2.0), tolerance) fails BadTolerance {}
}

test "a polygon that isn't simple has no skeleton" {
  expect Skeleton.of(outline([(0, 0), (2, 2), (2, 0), (0, 2)])) fails PolygonError.edges_touch(0, 2)
}
