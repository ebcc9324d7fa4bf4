import random
import vectors { vec3 }
import ./random_shapes { Kind, random_shape }
import ./rules { walls_of }
import ./shapes { rectangle, rounded_star }
import ./skeleton { Skeleton }

test "a rectangle's roof has two long slopes and two hipped ends" {
  roof = Skeleton.of(rectangle(10.0, 4.0)).roof(:slope(0.5))
  expect roof.height == 1.0
  expect roof.facets.map(facet => facet.corners.size) == [4, 3, 4, 3]
  expect roof.facets[1] == RoofFacet {
    edge: 1,
    corners: [vec3(10.0, 0.0, 0.0), vec3(10.0, 4.0, 0.0), vec3(8.0, 2.0, 1.0)],
  }
}

test "a pitch may be an angle" {
  square = Skeleton.of(rectangle(2.0, 2.0))
  expect square.roof(:degrees(0.0)).height == 0.0
  expect square.roof(:degrees(45.0)).height.is_near(1.0, 1e-12)
  expect square.roof(:degrees(60.0)).height.is_near(F64(3).sqrt(), 1e-12)
}

test "the flattest and steepest angles give a roof that rises" {
  square = Skeleton.of(rectangle(2.0, 2.0))
  expect 0.0 < square.roof(:degrees(1e-300)).height < 1e-301
  expect square.roof(:degrees(89.999_999_999_999_99)).height > 1e15
}

test "a pitch that makes no roof is refused" {
  square = Skeleton.of(rectangle(4.0, 4.0))
  expect square.roof(:degrees(each(-1.0, 90.0, 200.0, F64.nan()))) fails BadPitch {}
  expect square.roof(:slope(each(-1.0, 1e308, F64.infinity(), F64.nan()))) fails BadPitch {}
}

test "every facet rises from its own edge at the pitch" (seed: u32) {
  var rng = random.new(seed)
  points = random_shape(each(Kind.all), edit rng)
  (slope, walls) = (3.0 * rng.float(), walls_of(points))
  roof = Skeleton.of(points).roof(:slope(slope))
  expect roof.facets.size == points.size
  expect roof.facets.any(facet => facet.corners.any(corner => corner.z == roof.height))
  for edge, facet in roof.facets {
    expect facet.edge == edge and facet.corners[0] == Vec3.of(points[edge], 0.0)
    for corner in facet.corners {
      expect corner.z.is_near(slope * walls[edge].depth_of(corner.xy()), 1e-7)
      expect 0.0 <= corner.z <= roof.height
    }
  }
}

// This is one of README.md's warnings.
test "a facet of a rounded, symmetric star may repeat a corner, up to rounding" {
  roof = Skeleton.of(rounded_star(12, 5.0, 3.15, 0.0), 0.001).roof(:slope(1.0))
  [_, _, first, _, again] = roof.facets[6].corners else panic("the facet has five corners")
  expect (again - first).length() < 1e-14
}

// A new field would stop a program like this from compiling.
test "a caller that knows nothing of cuts can still build a roof from its fields" {
  Roof { facets, height } = Skeleton.of(rectangle(10.0, 4.0)).roof(:slope(0.5))
  expect Roof { facets, height }.height == 1.0
}
