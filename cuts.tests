// Roofs that are cut off flat.

import vectors { Vec3, vec3 }
import ./rules { area }
import ./shapes { box, dumbbell, outline, turned }
import ./skeleton { BadCutDepth, BadPitch, Point, Skeleton, TopPiece }

fn corners(triples: [(F64, F64, F64)]) -> List<Vec3<F64>> {
  triples.map(((x, y, z)) => vec3(x, y, z))
}

fn level(points: [Point], height: F64) -> List<Vec3<F64>> {
  points.map(point => Vec3.of(point, height))
}

fn plan(ring: [Vec3<F64>]) -> List<Point> { ring.map(corner => corner.xy()) }

fn rounded(ring: [Vec3<F64>]) -> List<Vec3<F64>> {
  ring.map(corner => corner.map(x => x.round_to(9)))
}

// Whether a ring has these corners in this order, wherever it starts.
fn goes_round(ring: [Vec3<F64>], wanted: [Vec3<F64>]) -> Bool {
  ring.size == wanted.size
    and rounded(ring).find(wanted[0]) is some(at)
    and rounded(ring[at..] + ring[..at]) == wanted
}

fn house() -> Skeleton { Skeleton.of(box(0.0, 0.0, 10.0, 4.0)) }

test "a deck takes the place of the ridge" {
  roof = house().cut_roof(:slope(0.5), 1.0)
  expect (roof.height, roof.depth) == (0.5, 1.0)
  expect roof.facets[0].corners == corners([(0, 0, 0), (10, 0, 0), (9, 1, 0.5), (1, 1, 0.5)])
  expect roof.facets[1].corners == corners([(10, 0, 0), (10, 4, 0), (9, 3, 0.5), (9, 1, 0.5)])
  expect roof.top == [TopPiece { outline: level(box(1.0, 1.0, 9.0, 3.0), 0.5), holes: [] }]
}

test "a cut at or beyond the last event leaves the whole roof" {
  roof = house().cut_roof(:slope(0.5), each(2.0, 5.0, F64.max_value(), F64.infinity()))
  expect roof.facets == house().roof(:slope(0.5)).facets
  expect (roof.height, roof.depth) == (1.0, 2.0) and roof.top.is_empty()
}

test "a level roof is cut too, and runs clockwise if its outline does" {
  roof = Skeleton.of(outline([(0, 4), (10, 4), (10, 0), (0, 0)])).cut_roof(:slope(0.0), 1.0)
  expect roof.height == 0.0
  expect roof.facets[0].corners == corners([(0, 4, 0), (10, 4, 0), (9, 3, 0), (1, 3, 0)])
  expect roof.top
    == [TopPiece { outline: corners([(1, 3, 0), (9, 3, 0), (9, 1, 0), (1, 1, 0)]), holes: [] }]
}

test "a letter's top has its hole" {
  letter = Skeleton.with_holes(box(0.0, 0.0, 20.0, 20.0), [box(6.0, 6.0, 14.0, 14.0)])
  roof = letter.cut_roof(:degrees(45.0), 1.0)
  expect rounded(roof.facets[4].corners) == corners([(14, 6, 0), (6, 6, 0), (5, 5, 1), (15, 5, 1)])

  [piece] = roof.top else panic("there's one piece")
  [hole] = piece.holes else panic("it has one hole")
  expect goes_round(piece.outline, level(box(1.0, 1.0, 19.0, 19.0), 1.0))
  expect goes_round(hole, level(outline([(5, 5), (5, 15), (15, 15), (15, 5)]), 1.0))
}

test "a low link between two wings keeps its ridge, and each wing has a top" {
  walls = outline([(0, 0), (20, 0), (20, 8), (12, 8), (12, 2), (8, 2), (8, 8), (0, 8)])
  roof = Skeleton.of(walls).cut_roof(:slope(1.0), 2.0)
  expect roof.facets[4].corners == corners([(12, 2, 0), (8, 2, 0), (7, 1, 1), (13, 1, 1)])
  expect rounded(roof.facets[0].corners)
    == corners([(0, 0, 0), (20, 0, 0), (18, 2, 2), (14, 2, 2)])
      + corners([(13, 1, 1), (7, 1, 1), (6, 2, 2), (2, 2, 2)])

  [left, right] = roof.top else panic("there are two pieces")
  expect goes_round(left.outline, level(box(2.0, 2.0, 6.0, 6.0), 2.0)) and left.holes.is_empty()
  expect goes_round(right.outline, level(box(14.0, 2.0, 18.0, 6.0), 2.0)) and right.holes.is_empty()
}

test "a surveyed tower is cut at the very depth that's asked for" {
  tower = Skeleton.of(outline([(0, 0), (4.002, 0), (4.001, 3.999), (0, 4.001)]), 0.01)
  roof = tower.cut_roof(:slope(1.0), 1.0)
  expect roof.height == 1.0 and roof.facets.map(facet => facet.corners.size) == [4, 4, 4, 4]

  [piece] = roof.top else panic("there's one piece")
  expect piece.outline.size == 4 and piece.holes.is_empty()
  for at, point in box(1.0, 1.0, 3.0, 3.0) {
    expect (piece.outline[at].xy() - point).length() <= 0.01
  }
}

test "a caller can tell a bad depth from a bad pitch" {
  expect house().cut_roof(:slope(0.5), each(0.0, -0.0, -1.0, F64.nan())) fails BadCutDepth {}
  expect house().cut_roof(each(:slope(-1.0), :degrees(90.0)), 1.0) fails BadPitch {}
  expect house().cut_roof(:slope(-1.0), 0.0) fails BadCutDepth {}
  expect "{BadCutDepth {}}" == "the depth that a roof is cut at has to be more than zero"
}

test "a pitch that's too steep for the whole roof is refused, however low the cut" {
  expect house().cut_roof(:slope(1e308), 0.5) fails BadPitch {}
}

test "a cut at a ridge leaves no sliver of top along it" {
  rooms = Skeleton.of(turned(dumbbell(), each(0.0, 0.1, 0.7, 2.0)), each(0.0, 1e-9))
  top = rooms.cut_roof(:slope(1.0), 1.0).top
  expect top.map(piece => (piece.outline.size, area(plan(piece.outline)).round_to(9)))
    == [(5, 4.0), (5, 4.0)]
}

test "a cut moves to an event that's within the tolerance beyond it, and to no other" {
  rooms = Skeleton.of(dumbbell(), tolerance: 0.01)

  // The corridor closes at a depth of 1, and the rooms at 2.
  (asked, used, pieces) =
    each((0.989, 0.989, 1), (0.991, 1.0, 2), (1.001, 1.001, 2), (1.989, 1.989, 2), (1.991, 2.0, 0))
  roof = rooms.cut_roof(:slope(0.5), asked)
  expect (roof.depth, roof.height, roof.top.size) == (used, used * 0.5, pieces)
}

test "a huge tolerance moves a cut by only an eighth of its depth" {
  rooms = Skeleton.of(dumbbell(), each(1.0, 1e300))
  expect [0.888, 0.889].map(depth => rooms.cut_roof(:slope(1.0), depth).depth) == [0.888, 1.0]
}
