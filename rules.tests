// Checks a finished skeleton against the rules in NOTES.md, with none of the package's geometry.

import random
import vectors { vec2 }
import ./skeleton { Point, Skeleton }

// Positive if the points run counterclockwise.
pub fn area(points: [Point]) -> F64 {
  var total = 0.0
  for at, point in points {
    total += (point - points[0]).cross(points[(at + 1) % points.size] - points[0])
  }

  total / 2.0
}

pub fn contains(points: [Point], spot: Point) -> Bool {
  var is_inside = false
  for at, a in points {
    b = points[(at + 1) % points.size]
    if (a.y > spot.y) != (b.y > spot.y)
        and spot.x < a.x + (spot.y - a.y) / (b.y - a.y) * (b.x - a.x) {
      is_inside = not is_inside
    }
  }

  is_inside
}

// How many times an outline goes counterclockwise round a spot.
pub fn winding(points: [Point], spot: Point) -> Int {
  sides_of(points).sum(((a, b)) => {
    turn = (a - spot).cross(b - spot)
    Int(a.y <= spot.y < b.y and turn > 0.0) - Int(b.y <= spot.y < a.y and turn < 0.0)
  })
}

// Each edge's two points, by number, in the order that its facet should have them.
pub fn edge_ends(outline: [Point], holes: [List<Point>]) -> List<(Size, Size)> {
  var ends = List<(Size, Size)>()
  for at in 0..outline.size { ends.push((at, (at + 1) % outline.size)) }
  for hole in holes {
    (first, is_swapped) = (ends.size, area(hole).sign() == area(outline).sign())
    for at in 0..hole.size {
      (start, end) = (first + at, first + (at + 1) % hole.size)
      ends.push(if is_swapped { (end, start) } else { (start, end) })
    }
  }

  ends
}

// An outline and its holes.
pub data Ground { outline: List<Point>, holes: List<List<Point>> = [] }

pub fn Ground.points(self) -> List<Point> { @outline + @holes.flat_map(hole => hole) }

pub fn Ground.area(self) -> F64 { area(@outline).abs() - @holes.sum(hole => area(hole).abs()) }

pub fn Ground.has(self, spot: Point) -> Bool {
  contains(@outline, spot) and not @holes.any(hole => contains(hole, spot))
}

pub fn Ground.map(self, change: fn([Point]) -> List<Point>) -> Ground {
  Ground { outline: change(@outline), holes: @holes.map(hole => change(hole)) }
}

// The line of an edge, and its unit normal toward the ground.
pub data Wall { point: Point, normal: Point }

// How far a spot is from the line, toward the ground.
pub fn Wall.depth_of(self, spot: Point) -> F64 { (spot - @point).dot(@normal) }

pub fn Ground.walls(self) -> List<Wall> {
  (points, sense) = (@points(), area(@outline).sign())
  edge_ends(@outline, @holes).map(((start, end)) => {
    along = points[end] - points[start]
    Wall { point: points[start], normal: along.perpendicular() * (sense / along.length()) }
  })
}

pub fn walls_of(points: [Point]) -> List<Wall> { Ground { outline: points }.walls() }

fn box_around(points: [Point]) -> (Point, Point) {
  var low = points[0], high = points[0]
  for point in points { (low, high) = (low.min(point), high.max(point)) }
  (low, high)
}

// The longer side of the box around a polygon.
pub fn size_of(points: [Point]) -> F64 {
  (low, high) = box_around(points)
  (high - low).max_abs_component()
}

// The same spots every time, spread over the box around a polygon.
pub fn spots_over(points: [Point], count: Size) -> List<Point> {
  (low, high) = box_around(points)
  var rng = random.new(1)
  List.filled_by(count, _ => low + (high - low) * vec2(rng.float(), rng.float()))
}

pub fn facet_outlines(found: Skeleton) -> List<List<Point>> {
  found.facets.map(facet => facet.nodes.map(node => found.nodes[node].point))
}

fn distance_to_segment(a: Point, b: Point, spot: Point) -> F64 {
  along = ((spot - a).dot(b - a) / (b - a).length_squared()).clamp(0.0, 1.0)
  (spot - a.mix(b, along)).length()
}

// The two ends of each of an outline's sides.
fn sides_of(points: [Point]) -> List<(Point, Point)> {
  List.filled_by(points.size, at => (points[at], points[(at + 1) % points.size]))
}

// How far any side of these outlines goes through another, at the most.
pub fn deepest_crossing(outlines: [List<Point>]) -> F64 {
  sides = outlines.flat_map(points => sides_of(points))
  var deepest = 0.0
  for at, (a, b) in sides {
    for (c, d) in sides[..at] {
      deepest = max(deepest, min(straddle(a, b, c, d), straddle(c, d, a, b)))
    }
  }

  deepest
}

// How far c and d both are from the line through a and b, if they're on opposite sides of it.
fn straddle(a: Point, b: Point, c: Point, d: Point) -> F64 {
  (first, second) = ((b - a).cross(c - a), (b - a).cross(d - a))
  if first * second < 0.0 { min(first.abs(), second.abs()) / (b - a).length() } else { 0.0 }
}

// Finds the skeleton and checks it. `slack` is how far a node may be from its proper place.
// That doesn't excuse facets that overlap by more than rounding.
pub fn expect_sound(points: [Point], tolerance: F64? = none, slack: F64 = 1e-8) {
  expect_rules(Skeleton.of(points, tolerance), Ground { outline: points }, tolerance, slack)
}

pub fn expect_sound_with_holes(ground: Ground, tolerance: F64? = none, slack: F64 = 1e-8) {
  found = Skeleton.with_holes(ground.outline, ground.holes, tolerance)
  expect_rules(found, ground, tolerance, slack)
}

fn expect_rules(found: Skeleton, ground: Ground, tolerance: F64?, slack: F64) {
  (points, walls, ends) = (ground.points(), ground.walls(), edge_ends(ground.outline, ground.holes))
  expect found.nodes[..points.size].map(node => node.point) == points

  // Each edge owns one facet, and every node of it is as far from that edge as it is deep.
  expect found.facets.size == points.size
  for edge, facet in found.facets {
    expect facet.edge == edge and (facet.nodes[0], facet.nodes[1]) == ends[edge]
    expect facet.nodes.size >= 3 and Set.of(facet.nodes).size == facet.nodes.size
    for node in facet.nodes {
      expect walls[edge].depth_of(found.nodes[node].point).is_near(found.nodes[node].depth, slack)
    }
  }

  // The arcs climb from the edges, and are a tree but for one loop round each hole.
  expect found.arcs.size == found.nodes.size - 1 + ground.holes.size
  expect found.nodes.size - points.size <= points.size + 2 * ground.holes.size - 2
  expect found.arcs.all(arc => found.nodes[arc.from].depth <= found.nodes[arc.to].depth)

  // No arc joins two events that coincide. Unless the skeleton says that some were left apart, this
  // goes by the tolerance that was asked for, since the one that it reports could be wrong too.
  asked = max(tolerance else (1e-9 * size_of(points)), 1e-13 * size_of(points))
  expect 0.0 < found.merged_within <= found.tolerance
  merged = if found.merged_within < found.tolerance { found.merged_within } else { asked }
  for arc in found.arcs {
    (from, to) = (found.nodes[arc.from], found.nodes[arc.to])
    distance = max((to.point - from.point).length(), to.depth - from.depth)
    expect distance > 0.999 * min(merged, from.depth / 8.0)
  }

  // The facets cover the polygon. None is inside out, and each spot is in just one.
  fringe = 1e-12 * size_of(points)
  outlines = facet_outlines(found)
  expect outlines.all(outline => area(outline) * area(ground.outline) > 0.0)
  expect outlines.sum(outline => area(outline).abs()).is_near(ground.area(), 1e-9 * ground.area())
  expect deepest_crossing(outlines) <= fringe
  for spot in spots_over(points, 100) {
    if outlines.count(outline => contains(outline, spot)) == Int(ground.has(spot)) { continue }

    expect found.arcs.any(arc => {
      distance_to_segment(found.nodes[arc.from].point, found.nodes[arc.to].point, spot) <= fringe
    })
  }
}
