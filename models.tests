// A polygon can have several roofs whose facets are flat and cover it. These tests check that the
// package finds the one that shrinking gives, by working that out in other ways.

import math { tau }
import random
import vectors { vec2 }
import ./random_holes { Layout, random_ground }
import ./random_shapes { scattered, tiled }
import ./rules { Wall, area, contains, facet_outlines, spots_over, walls_of }
import ./shapes { heading, turned }
import ./skeleton { Point, Skeleton }

// How deep the skeleton says that a spot is, or none if it's outside.
fn depth_under(walls: [Wall], facets: [List<Point>], spot: Point) -> F64? {
  walls[try facets.find_where(facet => contains(facet, spot))].depth_of(spot)
}

test "in a convex polygon, a spot belongs to the nearest edge" (seed: u32) {
  var rng = random.new(seed)
  angles = List.filled_by(rng.between(3, 30), _ => tau * rng.float()).sorted_by(angle => angle)
  stretch = vec2(1.0, 0.1 + rng.float())
  points = angles.map(angle => heading(angle) * stretch)
  (facets, walls) = (facet_outlines(Skeleton.of(points)), walls_of(points))
  for spot in spots_over(points, 100) {
    depth = depth_under(walls, facets, spot) else continue
    for wall in walls { expect depth <= wall.depth_of(spot) + 1e-8 }
  }
}

// Half the width of the largest upright square around a spot that's clear of these walls.
fn square_distance(walls: [Point], spot: Point) -> F64 {
  var nearest = F64.infinity()
  for at, a in walls {
    b = walls[(at + 1) % walls.size]
    on_wall = spot.max(a.min(b)).min(a.max(b))
    nearest = min(nearest, (spot - on_wall).max_abs_component())
  }

  nearest
}

test "between square walls, a spot is as deep as the largest square around it" (seed: u32) {
  var rng = random.new(seed)
  points = tiled(4, rng.between(1, 60), edit rng)
  angle = if rng.chance(0.5) { rng.float() } else { 0.0 }
  given = turned(points, angle)
  (facets, walls) = (facet_outlines(Skeleton.of(given)), walls_of(given))
  for spot in spots_over(points, 100) {
    depth = depth_under(walls, facets, spot.rotate(heading(angle))) else continue
    expect depth.is_near(square_distance(points, spot), 1e-8)
  }
}

// The line of the points p where normal . p == offset + depth.
data Line { normal: Point, offset: F64 }

fn lines_of(points: [Point]) -> List<Line> {
  List.filled_by(points.size, at => {
    along = points[(at + 1) % points.size] - points[at]
    normal = along.perpendicular() / along.length()
    Line { normal, offset: normal.dot(points[at]) }
  })
}

fn crossing(a: Line, b: Line, depth: F64) -> Point {
  (b.normal * (a.offset + depth) - a.normal * (b.offset + depth)).perpendicular()
    / b.normal.cross(a.normal)
}

// The depth at which three moving lines pass through one point.
fn meeting_depth(a: Line, b: Line, c: Line) -> F64 {
  gap_at_0 = c.normal.dot(crossing(a, b, 0.0)) - c.offset
  gap_at_1 = c.normal.dot(crossing(a, b, 1.0)) - c.offset - 1.0
  gap_at_0 / (gap_at_0 - gap_at_1)
}

// The depths of all the events, the slow and plain way. It needs no two of them to coincide.
fn plain_depths(ring: [Line], now: F64) -> List<F64> {
  count = ring.size
  if count < 3 { return [] }

  // Try every corner against every other side. The corner is between ring[i] and the next line.
  var first = (F64.infinity(), 0, 0)
  for i in 0..count {
    for step in 2..count {
      (a, b, c) = (ring[i], ring[(i + 1) % count], ring[(i + step) % count])
      depth = meeting_depth(a, b, c)
      if not (now + 1e-11 < depth < first.0) { continue }

      along = -c.normal.perpendicular()
      start = crossing(ring[(i + step - 1) % count], c, depth).dot(along)
      end = crossing(c, ring[(i + step + 1) % count], depth).dot(along)
      if start - 1e-9 <= crossing(a, b, depth).dot(along) <= end + 1e-9 { first = (depth, i, step) }
    }
  }

  (depth, i, step) = first
  if not depth.is_finite() { panic("every ring shrinks away") }
  rotated = ring[i..] + ring[..i]
  [depth]
    + plain_depths(rotated[1..=step], depth)
    + plain_depths(rotated[step..] + [ring[i]], depth)
}

test "any polygon has the same events as in a plain simulation" (seed: u32) {
  var rng = random.new(seed)
  var points = scattered(rng.between(3, 40), edit rng)
  if area(points) < 0.0 { points.reverse() }
  expected = plain_depths(lines_of(points), 0.0).sorted_by(depth => depth)
  depths =
    Skeleton.of(points).nodes[points.size..].map(node => node.depth).sorted_by(depth => depth)
  expect depths.size == expected.size
  for at, depth in depths { expect depth.is_near(expected[at], 1e-8) }
}

test "between square walls with holes, a spot is as deep as the largest square around it" (
  seed: u32,
) {
  var rng = random.new(seed)
  ground = random_ground(each(Layout.squares, Layout.moats), edit rng)
  angle = if rng.chance(0.5) { rng.float() } else { 0.0 }
  given = ground.map(points => turned(points, angle))
  facets = facet_outlines(Skeleton.with_holes(given.outline, given.holes))
  walls = given.walls()
  for spot in spots_over(ground.outline, 100).filter(spot => ground.has(spot)) {
    at = spot.rotate(heading(angle))
    edge = facets.find_where(facet => contains(facet, at)) else panic("the facets cover the ground")
    nearest = ([ground.outline] + ground.holes).map(ring => square_distance(ring, spot)).min()
    expect nearest is some(distance) and walls[edge].depth_of(at).is_near(distance, 1e-8)
  }
}

// The same as `plain_depths`, for rings that may meet. All of them are shrunk together, since it's
// only by rounding that a corner could run into a ring that's cut off from it.
fn plain_depths_of_rings(take rings: List<List<Line>>) -> List<F64> {
  var depths = List<F64>()
  while not rings.is_empty() {
    now = depths.last() else 0.0
    var first = (F64.infinity(), 0, 0, 0, 0)
    for r, ring in rings {
      for i in 0..ring.size {
        (a, b) = (ring[i], ring[(i + 1) % ring.size])
        for s, other in rings {
          for j, c in other {
            if c == a or c == b { continue }
            depth = meeting_depth(a, b, c)
            if not (now + 1e-11 < depth < first.0) { continue }

            along = -c.normal.perpendicular()
            start = crossing(other[(j + other.size - 1) % other.size], c, depth).dot(along)
            end = crossing(c, other[(j + 1) % other.size], depth).dot(along)
            if start - 1e-9 <= crossing(a, b, depth).dot(along) <= end + 1e-9 {
              first = (depth, r, i, s, j)
            }
          }
        }
      }
    }

    (depth, r, i, s, j) = first
    if not depth.is_finite() { panic("every ring shrinks away") }
    depths.push(depth)
    own = rings[r][i + 1..] + rings[r][..=i]  // From the corner round to it again.
    if r == s {
      struck = (j + own.size - i - 1) % own.size
      rings[r] = copy own[..=struck]
      rings.push(copy own[struck..])
    } else {
      rings[r] = own + rings[s][j..] + rings[s][..=j]
      _ = rings.remove(s)
    }

    rings.retain(ring => ring.size >= 3)
  }

  depths
}

test "a polygon with holes has the same events as in a plain simulation" (seed: u32) {
  var rng = random.new(seed)
  ground = random_ground(:scattered, edit rng)
  rings = List.filled_by(1 + ground.holes.size, at => {
    points = if at == 0 { ground.outline } else { ground.holes[at - 1] }
    lines_of(if (area(points) > 0.0) == (at == 0) { points } else { points.reversed() })
  })

  expected = plain_depths_of_rings(rings)
  found = Skeleton.with_holes(ground.outline, ground.holes)
  depths = found.nodes[found.facets.size..].map(node => node.depth).sorted_by(depth => depth)
  expect depths.size == expected.size
  for at, depth in depths { expect depth.is_near(expected[at], 1e-8) }
}
