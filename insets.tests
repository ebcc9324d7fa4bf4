import random
import ./inset_rules { expect_sound_inset }
import ./random_shapes { Kind, any_crowded_star, is_simple, jittered, random_event, random_shape }
import ./rules { Ground, area, contains, deepest_crossing, facet_outlines, spots_over, walls_of }
import ./shapes { cross, dumbbell, outline, rectangle, rounded_star, turned }
import ./skeleton { BadDepth, Skeleton }

test "an inset keeps its corners sharp" {
  ell = Skeleton.of(outline([(0, 0), (8, 0), (8, 4), (4, 4), (4, 8), (0, 8)]))
  points = outline([(1, 1), (7, 1), (7, 3), (3, 3), (3, 7), (1, 7)])
  expect ell.inset(1.0) == [Outline { points, edges: [0, 1, 2, 3, 4, 5] }]
}

test "an inset of no depth is the polygon" {
  points = turned(if each(false, true) { cross() } else { cross().reversed() }, 0.3)
  expect Skeleton.of(points).inset(0.0).map(outline => outline.points) == [points]
}

test "a shape that has split has an outline for each piece" {
  // Each room's wall is still two edges where the corridor was.
  left = outline([(1.5, 1.5), (2.5, 1.5), (2.5, 2), (2.5, 2.5), (1.5, 2.5)])
  right = outline([(9.5, 2), (9.5, 1.5), (10.5, 1.5), (10.5, 2.5), (9.5, 2.5)])
  outlines = Skeleton.of(dumbbell()).inset(1.5)
  expect outlines.map(outline => outline.points) == [left, right]
  expect outlines[1].edges == [3, 4, 5, 6, 7]
}

test "an inset that's taken at a ridge has no sliver along it" {
  rooms = Skeleton.of(turned(dumbbell(), each(0.0, 0.1, 0.7, 2.0)), each(0.0, 1e-9))
  expect rooms.inset(1.0).map(outline => area(outline.points).round_to(9)) == [4.0, 4.0]
  expect rooms.inset(1.0).map(outline => outline.points.size) == [5, 5]
}

test "an inset is empty from the last event on" {
  square = Skeleton.of(rectangle(2.0, 2.0))
  expect square.inset(0.999_999).size == 1
  expect square.inset(each(1.0, 1.000_001, 1e308, F64.infinity())).is_empty()
}

test "an event has happened if it's within the caller's tolerance of the inset, and no sooner" {
  (scale, tolerance) = (each(0.001, 1.0, 700.0), each(1e-11, 1e-6, 0.05))
  points = turned(dumbbell(), each(0.0, 0.7)).map(point => point * scale)
  rooms = Skeleton.of(points, tolerance * scale)

  // The corridor closes at a depth of 1, and the rooms at 2.
  (event, pieces_before, pieces_after) = each((1.0, 1, 2), (2.0, 2, 0))
  expect rooms.inset((event - 1.01 * tolerance) * scale).size == pieces_before
  expect rooms.inset((event - 0.99 * tolerance) * scale).size == pieces_after
}

test "a huge tolerance brings an event forward by only an eighth of the inset's depth" {
  rooms = Skeleton.of(dumbbell(), each(1.0, 1e300))
  expect [0.888, 0.889, 1.777, 1.778].map(depth => rooms.inset(depth).size) == [1, 2, 2, 0]
  expect rooms.inset(0.0).map(outline => outline.points) == [dumbbell()]
}

test "the tolerance doesn't move an inset, apart from the corners that an event has just made" {
  rooms = Skeleton.of(dumbbell(), tolerance: 0.1)
  (near, far) = (0.9375, 3.0625)
  expect rooms.inset(near)[0].points
    == outline([(near, near), (far, near), (3, 2), (far, far), (near, far)])
}

// These two are README.md's warnings.
test "a tolerance may have two inward corners collide, and reshape all that's beyond" {
  points = outline([(0, 0), (7, 0), (9, 3), (8, 0), (12, 0), (11.005, 3), (13, 0)])
    + outline([(20, 0), (20, 20), (0, 20)])
  sizes = [Skeleton.of(points), Skeleton.of(points, 0.001)].map(
    found => found.inset(5.0).sum(outline => area(outline.points)).round_to(1)
  )
  expect sizes == [26.9, 52.3]
}

test "a hairline notch cuts a shallow inset in two" {
  points = outline([(0, 0), (20, 0), (20, 20), (10.0005, 20), (10, 19), (9.9995, 20), (0, 20)])
  expect Skeleton.of(points).inset(0.1).size == 2
}

test "an inset can't be outside the polygon" {
  expect Skeleton.of(rectangle(2.0, 2.0)).inset(each(-0.1, F64.nan())) fails BadDepth {}
}

test "an inset is the part of the facets that's deeper than it" (seed: u32) {
  var rng = random.new(seed)
  var points = turned(random_shape(each(Kind.all), edit rng), rng.float())
  if rng.chance(0.5) { points.reverse() }
  (found, walls) = (Skeleton.of(points), walls_of(points))

  // Half the time, the inset is taken exactly at an event.
  event = random_event(found, edit rng)
  depth = if rng.chance(0.5) { event.depth } else { rng.float() * found.max_depth }
  outlines = found.inset(depth)
  for outline in outlines {
    expect is_simple(outline.points) and area(outline.points) * area(points) > 0.0
    for at, edge in outline.edges {
      for end in [at, (at + 1) % outline.points.size] {
        expect walls[edge].depth_of(outline.points[end]).is_near(depth, 1e-8)
      }
    }
  }

  facets = facet_outlines(found)
  for spot in spots_over(points, 100) {
    is_deeper = facets.find_where(facet => contains(facet, spot)) is some(edge)
      and walls[edge].depth_of(spot) > depth

    expect outlines.count(outline => contains(outline.points, spot)) == Int(is_deeper)
  }
}

test "an inset has a side for each facet that reaches beyond it and the tolerance" (seed: u32) {
  expect_side_for_each_facet(each(Kind.all), seed)
}

test "an edge may lose its side early, if that side is in a twist" {
  expect_side_for_each_facet(:symmetric, seed: 3618394792)
}

fn expect_side_for_each_facet(kind: Kind, seed: u32) {
  var rng = random.new(seed)
  tolerance = [1e-9, 1e-6, 1e-3][rng.below(3)]
  shape = turned(random_shape(kind, edit rng), rng.float())
  points = jittered(shape, tolerance * rng.float(), edit rng)
  if not is_simple(points) { return }
  (found, walls) = (Skeleton.of(points, tolerance), walls_of(points))

  // The inset is within a few tolerances of an event.
  event = random_event(found, edit rng)
  depth = max(event.depth + (1.0 - 4.0 * rng.float()) * tolerance, 0.0)
  reach = depth + min(tolerance, depth / 8.0)
  deeper = found.facets.filter(facet => facet.nodes.any(node => found.nodes[node].depth > reach))
  (wanted, outlines) = (Set.of(deeper.map(facet => facet.edge)), found.inset(depth))
  edges = Set.of(outlines.flat_map(outline => outline.edges))
  draft = outlines_at(found.nodes, found.arcs, found.facets, depth, reach)
  has_twist = deepest_crossing(draft.map(outline => outline.points)) > 0.0
  expect edges == wanted or (has_twist and wanted.has_all(edges))
  for outline in outlines {
    expect outline.points.size >= 3 and outline.edges.size == outline.points.size
    for at, edge in outline.edges {
      for end in [at, (at + 1) % outline.points.size] {
        expect walls[edge].depth_of(outline.points[end]).is_near(depth, 17.0 * tolerance)
      }
    }
  }
}

// Checks an inset that's taken in a star's crowded middle, and returns it.
fn checked_inset(star: [Point], found: Skeleton, depth: F64) -> List<Outline> {
  spots = spots_over(star, 20).map(spot => spot * (20.0 * found.tolerance))
  expect_sound_inset(Ground { outline: star }, found, depth, spots, slack: 8.0 * found.tolerance)
  found.inset(depth)
}

test "an inset has no sliver that's inside out" {
  points = rounded_star(7, 1.0, 0.48, 0.19)
  outlines = checked_inset(points, Skeleton.of(points, 0.001), 0.3425)

  // The sound piece is as it's read off the arcs. These are in millionths.
  expect outlines[0].edges == [0, 6, 7, 8, 9, 10, 11, 12, 13]
  expect outlines[0].points.map(point => point.map(x => (x * 1e6).round())) == outline([
    (2427, -622),
    (1075, 2544),
    (-2294, -1531),
    (-3373, -3173),
    (-1489, -2617),
    (-874, -4482),
    (-137, -2662),
    (1706, -3348),
    (744, -1635),
  ])
}

test "an inset doesn't cross itself" {
  points = rounded_star(24, 5.0, 2.5, 0.38)
  found = Skeleton.of(points, 0.001)
  _ = checked_inset(points, found, 0.64)
  expect found.inset(0.6).map(outline => outline.edges.size) == [48]
}

test "pieces of an inset don't cross at a corner that they share" {
  points = rounded_star(20, 5.0, 2.5, 0.09)
  _ = checked_inset(points, Skeleton.of(points, 0.002), 0.7607)
}

test "a sunburst's inset loses its slivers, and keeps its middle" {
  points = rounded_star(100, 5.0, 3.0, 0.1)
  outlines = checked_inset(points, Skeleton.of(points, 0.005), 0.228)
  expect outlines.count(outline => contains(outline.points, Point.zero())) == 1
}

test "slivers that lie on a piece are dropped" {
  points = rounded_star(100, 1.0, 0.69, 0.94)
  outlines = checked_inset(points, Skeleton.of(points, 0.005), 0.0626)
  expect outlines.map(outline => outline.points.size) == [56]
}

test "a piece that's thin but sound is kept" {
  house = Skeleton.of(rectangle(10.0, 4.0), 0.01)
  expect house.inset(1.985)
      .map(outline => outline.points.map(point => point.map(x => x.round_to(9))))
    == [outline([(1.985, 1.985), (8.015, 1.985), (8.015, 2.015), (1.985, 2.015)])]
  expect house.inset(1.995).is_empty()
}

test "an inset in a crowd is sound, and only gains or loses ground near its depth" (seed: u32) {
  expect_sound_in_crowd(most_tips: each(30, 80), seed: seed)
}

test "an inset is empty at a crowd's peak, though a bent facet there is further from its edge" {
  expect_sound_in_crowd(most_tips: 80, seed: 482032609)
}

fn expect_sound_in_crowd(most_tips: Size, seed: u32) {
  var rng = random.new(seed)
  (points, tolerance) = any_crowded_star(most_tips, edit rng)
  found = Skeleton.of(points, tolerance)
  for _ in 0..4 {
    event = random_event(found, edit rng)
    _ = checked_inset(points, found, event.depth + (1.0 - 3.0 * rng.float()) * tolerance)
  }
}
