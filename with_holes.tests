import random
import vectors { vec2, vec3 }
import ./random_holes { Layout, grille, is_well_formed, random_ground, shaken, surveyed_courtyard }
import ./rules { Ground, area, expect_sound_with_holes, facet_outlines }
import ./shapes { box, outline, rectangle, rounded_star }
import ./skeleton {
  BadTolerance, HoleError, Node, Outline, Point, PolygonError, Skeleton, Unstable,
}

fn events_of(found: Skeleton) -> List<Node> { found.nodes[found.facets.size..] }

test "a courtyard has a ridge all round it" {
  house =
    Skeleton.with_holes(rectangle(20.0, 20.0), [outline([(6, 6), (6, 14), (14, 14), (14, 6)])])
  expect (house.facets.size, house.arcs.size, events_of(house).size) == (8, 12, 4)
  expect box(3.0, 3.0, 17.0, 17.0).all(point => events_of(house).has(Node { point, depth: 3.0 }))

  roof = house.roof(:slope(0.5))
  expect roof.height == 1.5
  expect roof.facets[4].corners
    == [vec3(6.0, 6.0, 0.0), vec3(6.0, 14.0, 0.0), vec3(3.0, 17.0, 1.5), vec3(3.0, 3.0, 1.5)]
}

test "a facet's first two points are swapped if its hole runs the same way as the outline" {
  house = Skeleton.with_holes(rectangle(20.0, 20.0), [box(6.0, 6.0, 14.0, 14.0)])
  expect house.roof(:slope(0.5)).facets[4].corners
    == [vec3(14.0, 6.0, 0.0), vec3(6.0, 6.0, 0.0), vec3(3.0, 3.0, 1.5), vec3(17.0, 3.0, 1.5)]
}

test "a surveyed courtyard has four events, given a tolerance" {
  ground = surveyed_courtyard()
  events = events_of(Skeleton.with_holes(ground.outline, ground.holes, 0.01))
  expect events.size == 4 and events.all(event => event.depth.is_near(3.0, 0.01))
  expect box(3.0, 3.0, 17.0, 17.0)
    .all(point => events.any(event => (event.point - point).length() <= 0.01))
  expect_sound_with_holes(ground, 0.01, slack: 0.01)
}

test "a grille has an event at each crossing" {
  ground = grille(20, 20)
  found = Skeleton.with_holes(ground.outline, ground.holes)
  expect found.facets.size == 1604 and facet_outlines(found).sum(facet => area(facet)) == 1281.0
  expect events_of(found).size == 441 and events_of(found).all(event => event.depth == 0.5)
}

test "a polygon with an empty list of holes is a plain one" {
  expect Skeleton.with_holes(rectangle(5.0, 2.0), []) == Skeleton.of(rectangle(5.0, 2.0))
}

// With the rule for what's behind a new corner it would have three, and with the one for grazing
// corners it would have one.
test "a plain star keeps its two events, since it goes without the rules for holes" {
  expect events_of(Skeleton.of(rounded_star(5, 5.0, 2.5, 0.1), 0.002)).size == 2
}

test "a repeated first point has no number" {
  (walls, first, second) = (rectangle(9.0, 9.0), box(1.0, 1.0, 2.0, 3.0), box(4.0, 4.0, 7.0, 6.0))
  expect Skeleton.with_holes(walls + [walls[0]], [first + [first[0]], second + [second[0]]])
    == Skeleton.with_holes(walls, [first, second])
}

test "a caller can tell a bad outline from a bad hole" {
  (bow, hole) = (outline([(0, 0), (9, 9), (9, 0), (0, 9)]), box(30.0, 5.0, 35.0, 10.0))
  expect Skeleton.with_holes(bow, [hole]) fails PolygonError.edges_touch(0, 2)
  expect Skeleton.with_holes(rectangle(20.0, 20.0), [hole]) fails HoleError {
    hole: 0,
    problem: :outside_outline,
  }
}

test "no tolerance erases a hole" {
  size = each(1e-9, 1e-3, 1.0)
  hole = rectangle(size, size).map(point => point + vec2(3.0, 4.0))
  ground = Ground { outline: rectangle(20.0, 20.0), holes: [hole] }
  expect_sound_with_holes(ground, each(0.01, 5.0, 1e300), slack: 2.0)
}

test "the rules hold for a random polygon with holes" (seed: u32) {
  var rng = random.new(seed)
  expect_sound_with_holes(shaken(random_ground(each(Layout.all), edit rng), 0.0, edit rng))
}

// This is the hardest input. Some rings join just before others arrive at the same place.
test "the rules hold with holes when the points are off by about the tolerance" (seed: u32) {
  var rng = random.new(seed)
  tolerance = [1e-12, 1e-9, 1e-6, 1e-3][rng.below(4)]
  exact = random_ground(each(Layout.all), edit rng)
  ground = shaken(exact, tolerance * F64(10).pow(3.0 * rng.float() - 2.0), edit rng)
  if is_well_formed(ground) {
    expect_sound_with_holes(ground, tolerance, slack: 16.0 * tolerance)
  }
}

test "walls that are almost parallel don't pull joined rings apart again" {
  var rng = random.new(each(0..20))
  expect_sound_with_holes(shaken(grille(3, 3), 2e-11, edit rng), 1e-11, slack: 1e-10)
}

test "the rules hold with holes under a tolerance that's far too large" (seed: u32) {
  var rng = random.new(seed)
  tolerance = F64(10).pow(4.0 * rng.float() - 3.0)
  ground = shaken(random_ground(each(Layout.all), edit rng), 0.0, edit rng)
  expect_sound_with_holes(ground, tolerance, slack: 16.0 * tolerance)
}

test "a polygon isn't refused because every attempt at merging all its events fails a check" {
  var rng = random.new(132)
  tolerance = F64(10).pow(4.0 * rng.float() - 3.0)
  ground = shaken(random_ground(:mixed, edit rng), 0.0, edit rng)
  expect_sound_with_holes(ground, tolerance, slack: 1.0)
}

test "a surveyed grille has one event at each crossing, given a tolerance" {
  var rng = random.new(each(0..30))
  ground = shaken(grille(6, 6), 0.003, edit rng)
  expect events_of(Skeleton.with_holes(ground.outline, ground.holes, 0.03)).size == 49
}

// What a caller is told of these holes in a square of 20.
fn refusal_of(holes: [List<Point>]) -> Text {
  _ = Skeleton.with_holes(rectangle(20.0, 20.0), holes) catch HoleError(error) { return "{error}" }
  panic("a hole is refused")
}

test "a hole's error says which hole and edges are at fault" {
  expect refusal_of([box(2.0, 2.0, 6.0, 6.0), box(6.0, 6.0, 10.0, 10.0)])
    == "hole 1 touches or crosses hole 0, at edges 6 and 8"
  expect refusal_of([box(30.0, 5.0, 35.0, 10.0)]) == "hole 0 is outside the outline"
  expect refusal_of([box(4.0, 4.0, 16.0, 16.0), box(8.0, 8.0, 10.0, 10.0)])
    == "hole 1 is inside hole 0"
  expect refusal_of([outline([(10, 0), (12, 4), (8, 4)])])
    == "hole 0 touches or crosses the outline, at edges 0 and 6"
  expect refusal_of([outline([(5, 5), (9, 9), (9, 5), (5, 9)])])
    == "in hole 0, the polygon isn't simple, since edges 4 and 6 cross or touch"
}

// A new failure, case or field would stop a program like this from compiling.
test "a caller that knows nothing of holes can still name every failure and field" {
  found = Skeleton.of(rectangle(each(2.0, 0.0), 2.0)) catch error {
    match error {
      PolygonError(:empty_edge(_)) => return
      PolygonError(:too_few_points | :not_finite(_) | :too_large | :edges_touch(_, _)) => {}
      BadTolerance(_) | Unstable(_) => {}
    }

    panic("only an edge with no length is refused")
  }

  expect found.inset(0.5).all((Outline { points, edges }) => points.size == edges.size)
}
