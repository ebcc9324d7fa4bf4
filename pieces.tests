// The insets of polygons that have holes.

import random
import ./inset_rules { expect_sound_inset }
import ./random_holes { Layout, grille, is_well_formed, random_ground, shaken, surveyed_courtyard }
import ./random_shapes { random_event }
import ./rules { area, spots_over, winding }
import ./shapes { box, large_moat, outline, rectangle }
import ./skeleton { BadDepth, Outline, Piece, Point, Skeleton }

// Each corner and the edge of the side after it, starting from this point.
fn from(start: (F64, F64), given: Outline) -> Outline {
  points = given.points.map(point => point.map(x => x.round_to(9)))
  at = points.find(Point { x: start.0, y: start.1 }) else panic("that point is a corner")
  Outline { points: points[at..] + points[..at], edges: given.edges[at..] + given.edges[..at] }
}

fn areas_of(piece: Piece) -> List<F64> {
  ([piece.outline] + piece.holes).map((Outline { points, .. }) => area(points).round_to(5))
}

test "a courtyard's inset has a hole that runs the opposite way, however it was given" {
  (court, edges) = each(
    (outline([(6, 6), (6, 14), (14, 14), (14, 6)]), [4, 5, 6, 7]),
    (box(6.0, 6.0, 14.0, 14.0), [7, 6, 5, 4]),
  )

  house = Skeleton.with_holes(rectangle(20.0, 20.0), [court])
  [piece] = house.inset_pieces(1.0) else panic("there's one piece")
  expect piece.outline == Outline { points: box(1.0, 1.0, 19.0, 19.0), edges: [0, 1, 2, 3] }
  expect piece.holes.map(hole => from((5, 5), hole)) == [
    Outline {
      points: outline([(5, 5), (5, 15), (15, 15), (15, 5)]),
      edges: edges.map(edge => Size(edge)),
    },
  ]
  expect house.inset(1.0) == [piece.outline] + piece.holes
  expect house.inset_pieces(3.0).is_empty()
  expect house.inset_pieces(each(-1.0, F64.nan())) fails BadDepth {}
}

test "a surveyed courtyard's inset is whole until it's gone" {
  ground = surveyed_courtyard()
  house = Skeleton.with_holes(ground.outline, ground.holes, 0.01)
  [piece] = house.inset_pieces(2.98) else panic("there's one piece")
  expect piece.outline.edges.size == 4 and piece.holes.map(hole => hole.edges.size) == [4]
  expect house.inset_pieces(3.0).is_empty()
}

test "a hole opens into the outline, and then splits the inset" {
  found = Skeleton.with_holes(rectangle(20.0, 12.0), [outline([(10, 2), (7, 5), (10, 8), (13, 5)])])
  expect found.inset_pieces(0.5).map(piece => piece.holes.size) == [1]

  [opened] = found.inset_pieces(1.0) else panic("there's one piece")
  expect opened.outline.edges == [0, 4, 5, 6, 7, 0, 1, 2, 3] and opened.holes.is_empty()
  expect area(opened.outline.points).is_near(141.201, 1e-3)
  expect found.inset_pieces(2.0).map(piece => (piece.outline.edges.size, areas_of(piece)))
    == [(5, [34.37258]), (5, [34.37258])]
}

test "two holes join" {
  holes = [box(8.0, 8.0, 12.0, 12.0), box(14.0, 7.0, 22.0, 13.0)]
  found = Skeleton.with_holes(rectangle(30.0, 20.0), holes)
  expect found.inset_pieces(0.5).map(piece => areas_of(piece)) == [[551.0, -25.0, -63.0]]

  [piece] = found.inset_pieces(2.0) else panic("there's one piece")
  expect from((2, 2), piece.outline).points == box(2.0, 2.0, 28.0, 18.0)
  expect piece.holes.map(hole => from((6, 6), hole).points)
    == [outline([(6, 6), (6, 14), (12, 14), (12, 15), (24, 15), (24, 5), (12, 5), (12, 6)])]
  expect found.max_depth == 4.0
}

test "a hole that closes leaves an island" {
  found = Skeleton.with_holes(rectangle(40.0, 40.0), [large_moat(gap: 2.0)])
  expect found.inset_pieces(0.5).map(piece => areas_of(piece)) == [[1521.0, -165.0]]

  [land, island] = found.inset_pieces(2.0) else panic("there are two pieces")
  expect from((2, 2), land.outline).points == box(2.0, 2.0, 38.0, 38.0)
  expect (areas_of(land), areas_of(island)) == ([1296.0, -400.0], [64.0])
  expect box(10.0, 10.0, 30.0, 30.0).all(corner => land.holes[0].points.has(corner))
  expect box(16.0, 16.0, 24.0, 24.0).all(corner => island.outline.points.has(corner))
  expect found.max_depth == 6.0
}

test "an island has its own holes, and is listed by their edges too" {
  left = large_moat(gap: 2.0)
  right = left.map(point => Point { ..point, x: point.x + 30.0 })
  found = Skeleton.with_holes(rectangle(70.0, 40.0), [box(49.0, 19.0, 51.0, 21.0), left, right])
  expect found.inset_pieces(2.0).map(piece => areas_of(piece))
    == [[2376.0, -400.0, -400.0], [64.0, -36.0], [64.0]]
}

test "a grille's inset has every hole" {
  ground = grille(20, 20)
  found = Skeleton.with_holes(ground.outline, ground.holes)
  [piece] = found.inset_pieces(0.25) else panic("there's one piece")
  expect piece.holes.size == 400 and areas_of(piece).sum() == 740.25
  expect found.inset_pieces(0.5).is_empty()
}

test "an inset of no depth is the polygon, with its holes" (seed: u32) {
  var rng = random.new(seed)
  ground = shaken(random_ground(each(Layout.all), edit rng), 0.0, edit rng)
  [piece] = Skeleton.with_holes(ground.outline, ground.holes).inset_pieces(0.0)
    else panic("there's one piece")
  expect piece.outline.points == ground.outline and piece.holes.size == ground.holes.size
  for at, hole in piece.holes {
    expect hole.points.size == ground.holes[at].size
    expect hole.points.all(point => ground.holes[at].has(point))
  }
}

test "an inset with holes is the part of the facets that's deeper than it" (seed: u32) {
  var rng = random.new(seed)
  ground = shaken(random_ground(each(Layout.all), edit rng), 0.0, edit rng)
  found = Skeleton.with_holes(ground.outline, ground.holes)

  // Half the time, the inset is taken exactly at an event.
  event = random_event(found, edit rng)
  depth = if rng.chance(0.5) { event.depth } else { rng.float() * found.max_depth }
  expect_sound_inset(ground, found, depth, spots_over(ground.outline, 100), slack: 1e-8)
}

test "an inset with holes is sound among events that are about a tolerance apart" (seed: u32) {
  var rng = random.new(seed)
  tolerance = [1e-9, 1e-6, 1e-3, 1e-2][rng.below(4)]
  exact = random_ground(each(Layout.all), edit rng)
  ground = shaken(exact, tolerance * F64(10).pow(2.0 * rng.float() - 1.0), edit rng)
  if not is_well_formed(ground) { return }
  found = Skeleton.with_holes(ground.outline, ground.holes, tolerance)
  for _ in 0..3 {
    event = random_event(found, edit rng)
    depth = max(event.depth + (1.0 - 3.0 * rng.float()) * tolerance, 0.0)
    nearby =
      spots_over(box(-10.0, -10.0, 10.0, 10.0), 20).map(spot => event.point + spot * tolerance)
    expect_sound_inset(
      ground,
      found,
      depth,
      spots_over(ground.outline, 30) + nearby,
      8.0 * tolerance,
    )
  }
}

test "an inset is sound where dozens of webs vanish at once" (seed: u32) {
  var rng = random.new(seed)
  ground = shaken(grille(rng.between(1, 2), 20), 0.003, edit rng)
  found = Skeleton.with_holes(ground.outline, ground.holes, 0.003)
  events = found.nodes[found.facets.size..]
  spots = events.map(event => event.point + Point { x: rng.normal(), y: rng.normal() } * 0.01)
  expect_sound_inset(ground, found, 0.492 + 0.005 * rng.float(), spots, slack: 0.024)
}

// Rounding to the caller's coordinates is then coarser than the tolerance, and than a thin wall.
test "far from the origin, an inset never fills a hole, even with no tolerance" {
  var rng = random.new(each(0..300))
  shift = Point { x: 1.0, y: 1.0 } * F64(10).pow(3.0 + 6.0 * rng.float())
  near = shaken(grille(1, rng.between(1, 2)), 0.0, edit rng)
  far = near.map(points => points.map(point => point + shift))
  found = Skeleton.with_holes(far.outline, far.holes, 0.0)
  for event in found.nodes[found.facets.size..] {
    outlines = found.inset(event.depth).map(moved => moved.points.map(point => point - shift))
    for hole in near.holes {
      expect outlines.sum(points => winding(points, hole[0].mix(hole[2], 0.5))) == 0
    }
  }
}
