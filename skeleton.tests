import random
import vectors { vec2 }
import ./random_shapes { Kind, crowded_star, is_simple, jittered, random_shape, star_places }
import ./rules { area, deepest_crossing, expect_sound, facet_outlines }
import ./shapes { cross, outline, rectangle, regular, rounded_star, star, turned }

test "a square's facets are four triangles that meet at one peak" {
  square = Skeleton.of(rectangle(2.0, 2.0))
  expect square.nodes[4..] == [Node { point: vec2(1.0, 1.0), depth: 1.0 }]
  expect square.facets.map(facet => facet.nodes) == [[0, 1, 4], [1, 2, 4], [2, 3, 4], [3, 0, 4]]
  expect square.max_depth == 1.0
}

test "a facet runs the same way round as its polygon" {
  counterclockwise = Skeleton.of(rectangle(5.0, 2.0))
  expect counterclockwise.facets[0].nodes.map(node => counterclockwise.nodes[node].point)
    == outline([(0, 0), (5, 0), (4, 1), (1, 1)])

  clockwise = Skeleton.of(rectangle(5.0, 2.0).reversed())
  expect clockwise.facets[0].nodes.map(node => clockwise.nodes[node].point)
    == outline([(0, 2), (5, 2), (4, 1), (1, 1)])
}

test "the default tolerance suits any scale, and a house on a map" {
  (scale, shift) = each((1e-300, 0.0), (1e300, 0.0), (0.1, 2e7))
  points = turned(cross(), 0.3).map(point => point * scale + vec2(shift, shift))
  house = Skeleton.of(points)
  expect house.nodes.size == 12 + 5
  expect (house.max_depth / scale).is_near(1.0, 1e-6)
}

test "a skeleton reports the tolerance that it was given" {
  (scale, share) = (each(1e-200, 1.0, 3000.0), each(1e-12, 1e-6, 0.01, 50.0))
  expect Skeleton.of(rectangle(scale, scale), share * scale).tolerance == share * scale
}

test "the tolerance is a billionth of the size by default, and never less than rounding" {
  size = each(1e-200, 1.0, 3.0, 3000.0)
  points = rectangle(size, size / 3.0)
  expect 1e-9 * size <= Skeleton.of(points).tolerance <= 2e-9 * size
  expect 1e-13 * size <= Skeleton.of(points, each(0.0, 1e-14 * size)).tolerance <= 2e-13 * size
}

test "far from the origin, the default tolerance is a few roundings of the coordinates" {
  shift = each(-1e9, 1e12)
  house = Skeleton.of(rectangle(10.0, 4.0).map(point => point + vec2(shift, 0.0)))
  expect 15.0 < house.tolerance / (shift.abs() * F64.epsilon()) < 17.0
}

test "a ridge is a peak if it's within the tolerance, and stays if it's well beyond it" {
  (scale, tolerance) = (each(0.001, 1.0, 700.0), each(1e-11, 1e-6, 0.01))
  (ridge, events) = each((0.99, 1), (2.01, 2))
  points = turned(rectangle((2.0 + ridge * tolerance) * scale, 2.0 * scale), each(0.0, 0.3))
  expect Skeleton.of(points, tolerance * scale).nodes.size == 4 + events
}

test "a huge tolerance is cut to an eighth of the depth" {
  (ridge, events) = each((0.124, 1), (0.251, 2))
  expect Skeleton.of(rectangle(2.0 + ridge, 2.0), each(1.0, 1e300)).nodes.size == 4 + events
}

test "a huge tolerance doesn't erase the facet of a tiny edge" {
  points = outline([(0.01, 0), (9, 0), (9, 4), (0, 4), (0, 0.01)])
  found = Skeleton.of(points, each(1.0, 1e300))
  [_, _, peak] = found.facets[4].nodes else panic("the facet is a triangle")
  expect found.nodes[peak].depth.is_near(0.01 / (2.0 - F64(2).sqrt()), 1e-12)
}

test "a huge tolerance doesn't reach across a narrow gap" {
  // Two thin arms with a slot between them. Each has its own ridge.
  arms = outline([(0, 0), (20, 0), (20, 1), (4, 1), (4, 1.01), (20, 1.01), (20, 2.01), (0, 2.01)])
  found = Skeleton.of(arms, each(2.0, 1e300))
  tips = found.nodes[8..].filter(node => node.point.x > 10.0).sorted_by(node => node.point.y)
  expect tips.map(node => node.point.map(x => x.round_to(9)))
    == outline([(19.5, 0.5), (19.5, 1.51)])
}

test "a tolerance has to be a distance" {
  tolerance = each(-1.0, F64.nan(), F64.infinity())
  expect Skeleton.of(rectangle(2.0, 2.0), tolerance) fails BadTolerance {}
}

test "a polygon that isn't simple has no skeleton" {
  expect Skeleton.of(outline([(0, 0), (2, 2), (2, 0), (0, 2)])) fails PolygonError.edges_touch(0, 2)
}

test "the rules hold for a random polygon" (seed: u32) {
  var rng = random.new(seed)
  var points = random_shape(each(Kind.all), edit rng)
  if rng.chance(0.5) { points = turned(points, rng.float()) }
  if rng.chance(0.5) { points.reverse() }
  expect_sound(points)
}

// This is the hardest input. Some of its events are merged, and others just miss.
test "the rules hold when the points are off by about the tolerance" (seed: u32) {
  var rng = random.new(seed)
  tolerance = [1e-12, 1e-9, 1e-6, 1e-3][rng.below(4)]
  shape = turned(random_shape(each(Kind.all), edit rng), rng.float())
  points = jittered(shape, tolerance * F64(10).pow(3.0 * rng.float() - 2.0), edit rng)
  if is_simple(points) { expect_sound(points, tolerance, slack: 16.0 * tolerance) }
}

test "the rules hold for a star whose points are rounded to about the tolerance" (seed: u32) {
  var rng = random.new(seed)
  (points, tolerance) =
    crowded_star(star_places[each(0..4)], rng.between(3, 12), edit rng, radius: 1.0)
  expect_sound(points, tolerance, slack: 9.0 * tolerance)
}

// In about one of ten crowds this large, every way of merging the events makes facets overlap.
test "the rules hold for a sunburst whose points are rounded to about the tolerance" {
  var rng = random.new(each(0..100))
  (points, tolerance) = crowded_star(star_places[rng.below(4)], rng.between(13, 150), edit rng)
  expect_sound(points, tolerance, slack: 9.0 * tolerance)
}

test "the rules hold under a tolerance that's far too large" (seed: u32) {
  var rng = random.new(seed)
  tolerance = F64(10).pow(4.0 * rng.float() - 3.0)
  points = turned(random_shape(each(Kind.all), edit rng), rng.float())
  expect_sound(points, tolerance, slack: 16.0 * tolerance)
}

test "a finer shrinking avoids an overlap that merging would make" {
  points = outline([
    (0.18878, 0.0662),
    (0.12751, 0.21497),
    (-0.00806, 0.04938),
    (-0.15164, 0.13038),
    (-0.24999, 0.00292),
    (-0.0387, -0.03167),
    (-0.03705, -0.19654),
    (0.12243, -0.21796),
    (0.04683, -0.01769),
  ])

  expect_sound(points, tolerance: 0.001, slack: 0.008)
  expect deepest_crossing(facet_outlines(Skeleton.of(points, 0.001))) == 0.0
}

test "the facets of a seven-pointed star that was measured to the millimeter don't overlap" {
  points = turned(star(7, 0.3), 0.3).map(point => point.map(meters => meters.round_to(3)))
  expect deepest_crossing(facet_outlines(Skeleton.of(points, 0.001))) == 0.0
}

test "the facets of a sunburst that was measured to the millimeter don't overlap" {
  (points, tolerance, total) = each(
    (rounded_star(32, 5.0, 2.5, 0.82), 0.001, 39.208028),
    (rounded_star(100, 5.0, 4.0, 0.99), 0.005, 62.82277),
  )

  expect facet_outlines(Skeleton.of(points, tolerance))
    .sum(facet => area(facet))
    .is_near(total, 1e-6)
  expect_sound(points, tolerance, slack: 8.0 * tolerance)
}

test "a facet doesn't go through its own side at a corner" {
  points = rounded_star(26, 5.0, 3.5, 0.0, places: 9)
  expect_sound(points, tolerance: 3e-9, slack: 2.4e-8)
}

test "the caller is told when events were left apart, and how far they were still merged" {
  scale = each(1.0, 1024.0)
  points = rounded_star(32, 5.0, 2.5, 0.82).map(point => point * scale)
  found = Skeleton.of(points, 0.001 * scale)
  expect (found.tolerance, found.merged_within) == (0.001 * scale, 0.0005 * scale)
}

test "events aren't left apart if any of the finer shrinkings can merge them" {
  points = rounded_star(24, 1.0, 0.5, 0.18)
  expect_sound(points, tolerance: 0.001, slack: 0.008)
  expect Skeleton.of(points, 0.001).merged_within == 0.001
}

test "a nearly square tower has one peak, and was merged up to the whole tolerance" {
  tower = Skeleton.of(outline([(0, 0), (4.002, 0), (4.001, 3.999), (0, 4.001)]), 0.01)
  [peak] = tower.nodes[4..] else panic("there's one event")
  expect (peak.point - vec2(2.0, 2.0)).length() <= 0.01 and peak.depth.is_near(2.0, 0.01)
  expect tower.merged_within == 0.01
}

test "a square is merged up to the whole tolerance, however large or small that is" {
  size = each(1e-300, 1.0, 1e300)
  square = Skeleton.of(rectangle(size, size), each(0.0, 0.01, 1e300))
  expect square.merged_within == square.tolerance
}

test "a huge tolerance doesn't turn a facet inside out" {
  var rng = random.new(7985)
  expect_sound(random_shape(:curved, edit rng), tolerance: 3.0, slack: 1.0)
}

test "a very fast corner stops in the right place" {
  points = outline([
    (0.9999999999434012, -4.3051600240315486e-11),
    (1.9999999999595643, 5.504157412188119e-11),
    (1.9999999999814915, 0.9999999999340277),
    (1.0000000000378677, 1.0000000000397502),
    (1.0000000000823257, 1.9999999999850864),
    (5.7926699468839303e-11, 1.9999999999492497),
    (-5.103424020084219e-11, 0.9999999999668484),
    (7.333117930530524e-11, -1.0000000000734863),
    (1.0000000000612679, -0.9999999999355906),
  ])

  expect_sound(points, tolerance: 8e-12, slack: 1e-10)
}

test "a spike doesn't slip between two sides after a merged event" {
  points = outline([
    (29.16, -448.46),
    (19.67, -46.55),
    (275.77, -290.13),
    (404.03, -200.56),
    (51.01, -5.85),
    (388.92, 94.17),
    (373.15, 250.04),
    (28.77, 41.7),
    (113.41, 383.16),
    (-27.23, 448.94),
    (-20.18, 46.4),
    (-275.66, 289.16),
    (-404.64, 200.94),
    (-50.68, 4.92),
    (-387.78, -95.8),
    (-375.9, -248.16),
    (-30, -39.19),
    (-112.79, -382.84),
  ])

  expect_sound(points, tolerance: 1.0, slack: 8.0)
}

test "errors don't pile up in the middle of a sunburst" {
  var rng = random.new(each(0..4))
  points = jittered(star(200, 0.5), 3e-7, edit rng)
  expect_sound(points, tolerance: 1e-6, slack: 8e-6)
}

test "hairline spikes that meet tip to tip don't pass each other" {
  points = outline([
    (0.05, 0),
    (3.061616997868383e-18, 0.05),
    (-0.02499999989063723, 0.025000000109362774),
    (0, 3.469446951953614e-18),
    (-0.025000000109362767, 0.024999999890637236),
    (-0.05, 6.123233995736766e-18),
    (-9.184850993605149e-18, -0.05),
    (0.024999999890637226, -0.02500000010936277),
    (0.012499999999999994, -0.012499999999999999),
    (0.025000000109362763, -0.024999999890637233),
  ])

  expect_sound(points, tolerance: each(0.0, 1e-10), slack: 1e-9)
}

test "a hairline spike may graze the tip of another" {
  points = outline([
    (-0.9815758817930704, 0.5352652058431684),
    (-0.28557727387887843, 0.4104212654147924),
    (-0.2855773077652015, 0.4104212664604542),
    (-0.4907879615989178, 0.26763261547171807),
    (-0.6959985961184474, 0.12484395044486035),
    (-0.49078791988730464, 0.26763256992140494),
    (-0.1427886517335181, 0.20521059496328475),
    (-0.41042128407983813, -0.2855772864138293),
    (-1.0439978167511188, 0.18726589002064725),
    (-0.8387872354122154, 0.330054549576346),
    (-0.8387872566514225, 0.3300545785155557),
    (-0.8387871794273876, 0.33005456392490895),
    (-0.6959985335450838, 0.1248440139972769),
  ])

  expect_sound(points, tolerance: each(0.0, 1e-9), slack: 1e-8)
}

test "a hairline sliver is accepted, though rounding makes its facets overlap at any tolerance" {
  points = outline([
    (-0.5651720609394157, -0.15522767885928754),
    (-0.14395568077591453, -0.03953823554380013),
    (0.04380512730265348, 0.012031324611419333),
    (0.026283076381592132, 0.0072187947668516115),
    (0.3123048012297095, 0.08577626746082273),
    (0.052566152763184264, 0.014437589533703223),
  ])

  expect deepest_crossing(facet_outlines(Skeleton.of(points, 1.5e-10))) <= 2e-11
}

test "the rules hold for a polygon that's squashed almost flat" (seed: u32) {
  var rng = random.new(seed)
  squash = vec2(1.0, F64(10).pow(-5.0 * rng.float()))
  shape = random_shape(each(Kind.all), edit rng)
  points = turned(shape.map(point => point * squash), rng.float())
  expect_sound(points)
}

test "any numbers give a skeleton or a reason why not" (pairs: [(F64, F64); 5], depth: F64) {
  points = outline(pairs[..each(3..6)])
  found = Skeleton.of(points) catch PolygonError(_) { return }
  expect found.nodes.all(node => node.point.is_finite() and 0.0 <= node.depth <= found.max_depth)
  outlines = found.inset(depth) catch BadDepth(_) { return }
  expect outlines.all(
    outline => outline.points.size >= 3 and outline.points.all(point => point.is_finite())
  )
}

test "a tower that was measured to the millimeter has one peak, given a tolerance" (seed: u16) {
  tower = turned(regular(each(4, 6, 8)), F64(seed)).map(point => point * 5.0)
  points = tower.map(point => point.map(meters => meters.round_to(3)))
  expect Skeleton.of(points, tolerance: 0.01).nodes.size == points.size + 1
}

test "the rules hold for a jagged outline of a thousand points" {
  var rng = random.new(1)
  points = regular(1000).map(point => point * (1.0 + 0.3 * rng.float()))
  expect_sound(points)
}

test "the last check refuses a negative depth, a downhill arc, or a peak that no facet reaches" {
  square = Skeleton.of(rectangle(2.0, 2.0))
  expect climbs_to(1.0, square.nodes, square.arcs, square.facets)

  var nodes = copy square.nodes
  nodes[0].depth = each(-0.1, 1.1, F64.nan())
  expect not climbs_to(1.0, nodes, square.arcs, square.facets)

  stray = Node { point: vec2(1.0, 1.0), depth: 2.0 }
  expect not climbs_to(2.0, square.nodes + [stray], square.arcs, square.facets)
}
