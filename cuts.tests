// Roofs that are cut off flat.

import random { Rng }
import vectors { Vec3, vec2, vec3 }
import ./random_holes { Layout, grille, is_well_formed, random_ground, shaken }
import ./random_shapes { Kind, any_crowded_star, random_event, random_shape }
import ./rules { Ground, area, deepest_crossing, size_of, spots_over, winding }
import ./shapes { box, dumbbell, large_moat, outline, rounded_star, turned }
import ./skeleton { BadCutDepth, BadPitch, CutRoof, Point, RoofFacet, Skeleton, TopPiece }

fn corners(triples: [(F64, F64, F64)]) -> List<Vec3<F64>> {
  triples.map(((x, y, z)) => vec3(x, y, z))
}

fn level(points: [Point], height: F64) -> List<Vec3<F64>> {
  points.map(point => Vec3.of(point, height))
}

fn plan(ring: [Vec3<F64>]) -> List<Point> { ring.map(corner => corner.xy()) }

fn rounded(ring: [Vec3<F64>], places: Int = 9) -> List<Vec3<F64>> {
  ring.map(corner => corner.map(x => x.round_to(places)))
}

// Whether a ring has these corners in this order, wherever it starts.
fn goes_round(ring: [Vec3<F64>], wanted: [Vec3<F64>]) -> Bool {
  ring.size == wanted.size
    and rounded(ring).find(wanted[0]) is some(at)
    and rounded(ring[at..] + ring[..at]) == wanted
}

fn house() -> Skeleton { Skeleton.of(box(0.0, 0.0, 10.0, 4.0)) }

test "a deck takes the place of the ridge" {
  roof = house().cut_roof(:slope(0.5), 1.0)
  expect (roof.height, roof.depth) == (0.5, 1.0)
  expect roof.facets[0].corners == corners([(0, 0, 0), (10, 0, 0), (9, 1, 0.5), (1, 1, 0.5)])
  expect roof.facets[1].corners == corners([(10, 0, 0), (10, 4, 0), (9, 3, 0.5), (9, 1, 0.5)])
  expect roof.top == [TopPiece { outline: level(box(1.0, 1.0, 9.0, 3.0), 0.5), holes: [] }]
}

test "a cut at or beyond the last event leaves the whole roof" {
  roof = house().cut_roof(:slope(0.5), each(2.0, 5.0, F64.max_value(), F64.infinity()))
  expect roof.facets == house().roof(:slope(0.5)).facets
  expect (roof.height, roof.depth) == (1.0, 2.0) and roof.top.is_empty()
}

test "a cut that's well above a turned roof doesn't even level its ridge" {
  found = Skeleton.of(turned(dumbbell(), 0.1 * F64(each(1..20))), each(1e-9, 1e300))
  expect found.cut_roof(:slope(1.0), each(2.3, F64.infinity())).facets
    == found.roof(:slope(1.0)).facets
}

test "a level roof is cut too, and runs clockwise if its outline does" {
  roof = Skeleton.of(outline([(0, 4), (10, 4), (10, 0), (0, 0)])).cut_roof(:slope(0.0), 1.0)
  expect roof.height == 0.0
  expect roof.facets[0].corners == corners([(0, 4, 0), (10, 4, 0), (9, 3, 0), (1, 3, 0)])
  expect roof.top
    == [TopPiece { outline: corners([(1, 3, 0), (9, 3, 0), (9, 1, 0), (1, 1, 0)]), holes: [] }]
}

test "a letter's top has its hole" {
  letter = Skeleton.with_holes(box(0.0, 0.0, 20.0, 20.0), [box(6.0, 6.0, 14.0, 14.0)])
  roof = letter.cut_roof(:degrees(45.0), 1.0)
  expect rounded(roof.facets[4].corners) == corners([(14, 6, 0), (6, 6, 0), (5, 5, 1), (15, 5, 1)])

  [piece] = roof.top else panic("there's one piece")
  [hole] = piece.holes else panic("it has one hole")
  expect goes_round(piece.outline, level(box(1.0, 1.0, 19.0, 19.0), 1.0))
  expect goes_round(hole, level(outline([(5, 5), (5, 15), (15, 15), (15, 5)]), 1.0))
}

test "a hole that runs the opposite way to a clockwise outline isn't reversed" {
  (walls, hole) = (outline([(0, 20), (20, 20), (20, 0), (0, 0)]), box(6.0, 6.0, 14.0, 14.0))
  found = Skeleton.with_holes(walls, [hole])
  expect found.is_clockwise
  expect found.contours.map(contour => (contour.first, contour.end, contour.is_reversed))
    == [(0, 4, false), (4, 8, false)]
  expect found.cut_roof(:slope(1.0), 1.0).facets[4].corners
    == corners([(6, 6, 0), (14, 6, 0), (15, 5, 1), (5, 5, 1)])

  counterclockwise = Skeleton.with_holes(box(0.0, 0.0, 20.0, 20.0), [hole])
  expect not counterclockwise.is_clockwise and counterclockwise.contours[1].is_reversed
}

test "an island in the top is a piece of its own" {
  roof = Skeleton.with_holes(box(0.0, 0.0, 40.0, 40.0), [large_moat(gap: 2.0)])
    .cut_roof(:slope(1.0), 2.0)
  [land, island] = roof.top else panic("there are two pieces")
  expect area(plan(land.outline)) == 1296.0 and land.holes.map(hole => area(plan(hole))) == [-400.0]
  expect area(plan(island.outline)) == 64.0 and island.holes.is_empty()
  expect roof.facets.sum(facet => area(plan(facet.corners))) == 532.0
}

test "a low link between two wings keeps its ridge, and each wing has a top" {
  walls = outline([(0, 0), (20, 0), (20, 8), (12, 8), (12, 2), (8, 2), (8, 8), (0, 8)])
  roof = Skeleton.of(walls).cut_roof(:slope(1.0), 2.0)
  expect roof.facets[4].corners == corners([(12, 2, 0), (8, 2, 0), (7, 1, 1), (13, 1, 1)])
  expect rounded(roof.facets[0].corners)
    == corners([(0, 0, 0), (20, 0, 0), (18, 2, 2), (14, 2, 2)])
      + corners([(13, 1, 1), (7, 1, 1), (6, 2, 2), (2, 2, 2)])

  [left, right] = roof.top else panic("there are two pieces")
  expect goes_round(left.outline, level(box(2.0, 2.0, 6.0, 6.0), 2.0)) and left.holes.is_empty()
  expect goes_round(right.outline, level(box(14.0, 2.0, 18.0, 6.0), 2.0)) and right.holes.is_empty()
}

test "a surveyed tower is cut at the very depth that's asked for" {
  tower = Skeleton.of(outline([(0, 0), (4.002, 0), (4.001, 3.999), (0, 4.001)]), 0.01)
  roof = tower.cut_roof(:slope(1.0), 1.0)
  expect roof.height == 1.0 and roof.facets.map(facet => facet.corners.size) == [4, 4, 4, 4]

  [piece] = roof.top else panic("there's one piece")
  expect piece.outline.size == 4 and piece.holes.is_empty()
  for at, point in box(1.0, 1.0, 3.0, 3.0) {
    expect (piece.outline[at].xy() - point).length() <= 0.01
  }
}

test "a caller can tell a bad depth from a bad pitch" {
  expect house().cut_roof(:slope(0.5), each(0.0, -0.0, -1.0, F64.nan())) fails BadCutDepth {}
  expect house().cut_roof(each(:slope(-1.0), :degrees(90.0)), 1.0) fails BadPitch {}
  expect house().cut_roof(:slope(-1.0), 0.0) fails BadCutDepth {}
  expect "{BadCutDepth {}}" == "the depth that a roof is cut at has to be more than zero"
}

test "a pitch that's too steep for the whole roof is refused, however low the cut" {
  expect house().cut_roof(:slope(1e308), 0.5) fails BadPitch {}
}

test "a cut at a ridge leaves no sliver of top along it" {
  rooms = Skeleton.of(turned(dumbbell(), each(0.0, 0.1, 0.7, 2.0)), each(0.0, 1e-9))
  top = rooms.cut_roof(:slope(1.0), 1.0).top
  expect top.map(piece => (piece.outline.size, area(plan(piece.outline)).round_to(9)))
    == [(5, 4.0), (5, 4.0)]
}

test "a cut moves to an event that's within the tolerance beyond it, and to no other" {
  rooms = Skeleton.of(dumbbell(), tolerance: 0.01)

  // The corridor closes at a depth of 1, and the rooms at 2.
  (asked, used, pieces) =
    each((0.989, 0.989, 1), (0.991, 1.0, 2), (1.001, 1.001, 2), (1.989, 1.989, 2), (1.991, 2.0, 0))
  roof = rooms.cut_roof(:slope(0.5), asked)
  expect (roof.depth, roof.height, roof.top.size) == (used, used * 0.5, pieces)
}

test "a huge tolerance moves a cut by only an eighth of its depth" {
  rooms = Skeleton.of(dumbbell(), each(1.0, 1e300))
  expect [0.888, 0.889].map(depth => rooms.cut_roof(:slope(1.0), depth).depth) == [0.888, 1.0]
}

test "a ridge that barely slopes is cut below both its ends, or not at all" {
  found = Skeleton.of(outline([(0, 0), (10, 0), (10, 4.01), (0, 4)]), 0.01)
  whole = found.cut_roof(:slope(1.0), 1.992)
  expect whole.height.round_to(3) == 2.004 and whole.top.is_empty()
  expect whole.facets == found.roof(:slope(1.0)).facets

  lower = found.cut_roof(:slope(1.0), 1.99)
  expect lower.height == 1.99 and lower.top.map(piece => piece.outline.size) == [4]
}

test "a narrow wing has no needle of top" {
  walls = outline([(20.001, 0), (20, 24), (5.999, 24), (6.001, 20)])
    + outline([(1.999, 20), (2, 24), (-0.001, 24), (0.001, 0)])
  roof = Skeleton.of(walls, 0.01).cut_roof(:slope(1.0), 0.99)
  expect 1.0003 <= roof.depth <= 1.07 and roof.top.map(piece => piece.outline.size) == [6]
}

test "a surveyed plan has no piece of top that's as thin as rounding" {
  walls = outline([(-0.001, 70), (-0.001, 15.999), (8.001, 15.999), (8, 11.999), (0, 12.001)])
    + outline([(0, 0.001), (30, 0), (30, 16), (31.999, 16), (32, 0), (64, 0), (64, 36)])
    + outline([(56.001, 36), (56.001, 48), (64, 48), (63.999, 69.999)])
  holes = [
    outline([(35.999, 48), (40, 48), (39.999, 36.001), (36.001, 36)]),
    outline([(28.001, 52), (16, 52), (16.001, 59.999), (28.001, 60.001)]),
    outline([(12, 48.001), (8, 48), (7.999, 52), (11.999, 51.999)]),
    outline([(40, 22), (36, 22), (36, 24.001), (40, 24)]),
    outline([(12, 20.001), (8, 20.001), (8, 22), (12, 21.999)]),
  ]

  roof = Skeleton.with_holes(walls, holes, 0.01).cut_roof(:slope(1.0), 11.99)
  expect 12.0 <= roof.depth <= 12.07 and roof.top.map(piece => piece.outline.size) == [4]
  for point in box(12.0, 34.0, 24.0, 36.0) {
    expect roof.top[0].outline.any(corner => (corner.xy() - point).length() <= 0.15)
  }
}

// Its 30 teeth are from 2 to 2.29 wide, so it has an event at every 0.005 from 1 to 1.145.
fn comb() -> List<Point> {
  var points = outline([(0, 0), (121, 0), (121, 10)])
  for tooth in reverse 0..30 {
    left = F64(4 * tooth + 1)
    right = F64(4 * tooth + 3) + F64(tooth) / 100.0
    points.append(outline([(right, 10), (right, 20), (left, 20), (left, 10)]))
  }

  points + outline([(0, 10)])
}

test "a cut keeps to its limit where events crowd all the way" {
  found = Skeleton.of(comb(), 0.01)
  expect 1.0 <= found.cut_roof(:slope(1.0), 1.0).depth <= 1.08
  expect_sound_cut(Ground { outline: comb() }, found, 1.0, spots_over(comb(), 300), slack: 0.08)
}

test "where no depth is clear, a cut takes the widest gap before an event" {
  // Its teeth close at 1.04, 1.1 and 1.15, and the cut may go as deep as 1.125.
  teeth = outline([(0, 0), (13, 0), (13, 10), (11.3, 10), (11.3, 20), (9, 20), (9, 10), (7.2, 10)])
    + outline([(7.2, 20), (5, 20), (5, 10), (3.08, 10), (3.08, 20), (1, 20), (1, 10), (0, 10)])
  roof = Skeleton.of(teeth, 0.1).cut_roof(:slope(1.0), 1.0)
  expect roof.depth.is_near(1.04, 1e-12) and roof.top.map(piece => piece.outline.size) == [13]
}

test "a turned house has one corner at each event that it's cut at" {
  walls = outline([(0, 0), (6, 8), (4.4, 9.2), (2, 6), (-1.2, 8.4), (-4.8, 3.6)])
  roof = Skeleton.of(walls).cut_roof(:slope(1.0), 1.0)
  expect roof.facets.map(facet => facet.corners.size) == [5, 3, 4, 4, 4, 4]
  expect rounded(roof.facets[0].corners)
    == corners([(0, 0, 0), (6, 8, 0), (4.6, 7.8, 1), (2.2, 4.6, 1), (-0.2, 1.4, 1)])
  expect roof.facets.all(facet => facet.corners[2..].all(corner => corner.z == roof.height))

  [piece] = roof.top else panic("there's one piece")
  expect goes_round(
    piece.outline,
    level(outline([(-0.2, 1.4), (2.2, 4.6), (-1, 7), (-3.4, 3.8)]), 1.0),
  )
}

// Every outline and hole of the top.
fn top_rings_of(roof: CutRoof) -> List<List<Vec3<F64>>> {
  roof.top.flat_map(piece => [piece.outline] + piece.holes)
}

// Every facet, and then those.
fn rings_of(roof: CutRoof) -> List<List<Vec3<F64>>> {
  roof.facets.map(facet => facet.corners) + top_rings_of(roof)
}

// This is as seen from above.
fn shortest_side(ring: [Vec3<F64>]) -> F64 {
  List.filled_by(ring.size, at => (ring[(at + 1) % ring.size] - ring[at]).xy().length()).min()
    else panic("a ring has corners")
}

test "a facet between two courtyards doesn't repeat a corner" {
  holes = [
    outline([
      (20.001, 13.999),
      (17.999, 11.999),
      (16, 14.001),
      (16.001, 18),
      (18.001, 20),
      (20, 18),
    ]),
    outline([(10, 20), (11.999, 18), (10, 16), (8.001, 18.001)]),
  ]

  // With the finer tolerance, the cut stops at two events that are a rounding apart.
  (tolerance, depth) = each((0.01, 1.647), (0.001, 1.656))
  found = Skeleton.with_holes(box(0.0, 0.0, 24.0, 24.0), holes, tolerance)
  roof = found.cut_roof(:slope(1.0), depth)
  expect rings_of(roof).all(ring => shortest_side(ring) > 1e-12)
}

// Checks a cut roof against the rules in NOTES.md. `slack` is how far from flat a facet may be.
fn expect_sound_cut(ground: Ground, found: Skeleton, asked: F64, spots: [Point], slack: F64) {
  (whole, roof) = (found.roof(:slope(0.75)), found.cut_roof(:slope(0.75), asked))
  expect_clearest_depth(found, asked, roof.depth)
  expect roof.height == 0.75 * roof.depth

  (walls, sense, size) = (ground.walls(), area(ground.outline).sign(), size_of(ground.outline))
  expect roof.facets.size == walls.size
  for edge, facet in roof.facets {
    uncut = whole.facets[edge]
    expect facet.edge == edge and facet.corners[..2] == uncut.corners[..2]
    expect facet == uncut or uncut.corners.any(corner => corner.z >= roof.height - 1e-12 * size)
    expect area(plan(facet.corners)) * sense > 0.0
    for corner in facet.corners {
      expect corner.z <= roof.height
      expect walls[edge].depth_of(corner.xy()).is_near(corner.z / 0.75, slack)
    }
  }

  expect top_rings_of(roof)
    .all(ring => ring.size >= 3 and ring.all(corner => corner.z == roof.height))
  for piece in roof.top {
    expect area(plan(piece.outline)) * sense > 0.0
    expect piece.holes.all(hole => area(plan(hole)) * sense < 0.0)
  }

  // The facets and the top cover the ground. No side goes through another, and each spot is under
  // just one of them.
  slopes = roof.facets.map(facet => plan(facet.corners))
  rings = rings_of(roof).map(ring => plan(ring))
  expect (sense * rings.sum(ring => area(ring))).is_near(ground.area(), 1e-12 * size * size)
  expect deepest_crossing(rings) <= 1e-12 * size
  for spot in spots {
    layers = slopes.map(ring => winding(ring, spot)) + roof.top.map(piece => {
      winding(plan(piece.outline), spot) + piece.holes.sum(hole => winding(plan(hole), spot))
    })

    expect layers.all(layer => F64(layer) * sense >= 0.0)
    expect F64(layers.sum()) * sense == F64(Int(ground.has(spot)))
  }

  // With the finest tolerances, a piece of the top that's as thin as rounding may be dropped.
  if found.tolerance >= 1e-9 { expect_no_crack(roof) }
}

// How far it is from a depth to the next event beyond it.
fn gap_beyond(found: Skeleton, depth: F64) -> F64 {
  (found.nodes.map(node => node.depth).filter(next => next > depth).min() else F64.infinity())
    - depth
}

// The cut is at the first clear depth that it may go to. If there's none, no other is any clearer.
fn expect_clearest_depth(found: Skeleton, asked: F64, used: F64) {
  limit = asked + min(8.0 * found.tolerance, asked / 8.0)
  expect min(asked, found.max_depth) <= used <= limit

  allowed = [asked] + found.nodes.map(node => node.depth).filter(depth => asked < depth <= limit)
  clear = allowed.filter(depth => {
    not found.nodes.any(node => depth < node.depth <= depth + min(found.tolerance, depth / 8.0))
  })

  if clear.min() is some(first) {
    expect used == min(first, found.max_depth)
  } else {
    expect allowed.all(depth => gap_beyond(found, depth) <= gap_beyond(found, used))
  }
}

// Every side but the eaves is walked once each way, between the very same points.
fn expect_no_crack(roof: CutRoof) {
  var sides = Map<Text, Int>()
  for at, ring in rings_of(roof) {
    for side in Int(at < roof.facets.size)..ring.size {
      (from, to) = (ring[side], ring[(side + 1) % ring.size])
      sides.get_or_insert("{(from.x, from.y, from.z, to.x, to.y, to.z)}", 0) += 1
      sides.get_or_insert("{(to.x, to.y, to.z, from.x, from.y, from.z)}", 0) -= 1
    }
  }

  expect sides.all((_, count) => count == 0)
}

// Cuts a roof near some of its events, and looks closely at the ground around each.
fn expect_sound_cuts_near_events(ground: Ground, tolerance: F64, edit rng: Rng) {
  if not is_well_formed(ground) { return }
  found = Skeleton.with_holes(ground.outline, ground.holes, tolerance)
  slack = 8.0 * tolerance + 2e-10 * size_of(ground.outline)
  for _ in 0..3 {
    event = random_event(found, edit rng)
    near = min(tolerance, event.depth / 8.0)
    nearby = spots_over(box(-4.0, -4.0, 4.0, 4.0), 30).map(spot => event.point + spot * near)
    asked = event.depth + (1.0 - 4.0 * rng.float()) * near
    expect_sound_cut(ground, found, asked, nearby, slack)
  }
}

fn any_ground(edit rng: Rng) -> Ground {
  if rng.chance(0.5) {
    return random_ground(Layout.all[rng.below(Layout.all.size)], edit rng)
  }

  points = random_shape(Kind.all[rng.below(Kind.all.size)], edit rng)
  Ground { outline: if rng.chance(0.5) { points.reversed() } else { points } }
}

test "a cut roof is the whole roof up to its depth, with the inset there as its top" (seed: u32) {
  var rng = random.new(seed)
  ground = shaken(any_ground(edit rng), 0.0, edit rng)
  found = Skeleton.with_holes(ground.outline, ground.holes)
  event = random_event(found, edit rng)
  asked = each(event.depth, (1.0 - rng.float()) * found.max_depth)
  expect_sound_cut(ground, found, asked, spots_over(ground.outline, 100), slack: 1e-8)

  roof = found.cut_roof(:slope(1.0), asked)
  expect_one_corner_at_events(roof, rounding: 1e-13 * size_of(ground.outline))

  // A corner that's at an event may be a rounding away from the inset's.
  pieces = found.inset_pieces(roof.depth)
  rounding = if asked == event.depth { 1e-12 } else { 0.0 }
  expect roof.top.map(piece => piece.holes.size) == pieces.map(piece => piece.holes.size)
  tops = top_rings_of(roof)
  for ring, wanted in pieces.flat_map(piece => [piece.outline] + piece.holes) {
    expect tops[ring].size == wanted.points.size
    for at, point in wanted.points { expect (tops[ring][at].xy() - point).length() <= rounding }
  }
}

// The events that are at the cut are within `rounding` of it, and all others are much further off.
fn expect_one_corner_at_events(roof: CutRoof, rounding: F64) {
  for ring in rings_of(roof) {
    expect shortest_side(ring) > rounding
    expect ring.all(corner => corner.z == roof.height or corner.z < roof.height - rounding)
  }
}

test "a cut at an event has the same corners, however the ground is turned or moved" (seed: u32) {
  var rng = random.new(seed)
  ground = if rng.chance(0.5) {
    random_ground(each(Layout.squares, :triangles, :grille, :moats), edit rng)
  } else {
    Ground { outline: random_shape(each(Kind.squares, :triangles), edit rng) }
  }

  shift = each(vec2(0.0, 0.0), vec2(512345.67, 5412345.89) / 64.0)
  moved = shaken(ground, 0.0, edit rng).map(points => points.map(point => point + shift))
  plain = Skeleton.with_holes(ground.outline, ground.holes, 1e-6)
  depth = random_event(plain, edit rng).depth
  found = Skeleton.with_holes(moved.outline, moved.holes, 1e-6)
  roof = found.cut_roof(:slope(1.0), depth)
  expect_one_corner_at_events(roof, rounding: 1e-8)

  // Once in a long while, the skeleton has an event early by part of its tolerance. That's more
  // than rounding, so the event isn't at the cut.
  if found.nodes.any(node => 1e-8 < roof.depth - node.depth < 2e-6) { return }
  expect roof.facets.map(facet => facet.corners.size)
    == plain.cut_roof(:slope(1.0), depth).facets.map(facet => facet.corners.size)
}

// Among merged events, a seam may leave one along the very side that led to it.
test "no facet goes out to an event at the cut and straight back" {
  var rng = random.new(each(0..60))
  points = rounded_star(2 * rng.between(2, 30), 5.0, 0.5 + 4.0 * rng.float(), 0.0, places: 2)
  found = Skeleton.of(points, 0.02)
  for event in found.nodes[points.size..] {
    roof = found.cut_roof(:slope(1.0), event.depth)
    expect_no_crack(roof)
    for RoofFacet { corners: ring, .. } in roof.facets {
      expect every at in 2..ring.size { ring[at] != ring[at - 2] or ring[at].z < roof.height }
    }
  }
}

test "a cut is sound among events that are about a tolerance apart" (seed: u32) {
  var rng = random.new(seed)
  tolerance = each(1e-9, 1e-6, 1e-3, 1e-2)
  amount = tolerance * F64(10).pow(2.0 * rng.float() - 1.0)
  expect_sound_cuts_near_events(shaken(any_ground(edit rng), amount, edit rng), tolerance, edit rng)
}

test "a cut is sound in the middle of a rounded star" (seed: u32) {
  var rng = random.new(seed)
  (points, tolerance) = any_crowded_star(60, edit rng)
  expect_sound_cuts_near_events(Ground { outline: points }, tolerance, edit rng)
}

// A large one has a straight seam that strays at every depth near its ridges.
test "a cut is sound along the ridges of a surveyed grille" {
  var rng = random.new(each(0..10))
  expect_sound_cuts_near_events(shaken(grille(6, 6), 0.008, edit rng), 0.001, edit rng)
}

test "a cut is sound under a tolerance that's far too large" (seed: u32) {
  var rng = random.new(seed)
  tolerance = F64(10).pow(4.0 * rng.float() - 3.0)
  expect_sound_cuts_near_events(shaken(any_ground(edit rng), 0.0, edit rng), tolerance, edit rng)
}

test "a cut is sound on a polygon that's squashed almost flat" (seed: u32) {
  var rng = random.new(seed)
  squash = vec2(1.0, F64(10).pow(-5.0 * rng.float()))
  flat = any_ground(edit rng).map(points => points.map(point => point * squash))
  expect_sound_cuts_near_events(shaken(flat, 0.0, edit rng), 1e-9, edit rng)
}

test "a seam doesn't snag on a twist that's as small as rounding, far above the cut" {
  var rng = random.new(each(0..200))
  star = Ground { outline: rounded_star(rng.between(3, 40), 1.0, 0.1 + 0.8 * rng.float(), 0.0, 15) }
  ground = shaken(star, 3e-12, edit rng)
  found = Skeleton.of(ground.outline, 0.0)
  expect_sound_cut(ground, found, found.max_depth / 2.0, spots: [], slack: 1e-9)
}

test "a seam doesn't snag on a twist that's as small as rounding, right beside the cut" {
  found = Skeleton.of(rounded_star(31, 1.0, 0.9, 0.0, places: 11), 0.0)
  roof = found.cut_roof(:slope(1.0), 0.656505699527)
  expect roof.depth == 0.656505699527 and roof.top.size == 1
  expect_no_crack(roof)
}

test "the top follows a seam that bends twice" {
  walls = outline([(0, 0), (4.997, -0.003), (4.997, 9), (0, 9)])
  holes = [
    outline([(3, 1), (3.999, 0.996), (4.003, 2), (3, 2)]),
    outline([(3, 7), (4.003, 7), (3.997, 8), (3, 8)]),
  ]

  roof = Skeleton.with_holes(walls, holes, 0.002).cut_roof(:slope(1.0), 0.4933)
  expect roof.depth == 0.4933 and roof.facets[1].corners.size == 6

  [piece] = roof.top else panic("there's one piece")
  wanted = outline([(0.4933, 0.493), (4.50045, 0.4906), (4.50099, 2.49601), (4.50149, 6.50449)])
    + outline([(4.50075, 8.5067), (0.4933, 8.5067)])
  expect goes_round(rounded(piece.outline, places: 5), level(wanted, 0.4933))
  expect piece.holes.size == 2
  expect_no_crack(roof)
  expect rings_of(roof).sum(ring => area(plan(ring))).is_near(42.9774895, 1e-9)
}

test "a cut is the same at any scale" {
  (points, scale) = (rounded_star(24, 5.0, 2.5, 0.38), F64(1).ldexp(each(-900, 900)))
  depth = 0.63 + 0.001 * F64(each(0..20))
  roof = Skeleton.of(points, 0.001).cut_roof(:slope(1.0), depth)
  scaled = Skeleton.of(points.map(point => point * scale), 0.001 * scale)
    .cut_roof(:slope(1.0), depth * scale)
  expect scaled.facets.map(facet => facet.corners.map(corner => corner / scale))
    == roof.facets.map(facet => facet.corners)
  expect scaled.top.map(piece => piece.outline.map(corner => corner / scale))
    == roof.top.map(piece => piece.outline)
}

test "the shallowest cut has the whole polygon as its top" {
  roof = house().cut_roof(:slope(1.0), 1e-300)
  expect roof.height == 1e-300 and roof.facets.all(facet => facet.corners.size == 4)
  expect roof.top.map(piece => area(plan(piece.outline))) == [40.0]
}

// Rounding to the caller's coordinates is then coarser than the tolerance.
test "far from the origin, a cut's facets stay flat and its area is the ground's" (seed: u32) {
  var rng = random.new(seed)
  shift = vec2(1.0, 1.0) * F64(10).pow(3.0 + 5.0 * rng.float())
  far = shaken(any_ground(edit rng), 0.0, edit rng)
    .map(points => points.map(point => point + shift))
  if not is_well_formed(far) { return }
  found = Skeleton.with_holes(far.outline, far.holes, 0.0)
  event = random_event(found, edit rng)
  roof = found.cut_roof(:slope(1.0), event.depth * each(0.5, 1.0))

  (walls, rounding) = (far.walls(), 1e-9 + 8.0 * F64.epsilon() * shift.x)
  for edge, facet in roof.facets {
    expect facet.corners.all(
      corner => walls[edge].depth_of(corner.xy()).is_near(corner.z, rounding)
    )
  }

  expect rings_of(roof).sum(ring => area(plan(ring))).abs().is_near(far.area(), 100.0 * rounding)
}
