// Shrinks a polygon, and records the tracks that its corners leave.
//
// Every edge moves inward at unit speed, so depth serves as time. The shrinking outline is a ring
// of corners joined by sides, and each side is what's left of an edge. There's one kind of event:
// three or more sides meet at a point. The ring is cut at each of them, and each stretch between
// two cuts is closed into a ring of its own. A stretch that has just one corner ends that corner's
// track. Those rings never meet again.
//
// A hole is a ring too, which grows. An outline and its holes make a region, and are shrunk in
// step. If an event cuts several rings, they're then joined where they were cut. joins.stet does
// that, and hole_rules.stet keeps nearby events from undoing it.
//
// The cuts depend only on the order of the sides in each ring. So whatever rounding does, n edges
// with h holes have at most n + 2h - 2 events.

part joins, hole_rules

import math { pi, tau }
import ./polygon { Contour, Edge, Point, Polygon, join_points, run_through, surrounds }
import ./tolerances { Unstable, standard_tolerance_at }
import ./tracks { Arc, Node, Tracks, end_at_events, stay_within }

// A corner of a ring. The side that follows it has the same position in the ring.
//
// Its times are relative to the ring's depth. Between walls that are almost parallel, a corner can
// be so fast that it would jump a long way from one F64 depth to the next.
data Corner {
  node: Size,
  origin: Node,
  edge_before: Size,
  edge_after: Size,
  turn: F64,  // In radians. It's negative at an inward corner.
  velocity: Point,
  // A needle joins two sides that have met face to face. It runs along them in no time at all, so
  // it has no velocity, and it's dealt with before the depth grows.
  is_needle: Bool,
  age: F64 = 0.0,  // How much the depth has grown since `origin`.
  due: F64 = 0.0,  // This corner's next event has at least this delay.
}

fn Corner.point_after(self, delay: F64) -> Point { @origin.point + @velocity * (@age + delay) }

fn Corner.is_inward(self) -> Bool { @turn < 0.0 }

// The ground is on the left of each side, so a hole runs clockwise.
type Ring { corners: List<Corner>, depth: F64, is_hole: Bool }
  claim @corners.size >= 3

// One piece of ground: its outline, and then its holes.
type Region = List<Ring>

// The most events that these rings can have between them.
spec fn events_left(rings: [Ring]) -> Int {
  claim result >= rings.size

  rings.sum(ring => ring.events_left())
}

spec fn Ring.events_left(self) -> Int {
  @corners.size + if @is_hole { 2 } else { -2 }
}

// A corner of one of a region's rings, or the side that follows it.
data Place { ring: Size, at: Size }

spec fn Place.is_in(self, rings: [Ring]) -> Bool {
  @ring < rings.size and @at < rings[@ring].corners.size
}

spec fn Place.is_before(self, ring: Int, at: Int) -> Bool { @ring == ring and @at < at }

// Whether these are three different sides of the rings.
spec fn are_three(rings: [Ring], sides: [Place; 3]) -> Bool {
  are_different(sides) and every side in sides { side.is_in(rings) }
}

spec fn are_different(sides: [Place; 3]) -> Bool {
  sides[0] != sides[1] and sides[1] != sides[2] and sides[2] != sides[0]
}

fn Ring.after(self, at: Size) -> Size {
  proved require at < @corners.size

  if at + 1 == @corners.size { 0 } else { at + 1 }
}

fn Ring.before(self, at: Size) -> Size {
  if at == 0 { @corners.size - 1 } else { at - 1 }
}

fn Ring.sides_around(self, side: Place) -> [Place; 3] {
  proved require side.at < @corners.size

  [Place { ..side, at: @before(side.at) }, side, Place { ..side, at: @after(side.at) }]
}

// The sum of the turns from one side round to another.
fn Ring.turning_between(self, first: Size, last: Size) -> F64 {
  proved require first < @corners.size and last < @corners.size

  if first <= last {
    return @corners[first + 1..last + 1].sum(corner => corner.turn)
  }

  @corners[first + 1..].sum(corner => corner.turn) + @corners[..=last].sum(corner => corner.turn)
}

// Whether two rings have the same corners, apart from their times.
spec fn Ring.has_corners_of(self, other: Ring) -> Bool {
  @is_hole == other.is_hole
    and @corners.size == other.corners.size
    and every at, corner in @corners {
      corner.node == other.corners[at].node
        and corner.edge_before == other.corners[at].edge_before
        and corner.edge_after == other.corners[at].edge_after
    }
}

spec fn have_corners_of(rings: [Ring], others: [Ring]) -> Bool {
  rings.size == others.size and every at, ring in rings { ring.has_corners_of(others[at]) }
}

fn Ring.advance(edit self, delay: F64) {
  claim @has_corners_of(old self)

  @depth += delay
  for edit corner in @corners {
    corner.age += delay
    corner.due -= delay
  }
}

fn advance(edit rings: [Ring], delay: F64) {
  claim have_corners_of(rings, old rings) and events_left(rings) == events_left(old rings)

  for edit ring in rings { ring.advance(delay) }
}

// Three sides are known to meet here. Others may be close enough to join them.
data Event { point: Point, delay: F64, sides: [Place; 3] }

// How many of an event's known sides are in the rings before this one.
spec fn Event.known_before(self, ring: Int) -> Int {
  Int(@sides[0].ring < ring) + Int(@sides[1].ring < ring) + Int(@sides[2].ring < ring)
}

type Wavefront {
  edges: [Edge],
  tolerance: F64,
  has_holes: Bool,  // Only hole_rules.stet reads this, and it says why.
}

// Whether each side of a ring came from one of these edges.
spec fn Wavefront.owns(self, ring: Ring) -> Bool {
  every corner in ring.corners {
    corner.edge_before < @edges.size and corner.edge_after < @edges.size
  }
}

spec fn Wavefront.owns_all(self, rings: [Ring]) -> Bool {
  every ring in rings { @owns(ring) }
}

spec fn Wavefront.has_side(self, ring: Ring, side: Size) -> Bool {
  @owns(ring) and side < ring.corners.size
}

// Whether each corner of a ring began at one of this many nodes.
spec fn Ring.began_within(self, node_count: Int) -> Bool {
  every corner in @corners { corner.node < node_count }
}

spec fn Wavefront.holds(self, rings: [Ring], node_count: Int) -> Bool {
  every ring in rings { @owns(ring) and ring.began_within(node_count) }
}

spec fn Wavefront.can_shrink(self, regions: [Region], node_count: Int) -> Bool {
  every rings in regions { rings.size > 0 and @holds(rings, node_count) }
}

spec fn events_left_in(regions: [Region]) -> Int { regions.sum(rings => events_left(rings)) }

// Whether the only new arcs run from earlier nodes to this one.
spec fn adds_arcs_to(arcs: [Arc], before: [Arc], node: Int) -> Bool {
  every arc in arcs { before.has(arc) or (arc.from < arc.to and arc.to == node) }
}

// The tolerance and the result are in the polygon's standard form.
pub fn shrink(polygon: Polygon, tolerance: F64) -> Tracks fails Unstable {
  claim if succeeds {
    polygon.edges.size < result.nodes.size <= polygon.most_nodes()
  }

  claim if succeeds { stay_within(result.arcs, result.nodes.size) }
  claim if succeeds { end_at_events(result.arcs, polygon.edges.size) }

  wavefront = Wavefront { edges: polygon.edges, tolerance, has_holes: polygon.contours.size > 1 }
  count = polygon.edges.size
  var tracks = Tracks {
    nodes: List.filled_by(count, at => Node { point: polygon.standard_point(at), depth: 0.0 }),
    arcs: [],
  }

  tracks.nodes.reserve(count)
  tracks.arcs.reserve(2 * count)
  var regions: List<Region> = [wavefront.rings_along(polygon.contours)]
  for node in count..polygon.most_nodes() {
    invariant tracks.nodes.size == node
    invariant node + events_left_in(regions) <= polygon.most_nodes()
    invariant wavefront.can_shrink(regions, node)

    var rings = regions.pop() else break
    event = wavefront.first_event(edit rings)
    advance(edit rings, event.delay)
    regions.append(wavefront.handle(rings, event, edit tracks))
  }

  prove regions.is_empty()  // The loop's limit never cuts the work short.
  tracks
}

fn Wavefront.rings_along(self, contours: [Contour]) -> Region {
  proved require run_through(contours, @edges.size) and join_points(@edges)
  claim result.size > 0 and @holds(result, @edges.size)
  claim events_left(result) == @edges.size + 2 * (contours.size - 1) - 2

  var rings = Region()
  for at, contour in contours {
    invariant events_left(rings) == if at == 0 { 0 } else { contours[at - 1].end + 2 * at - 4 }

    rings.push(@ring_along(contour))
  }

  rings
}

fn Wavefront.ring_along(self, contour: Contour) -> Ring {
  proved require contour.first + 3 <= contour.end <= @edges.size and join_points(@edges)
  claim @owns(result) and result.began_within(@edges.size)
  claim result.corners.size == contour.end - contour.first and result.is_hole == (contour.first > 0)

  count = contour.end - contour.first
  var order = List.filled_by(count, at => contour.first + at)
  if contour.is_reversed { order.reverse() }
  corners = List.filled_by(count, at => {
    (before, after) = (order[(at + count - 1) % count], order[at])
    origin = Node { point: @edges[after].start, depth: 0.0 }
    @new_corner(@edges[after].from, origin, before, after, turning: none)
  })

  Ring { corners, depth: 0.0, is_hole: contour.first > 0 }
}

fn Wavefront.new_corner(
  self,
  node: Size,
  origin: Node,
  edge_before: Size,
  edge_after: Size,
  turning: F64?,
) -> Corner {
  proved require edge_before < @edges.size and edge_after < @edges.size

  (before, after) = (@edges[edge_before], @edges[edge_after])

  // Two directions can't tell a needle from a thin inward spike, but the turning between them can.
  angle = before.angle_to(after)
  turn = angle + tau * (((turning else angle) - angle) / tau).round()
  is_needle = turn >= pi - standard_tolerance_at(@tolerance, origin.depth)
  velocity = if is_needle { Point.zero() } else { velocity_between(before, after) }
  Corner { node, origin, edge_before, edge_after, turn, velocity, is_needle }
}

// The velocity that keeps a corner on both edges. Each formula loses its precision where the other
// is used.
fn velocity_between(before: Edge, after: Edge) -> Point {
  cosine = before.direction.dot(after.direction)
  if cosine > 0.0 { return (before.normal() + after.normal()) / (1.0 + cosine) }
  (after.direction - before.direction) / before.direction.cross(after.direction)
}

// Takes the corner that's due first, and works out its event. If that turns out to be later, the
// corner is put off until then. Nothing moves meanwhile, so no corner is put off twice.
fn Wavefront.first_event(self, edit rings: [Ring]) -> Event fails Unstable {
  proved require rings.size > 0 and @owns_all(rings)
  claim have_corners_of(rings, old rings) and events_left(rings) == events_left(old rings)
  claim if succeeds { are_three(rings, result.sides) }

  // Joining adds corners, but never as many as there were.
  for _ in 0..2 * @edges.size {
    place = first_due(rings)
    due = rings[place.ring].corners[place.at].due
    if not due.is_finite() { fail Unstable {} }

    next = @next_event(rings, place)
    if next is some(event) and event.delay <= due { return event }
    rings[place.ring].corners[place.at].due = delay_of(next)
  }

  fail Unstable {}
}

fn first_due(rings: [Ring]) -> Place {
  proved require not rings.is_empty()
  claim result.is_in(rings)

  var first = Place { ring: 0, at: 0 }, soonest = F64.infinity()
  for ring, Ring { corners, .. } in rings {
    at = corners.find_min_by(corner => corner.due) else never
    due = corners[at].due
    if ring == 0 or due < soonest { (first, soonest) = (Place { ring, at }, due) }
  }

  first
}

// The first of these, if nothing else gets in the way: the side after a corner vanishes, or the
// corner runs into another side.
fn Wavefront.next_event(self, rings: [Ring], place: Place) -> Event? {
  proved require @owns_all(rings) and place.is_in(rings)
  claim if result is some(event) { are_three(rings, event.sides) }

  own = rings[place.ring]
  corner = own.corners[place.at]
  var first = @collapse(own, place)
  if not corner.is_inward() { return first }
  before = Place { ..place, at: own.before(place.at) }
  for index, ring in rings {
    for at in 0..ring.corners.size {
      (point, delay) = @split(corner, ring, at, sooner_than: delay_of(first)) else continue
      side = Place { ring: index, at }
      if side == before or side == place { continue }
      if index == place.ring and @would_undo_join(ring, place.at, at, delay) { continue }
      first = Event { point, delay, sides: [before, place, side] }
    }
  }

  first
}

fn delay_of(event: Event?) -> F64 { event?.delay else F64.infinity() }

// Where and when an inward corner runs into a side, if it does so soon enough.
// It's inlined since nearly all of the time goes here.
inline fn Wavefront.split(
  self,
  corner: Corner,
  ring: Ring,
  side: Size,
  sooner_than: F64,
) -> (Point, F64)? {
  proved require @has_side(ring, side)

  edge = @edges[ring.corners[side].edge_after]
  gap = edge.depth_of(corner.origin.point) - corner.origin.depth
  rate = 1.0 - corner.velocity.dot(edge.normal())
  if gap < 0.0 or rate <= 0.0 { return none }

  // The corner may be a little late, if an event has just moved the end of this side past it.
  arrival = gap / rate - corner.age
  if arrival >= sooner_than or arrival < -standard_tolerance_at(@tolerance, ring.depth) {
    return none
  }

  // A corner can't run into its own sides, or into those of one that set out from the same event.
  if corner.node == ring.corners[side].node or corner.node == ring.corners[ring.after(side)].node {
    return none
  }

  (point, delay) = (corner.point_after(arrival), max(arrival, 0.0))
  radius = @radius_at(ring.depth + delay) * @share_of_radius(rate)
  if not @spans(ring, side, point, delay, radius) { return none }
  (point, delay)
}

// The event in which a side shrinks to nothing, if it's shrinking.
fn Wavefront.collapse(self, ring: Ring, side: Place) -> Event? {
  proved require @has_side(ring, side.at)

  (start, end) = (ring.corners[side.at], ring.corners[ring.after(side.at)])
  if start.is_needle { return @run_needle(ring, side) }
  if end.is_needle {
    return @run_needle(ring, Place { ..side, at: ring.after(side.at) })
  }

  rate = (start.velocity - end.velocity).dot(@edges[start.edge_after].direction)
  if rate <= 0.0 { return none }

  // The tracks may miss each other by about the tolerance. The blunter one is the more certain.
  delay = max(@side_length(ring, side.at), 0.0) / rate
  blunter = if start.turn.abs() < end.turn.abs() { start } else { end }
  Event { point: blunter.point_after(delay), delay, sides: ring.sides_around(side) }
}

// The event in which a needle uses up the shorter of its two sides.
fn Wavefront.run_needle(self, ring: Ring, needle: Place) -> Event {
  proved require @has_side(ring, needle.at)

  (at, before) = (needle.at, ring.before(needle.at))
  is_before_shorter = @side_length(ring, before) < @side_length(ring, at)
  (side, far_end) = if is_before_shorter { (before, before) } else { (at, ring.after(at)) }
  point = ring.corners[far_end].point_after(0.0)
  Event { point, delay: 0.0, sides: ring.sides_around(Place { ..needle, at: side }) }
}

fn Wavefront.side_length(self, ring: Ring, side: Size) -> F64 {
  proved require @has_side(ring, side)

  (start, end) = (ring.corners[side], ring.corners[ring.after(side)])
  (end.point_after(0.0) - start.point_after(0.0)).dot(@edges[start.edge_after].direction)
}

// An event's radius, which is how close a side has to be to take part in it. Another event may be
// one tolerance away and one tolerance deeper, so its sides are now within two.
fn Wavefront.radius_at(self, depth: F64) -> F64 { 2.0 * standard_tolerance_at(@tolerance, depth) }

fn Wavefront.is_side_near(self, ring: Ring, side: Size, point: Point) -> Bool {
  proved require @has_side(ring, side)

  radius = @radius_at(ring.depth)
  (start, end) = (ring.corners[side], ring.corners[ring.after(side)])
  edge = @edges[start.edge_after]
  (edge.depth_of(point) - ring.depth).abs() <= radius
    and @overshoot(start, point, 0.0, outward: -edge.direction) <= radius
    and @overshoot(end, point, 0.0, outward: edge.direction) <= radius
}

// Whether a point on a side's line will be between the side's ends, or near enough.
//
// A corner from a merged event may be a little ahead of its edges' lines. Each side then counts as
// reaching back to the corner's track, or a thin spike could slip between the two.
fn Wavefront.spans(self, ring: Ring, side: Size, point: Point, delay: F64, radius: F64) -> Bool {
  proved require @has_side(ring, side)

  edge = @edges[ring.corners[side].edge_after]
  [(side, -edge.direction), (ring.after(side), edge.direction)].all(((at, outward)) => {
    corner = ring.corners[at]
    lead = max(edge.depth_of(corner.origin.point) - corner.origin.depth, 0.0)
    @overshoot(corner, point, delay, outward) <= radius
      or @overshoot(corner, point, delay - lead, outward) <= radius
  })
}

// How far a point is sure to be beyond a corner. Where two lines cross at a very sharp angle,
// rounding either one moves the crossing a long way, and the corner is given the benefit of that.
fn Wavefront.overshoot(self, corner: Corner, point: Point, delay: F64, outward: Point) -> F64 {
  if @is_behind_new_corner(corner, point, delay, outward) { return F64.infinity() }
  doubt = min(@tolerance, 4.0 * F64.epsilon()) * corner.velocity.dot(outward).abs()
  (point - corner.point_after(delay)).dot(outward) - doubt
}

// Records an event at the region's depth, and returns the regions that it leaves.
fn Wavefront.handle(self, take rings: Region, event: Event, edit tracks: Tracks) -> List<Region>
    fails Unstable {
  proved require @holds(rings, tracks.nodes.size) and are_three(rings, event.sides)
  claim tracks.nodes.size == (old tracks).nodes.size + 1
  claim adds_arcs_to(tracks.arcs, (old tracks).arcs, (old tracks).nodes.size)
  claim if succeeds { @can_shrink(result, tracks.nodes.size) }
  claim if succeeds { events_left_in(result) < events_left(old rings) }

  node = tracks.nodes.size
  origin = Node { point: event.point, depth: rings[0].depth }
  tracks.nodes.push(origin)

  var touched = List<Ring>(), untouched = List<Ring>()
  for at, ring in take rings {
    // Cutting a ring at k sides leaves k - 2 fewer events, and each join leaves two fewer again.
    invariant if untouched.size == at {
      touched.is_empty()
        and event.known_before(at) == 0
        and events_left(untouched) == events_left((old rings)[..at])
    } else {
      events_left(touched) + events_left(untouched) + event.known_before(at)
        <= events_left((old rings)[..at]) + 2
    }

    sides = @sides_at(ring, at, event)
    if sides.is_empty() {
      untouched.push(ring)
    } else if untouched.size == at {
      touched = @cut(ring, sides, node, origin, edit tracks.arcs)
    } else {
      touched = @join(touched, @cut(ring, sides, node, origin, edit tracks.arcs), node)
    }
  }

  var regions = @regions_of(touched, untouched, proof_only(node))
  spec total = events_left_in(regions)
  for at in 0..regions.size {
    invariant @can_shrink(regions, node + 1) and events_left_in(regions) == total

    @bring_forward(edit regions[at], node)
  }

  regions
}

// The sides of one of a region's rings that take part in an event, in order.
fn Wavefront.sides_at(self, ring: Ring, index: Size, event: Event) -> List<Size> {
  proved require @owns(ring) and are_different(event.sides)
  proved require every side in event.sides { side.ring != index or side.at < ring.corners.size }
  claim result.size >= event.known_before(index + 1) - event.known_before(index)
  claim every side in result { side < ring.corners.size }
  claim every at in 1..result.size { result[at - 1] < result[at] }

  var sides = List<Size>()
  for side in 0..ring.corners.size {
    invariant sides.size
      >= Int(event.sides[0].is_before(index, side))
        + Int(event.sides[1].is_before(index, side))
        + Int(event.sides[2].is_before(index, side))

    place = Place { ring: index, at: side }
    if event.sides.has(place)
        or (@is_side_near(ring, side, event.point) and not @is_across_neck(ring, place, event)) {
      sides.push(side)
    }
  }

  sides
}

// Cuts a ring at these sides, and returns the rings that its stretches close into.
fn Wavefront.cut(
  self,
  ring: Ring,
  sides: [Size],
  node: Size,
  origin: Node,
  edit arcs: List<Arc>,
) -> List<Ring> {
  proved require @owns(ring) and ring.began_within(node)
  proved require sides.size > 0 and every side in sides { side < ring.corners.size }
  proved require every at in 1..sides.size { sides[at - 1] < sides[at] }
  claim @holds(result, node + 1) and adds_arcs_to(arcs, old arcs, node)
  claim events_left(result) + sides.size <= ring.events_left() + 2

  round_hole = if ring.is_hole { ring.stretch_round_hole(sides) } else { none }
  var rings = List<Ring>()
  for at, first in sides {
    invariant events_left(rings) + at + sides[0]
      <= (sides.get(at) else (ring.corners.size + sides[0]))
        + if round_hole is some(stretch) and stretch < at { 4 } else { 0 }

    last = sides[(at + 1) % sides.size]
    if last == ring.after(first) {
      Corner { node: from, edge_before, edge_after, .. } = ring.corners[last]
      arcs.push(Arc { from, to: node, edge_before, edge_after })
    } else {
      (before, after) = (ring.corners[last].edge_after, ring.corners[first].edge_after)
      is_hole = round_hole == at

      // The joint makes the turns that are cut out. An island turns once to the left, where its
      // hole turned once to the right.
      is_island = ring.is_hole and not is_hole
      turning = ring.turning_between(last, first) + if is_island { 2.0 * tau } else { 0.0 }
      joint = @new_corner(node, origin, before, after, turning)
      rings.push(Ring {
        corners: ring.closed_stretch(first, last, joint),
        depth: ring.depth,
        is_hole,
      })
    }
  }

  rings
}

// The corners from side `first` round to side `last`, with a new one to join those two. If they're
// the same side, it's split in two.
fn Ring.closed_stretch(self, first: Size, last: Size, joint: Corner) -> List<Corner> {
  proved require first < @corners.size and last < @corners.size
  claim result.size == last - first + 1 + if first < last { 0 } else { @corners.size }
  claim every corner in result {
    identical(corner, joint) or any other in @corners { identical(corner, other) }
  }

  var corners = List<Corner>()
  corners.reserve(last - first + 1 + if first < last { 0 } else { @corners.size })
  corners.push(joint)
  if first < last {
    corners.extend(@corners[first + 1..=last])
  } else {
    corners.extend(@corners[first + 1..])
    corners.extend(@corners[..=last])
  }

  corners
}

// Only the sides at an event's new corners have changed, so only they can bring another forward.
fn Wavefront.bring_forward(self, edit rings: [Ring], node: Size) {
  proved require @owns_all(rings)
  claim have_corners_of(rings, old rings) and events_left(rings) == events_left(old rings)

  for joint in joints_at(rings, node) {
    before = rings[joint.ring].before(joint.at)
    rings[joint.ring].corners[before].due = 0.0
    for ring in 0..rings.size {
      for at in 0..rings[ring].corners.size {
        corner = rings[ring].corners[at]
        if not corner.is_inward() { continue }
        var due = corner.due
        for side in [joint.at, before] {
          if @split(corner, rings[joint.ring], side, sooner_than: due) is some((_, delay)) {
            due = delay
          }
        }

        rings[ring].corners[at].due = due
      }
    }
  }
}

// The corners that an event has made.
fn joints_at(rings: [Ring], node: Size) -> List<Place> {
  claim every place in result { place.is_in(rings) }

  var joints = List<Place>()
  for ring, Ring { corners, .. } in rings {
    for at, corner in corners {
      if corner.node == node { joints.push(Place { ring, at }) }
    }
  }

  joints
}
