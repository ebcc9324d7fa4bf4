// Shrinks a polygon, and records the tracks that its corners leave.
//
// Every edge moves inward at unit speed, so depth serves as time. The shrinking outline is a ring
// of corners joined by sides, and each side is what's left of an edge. There's one kind of event:
// three or more sides meet at a point. The ring is cut at each of them, and each stretch between
// two cuts is closed into a ring of its own. A stretch that has just one corner ends that corner's
// track. The rings never meet again, so each is shrunk by itself.
//
// The cuts depend only on the order of the sides in the ring. So whatever rounding does, the tracks
// form a tree with one face for each edge, and n edges have at most n - 2 events.

import math { pi, tau }
import ./polygon { Edge, Point, Polygon }

// A point of the polygon, or a place where an event happened.
pub data Node { point: Point, depth: F64 }

// The track of one corner, from the node where it began to the node where it ended, which is at
// least as deep. The corner joined the end of `edge_before` to the start of `edge_after`.
pub data Arc { from: Size, to: Size, edge_before: Size, edge_after: Size }

// Node i is the polygon's point i, and the events come after those.
pub data Tracks { nodes: List<Node>, arcs: List<Arc> }

// Whether no arc ends at one of the polygon's own points, which are the nodes before `first_event`.
pub spec fn end_at_events(arcs: [Arc], first_event: Int) -> Bool {
  every arc in arcs { arc.to >= first_event }
}

// Whether each arc's two ends are among this many nodes.
pub spec fn stay_within(arcs: [Arc], node_count: Int) -> Bool {
  every arc in arcs { arc.from < node_count and arc.to < node_count }
}

// Rounding has kept a sound skeleton from being found.
pub data Unstable {}

pub Unstable is Shown {
  fn text(self) -> Text {
    "the polygon has slits or slivers that are too fine to tell apart from rounding"
  }
}

// How far rounding may move a point, in a polygon's standard form. It's the least tolerance that a
// caller can have.
pub const rounding = 1e-13

// How close things have to be to coincide, at a given depth.
pub fn tolerance_at(tolerance: F64, depth: F64) -> F64 {
  min(tolerance, max(most_tolerance_at(depth), rounding))
}

// The tolerance is less near the outline, so that an event can't reach across a narrow gap in the
// polygon, or flatten a facet.
pub fn most_tolerance_at(depth: F64) -> F64 { depth / 8.0 }

// A corner of a ring. The side that follows it has the same position in the ring.
//
// Its times are relative to the ring's depth. Between walls that are almost parallel, a corner can
// be so fast that it would jump a long way from one F64 depth to the next.
data Corner {
  node: Size,
  origin: Node,
  edge_before: Size,
  edge_after: Size,
  turn: F64,  // In radians. It's negative at an inward corner.
  velocity: Point,
  // A needle joins two sides that have met face to face. It runs along them in no time at all, so
  // it has no velocity, and it's dealt with before the depth grows.
  is_needle: Bool,
  age: F64 = 0.0,  // How much the depth has grown since `origin`.
  due: F64 = 0.0,  // This corner's next event has at least this delay.
}

fn Corner.point_after(self, delay: F64) -> Point { @origin.point + @velocity * (@age + delay) }

fn Corner.is_inward(self) -> Bool { @turn < 0.0 }

type Ring { corners: List<Corner>, depth: F64 }
  claim @corners.size >= 3

// The most events that these rings can have between them.
spec fn events_left(rings: [Ring]) -> Int {
  claim result >= rings.size

  rings.sum(ring => ring.corners.size - 2)
}

// Whether these are three different sides of the ring.
spec fn Ring.has_three(self, sides: [Size; 3]) -> Bool {
  (every side in sides { side < @corners.size })
    and sides[0] != sides[1]
    and sides[1] != sides[2]
    and sides[2] != sides[0]
}

fn Ring.after(self, at: Size) -> Size {
  proved require at < @corners.size

  if at + 1 == @corners.size { 0 } else { at + 1 }
}

fn Ring.before(self, at: Size) -> Size {
  if at == 0 { @corners.size - 1 } else { at - 1 }
}

fn Ring.sides_around(self, side: Size) -> [Size; 3] {
  proved require side < @corners.size

  [@before(side), side, @after(side)]
}

// The sum of the turns from one side round to another.
fn Ring.turning_between(self, first: Size, last: Size) -> F64 {
  proved require first < @corners.size and last < @corners.size

  if first < last { return @corners[first + 1..=last].sum(corner => corner.turn) }
  @corners[first + 1..].sum(corner => corner.turn) + @corners[..=last].sum(corner => corner.turn)
}

// Whether two rings have the same corners, apart from their times.
spec fn Ring.has_corners_of(self, other: Ring) -> Bool {
  @corners.size == other.corners.size and every at, corner in @corners {
    corner.node == other.corners[at].node and corner.edge_after == other.corners[at].edge_after
  }
}

fn Ring.advance(edit self, delay: F64) {
  claim @has_corners_of(old self)

  @depth += delay
  for edit corner in @corners {
    corner.age += delay
    corner.due -= delay
  }
}

// Three sides are known to meet here. Others may be close enough to join them.
data Event { point: Point, delay: F64, sides: [Size; 3] }

type Wavefront { edges: [Edge], tolerance: F64 }

// Whether each side of a ring came from one of these edges.
spec fn Wavefront.owns(self, ring: Ring) -> Bool {
  every corner in ring.corners { corner.edge_after < @edges.size }
}

spec fn Wavefront.has_side(self, ring: Ring, side: Size) -> Bool {
  @owns(ring) and side < ring.corners.size
}

// Whether each corner of a ring began at one of this many nodes.
spec fn Ring.began_within(self, node_count: Int) -> Bool {
  every corner in @corners { corner.node < node_count }
}

// The tolerance and the result are in the polygon's standard form.
pub fn shrink(polygon: Polygon, tolerance: F64) -> Tracks fails Unstable {
  claim if succeeds {
    polygon.edges.size < result.nodes.size <= 2 * polygon.edges.size - 2
  }

  claim if succeeds { stay_within(result.arcs, result.nodes.size) }
  claim if succeeds { end_at_events(result.arcs, polygon.edges.size) }

  wavefront = Wavefront { edges: polygon.edges, tolerance }
  count = polygon.edges.size
  var tracks = Tracks {
    nodes: polygon.edges.map(edge => Node { point: edge.start, depth: 0.0 }),
    arcs: [],
  }

  corners = List.filled_by(count, at => {
    wavefront.new_corner(at, tracks.nodes[at], (at + count - 1) % count, at, turning: none)
  })

  var rings: List<Ring> = [Ring { corners, depth: 0.0 }]
  for node in count..2 * count - 2 {
    invariant tracks.nodes.size == node and tracks.nodes.size + events_left(rings) <= 2 * count - 2
    invariant every left in rings {
      wavefront.owns(left) and left.began_within(tracks.nodes.size)
    }

    var ring = rings.pop() else break
    event = wavefront.first_event(edit ring)
    ring.advance(event.delay)
    rings.append(wavefront.cut(ring, event.point, event.sides, edit tracks))
  }

  prove rings.is_empty()  // The loop's limit never cuts the work short.
  tracks
}

fn Wavefront.new_corner(
  self,
  node: Size,
  origin: Node,
  edge_before: Size,
  edge_after: Size,
  turning: F64?,
) -> Corner {
  proved require edge_before < @edges.size and edge_after < @edges.size

  (before, after) = (@edges[edge_before], @edges[edge_after])

  // Two directions can't tell a needle from a thin inward spike, but the turning between them can.
  angle = before.angle_to(after)
  turn = angle + tau * (((turning else angle) - angle) / tau).round()
  is_needle = turn >= pi - tolerance_at(@tolerance, origin.depth)
  velocity = if is_needle { Point.zero() } else { velocity_between(before, after) }
  Corner { node, origin, edge_before, edge_after, turn, velocity, is_needle }
}

// The velocity that keeps a corner on both edges. Each formula loses its precision where the other
// is used.
fn velocity_between(before: Edge, after: Edge) -> Point {
  cosine = before.direction.dot(after.direction)
  if cosine > 0.0 { return (before.normal() + after.normal()) / (1.0 + cosine) }
  (after.direction - before.direction) / before.direction.cross(after.direction)
}

// Takes the corner that's due first, and works out its event. If that turns out to be later, the
// corner is put off until then. Nothing moves meanwhile, so no corner is put off twice.
fn Wavefront.first_event(self, edit ring: Ring) -> Event fails Unstable {
  proved require @owns(ring)
  claim ring.has_corners_of(old ring)
  claim if succeeds { ring.has_three(result.sides) }

  for _ in 0..ring.corners.size + 1 {
    at = ring.corners.find_min_by(corner => corner.due) else never
    due = ring.corners[at].due
    if not due.is_finite() { fail Unstable {} }

    next = @next_event(ring, at)
    if next is some(event) and event.delay <= due { return event }
    ring.corners[at].due = delay_of(next)
  }

  fail Unstable {}
}

// The first of these, if nothing else gets in the way: the side after a corner vanishes, or the
// corner runs into another side.
fn Wavefront.next_event(self, ring: Ring, at: Size) -> Event? {
  proved require @has_side(ring, at)
  claim if result is some(event) { ring.has_three(event.sides) }

  var first = @collapse(ring, at)
  if not ring.corners[at].is_inward() { return first }
  for side in 0..ring.corners.size {
    if @split(ring, at, side, sooner_than: delay_of(first)) is some(event) { first = event }
  }

  first
}

fn delay_of(event: Event?) -> F64 { event?.delay else F64.infinity() }

// The event in which an inward corner runs into a side, if it does so soon enough.
fn Wavefront.split(self, ring: Ring, at: Size, side: Size, sooner_than: F64) -> Event? {
  proved require @has_side(ring, at) and @has_side(ring, side)
  claim if result is some(event) { ring.has_three(event.sides) }

  if side == at or side == ring.before(at) { return none }
  corner = ring.corners[at]
  edge = @edges[ring.corners[side].edge_after]
  gap = edge.depth_of(corner.origin.point) - corner.origin.depth
  rate = 1.0 - corner.velocity.dot(edge.normal())
  if gap < 0.0 or rate <= 0.0 { return none }

  // The corner may be a little late, if an event has just moved the end of this side past it.
  arrival = gap / rate - corner.age
  if arrival >= sooner_than or arrival < -tolerance_at(@tolerance, ring.depth) { return none }
  (point, delay) = (corner.point_after(arrival), max(arrival, 0.0))
  if not @spans(ring, side, point, delay) { return none }
  Event { point, delay, sides: [ring.before(at), at, side] }
}

// The event in which a side shrinks to nothing, if it's shrinking.
fn Wavefront.collapse(self, ring: Ring, side: Size) -> Event? {
  proved require @has_side(ring, side)

  (start, end) = (ring.corners[side], ring.corners[ring.after(side)])
  if start.is_needle { return @run_needle(ring, side) }
  if end.is_needle { return @run_needle(ring, ring.after(side)) }
  rate = (start.velocity - end.velocity).dot(@edges[start.edge_after].direction)
  if rate <= 0.0 { return none }

  // The tracks may miss each other by about the tolerance. The blunter one is the more certain.
  delay = max(@side_length(ring, side), 0.0) / rate
  blunter = if start.turn.abs() < end.turn.abs() { start } else { end }
  Event { point: blunter.point_after(delay), delay, sides: ring.sides_around(side) }
}

// The event in which a needle uses up the shorter of its two sides.
fn Wavefront.run_needle(self, ring: Ring, at: Size) -> Event {
  proved require @has_side(ring, at)

  before = ring.before(at)
  is_before_shorter = @side_length(ring, before) < @side_length(ring, at)
  (side, far_end) = if is_before_shorter { (before, before) } else { (at, ring.after(at)) }
  point = ring.corners[far_end].point_after(0.0)
  Event { point, delay: 0.0, sides: ring.sides_around(side) }
}

fn Wavefront.side_length(self, ring: Ring, side: Size) -> F64 {
  proved require @has_side(ring, side)

  (start, end) = (ring.corners[side], ring.corners[ring.after(side)])
  (end.point_after(0.0) - start.point_after(0.0)).dot(@edges[start.edge_after].direction)
}

// How close a side has to be to take part in an event. Another event may be one tolerance away and
// one tolerance deeper, so its sides are now within two.
fn Wavefront.reach(self, depth: F64) -> F64 { 2.0 * tolerance_at(@tolerance, depth) }

fn Wavefront.is_side_near(self, ring: Ring, side: Size, point: Point) -> Bool {
  proved require @has_side(ring, side)

  reach = @reach(ring.depth)
  (start, end) = (ring.corners[side], ring.corners[ring.after(side)])
  edge = @edges[start.edge_after]
  (edge.depth_of(point) - ring.depth).abs() <= reach
    and @overshoot(start, point, 0.0, outward: -edge.direction) <= reach
    and @overshoot(end, point, 0.0, outward: edge.direction) <= reach
}

// Whether a point on a side's line will be between the side's ends, or near enough.
//
// A corner from a merged event may be a little ahead of its edges' lines. Each side then counts as
// reaching back to the corner's track, or a thin spike could slip between the two.
fn Wavefront.spans(self, ring: Ring, side: Size, point: Point, delay: F64) -> Bool {
  proved require @has_side(ring, side)

  reach = @reach(ring.depth + delay)
  edge = @edges[ring.corners[side].edge_after]
  [(side, -edge.direction), (ring.after(side), edge.direction)].all(((at, outward)) => {
    corner = ring.corners[at]
    lead = max(edge.depth_of(corner.origin.point) - corner.origin.depth, 0.0)
    @overshoot(corner, point, delay, outward) <= reach
      or @overshoot(corner, point, delay - lead, outward) <= reach
  })
}

// How far a point is sure to be beyond a corner. Where two lines cross at a very sharp angle,
// rounding either one moves the crossing a long way, and the corner is given the benefit of that.
fn Wavefront.overshoot(self, corner: Corner, point: Point, delay: F64, outward: Point) -> F64 {
  doubt = min(@tolerance, 4.0 * F64.epsilon()) * corner.velocity.dot(outward).abs()
  (point - corner.point_after(delay)).dot(outward) - doubt
}

// Records an event at the ring's depth, and returns the rings that it leaves.
fn Wavefront.cut(
  self,
  ring: Ring,
  point: Point,
  known: [Size; 3],
  edit tracks: Tracks,
) -> List<Ring> {
  proved require @owns(ring) and ring.has_three(known) and ring.began_within(tracks.nodes.size)
  claim every left in result { @owns(left) and left.began_within(tracks.nodes.size) }
  claim every arc in tracks.arcs {
    (old tracks).arcs.has(arc) or (arc.from < arc.to and arc.to == (old tracks).nodes.size)
  }

  claim tracks.nodes.size == (old tracks).nodes.size + 1
  claim events_left(result) < ring.corners.size - 2

  node = tracks.nodes.size
  tracks.nodes.push(Node { point, depth: ring.depth })

  sides = @sides_at(ring, point, known)
  var rings = List<Ring>()
  for at, first in sides {
    invariant events_left(rings) + at + sides[0]
      == (sides.get(at) else (ring.corners.size + sides[0]))

    last = sides[(at + 1) % sides.size]
    if last == ring.after(first) {
      Corner { node: from, edge_before, edge_after, .. } = ring.corners[last]
      tracks.arcs.push(Arc { from, to: node, edge_before, edge_after })
    } else {
      (before, after) = (ring.corners[last].edge_after, ring.corners[first].edge_after)
      turning = tau - ring.turning_between(first, last)
      joint = @new_corner(node, tracks.nodes[node], before, after, turning)
      rings.push(@close_stretch(ring, first, last, joint))
    }
  }

  rings
}

// The sides that take part in an event, in order.
fn Wavefront.sides_at(self, ring: Ring, point: Point, known: [Size; 3]) -> List<Size> {
  proved require @owns(ring) and ring.has_three(known)
  claim result.size >= 3 and every side in result { side < ring.corners.size }
  claim every at in 1..result.size { result[at - 1] < result[at] }

  var sides = List<Size>()
  for side in 0..ring.corners.size {
    invariant sides.size >= Int(known[0] < side) + Int(known[1] < side) + Int(known[2] < side)
    invariant every earlier in sides { earlier < side }

    if known.has(side) or @is_side_near(ring, side, point) { sides.push(side) }
  }

  sides
}

// Makes a ring of the sides from `first` round to `last`, with a new corner to join those two.
fn Wavefront.close_stretch(self, ring: Ring, first: Size, last: Size, joint: Corner) -> Ring {
  proved require @has_side(ring, first) and @has_side(ring, last) and joint.edge_after < @edges.size
  proved require last != first and last != ring.after(first)
  claim @owns(result)
  claim if ring.began_within(joint.node) { result.began_within(joint.node + 1) }
  claim result.corners.size == last - first + 1 + if first < last { 0 } else { ring.corners.size }

  var corners: List<Corner> = [joint]
  if first < last {
    corners.extend(ring.corners[first + 1..=last])
  } else {
    corners.extend(ring.corners[first + 1..])
    corners.extend(ring.corners[..=last])
  }

  // Only the two sides at the joint have changed, so only they can bring an event forward.
  last_side = corners.size - 1
  corners[last_side].due = 0.0
  var closed = Ring { corners, depth: ring.depth }
  for at in 1..last_side {
    if not closed.corners[at].is_inward() { continue }
    for side in [0, last_side] {
      if @split(closed, at, side, sooner_than: closed.corners[at].due) is some(event) {
        closed.corners[at].due = event.delay
      }
    }
  }

  closed
}
