// Checks that a polygon is simple, and puts it in a standard form: counterclockwise, near the
// origin and about one unit across. The rest of the package can then ignore winding and scale.

part holes

import vectors { Vec2, vec2 }

pub type Point = Vec2<F64>

// Why a polygon was refused. Edge i runs from point i to the next one.
pub type PolygonError =
  | too_few_points
  | not_finite(Size)         // This point has a NaN or an infinity.
  | too_large                // Its width overflows an F64, or it has over `most_points` points.
  | empty_edge(Size)         // This edge has no length, so it has no direction to move in.
  | edges_touch(Size, Size)  // These edges cross, touch or fold back on each other.

pub PolygonError is Shown {
  fn text(self) -> Text {
    match self {
      :too_few_points => "a polygon needs at least three points"
      :not_finite(point) => "point {point} isn't finite"
      :too_large => "the polygon is too wide for an F64, or has over a billion points"
      :empty_edge(edge) => "edge {edge} has no length"
      :edges_touch(a, b) => "the polygon isn't simple, since edges {a} and {b} cross or touch"
    }
  }
}

// A skeleton has under three times as many nodes, and a UnionFind numbers those in 32 bits.
pub const most_points = 1 << 30

// In standard form, parts of an outline that are closer than this count as touching. Rounding
// could otherwise put one on the wrong side of the other.
const clearance = 1e-12

// Converts between the caller's coordinates and the standard ones. The scale is a power of two, so
// it loses no precision.
pub data Frame { origin: Point, exponent: Int, is_mirrored: Bool } where -1100 <= exponent <= 1100

pub fn Frame.standard_length(self, length: F64) -> F64 { length.ldexp(-@exponent) }
pub fn Frame.caller_length(self, length: F64) -> F64 { length.ldexp(@exponent) }

pub fn Frame.caller_point(self, point: Point) -> Point {
  @origin + @mirror(point).map(length => @caller_length(length))
}

fn Frame.standard_offset(self, offset: Point) -> Point {
  @mirror(offset).map(length => @standard_length(length))
}

fn Frame.mirror(self, point: Point) -> Point {
  if @is_mirrored { vec2(point.x, -point.y) } else { point }
}

// The outline or a hole, which has the points and edges from `first` up to `end`. A hole is
// reversed if it was given the same way round as the outline.
pub data Contour { first: Size, end: Size, is_reversed: Bool }

pub fn Contour.has(self, edge: Size) -> Bool { @first <= edge < @end }

// Whether contours have three points or more each, and number this many straight through.
pub spec fn run_through(contours: [Contour], count: Int) -> Bool {
  contours.size > 0
    and contours[0].first == 0
    and contours[contours.size - 1].end == count
    and 3 * contours.size <= count
    and (every contour in contours { contour.first + 3 <= contour.end <= count })
    and every at in 1..contours.size { contours[at].first == contours[at - 1].end }
}

// Whether a contour has one point for each of these, apart from a first that's repeated at the end.
pub spec fn stands_for(contour: Contour, given: [Point], points: [Point]) -> Bool {
  given.size >= 3
    and contour.end - contour.first == given.size - Int(given[0] == given[given.size - 1])
    and contour.end <= points.size
    and every at in contour.first..contour.end { identical(points[at], given[at - contour.first]) }
}

// An edge's two points, in the order that its facet has them.
pub fn Contour.ends_of(self, edge: Size) -> (Size, Size) {
  next = if edge >= @end - 1 { @first } else { edge + 1 }
  if @is_reversed { (next, edge) } else { (edge, next) }
}

// An edge in standard form. It's turned round if need be, so that the ground is on its left.
pub data Edge {
  from: Size,  // The number of the point at its start.
  to: Size,
  start: Point,
  end: Point,
  direction: Point,  // A unit vector.
}

pub fn Edge.normal(self) -> Point { @direction.perpendicular() }

// How far a point is inside this edge's line.
pub fn Edge.depth_of(self, point: Point) -> F64 { (point - @start).dot(@normal()) }

// The angle from this edge to another, from -pi to pi. A turn to the left is positive.
pub fn Edge.angle_to(self, other: Edge) -> F64 {
  @direction.cross(other.direction).atan2(@direction.dot(other.direction))
}

fn Edge.is_near(self, point: Point) -> Bool {
  along = (point - @start).dot(@direction)
  @depth_of(point).abs() <= clearance
    and -clearance <= along <= (@end - @start).dot(@direction) + clearance
}

fn Edge.straddles(self, other: Edge) -> Bool {
  (other.depth_of(@start) < 0.0) != (other.depth_of(@end) < 0.0)
}

// A simple polygon, which may have holes. `points` are the caller's own, and edge i joins point i
// to the next in its contour.
pub type Polygon {
  pub readonly points: List<Point>,
  pub readonly edges: List<Edge>,
  pub readonly contours: List<Contour>,  // The outline, and then each hole.
  pub readonly frame: Frame,
}
  claim 3 <= @points.size <= most_points and @edges.size == @points.size
  claim run_through(@contours, @points.size) and join_points(@edges)
  claim every contour in @contours {
    every at, edge in @edges {
      if contour.has(at) { (edge.from, edge.to) == contour.ends_of(at) }
    }
  }

// Whether the edges' ends are all among as many points as there are edges.
pub spec fn join_points(edges: [Edge]) -> Bool {
  every edge in edges { edge.from < edges.size and edge.to < edges.size }
}

// A skeleton of n edges with h holes has n points, and at most n + 2h - 2 events.
pub fn Polygon.most_nodes(self) -> Int { 2 * @edges.size + 2 * (@contours.size - 1) - 2 }

pub fn Polygon.standard_point(self, at: Size) -> Point {
  proved require at < @edges.size

  if @edges[at].from == at { @edges[at].start } else { @edges[at].end }
}

// The points may run either way round, and the first may be repeated at the end.
pub fn Polygon.of(outline: [Point]) -> Polygon fails PolygonError {
  claim if fails PolygonError(error) { error.is_within(outline.size) }
  claim if succeeds {
    result.points.size == outline.size - Int(outline[0] == outline[outline.size - 1])
      and identical(result.points[..], outline[..result.points.size])
      and result.contours == [Contour { first: 0, end: result.points.size, is_reversed: false }]
  }

  if outline.find_where(point => not point.is_finite()) is some(at) { fail :not_finite(at) }
  is_closed = outline.size > 1 and outline[0] == outline[outline.size - 1]
  points = if is_closed { outline[..outline.size - 1] } else { outline }
  if points.size < 3 { fail :too_few_points }
  if points.size > most_points { fail :too_large }

  var frame = frame_around(points)
  contour = Contour { first: 0, end: points.size, is_reversed: false }
  var edges = edges_of(points, contour, frame)
  if find_touching(edges) is some((a, b)) { fail :edges_touch(a, b) }

  // A simple polygon's turns add up to one whole turn, to the left or to the right.
  var turning = 0.0
  for at, edge in edges { turning += edge.angle_to(edges[(at + 1) % edges.size]) }
  if turning < 0.0 {
    frame.is_mirrored = true
    edges = edges_of(points, contour, frame)
  }

  Polygon { points, edges, contours: [contour], frame }
}

fn frame_around(points: [Point]) -> Frame fails PolygonError {
  (low, high) = box_around(points) else fail :too_few_points
  if not (high - low).is_finite() { fail :too_large }
  (_, exponent) = (high - low).max_abs_component().frexp()
  Frame { origin: low, exponent, is_mirrored: false }
}

// The lowest and the highest of each coordinate. It's none if there are no points.
pub fn box_around(points: [Point]) -> (Point, Point)? {
  var low = try points.first(), high = low
  for point in points { (low, high) = (low.min(point), high.max(point)) }
  (low, high)
}

// Whether a spot is inside an outline. If it's on the outline, the answer may be either.
pub fn surrounds(outline: [Point], spot: Point) -> Bool {
  var is_inside = false
  for at, start in outline {
    end = outline.get(at + 1) else outline[0]
    if crossing_at(start, end, spot.y) is some(x) and spot.x < x { is_inside = not is_inside }
  }

  is_inside
}

// The x at which a side crosses a level line, if it does.
pub fn crossing_at(start: Point, end: Point, y: F64) -> F64? {
  if (start.y > y) == (end.y > y) { return none }
  start.mix(end, (y - start.y) / (end.y - start.y)).x
}

// `points` are the contour's own.
fn edges_of(points: [Point], contour: Contour, frame: Frame) -> List<Edge> fails PolygonError {
  proved require contour.first + points.size == contour.end
  claim if succeeds { result.size == points.size }
  claim if succeeds {
    every at, edge in result { (edge.from, edge.to) == contour.ends_of(contour.first + at) }
  }

  var edges = List<Edge>()
  edges.reserve(points.size)
  for at in 0..points.size {
    (from, to) = contour.ends_of(contour.first + at)
    (start, end) = (points[from - contour.first], points[to - contour.first])
    offset = frame.standard_offset(end - start)
    if offset.length() <= clearance { fail :empty_edge(at) }

    edges.push(Edge {
      from,
      to,
      start: frame.standard_offset(start - frame.origin),
      end: frame.standard_offset(end - frame.origin),
      direction: offset / offset.length(),
    })
  }

  edges
}

// The box around an edge, with room for the clearance.
data EdgeBox { edge: Size, low: Point, high: Point }

// Sweeps from left to right, and compares only the edges whose boxes overlap.
fn find_touching(edges: [Edge]) -> (Size, Size)? {
  claim if result is some((a, b)) { a < edges.size and b < edges.size }

  var boxes = List.filled_by(edges.size, edge => EdgeBox {
    edge,
    low: edges[edge].start.min(edges[edge].end) - clearance,
    high: edges[edge].start.max(edges[edge].end),
  })

  boxes.sort_by(box => box.low.x)
  for at, box in boxes {
    for other in boxes[at + 1..] {
      if other.low.x > box.high.x { break }
      if other.low.y > box.high.y or box.low.y > other.high.y { continue }
      (first, second) = (min(box.edge, other.edge), max(box.edge, other.edge))
      if do_touch(edges, first, second) { return (first, second) }
    }
  }

  none
}

fn do_touch(edges: [Edge], first: Size, second: Size) -> Bool {
  require first < edges.size, second < edges.size

  (a, b) = (edges[first], edges[second])
  if a.to == b.from { return is_folded(a, b) }
  if b.to == a.from { return is_folded(b, a) }

  (a.straddles(b) and b.straddles(a))
    or a.is_near(b.start)
    or a.is_near(b.end)
    or b.is_near(a.start)
    or b.is_near(a.end)
}

// Neighbors share a point, so only their far ends can touch.
fn is_folded(before: Edge, after: Edge) -> Bool {
  before.is_near(after.end) or after.is_near(before.start)
}
