// Adds holes to a polygon, and checks that each is where a hole can be.

part of polygon

// Why a hole was refused. Holes are counted from 0.
pub data HoleError { hole: Size, problem: HoleProblem }

// Points and edges are numbered straight through the outline and then the holes.
pub type HoleProblem =
  | malformed(PolygonError)  // An outline would be refused for this too.
  | touches_outline(Size, Size)  // The outline's edge, and the hole's that crosses or touches it.
  | touches_hole(Size, Size, Size)  // An earlier hole, its edge, and this hole's edge.
  | outside_outline
  | inside_hole(Size)

pub HoleError is Shown {
  fn text(self) -> Text {
    match @problem {
      :malformed(error) => "in hole {@hole}, {error}"
      :touches_outline(a, b) => "hole {@hole} touches or crosses the outline, at edges {a} and {b}"
      :touches_hole(other, a, b) =>
        "hole {@hole} touches or crosses hole {other}, at edges {a} and {b}"
      :outside_outline => "hole {@hole} is outside the outline"
      :inside_hole(other) => "hole {@hole} is inside hole {other}"
    }
  }
}

// Each hole may run either way round, and may repeat its first point at the end.
pub fn Polygon.with_holes(outline: [Point], holes: [List<Point>]) -> Polygon
    fails PolygonError | HoleError {
  claim if succeeds { are_given(result.contours, result.points, outline, holes) }

  var shape = Polygon.of(outline)
  if holes.is_empty() { return shape }
  for hole, points in holes {
    first = shape.points.size
    shape.add_hole(points) catch error {
      fail HoleError { hole, problem: :malformed(error.renumbered(first)) }
    }
  }

  if find_misplaced(shape) is some(error) { fail error }
  shape
}

// Whether the contours are the outline and then every hole, in order and point for point.
pub spec fn are_given(
  contours: [Contour],
  points: [Point],
  outline: [Point],
  holes: [List<Point>],
) -> Bool {
  contours.size == 1 + holes.size
    and not contours[0].is_reversed
    and stands_for(contours[0], outline, points)
    and every at, hole in holes { stands_for(contours[at + 1], hole, points) }
}

// A failure numbers the hole's points from 0.
fn Polygon.add_hole(edit self, given: [Point]) fails PolygonError {
  claim if fails PolygonError(error) { error.is_within(given.size) }
  claim if succeeds {
    @contours.size == (old self).contours.size + 1
      and @contours[..@contours.size - 1] == (old self).contours[..]
      and @points.size >= (old self).points.size
      and identical(@points[..(old self).points.size], (old self).points[..])
      and stands_for(@contours[@contours.size - 1], given, @points)
  }

  alone = Polygon.of(given)
  if alone.points.size > most_points - @points.size { fail :too_large }
  contour = Contour {
    first: @points.size,
    end: @points.size + alone.points.size,
    is_reversed: alone.frame.is_mirrored == @frame.is_mirrored,
  }

  edges = edges_of(alone.points, contour, @frame)
  @points.extend(alone.points)
  @edges.extend(edges)
  @contours.push(contour)
}

// Whether the points and edges that an error names are among this many.
spec fn PolygonError.is_within(self, count: Int) -> Bool {
  match self {
    :too_few_points | :too_large => true
    :not_finite(at) | :empty_edge(at) => at < count
    :edges_touch(a, b) => a < count and b < count
  }
}

fn PolygonError.renumbered(self, first: Size) -> PolygonError {
  proved require @is_within(1 << 48) and first <= most_points

  match self {
    :too_few_points | :too_large => self
    :not_finite(point) => :not_finite(first + point)
    :empty_edge(edge) => :empty_edge(first + edge)
    :edges_touch(a, b) => :edges_touch(first + a, first + b)
  }
}

fn find_misplaced(shape: Polygon) -> HoleError? {
  holes = shape.contours[1..]

  // A hole this vast would overflow the other tests.
  if holes.find_where(hole => shape.edges[hole.first..hole.end].any(is_vast)) is some(hole) {
    return HoleError { hole, problem: :outside_outline }
  }

  if find_touching(shape.edges) is some((a, b)) {
    hole = holes.count(earlier => earlier.end <= b)
    problem: HoleProblem = match holes.find_where(other => other.has(a)) {
      none => :touches_outline(a, b)
      some(other) if other == hole => :malformed(:edges_touch(a, b))
      some(other) => :touches_hole(other, a, b)
    }

    return HoleError { hole, problem }
  }

  // Nothing crosses, so one point of each hole says where all of it is.
  borders = shape.contours.map(contour => {
    List.filled_by(contour.end - contour.first, at => shape.standard_point(contour.first + at))
  })

  spots = holes.map(hole => shape.standard_point(hole.first))
  if spots.find_where(spot => not surrounds(borders[0], spot)) is some(hole) {
    return HoleError { hole, problem: :outside_outline }
  }

  for hole, spot in spots {
    for other, border in borders[1..] {
      if other != hole and surrounds(border, spot) {
        return HoleError { hole, problem: :inside_hole(other) }
      }
    }
  }

  none
}

fn is_vast(edge: Edge) -> Bool { not (edge.start.max_abs_component() < 1e100) }
