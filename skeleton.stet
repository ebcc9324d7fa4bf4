// Finds the straight skeleton of a polygon, which may have holes, and from it, insets and a hipped
// roof.

pub module
must not panic
must terminate

import ./cuts { Uncut, is_clear }
import ./facets { fit_together, is_border, is_one_per_edge }
import ./gauges { Gauge }
import ./insets { crosses, has_side_from }
import ./mending { is_mended, mend }
import ./nesting { is_made_of, pieces_of, only_boundaries }
import ./polygon { Polygon }
import ./roofs
import ./search { Solution, solve }
import ./tolerances { rounding, tolerance_at }
import ./tracks { stay_within }

pub type Point = polygon.Point
pub type Contour = polygon.Contour
pub type Node = tracks.Node
pub type Arc = tracks.Arc
pub type Facet = facets.Facet
pub type Outline = insets.Outline
pub type Piece = insets.Piece
pub type Pitch = roofs.Pitch
pub type Roof = roofs.Roof
pub type RoofFacet = roofs.RoofFacet
pub type CutRoof = roofs.CutRoof
pub type TopPiece = roofs.TopPiece
pub type BadPitch = roofs.BadPitch
pub type PolygonError = polygon.PolygonError
pub type HoleError = polygon.HoleError
pub type HoleProblem = polygon.HoleProblem
pub type Unstable = tolerances.Unstable

// The tolerance was negative or wasn't finite.
pub data BadTolerance {}

BadTolerance is Shown {
  fn text(self) -> Text { "the tolerance has to be a finite distance of zero or more" }
}

// The depth was negative or wasn't a number.
pub data BadDepth {}

BadDepth is Shown {
  fn text(self) -> Text { "an inset's depth has to be zero or more" }
}

// The depth to cut a roof at was zero, negative or not a number.
pub data BadCutDepth {}

BadCutDepth is Shown {
  fn text(self) -> Text { "the depth that a roof is cut at has to be more than zero" }
}

// The tracks that a polygon's corners leave as its edges move inward. Edge i runs from the
// polygon's point i to the next one in its contour.
pub type Skeleton {
  pub readonly nodes: List<Node>,  // The polygon's own points, in order, and then the events.
  pub readonly arcs: List<Arc>,
  pub readonly facets: List<Facet>,  // Facet i belongs to edge i.
  pub readonly max_depth: F64,       // The depth of the last event.
  pub readonly tolerance: F64,       // The one that was used, which is never less than rounding.
  // Events were merged up to this distance. It equals `tolerance`, unless some had to be left apart
  // so that the facets wouldn't overlap.
  pub readonly merged_within: F64,
  pub readonly is_clockwise: Bool,       // Which way round the outline runs, if y is up.
  pub readonly contours: List<Contour>,  // The outline, and then each hole.
}
  claim @tolerance >= 0.0
  claim polygon.run_through(@contours, @facets.size)
  claim is_one_per_edge(@facets, @contours)
  claim fit_together(@facets, @arcs)
  claim @nodes.size - @facets.size <= @facets.size + 2 * (@contours.size - 1) - 2
  claim @facets.size <= @nodes.size and @facets.size <= polygon.most_points
  claim stay_within(@arcs, @nodes.size)
  claim every facet in @facets { facet.stays_within(@nodes.size) }
  claim every node in @nodes[..@facets.size] { node.depth == 0.0 }
  claim every node in @nodes { 0.0 <= node.depth <= @max_depth }
  claim any facet in @facets {
    any node in facet.nodes { @nodes[node].depth == @max_depth }
  }
  claim every arc in @arcs { @nodes[arc.from].depth <= @nodes[arc.to].depth }

// The points may run either way round, and the first may be repeated at the end. Events that are
// within `tolerance` of each other become one, unless facets would then overlap. The default only
// makes up for rounding.
pub fn Skeleton.of(points: [Point], tolerance: F64? = none) -> Skeleton
    fails PolygonError | BadTolerance | Unstable {
  // There's a facet for each of the caller's edges, and it starts at the caller's own point.
  claim if succeeds {
    result.facets.size == points.size - Int(points[0] == points[points.size - 1])
  }

  claim if succeeds {
    every at in 0..result.facets.size {
      identical(result.nodes[at], Node { point: points[at], depth: 0.0 })
    }
  }

  claim if succeeds {
    result.contours == [Contour { first: 0, end: result.facets.size, is_reversed: false }]
  }

  // The caller's tolerance is never lowered.
  claim if succeeds and tolerance is some(asked) { 0.0 <= asked <= result.tolerance }

  // The arcs and facets are the ones that passed the checks, for this polygon.
  claim if succeeds {
    any solve(checked, whole) returned solved {
      identical(checked.points[..], points[..result.facets.size])
        and result.is_from(solved, checked, whole)
    }
  }

  skeleton_of(Polygon.of(points), tolerance)
}

// The same, for an outline with any number of holes. Each is given as an outline is. Points and
// edges are numbered straight through: the outline's, and then each hole's.
pub fn Skeleton.with_holes(
  outline: [Point],
  holes: [List<Point>],
  tolerance: F64? = none,
) -> Skeleton fails PolygonError | HoleError | BadTolerance | Unstable {
  // No hole is left out, and the first nodes are the caller's own points.
  claim if succeeds {
    polygon.are_given(result.contours, result.nodes.map(node => node.point), outline, holes)
  }

  // The caller's tolerance is never lowered.
  claim if succeeds and tolerance is some(asked) { 0.0 <= asked <= result.tolerance }

  // The arcs and facets are the ones that passed the checks, for this polygon.
  claim if succeeds {
    any solve(checked, whole) returned solved {
      checked.contours == result.contours
        and polygon.are_given(checked.contours, checked.points, outline, holes)
        and result.is_from(solved, checked, whole)
    }
  }

  skeleton_of(Polygon.with_holes(outline, holes), tolerance)
}

// Whether a skeleton has a solution's arcs and facets, and says how far their events were merged.
spec fn Skeleton.is_from(self, solution: Solution, shape: Polygon, tolerance: F64) -> Bool {
  solution.arcs == @arcs
    and solution.facets == @facets
    and if solution.merged_within < tolerance {
      identical(@merged_within, shape.frame.caller_length(solution.merged_within))
    } else {
      @merged_within == @tolerance
    }
}

fn skeleton_of(shape: Polygon, tolerance: F64?) -> Skeleton fails BadTolerance | Unstable {
  claim if succeeds {
    result.contours == shape.contours and result.facets.size == shape.points.size
  }

  claim if succeeds {
    every at, point in shape.points { identical(result.nodes[at], Node { point, depth: 0.0 }) }
  }

  claim if succeeds and tolerance is some(asked) { 0.0 <= asked <= result.tolerance }
  claim if succeeds {
    any solve(checked, whole) returned solved {
      identical(checked, shape) and result.is_from(solved, checked, whole)
    }
  }

  distance = tolerance else default_tolerance(shape)
  if not distance.is_finite() or distance < 0.0 { fail BadTolerance {} }

  standard = max(shape.frame.standard_length(distance), rounding)
  solution = solve(shape, standard)
  events = solution.nodes[shape.points.size..].map(node => Node {
    point: shape.frame.caller_point(node.point),
    depth: shape.frame.caller_length(node.depth),
  })

  nodes = shape.points.map(point => Node { point, depth: 0.0 }) + events
  max_depth = greatest_depth(nodes)
  if not climbs_to(max_depth, nodes, solution.arcs, solution.facets) { fail Unstable {} }

  // A huge tolerance would overflow if it were scaled there and back.
  used = distance.max_ignoring_nan(shape.frame.caller_length(rounding))
  is_partly_merged = solution.merged_within < standard
  Skeleton {
    nodes,
    arcs: solution.arcs,
    facets: solution.facets,
    max_depth,
    tolerance: used,
    merged_within: if is_partly_merged {
      shape.frame.caller_length(solution.merged_within)
    } else {
      used
    },
    is_clockwise: shape.frame.is_mirrored,
    contours: shape.contours,
  }
}

// The polygon with every edge moved in by `depth`. There's an outline for each piece that it has
// split into, and none once it has shrunk away. An event that's within the tolerance of `depth` has
// already happened, so an inset that's taken at a ridge has no sliver along it. The pieces' holes
// are in the list too, and run the opposite way round, so it can be filled as one path.
pub fn Skeleton.inset(self, depth: F64) -> List<Outline> fails BadDepth {
  claim succeeds == (depth >= 0.0)
  claim if succeeds and depth + min(@tolerance, depth / 8.0) >= @max_depth { result.is_empty() }

  // Every outline is checked, and only those that lie on another piece are left out.
  claim if succeeds {
    any Skeleton.mended_inset(_, asked, used) returned mended {
      asked == depth
        and identical(used, @gauge())
        and identical(result, only_boundaries(mended, used))
    }
  }

  gauge = @gauge()
  only_boundaries(@mended_inset(depth, gauge), gauge)
}

// The same inset, with each hole given to the piece that it's in.
pub fn Skeleton.inset_pieces(self, depth: F64) -> List<Piece> fails BadDepth {
  claim succeeds == (depth >= 0.0)

  // Each outline and hole is one of the inset's, so it has passed the same checks.
  claim if succeeds {
    any Skeleton.inset(_, asked) returned outlines {
      asked == depth
        and identical(result, pieces_of(outlines, @gauge()))
        and every piece in result { is_made_of(piece, outlines) }
    }
  }

  pieces_of(@inset(depth), @gauge())
}

fn Skeleton.mended_inset(self, depth: F64, gauge: Gauge) -> List<Outline> fails BadDepth {
  claim succeeds == (depth >= 0.0)
  claim if succeeds and depth + min(@tolerance, depth / 8.0) >= @max_depth { result.is_empty() }

  // Every outline is checked, and only the unsound ones differ from the plain inset's.
  claim if succeeds {
    any Skeleton.plain_inset(_, asked) returned plain {
      asked == depth and is_mended(result, plain, gauge)
    }
  }

  mend(@plain_inset(depth), gauge)
}

fn Skeleton.gauge(self) -> Gauge {
  points = @nodes[..@facets.size].map(node => node.point)
  var gauge = Gauge.of(points, @is_clockwise)
  for hole in @contours[1..] { gauge.allow_for_hole(points[hole.first..hole.end]) }
  gauge
}

// The inset as it's read off the arcs. Among merged events, its outlines may be unsound.
fn Skeleton.plain_inset(self, depth: F64) -> List<Outline> fails BadDepth {
  claim succeeds == (depth >= 0.0)

  // Something is left until the last event has happened, and then nothing is.
  spec promised_reach = depth + min(@tolerance, depth / 8.0)
  claim if succeeds { result.is_empty() == (promised_reach >= @max_depth) }

  // An edge has a side for just as long as its facet goes on.
  claim if succeeds {
    every edge, facet in @facets {
      has_side_from(result, edge) == facet.goes_beyond(@nodes, promised_reach)
    }
  }

  // Each corner is on the track of a corner of the polygon, as far along it as the depth says.
  claim if succeeds {
    every outline in result { outline.lies_on(@nodes, @arcs, depth, promised_reach) }
  }

  if depth.is_nan() or depth < 0.0 { fail BadDepth {} }
  if depth >= @max_depth { return [] }
  reach = depth + tolerance_at(@tolerance, depth)
  prove reach >= depth
  prove every edge, facet in @facets {
    facet.goes_beyond(@nodes, reach)
      == any arc in @arcs { arc.edge_after == edge and crosses(@nodes, arc, reach) }
  } by {
    facet_meets_inset(self, edge, reach)
  }

  outlines = insets.outlines_at(@nodes, @arcs, @facets, depth, reach)
  prove if not outlines.is_empty() {
    any arc in @arcs { crosses(@nodes, arc, reach) }
  } by {
    prove outlines[0].lies_on(@nodes, @arcs, depth, reach)
  }

  outlines
}

// The hipped roof that rises from every edge at the same pitch.
pub fn Skeleton.roof(self, pitch: Pitch) -> Roof fails BadPitch {
  claim succeeds == (pitch.is_allowed() and (@max_depth * pitch.rise()).is_finite())
  claim if succeeds { identical(result.height, @max_depth * pitch.rise()) }
  claim if succeeds { result.facets.size == @facets.size }
  claim if succeeds {
    every edge, facet in result.facets {
      facet.edge == edge
        and facet.corners.size == @facets[edge].nodes.size
        and every at, node in @facets[edge].nodes {
          identical(facet.corners[at].xy(), @nodes[node].point)
            and identical(facet.corners[at].z, @nodes[node].depth * pitch.rise())
        }
    }
  }

  // The roof rests on the walls, with no gap under its eaves.
  claim if succeeds {
    every facet in result.facets { facet.corners[0].z == 0.0 and facet.corners[1].z == 0.0 }
  }

  // No part of the roof hangs below the eaves or pokes above its height.
  claim if succeeds and pitch.rise() >= 0.0 {
    every facet in result.facets {
      every corner in facet.corners { 0.0 <= corner.z <= result.height }
    }
  }

  // The eaves' proof is slow without this step.
  prove every node in @nodes[..@facets.size] {
    if (@max_depth * pitch.rise()).is_finite() { node.depth * pitch.rise() == 0.0 }
  }

  roofs.raise(@nodes, @facets, @max_depth, pitch)
}

// The same roof, but it stops at `depth` and has a flat top from there on. If there are events
// within the tolerance beyond that depth, it goes a little deeper to get clear of them.
pub fn Skeleton.cut_roof(self, pitch: Pitch, depth: F64) -> CutRoof fails BadPitch | BadCutDepth {
  claim succeeds == (depth > 0.0 and pitch.is_allowed() and (@max_depth * pitch.rise()).is_finite())
  claim (fails BadCutDepth(_)) == not (depth > 0.0)

  // It stops at the caller's depth, or else at an event that's a little deeper.
  spec limit = depth + min(8.0 * @tolerance, depth / 8.0)
  claim if succeeds { min(depth, @max_depth) <= result.depth <= @max_depth }
  claim if succeeds and result.depth > depth {
    result.depth <= limit and any node in @nodes { node.depth == result.depth }
  }

  // If any depth that it may stop at is clear of events, it stops at the first such.
  claim if succeeds {
    every other: F64 {
      if depth <= other <= limit and is_clear(@nodes, other, @tolerance) {
        result.depth <= other and is_clear(@nodes, result.depth, @tolerance)
      }
    }
  }

  claim if succeeds { identical(result.height, result.depth * pitch.rise()) }
  claim if succeeds and depth >= @max_depth { result.top.is_empty() }

  // Each facet begins as the whole roof's does. One that doesn't go beyond the cut is the same, but
  // for corners that are raised to it.
  claim if succeeds { result.facets.size == @facets.size }
  claim if succeeds {
    every edge, facet in result.facets {
      whole = @facets[edge]
      facet.edge == edge
        and facet.begins_above(whole.nodes[..2], @nodes, pitch.rise())
        and (whole.goes_beyond(@nodes, result.depth)
          or facet.is_whole(whole.nodes, @nodes, pitch.rise(), result.depth, @tolerance))
    }
  }

  // Nothing hangs below the eaves or pokes through the top, which is level.
  claim if succeeds and pitch.rise() >= 0.0 {
    every facet in result.facets {
      every corner in facet.corners { 0.0 <= corner.z <= result.height }
    }
  }

  claim if succeeds {
    every piece in result.top { piece.is_level_at(result.height) }
  }

  if depth.is_nan() or depth <= 0.0 { fail BadCutDepth {} }
  slope = roofs.slope_of(pitch, @max_depth)
  uncut = Uncut {
    nodes: @nodes,
    arcs: @arcs,
    facets: @facets,
    max_depth: @max_depth,
    tolerance: @tolerance,
    gauge: @gauge(),
  }

  cut = uncut.cut_at(depth)
  roof = roofs.raise_cut(cut, slope)
  prove every edge, whole in @facets {
    whole.goes_beyond(@nodes, cut.depth)
      or roof.facets[edge].is_whole(whole.nodes, @nodes, slope, cut.depth, @tolerance)
  } by {
    prove whole.goes_beyond(@nodes, cut.depth)
      or cut.facets[edge].is_whole(whole.nodes, @nodes, cut.depth, @tolerance)
  }

  roof
}

fn greatest_depth(nodes: [Node]) -> F64 {
  claim result >= 0.0 and every node in nodes { not (node.depth > result) }

  var greatest = 0.0
  for node in nodes {
    if node.depth > greatest { greatest = node.depth }
  }

  greatest
}

// Checks what insets and roofs rely on: no depth is negative, no arc runs downhill, and a facet
// reaches the peak. This is in the caller's units, since converting to those may round.
fn climbs_to(peak: F64, nodes: [Node], arcs: [Arc], traced: [Facet]) -> Bool {
  proved require stay_within(arcs, nodes.size)
  proved require every facet in traced { facet.stays_within(nodes.size) }

  nodes.all(node => node.depth >= 0.0)
    and arcs.all(arc => nodes[arc.from].depth <= nodes[arc.to].depth)
    and traced.any(facet => facet.nodes.any(node => nodes[node].depth == peak))
}

// About a billionth of the polygon's size. It's more for a small polygon that's far from the
// origin, such as a house on a map, since its coordinates were rounded more coarsely.
fn default_tolerance(shape: Polygon) -> F64 {
  spacing = shape.frame.origin.max_abs_component() * F64.epsilon()
  max(shape.frame.caller_length(1e-9), 16.0 * spacing)
}

// A walk round a facet that goes beyond some depth has to come back down to the outline.
proof fn facet_meets_inset(found: Skeleton, edge: Size, reach: F64) {
  require edge < found.facets.size and reach >= 0.0
  claim found.facets[edge].goes_beyond(found.nodes, reach)
    == any arc in found.arcs { arc.edge_after == edge and crosses(found.nodes, arc, reach) }

  facet = found.facets[edge]
  if facet.nodes.find_last_where(node => found.nodes[node].depth > reach) is some(at) {
    prove is_border(found.arcs, edge, facet.nodes[at], facet.node_after(at))
  }
}
