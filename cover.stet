// Checks that facets cover their polygon, with no gap and no overlap.
//
// Each arc is walked once in each direction by the facets on its two sides, so their outlines add
// up to the polygon's. Count the times that each outline winds round a spot, and the total is 1
// inside the polygon and 0 outside. So if no facet winds backward round any spot, each spot inside
// is in exactly one facet, and each spot outside is in none.

import vectors { vec2 }
import ./facets { Facet }
import ./polygon { Edge, Point }
import ./tolerances { rounding, standard_tolerance_at }
import ./tracks { Node }

// Whether every facet is right side out, apart from a fringe that's no wider on average than the
// tolerance plus rounding. This is all in the polygon's standard form.
pub fn do_cover(facets: [Facet], edges: [Edge], nodes: [Node], tolerance: F64) -> Bool {
  proved require every facet in facets {
    facet.edge < edges.size and facet.stays_within(nodes.size)
  }

  facets.all(facet => is_fan(facet, nodes) or is_right_side_out(facet, edges, nodes, tolerance))
}

fn is_right_side_out(facet: Facet, edges: [Edge], nodes: [Node], tolerance: F64) -> Bool {
  proved require facet.edge < edges.size and facet.stays_within(nodes.size)

  outline = laid_level(facet, edges, nodes)
  var perimeter = 0.0, area = 0.0, deepest = 0.0
  for at, start in outline {
    end = outline[(at + 1) % outline.size]
    perimeter += (end - start).length()
    area += start.cross(end) / 2.0
    deepest = max(deepest, start.y)
  }

  // However large the tolerance is, it can't excuse a facet that's mostly inside out.
  excused = min(standard_tolerance_at(tolerance, deepest) * perimeter, max(area, 0.0))
  backward_area(outline) <= excused + rounding * perimeter
}

// Whether a facet winds backward round a patch that's thicker than `slack`. However small that is
// beside the facet, it's an overlap, and it needn't have two sides that go through each other.
pub fn has_backward_patch(facet: Facet, edges: [Edge], nodes: [Node], slack: F64) -> Bool {
  proved require facet.edge < edges.size and facet.stays_within(nodes.size)

  if is_fan(facet, nodes) { return false }
  patches = backward_patches(laid_level(facet, edges, nodes)) else return true
  patches.any(patch => patch.area > slack * patch.perimeter)
}

// With its edge laid level, a facet has only two sides in each strip.
fn laid_level(facet: Facet, edges: [Edge], nodes: [Node]) -> List<Point> {
  proved require facet.edge < edges.size and facet.stays_within(nodes.size)

  edge = edges[facet.edge]
  facet.nodes.map(node => {
    vec2((nodes[node].point - edge.start).dot(edge.direction), edge.depth_of(nodes[node].point))
  })
}

// Whether a facet never turns back, as seen from its first corner. That settles most of them.
fn is_fan(facet: Facet, nodes: [Node]) -> Bool {
  proved require facet.stays_within(nodes.size)

  every at in 2..facet.nodes.size {
    hub = nodes[facet.nodes[0]].point
    (nodes[facet.nodes[at - 1]].point - hub).cross(nodes[facet.nodes[at]].point - hub) >= 0.0
  }
}

// The part of a side that's in one strip, with its height at the strip's two ends.
data Span { strip: Size, width: F64, left: F64, right: F64 }

fn Span.length(self) -> F64 { vec2(@width, @right - @left).length() }

// The part of one strip that an outline winds backward round. The area is an upper bound.
data Patch { area: F64, perimeter: F64 }

// An upper bound on the area that an outline winds backward round, which is 0 if there's none.
fn backward_area(outline: [Point]) -> F64 {
  patches = backward_patches(outline) else return F64.infinity()
  patches.sum(patch => patch.area)
}

// The plane is cut into upright strips at the corners. In each strip, the lowest side that runs to
// the right has to be under the lowest that runs to the left, and so on upward. It's none if a
// corner isn't a number.
fn backward_patches(outline: [Point]) -> List<Patch>? {
  var cuts = outline.map(point => point.x).sorted_by(x => x)
  cuts.dedup()
  floors = rightward_spans(outline, cuts)
  ceilings = rightward_spans(outline.reversed(), cuts)
  if floors.size != ceilings.size { return none }

  var patches = List<Patch>()
  for at, floor in floors {
    ceiling = ceilings[at]
    excess = max(floor.left - ceiling.left, 0.0) + max(floor.right - ceiling.right, 0.0)
    if excess == 0.0 { continue }
    patches.push(Patch {
      area: floor.width * excess / 2.0,
      perimeter: floor.length() + ceiling.length() + excess,
    })
  }

  patches
}

// The spans of the sides that run to the right, strip by strip, and lowest first.
fn rightward_spans(outline: [Point], cuts: [F64]) -> List<Span> {
  var spans = List<Span>()
  for at, start in outline {
    end = outline[(at + 1) % outline.size]
    for strip in cuts.partition_point(x => x < start.x)..cuts.size - 1 {
      (left, right) = (cuts[strip], cuts[strip + 1])
      if right > end.x { break }
      spans.push(Span {
        strip,
        width: right - left,
        left: height_at(start, end, left),
        right: height_at(start, end, right),
      })
    }
  }

  spans.sort_by(span => (span.strip, span.left + span.right))
  spans
}

fn height_at(start: Point, end: Point, x: F64) -> F64 {
  start.y + (end.y - start.y) * ((x - start.x) / (end.x - start.x))
}
