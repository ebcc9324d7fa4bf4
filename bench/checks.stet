// Checks the answers that were timed, with none of the package's geometry.

import skeleton { Outline, Point, Skeleton }
import ./shapes { Contours }

fn sides_of(points: [Point]) -> List<(Point, Point)> {
  List.filled_by(points.size, at => (points[at], points[(at + 1) % points.size]))
}

// Whether c and d are on opposite sides of the line through a and b, by more than rounding.
fn separates(a: Point, b: Point, c: Point, d: Point) -> Bool {
  (first, second) = ((b - a).cross(c - a), (b - a).cross(d - a))
  first * second < 0.0 and min(first.abs(), second.abs()) > 1e-8 * (b - a).length()
}

// Whether nothing crosses, and the middle of each of the ground's holes is left bare.
pub fn is_sound(inset: [Outline], ground: Contours) -> Bool {
  sides = inset.flat_map(outline => sides_of(outline.points))
  for at, (a, b) in sides {
    if sides[..at].any(((c, d)) => separates(a, b, c, d) and separates(c, d, a, b)) { return false }
  }

  inset.all(outline => outline.points.size >= 3) and ground[1..].all(hole => {
    spot = hole[0].mix(hole[2], 0.5)
    winding = sides.sum(((a, b)) => {
      turn = (a - spot).cross(b - spot)
      Int(a.y <= spot.y < b.y and turn > 0.0) - Int(b.y <= spot.y < a.y and turn < 0.0)
    })

    winding == 0
  })
}

fn area(points: [Point]) -> F64 {
  sides_of(points).sum(((a, b)) => (a - points[0]).cross(b - points[0])) / 2.0
}

// Whether no facet is inside out, and their areas add up to the polygon's.
pub fn is_covered(points: [Point], found: Skeleton) -> Bool {
  areas = found.facets.map(facet => area(facet.nodes.map(node => found.nodes[node].point)))
  areas.size == points.size
    and areas.all(size => size > 0.0)
    and areas.sum().is_near(area(points), 1e-9 * area(points))
}
