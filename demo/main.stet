// Prints an SVG picture of three uses of a skeleton: nested borders, a beveled B, and the roof of
// a house round a courtyard.

import markup
import math { pi }
import skeleton { Point, RoofFacet, Skeleton, TopPiece }
import vectors { Vec3, vec2, vec3 }

fn outline(pairs: [(F64, F64)]) -> List<Point> { pairs.map(((x, y)) => vec2(x, y)) }

// Insets at even steps, with the skeleton drawn over them.
fn nested_borders() -> List<Html> {
  butterfly = Skeleton.of(outline([
    (0, 3),
    (-4, -2),
    (-8, -1),
    (-7, 4),
    (-5, 6),
    (-10, 9),
    (-11, 16),
    (-5, 15),
    (0, 9),
    (5, 15),
    (11, 16),
    (10, 9),
    (5, 6),
    (7, 4),
    (8, -1),
    (4, -2),
  ]))

  var shapes = List<Html>()
  for step in 0..8 {
    for border in butterfly.inset(0.5 * F64(step)) {
      shapes.push(polygon(border.points, color(vec3(30.0, 90.0, 120.0), 1.0 + 0.22 * F64(step))))
    }
  }

  for arc in butterfly.arcs {
    (a, b) = (butterfly.nodes[arc.from].point, butterfly.nodes[arc.to].point)
    shapes.push("<line stroke='white' x1='{a.x}' y1='{a.y}' x2='{b.x}' y2='{b.y}'/>")
  }

  shapes
}

// Half an ellipse that bulges to the right, from its bottom to its top.
fn bowl(left: F64, bottom: F64, width: F64, height: F64) -> List<Point> {
  List.filled_by(9, step => {
    angle = pi * F64(step) / 8.0
    vec2(left + width * angle.sin(), bottom + height * (1.0 - angle.cos()) / 2.0)
  })
}

// A roof that's cut off flat, seen from above.
fn beveled_letter() -> List<Html> {
  stem = outline([(-7, 16), (-7, -2)])
  letter = Skeleton.with_holes(
    stem + bowl(1.5, -2.0, 6.0, 10.0)[..7] + bowl(1.0, 7.0, 5.5, 9.0)[2..],
    [
      outline([(-3.5, 5.8), (-3.5, 1.2)]) + bowl(1.0, 1.2, 2.8, 4.6),
      outline([(-3.5, 12.8), (-3.5, 9)]) + bowl(0.5, 9.0, 2.4, 3.8),
    ],
  )

  gold = vec3(235.0, 180.0, 70.0)
  bevel = letter.cut_roof(:degrees(45.0), depth: 0.9)
  slopes = bevel.facets.map(facet => {
    polygon(facet.corners.map(corner => corner.xy()), color(gold, light_on(facet)))
  })

  slopes + bevel.top.map(piece => path(piece, color(gold, 0.95)))
}

// The view is steeper than the roof, so no facet hides another.
fn house() -> List<Html> {
  footprint = outline([
    (-10, -4),
    (-4, -4),
    (-4, -8),
    (-2.5, -9.5),
    (0.5, -9.5),
    (2, -8),
    (2, -4),
    (10, -4),
    (10, 12),
    (-10, 12),
  ])

  courtyard = outline([(-5.5, 0.5), (5, 0.5), (5, 8), (-5.5, 8)])
  roof = Skeleton.with_holes(footprint, [courtyard]).roof(:degrees(35.0))
  var walls = roof.facets.map(facet => (facet.corners[0], facet.corners[1]))
  walls.retain(((a, b)) => seen(a).x < seen(b).x)
  walls.sort_by(((a, b)) => -seen(a + b).y)

  down = vec3(0.0, 0.0, -3.5)
  var shapes = walls.map(((a, b)) => {
    light = 0.7 + 0.3 * (b - a).x / (b - a).length()
    polygon([a, b, b + down, a + down].map(seen), color(vec3(235.0, 220.0, 190.0), light))
  })

  for facet in roof.facets {
    shapes.push(polygon(facet.corners.map(seen), color(vec3(215.0, 95.0, 65.0), light_on(facet))))
  }

  shapes
}

// Where a point appears to someone who looks down on the house from the southeast.
fn seen(point: Vec3<F64>) -> Point {
  turned = point.xy().rotate(vec2(0.87, -0.5))
  vec2(turned.x, 6.8 + 0.66 * turned.y + 0.75 * point.z)
}

fn light_on(facet: RoofFacet) -> F64 {
  [start, end, above, ..] = facet.corners else panic("a facet has three corners")
  normal = (end - start).cross(above - start).normalize_or_zero()
  0.45 + 0.6 * normal.dot(vec3(-0.6, 0.3, 0.74))
}

fn color(rgb: Vec3<F64>, light: F64) -> Text {
  "#" + [rgb.x, rgb.y, rgb.z].map(part => (part * light).to_int_clamped(0, 255).hex(2)).join("")
}

fn pairs_of(points: [Point]) -> Text {
  points.map(point => "{point.x.to_fixed(3)},{point.y.to_fixed(3)}").join(" ")
}

fn polygon(points: [Point], fill: Str) -> Html {
  "<polygon points='{pairs_of(points)}' fill='{fill}'/>"
}

// The holes run the opposite way to the outline, so either fill rule leaves them open.
fn path(piece: TopPiece, fill: Str) -> Html {
  loops =
    ([piece.outline] + piece.holes).map(ring => "M{pairs_of(ring.map(at => at.xy()))}Z").join(" ")
  "<path d='{loops}' fill='{fill}'/>"
}

fn main() {
  picture: Html = """
    <svg xmlns="http://www.w3.org/2000/svg" viewBox="0 0 76 22" stroke="#222" stroke-width="0.05" stroke-linejoin="round">
    <g transform="translate(13 18) scale(1 -1)">{nested_borders()}</g>
    <g transform="translate(36 18) scale(1 -1)">{beveled_letter()}</g>
    <g transform="translate(59 18) scale(1 -1)">{house()}</g>
    </svg>
    """

  Console.print(picture.text())
}
