// Random simple polygons, about one unit across. Most kinds are full of events that coincide.

import math { tau }
import random { Rng }
import vectors { vec2 }
import ./polygon { Point, Polygon }
import ./shapes { heading, regular, rounded_star }
import ./skeleton { Node, Skeleton }

pub type Kind = scattered | on_grid | squares | triangles | symmetric | curved | round

pub fn random_shape(kind: Kind, edit rng: Rng) -> List<Point> {
  loop {
    count = rng.between(4, 40)
    points = match kind {
      :scattered => scattered(count, edit rng)
      :on_grid => untangled(List.filled_by(4 + count / 3, _ => grid_point(edit rng)))
      :squares => tiled(4, count, edit rng).map(point => point / 8.0)
      :triangles => tiled(3, count, edit rng).map(point => point / 8.0)
      :symmetric => symmetric(edit rng)
      :curved => curved(3 * count, edit rng)
      :round => regular(count)
    }

    if is_simple(points) { return points }
  }
}

pub fn is_simple(points: [Point]) -> Bool {
  (Polygon.of(points).points.size == points.size) catch _ { false }
}

// Moves each coordinate by up to `amount`.
pub fn jittered(points: [Point], amount: F64, edit rng: Rng) -> List<Point> {
  points.map(point => point + (vec2(rng.float(), rng.float()) - 0.5) * (2.0 * amount))
}

pub fn random_event(found: Skeleton, edit rng: Rng) -> Node {
  found.nodes[rng.between(found.facets.size, found.nodes.size - 1)]
}

// How many decimal places a star may be rounded to.
pub const star_places = [3, 4, 7, 9]

// A star that's rounded to this many places, and a tolerance that's about as coarse as that. All of
// its events crowd into its middle, about a tolerance apart.
pub fn crowded_star(
  places: Int,
  tips: Size,
  edit rng: Rng,
  radius: F64 = 5.0,
  is_turned: Bool = true,
) -> (List<Point>, F64) {
  inner = radius * (0.1 + 0.8 * rng.float())
  points = rounded_star(tips, radius, inner, if is_turned { rng.float() } else { 0.0 }, places)
  (points, F64(rng.between(1, 5)) * F64(10).pow(-F64(places)))
}

// The same, but it may be symmetric about the axes, and may run either way round.
pub fn any_crowded_star(most_tips: Size, edit rng: Rng) -> (List<Point>, F64) {
  (places, tips) = (star_places[rng.below(4)], rng.between(3, most_tips))
  is_turned = rng.chance(0.5)
  (points, tolerance) = crowded_star(places, tips, edit rng, is_turned: is_turned)
  (if rng.chance(0.5) { points.reversed() } else { points }, tolerance)
}

// Random points, so that no events coincide.
pub fn scattered(count: Size, edit rng: Rng) -> List<Point> {
  untangled(List.filled_by(count, _ => vec2(rng.float(), rng.float())))
}

fn grid_point(edit rng: Rng) -> Point { vec2(F64(rng.below(9)), F64(rng.below(9))) / 8.0 }

// Reverses stretches of the outline until no two edges cross. Each reversal makes it shorter.
fn untangled(take points: List<Point>) -> List<Point> {
  var is_tangled = true
  while is_tangled {
    is_tangled = false
    for j in 0..points.size {
      for i in 0..j {
        (a, b, c, d) = (points[i], points[i + 1], points[j], points[(j + 1) % points.size])
        if separates(a, b, c, d) and separates(c, d, a, b) {
          points[i + 1..=j].reverse()
          is_tangled = true
        }
      }
    }
  }

  points
}

fn separates(a: Point, b: Point, c: Point, d: Point) -> Bool {
  (b - a).cross(c - a) * (b - a).cross(d - a) < 0.0
}

// Joins up to `count` unit squares or triangles, by adding one to a random edge at a time. Some of
// the points in the middle of straight walls are kept.
pub fn tiled(sides: Size, count: Size, edit rng: Rng) -> List<Point> {
  turn = heading(tau / F64(sides))
  var points: List<Point> = [vec2(0.0, 0.0), vec2(1.0, 0.0), vec2(1.0, 0.0) + turn]
  if sides == 4 { points.push(turn) }
  for _ in 1..count {
    at = rng.below(points.size)
    var grown = points[at..] + points[..at]

    // Go round the new tile, from the last point to the first.
    var step = grown[grown.size - 1] - grown[0]
    for _ in 2..sides {
      step = step.rotate(turn)
      grown.push(grown[grown.size - 1] + step)
    }

    grown = without_spurs(grown)
    if grown.all(a => grown.count(b => (a - b).length() < 0.1) == 1) { points = grown }
  }

  var corners = List<Point>()
  for at, point in points {
    (before, after) = (points[(at + points.size - 1) % points.size], points[(at + 1) % points.size])
    if (point - before).cross(after - point).abs() > 0.1 or rng.chance(0.1) { corners.push(point) }
  }

  corners
}

// Removes each step that's taken straight back.
fn without_spurs(take points: List<Point>) -> List<Point> {
  for at in 0..points.size {
    if (points[at] - points[(at + 2) % points.size]).length() < 0.1 {
      return without_spurs((points[at..] + points[..at])[2..])
    }
  }

  points
}

// A few points that are repeated round the origin, and perhaps mirrored too.
fn symmetric(edit rng: Rng) -> List<Point> {
  var radii = List.filled_by(rng.between(2, 4), _ => F64(rng.between(1, 10)) / 20.0)
  if rng.chance(0.5) { radii += radii.reversed() }
  spokes = regular(radii.size * rng.between(2, 8))
  List.filled_by(spokes.size, at => spokes[at] * radii[at % radii.size])
}

// A smooth, lobed curve with short edges, like the outline of a letter.
fn curved(count: Size, edit rng: Rng) -> List<Point> {
  (lobes, swing) = (F64(rng.between(2, 7)), 0.25 * rng.float())
  List.filled_by(count, at => {
    angle = tau * F64(at) / F64(count)
    heading(angle) * (0.3 + swing * (lobes * angle).cos())
  })
}
