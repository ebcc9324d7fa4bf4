// Random polygons with holes, about one unit across. Most kinds are full of events that coincide.

import math { tau }
import random { Rng }
import vectors { vec2 }
import ./polygon { Point, Polygon }
import ./random_shapes { Kind, jittered, random_shape, scattered, tiled }
import ./rules { Ground }
import ./shapes { box, heading, outline, rectangle, regular, turned }

pub type Layout = scattered | mixed | on_grid | squares | triangles | grille | wheel | ring | moats

// It has one hole or more, and each of its contours may run either way round.
pub fn random_ground(layout: Layout, edit rng: Rng) -> Ground {
  loop {
    offered = offer(layout, edit rng)
    var ground = Ground { outline: offered.outline }
    for hole in offered.holes {
      ground.holes.push(hole)
      if not is_well_formed(ground) { _ = ground.holes.pop() }
    }

    if ground.holes.is_empty() { continue }
    rng.shuffle(edit ground.holes)
    return ground.map(points => if rng.chance(0.5) { points.reversed() } else { points })
  }
}

pub fn is_well_formed(ground: Ground) -> Bool {
  (Polygon.with_holes(ground.outline, ground.holes).points == ground.points()) catch _ { false }
}

// Turns it, and moves each coordinate by up to `amount`.
pub fn shaken(ground: Ground, amount: F64, edit rng: Rng) -> Ground {
  angle = if rng.chance(0.25) { 0.0 } else { rng.float() }
  ground.map(points => jittered(turned(points, angle), amount, edit rng))
}

// Some of these holes are misplaced.
fn offer(layout: Layout, edit rng: Rng) -> Ground {
  count = rng.between(1, 24)
  match layout {
    :scattered => Ground {
      outline: scattered(rng.between(3, 12), edit rng),
      holes: List.filled_by(count, _ => strewn(scattered(rng.between(3, 8), edit rng), edit rng)),
    }
    :mixed => Ground {
      outline: any_shape(edit rng),
      holes: List.filled_by(count / 2, _ => strewn(any_shape(edit rng), edit rng)),
    }
    :on_grid => Ground {
      outline: rectangle(1.0, 1.0),
      holes: List.filled_by(count, _ => {
        corner = lattice_point(4, 16, edit rng)
        List.filled_by(rng.between(3, 4), _ => (corner + lattice_point(4, 5, edit rng)) / 16.0)
      }),
    }
    :squares => tiles(4, count, edit rng)
    :triangles => tiles(3, count, edit rng)
    :grille => {
      (columns, rows) = (rng.between(1, 4), rng.between(1, 4))
      grille(columns, rows).map(points => points.map(point => point / 8.0))
    }
    :wheel => {
      spokes = rng.between(2, 8)
      hole = regular(rng.between(3, 6)).map(point => point * 0.1 + vec2(0.2, 0.0))
      Ground {
        outline: regular(spokes * rng.between(2, 3)).map(point => point * 0.5),
        holes: List.filled_by(spokes, at => turned(hole, tau * F64(at) / F64(spokes))),
      }
    }
    :ring => {
      (walls, scale) = (any_shape(edit rng), 0.1 + 0.8 * rng.float())
      Ground { outline: walls, holes: [walls.map(point => point * scale)] }
    }
    :moats => Ground {
      outline: box(-0.5, -0.5, 0.5, 0.5),
      holes: List.filled_by(3, at => {
        turned(
          moat(F64(at + 1) / 8.0, F64(rng.between(1, 4)) / 128.0),
          tau * F64(rng.below(4)) / 4.0,
        )
      }) + [box(-1.0, -1.0, 1.0, 1.0).map(point => point / 32.0)],
    }
  }
}

fn any_shape(edit rng: Rng) -> List<Point> {
  random_shape(Kind.all[rng.below(Kind.all.size)], edit rng)
}

fn strewn(points: [Point], edit rng: Rng) -> List<Point> {
  (scale, shift) = (0.02 + 0.4 * rng.float(), vec2(rng.float(), rng.float()) * 1.3 - 0.4)
  points.map(point => point * scale + shift)
}

// A corner of a tiling by squares or triangles.
fn lattice_point(sides: Size, count: Size, edit rng: Rng) -> Point {
  slant = if sides == 4 { vec2(0.0, 1.0) } else { heading(tau / 6.0) }
  vec2(F64(rng.below(count)), 0.0) + slant * F64(rng.below(count))
}

fn tiles(sides: Size, count: Size, edit rng: Rng) -> Ground {
  Ground {
    outline: tiled(sides, rng.between(1, 12), edit rng).map(point => point * 4.0),
    holes: List.filled_by(2 * count, _ => {
      shift = lattice_point(sides, 12, edit rng) - lattice_point(sides, 8, edit rng)
      tiled(sides, rng.between(1, 8), edit rng).map(point => point + shift)
    }),
  }.map(points => points.map(point => point / 16.0))
}

// Unit squares that are one unit from each other and from the outline.
pub fn grille(columns: Size, rows: Size) -> Ground {
  Ground {
    outline: rectangle(F64(2 * columns + 1), F64(2 * rows + 1)),
    holes: List.filled_by(columns * rows, at => {
      (x, y) = (F64(2 * (at / rows) + 1), F64(2 * (at % rows) + 1))
      box(x, y, x + 1.0, y + 1.0)
    }),
  }
}

// A square C around the origin, which soon closes round an island.
fn moat(outer: F64, gap: F64) -> List<Point> {
  inner = outer - 1.0 / 32.0
  upper = outline([
    (-outer, outer),
    (outer, outer),
    (outer, gap),
    (inner, gap),
    (inner, inner),
    (-inner, inner),
  ])
  upper + upper.reversed().map(point => vec2(point.x, -point.y))
}

pub fn surveyed_courtyard() -> Ground {
  Ground {
    outline: outline([(0, 0), (20.002, 0), (20.001, 19.999), (0, 20.001)]),
    holes: [outline([(6.001, 6), (5.999, 14.002), (14, 14.001), (14.002, 5.999)])],
  }
}
