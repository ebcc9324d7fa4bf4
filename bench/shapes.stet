// The large inputs that are timed.

import math { pi, tau }
import random
import skeleton { Point }
import vectors { vec2 }
import ./twister { Twister }

// An outline, and then its holes.
pub type Contours = List<List<Point>>

fn box(left: F64, bottom: F64, right: F64, top: F64) -> List<Point> {
  [vec2(left, bottom), vec2(right, bottom), vec2(right, top), vec2(left, top)]
}

fn heading(angle: F64) -> Point { vec2(angle.cos(), angle.sin()) }

fn ladder(holes: Size, width: F64) -> Contours {
  [box(0.0, 0.0, width, F64(2 * holes + 1))]
    + List.filled_by(holes, at => box(1.0, F64(2 * at + 1), width - 1.0, F64(2 * at + 2)))
}

fn shaken(contours: Contours, amount: F64, seed: u32) -> Contours {
  var twister = Twister.new(seed)
  contours.map(points => points.map(point => {
    x = point.x + twister.uniform(-amount, amount)
    vec2(x, point.y + twister.uniform(-amount, amount))
  }))
}

fn turned_and_rounded(contours: Contours, angle: F64) -> Contours {
  contours.map(points => points.map(point => point.rotate(heading(angle)).map(x => x.round_to(3))))
}

fn sunburst(count: Size, turn: F64 = 0.3, inner: F64 = 7.0) -> List<Point> {
  List.filled_by(count, at => {
    heading(turn + tau * F64(at) / F64(count)) * if at % 2 == 0 { inner } else { 10.0 }
  })
}

pub fn sunburst_on_a_map() -> List<Point> {
  sunburst(10_000).map(point => point + vec2(512345.67, 5412345.89))
}

pub fn sunburst_in_32_bits() -> List<Point> {
  sunburst(30_000).map(point => point.map(x => F64(F32(x))))
}

// An outline whose events are all apart.
pub fn jagged(count: Size) -> List<Point> {
  var rng = random.new(1)
  sunburst(count, inner: 10.0).map(point => point * (1.0 + 0.3 * rng.float()))
}

pub fn surveyed_ladder() -> Contours { shaken(ladder(2500, 3.0), 0.003, seed: 1) }

pub fn wide_ladder() -> Contours { turned_and_rounded(ladder(5000, 100.0), 0.3) }

// Webs of any length, at any angle, and a depth at each stage of their vanishing.
pub fn drawn_ladder(seed: u32) -> (Contours, List<F64>) {
  var rng = random.new(seed)
  (width, angle) = (F64(10).pow(0.5 + 3.0 * rng.float()), F64(seed % 4) * pi / 4.0)
  ground = shaken(turned_and_rounded(ladder(1200, width), angle), 0.003, seed)
  (ground, List.filled_by(4, at => 0.492 + 0.001 * (F64(at) + rng.float())))
}

// Its points are rounded to about its tolerance, however fine that is.
pub fn drawn_sunburst(seed: u32) -> (List<Point>, F64) {
  var rng = random.new(seed)
  digits = rng.between(4, 9)
  points = sunburst(5000, rng.float(), 4.0 + 5.0 * rng.float())
    .map(point => point.map(x => x.round_to(digits)))
  (points, F64(10).pow(1.5 * rng.float() - F64(digits)))
}
