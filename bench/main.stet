// Times large inputs, and fails if one is slower than README.md says or gets an unsound answer.
// test/times.sh runs it, and slow/sunburst.sh has it run the largest.

import math { pi, tau }
import random
import skeleton { Outline, Point, Skeleton }
import vectors { vec2 }
import ./twister { Twister }

// An outline, and then its holes.
type Rings = List<List<Point>>

data Broken { promise: Text }

Broken is Shown {
  fn text(self) -> Text { "it isn't so that {@promise}" }
}

fn insist(is_kept: Bool, promise: Str) {
  if not is_kept { fail Broken { promise } }
}

fn seconds_since(start: MonotonicTime) -> F64 { (Clock.monotonic() - start).float_seconds() }

fn box(left: F64, bottom: F64, right: F64, top: F64) -> List<Point> {
  [vec2(left, bottom), vec2(right, bottom), vec2(right, top), vec2(left, top)]
}

fn heading(angle: F64) -> Point { vec2(angle.cos(), angle.sin()) }

fn ladder(holes: Size, width: F64) -> Rings {
  [box(0.0, 0.0, width, F64(2 * holes + 1))]
    + List.filled_by(holes, at => box(1.0, F64(2 * at + 1), width - 1.0, F64(2 * at + 2)))
}

fn shaken(rings: Rings, amount: F64, seed: u32) -> Rings {
  var twister = Twister.new(seed)
  rings.map(ring => ring.map(point => {
    x = point.x + twister.uniform(-amount, amount)
    vec2(x, point.y + twister.uniform(-amount, amount))
  }))
}

fn turned_and_rounded(rings: Rings, angle: F64) -> Rings {
  rings.map(ring => ring.map(point => point.rotate(heading(angle)).map(x => x.round_to(3))))
}

fn sides_of(points: [Point]) -> List<(Point, Point)> {
  List.filled_by(points.size, at => (points[at], points[(at + 1) % points.size]))
}

// Whether c and d are on opposite sides of the line through a and b, by more than rounding.
fn separates(a: Point, b: Point, c: Point, d: Point) -> Bool {
  (first, second) = ((b - a).cross(c - a), (b - a).cross(d - a))
  first * second < 0.0 and min(first.abs(), second.abs()) > 1e-8 * (b - a).length()
}

// Whether nothing crosses, and the middle of each of the ground's holes is left bare.
fn is_sound(inset: [Outline], ground: Rings) -> Bool {
  sides = inset.flat_map(outline => sides_of(outline.points))
  for at, (a, b) in sides {
    if sides[..at].any(((c, d)) => separates(a, b, c, d) and separates(c, d, a, b)) { return false }
  }

  inset.all(outline => outline.points.size >= 3) and ground[1..].all(hole => {
    spot = hole[0].mix(hole[2], 0.5)
    winding = sides.sum(((a, b)) => {
      turn = (a - spot).cross(b - spot)
      Int(a.y <= spot.y < b.y and turn > 0.0) - Int(b.y <= spot.y < a.y and turn < 0.0)
    })

    winding == 0
  })
}

fn time_insets(name: Str, ground: Rings, tolerance: F64, depths: [F64]) {
  start = Clock.monotonic()
  found = Skeleton.with_holes(ground[0], ground[1..], tolerance)
  allowed = seconds_since(start)
  Console.print("{name}: skeleton in {allowed} s")
  for depth in depths {
    // Pieces are made from the plain inset, so this times both. A busy machine may spoil one run.
    var taken = F64.infinity()
    for _ in 0..2 {
      again = Clock.monotonic()
      pieces = found.inset_pieces(depth)
      taken = min(taken, seconds_since(again))
      Console.print("  {pieces.size} pieces at {depth} in {taken} s")
      if taken <= allowed { break }
    }

    insist(taken <= allowed, "an inset takes no longer than its skeleton")
    insist(is_sound(found.inset(depth), ground), "an inset is sound")
  }
}

// Webs of any length, at any angle, are inset at each stage of their vanishing.
fn time_drawn_insets(seed: u32) {
  var rng = random.new(seed)
  (width, angle) = (F64(10).pow(0.5 + 3.0 * rng.float()), F64(seed % 4) * pi / 4.0)
  ground = shaken(turned_and_rounded(ladder(1200, width), angle), 0.003, seed)
  depths = List.filled_by(4, at => 0.492 + 0.001 * (F64(at) + rng.float()))
  time_insets("ladder {seed}", ground, 0.003, depths)
}

fn sunburst(count: Size, turn: F64 = 0.3, inner: F64 = 7.0) -> List<Point> {
  List.filled_by(count, at => {
    heading(turn + tau * F64(at) / F64(count)) * if at % 2 == 0 { inner } else { 10.0 }
  })
}

fn on_a_map(points: [Point]) -> List<Point> {
  points.map(point => point + vec2(512345.67, 5412345.89))
}

fn area(points: [Point]) -> F64 {
  sides_of(points).sum(((a, b)) => (a - points[0]).cross(b - points[0])) / 2.0
}

// Whether no facet is inside out, and their areas add up to the polygon's.
fn is_covered(points: [Point], found: Skeleton) -> Bool {
  areas = found.facets.map(facet => area(facet.nodes.map(node => found.nodes[node].point)))
  areas.size == points.size
    and areas.all(size => size > 0.0)
    and areas.sum().is_near(area(points), 1e-9 * area(points))
}

fn seconds_for(name: Str, points: [Point], tolerance: F64? = none) -> F64 {
  start = Clock.monotonic()
  found = Skeleton.of(points, tolerance)
  taken = seconds_since(start)
  Console.print("{name}: skeleton in {taken} s, merged within {found.merged_within}")
  insist(is_covered(points, found), "the facets cover the polygon")
  taken
}

// A crowd may take ten times as long as a jagged outline, whose events are all apart. README.md's
// times are for its own machine, so that's timed afresh, and again if the machine may have been
// busy.
fn time_crowd(name: Str, points: [Point], tolerance: F64? = none) {
  var rng = random.new(1)
  jagged = sunburst(points.size, inner: 10.0).map(point => point * (1.0 + 0.3 * rng.float()))
  for _ in 0..2 {
    if seconds_for(name, points, tolerance) <= 10.0 * seconds_for("  jagged", jagged) { return }
  }

  fail Broken { promise: "a crowd takes at most ten times as long" }
}

// Its points are rounded to about its tolerance, however fine that is.
fn time_drawn_crowd(seed: u32) {
  var rng = random.new(seed)
  digits = rng.between(4, 9)
  points = sunburst(5000, rng.float(), 4.0 + 5.0 * rng.float())
    .map(point => point.map(x => x.round_to(digits)))
  time_crowd("sunburst {seed}", points, F64(10).pow(1.5 * rng.float() - F64(digits)))
}

fn main() {
  if Env.args() is [_] {
    rounded = sunburst(30_000).map(point => point.map(x => F64(F32(x))))
    return time_crowd("sunburst in 32 bits", rounded)
  }

  for seed in 0..4 { time_drawn_crowd(u32(seed)) }
  time_crowd("sunburst on a map", on_a_map(sunburst(10_000)))
  for seed in 0..8 { time_drawn_insets(u32(seed)) }
  time_insets("surveyed ladder", shaken(ladder(2500, 3.0), 0.003, seed: 1), 0.003, [0.4943])
  time_insets("wide ladder", turned_and_rounded(ladder(5000, 100.0), 0.3), 0.001, [0.49854])
}
