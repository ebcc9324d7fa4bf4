// Times large inputs, and fails if one is slower than README.md says or gets an unsound answer.
// test/times.sh runs it, and slow/sunburst.sh runs it with the argument `largest`.

import skeleton { Point, Skeleton }
import ./checks { is_covered, is_sound }
import ./shapes { Contours }

data Broken { promise: Text }

Broken is Shown {
  fn text(self) -> Text { "it isn't so that {@promise}" }
}

fn insist(is_kept: Bool, promise: Str) {
  if not is_kept { fail Broken { promise } }
}

fn seconds_since(start: MonotonicTime) -> F64 { (Clock.monotonic() - start).float_seconds() }

fn time_insets(name: Str, ground: Contours, tolerance: F64, depths: [F64]) {
  start = Clock.monotonic()
  found = Skeleton.with_holes(ground[0], ground[1..], tolerance)
  allowed = seconds_since(start)
  Console.print("{name}: skeleton in {allowed} s")
  for depth in depths {
    // Pieces are made from the plain inset, so this times both. A busy machine may spoil one run.
    var taken = F64.infinity()
    for _ in 0..2 {
      again = Clock.monotonic()
      pieces = found.inset_pieces(depth)
      taken = min(taken, seconds_since(again))
      Console.print("  {pieces.size} pieces at {depth} in {taken} s")
      if taken <= allowed { break }
    }

    insist(taken <= allowed, "an inset takes no longer than its skeleton")
    insist(is_sound(found.inset(depth), ground), "an inset is sound")
  }
}

fn seconds_for(name: Str, points: [Point], tolerance: F64? = none) -> F64 {
  start = Clock.monotonic()
  found = Skeleton.of(points, tolerance)
  taken = seconds_since(start)
  Console.print("{name}: skeleton in {taken} s, merged within {found.merged_within}")
  insist(is_covered(points, found), "the facets cover the polygon")
  taken
}

// A crowd may take ten times as long as a jagged outline, whose events are all apart. README.md's
// times are for its own machine, so that's timed afresh, and again if the machine may have been
// busy.
fn time_crowd(name: Str, points: [Point], tolerance: F64? = none) {
  jagged = shapes.jagged(points.size)
  for _ in 0..2 {
    if seconds_for(name, points, tolerance) <= 10.0 * seconds_for("  jagged", jagged) { return }
  }

  fail Broken { promise: "a crowd takes at most ten times as long" }
}

fn time_all_but_largest() {
  for seed in 0..4 {
    (points, tolerance) = shapes.drawn_sunburst(u32(seed))
    time_crowd("sunburst {seed}", points, tolerance)
  }

  time_crowd("sunburst on a map", shapes.sunburst_on_a_map())
  for seed in 0..8 {
    (ground, depths) = shapes.drawn_ladder(u32(seed))
    time_insets("ladder {seed}", ground, 0.003, depths)
  }

  time_insets("surveyed ladder", shapes.surveyed_ladder(), 0.003, [0.4943])
  time_insets("wide ladder", shapes.wide_ladder(), 0.001, [0.49854])
}

fn main() -> u8 {
  match Env.args() {
    [] => time_all_but_largest()
    ["largest"] => time_crowd("sunburst in 32 bits", shapes.sunburst_in_32_bits())
    else => {
      Log.line("usage: bench [largest]")
      return 2
    }
  }

  0
}
