// Searches for a skeleton that passes the checks. This is all in the polygon's standard form.
//
// An attempt shrinks the polygon, merges its close events, and checks the facets. Most polygons
// need just one. Where events crowd, further attempts vary the second and third of these distances:
// - `tolerance` is the caller's. The checks always go by it.
// - `merged_within` is how far apart events may be, and still be merged after shrinking.
// - `shrunk_within` is the tolerance that the wavefront is given, which is at most `merged_within`.

import ./cover { do_cover, has_backward_patch }
import ./facets { Facet, fit_together, is_one_per_edge, is_sound, trace_facets }
import ./merging { are_all_apart, can_merge, merge_close_events }
import ./polygon { Polygon }
import ./tolerances { Unstable, rounding, total_rounding }
import ./tracks { Arc, Node, Tracks, stay_within }
import ./twists { is_twisted, untwist }
import ./wavefront { shrink }

// A skeleton in its polygon's standard form.
pub type Solution {
  pub readonly nodes: List<Node>,
  pub readonly arcs: List<Arc>,
  pub readonly facets: List<Facet>,
  pub readonly merged_within: F64,
}
  claim every edge, facet in @facets { facet.edge == edge }
  claim fit_together(@facets, @arcs)
  claim @facets.size <= @nodes.size
  claim stay_within(@arcs, @nodes.size)
  claim every facet in @facets { facet.stays_within(@nodes.size) }

// Whether there's a flat facet for each edge, they cover the polygon, and close events are merged.
pub spec fn Solution.solves(self, shape: Polygon, tolerance: F64) -> Bool {
  @facets.size == shape.edges.size
    and is_one_per_edge(@facets, shape.contours)
    and @nodes.size <= shape.most_nodes()
    and @facets.all(facet => is_sound(facet, shape.edges, @nodes, tolerance))
    and do_cover(@facets, shape.edges, @nodes, tolerance)
    and are_all_apart(@nodes, @arcs, shape.edges.size, @merged_within)
}

// Whether facets overlap by more than a point's rounding, plus what's `excused`.
fn Solution.has_overlap(self, shape: Polygon, excused: F64 = 0.0) -> Bool {
  proved require @facets.size == shape.edges.size

  slack = rounding + excused
  not do_cover(@facets, shape.edges, @nodes, excused)
    or @facets.any(facet => is_twisted(facet, @nodes, slack))
    or @facets.any(facet => has_backward_patch(facet, shape.edges, @nodes, slack))
}

// Cover outranks merging. If no way is found to merge events up to the whole tolerance without an
// overlap, they're merged up to half of it, or a quarter, and so on.
pub fn solve(shape: Polygon, tolerance: F64) -> Solution fails Unstable {
  claim if succeeds { result.solves(shape, tolerance) }

  // Only rounding excuses an overlap, whatever the tolerance is.
  claim if succeeds {
    not result.has_overlap(shape) or not result.has_overlap(shape, excused: total_rounding)
  }

  // Events are only left apart after a search for a way to merge them all.
  claim if succeeds and not identical(result.merged_within, tolerance) {
    any Search.first_untwisted(searched, merged) returned none {
      searched.is_for(shape, tolerance) and identical(merged, tolerance)
    }
  }

  var search = Search { shape, tolerance }
  first = search.first_sound()
  if first is some(solution) and not solution.has_overlap(shape) { return solution }
  if search.first_untwisted(merged_within: tolerance) is some(solution) { return solution }

  for halvings in 1..=most_halvings {
    merged_within = halved(tolerance, halvings)
    if merged_within < F64.epsilon() { break }
    if search.first_untwisted(merged_within) is some(solution) { return solution }
  }

  // In a hairline sliver, rounding alone can add up to an overlap, however little is merged.
  fallback = first else fail Unstable {}
  if fallback.has_overlap(shape, excused: total_rounding) { fail Unstable {} }
  fallback
}

// A polygon in standard form is less than this far across.
const widest = 1.0

// That's enough to get from the widest to an F64's precision.
const most_halvings = 52

// Shrinking goes on to a 64th of an F64's precision, and this many steps are enough to get there.
const finest_shrinking = F64.epsilon() / 64.0
const shrinking_steps = 31

// A tolerance that's wider than the polygon is halved from the polygon's width.
fn halved(tolerance: F64, times: Size) -> F64 { min(tolerance, widest).ldexp(-times) }

// The tolerances to shrink with. Each is a quarter of the one before, and attempts keep to these
// steps so that they can share their shrinkings.
fn shrinking_step(tolerance: F64, step: Size) -> F64 { min(tolerance, widest).ldexp(-2 * step) }

// Shrinking takes far longer than merging, so a search keeps each shrinking that it has made.
type Search { shape: read Polygon, tolerance: F64, shrinkings: List<Shrinking> = [] }
  claim every shrinking in @shrinkings { could_be_of(shrinking.tracks, @shape) }

// There are no tracks if the polygon was unstable.
data Shrinking { shrunk_within: F64, tracks: Tracks? }

spec fn could_be_of(found: Tracks?, shape: Polygon) -> Bool {
  if found is some(tracks) {
    can_merge(tracks, shape.points.size) and tracks.nodes.size <= shape.most_nodes()
  }
}

spec fn Search.is_for(self, shape: Polygon, tolerance: F64) -> Bool {
  identical(@shape, shape) and identical(@tolerance, tolerance)
}

// The first attempt that merges up to the whole tolerance and is sound, though it may overlap.
//
// Each merged event moves its corners a little. Where hundreds crowd together, as in the middle of
// a sunburst, that can add up. The polygon is then shrunk more finely, which leaves the merging
// until afterward. That can also separate the two sides of a hairline slit.
fn Search.first_sound(edit self) -> Solution? {
  claim @is_for((old self).shape, old @tolerance)
  claim if result is some(solution) {
    solution.solves(@shape, @tolerance) and identical(solution.merged_within, @tolerance)
  }

  for step in 0..shrinking_steps {
    shrunk_within = shrinking_step(@tolerance, step)
    if @tracks(shrunk_within) is some(tracks)
        and @solution_from(tracks, merged_within: @tolerance) is some(solution) {
      return solution
    }

    if shrunk_within < finest_shrinking { break }
  }

  none
}

// The first attempt that's sound and has no overlap, once its twists have been pulled tight.
//
// Merging can drag an arc over its neighbor, so that their facets overlap by about the distance
// that's merged. A much finer shrinking usually avoids that, and untwisting one of several nearly
// always does. In a crowd of events that may bend the facets too far every time, and it's none.
fn Search.first_untwisted(edit self, merged_within: F64) -> Solution? {
  claim @is_for((old self).shape, old @tolerance)
  claim if result is some(solution) {
    solution.solves(@shape, @tolerance)
      and not solution.has_overlap(@shape)
      and identical(solution.merged_within, merged_within)
  }

  for shrunk_within in shrinkings_to_untwist(@tolerance, merged_within) {
    tracks = @tracks(shrunk_within) else continue
    untwisted = untwist(tracks, @shape.edges, merged_within)
    solution = @solution_from(untwisted, merged_within) else continue
    if not solution.has_overlap(@shape) { return solution }
  }

  none
}

// Untwisting starts from this step, which is about a thousandth of the tolerance. It starts from a
// finer one if it wouldn't otherwise have this many shrinkings to choose from.
const untwisting_step = 5
const fewest_choices = 2

// The tolerances to shrink with before untwisting, from the finest up to `merged_within`.
fn shrinkings_to_untwist(tolerance: F64, merged_within: F64) -> List<F64> {
  var choices = List<F64>()

  // Half the tolerance is between two steps. Most searches that get that far end there, so
  // it's worth a shrinking of its own.
  if merged_within == halved(tolerance, 1) { choices.push(merged_within) }

  for step in 0..shrinking_steps {
    shrunk_within = shrinking_step(tolerance, step)
    if shrunk_within <= merged_within { choices.push(shrunk_within) }
    if step >= untwisting_step and choices.size >= fewest_choices { break }
  }

  choices.reversed()
}

// It's none if the polygon is unstable with this tolerance.
fn Search.tracks(edit self, shrunk_within: F64) -> Tracks? {
  claim @is_for((old self).shape, old @tolerance) and could_be_of(result, @shape)

  if @shrinkings.first_where(made => made.shrunk_within == shrunk_within) is some(made) {
    return made.tracks
  }

  tracks: Tracks? = shrink(@shape, shrunk_within) catch Unstable(_) { none }
  @shrinkings.push(Shrinking { shrunk_within, tracks })
  tracks
}

// Merges close events, and traces the facets. It's none if they fail a check.
fn Search.solution_from(self, unmerged: Tracks, merged_within: F64) -> Solution? {
  proved require can_merge(unmerged, @shape.points.size)
  proved require unmerged.nodes.size <= @shape.most_nodes()
  claim if result is some(solution) {
    solution.solves(@shape, @tolerance) and identical(solution.merged_within, merged_within)
  }

  Tracks { nodes, arcs } = merge_close_events(unmerged, @shape.points.size, merged_within)
  facets = try trace_facets(@shape.edges, arcs)
  if not facets.all(facet => is_sound(facet, @shape.edges, nodes, @tolerance)) { return none }
  if not do_cover(facets, @shape.edges, nodes, @tolerance) { return none }
  Solution { nodes, arcs, facets, merged_within }
}
