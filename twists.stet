// Merging moves an event a little, and that can drag one of its arcs across another. The facet
// between the two is then twisted, and overlaps its neighbors. Merging the events in the twist too
// pulls it tight.

import ./facets { Facet, trace_facets }
import ./merging { can_merge, merge_close_events }
import ./polygon { Edge, Point, join_points }
import ./tolerances { rounding }
import ./tracks { Node, Tracks }

// Merges close events, and then the closest two in each twist, until there are no twists. That may
// bend a facet too far, so the result has to be checked.
pub fn untwist(take tracks: Tracks, edges: [Edge], tolerance: F64) -> Tracks {
  proved require can_merge(tracks, edges.size) and join_points(edges)
  claim can_merge(result, edges.size) and result.nodes.size <= old tracks.nodes.size

  first_event = edges.size

  // Each round leaves fewer events for the next.
  for _ in first_event..tracks.nodes.size {
    tracks = merge_close_events(tracks, first_event, tolerance)
    traced = trace_facets(edges, tracks.arcs) else break
    pairs = traced.filter_map(facet => closest_in_twist(facet, tracks.nodes))
    if pairs.is_empty() { break }
    for (a, b) in pairs { move_together(edit tracks.nodes, a, b) }
  }

  tracks
}

// Moves the later of two events to where the earlier one is, so that they'll be merged.
fn move_together(edit nodes: [Node], a: Size, b: Size) {
  proved require a < nodes.size and b < nodes.size

  nodes[max(a, b)] = nodes[min(a, b)]
}

// Whether two of a facet's sides cross by more than `slack`. This sees a twist that's too thin for
// cover.stet to tell from rounding.
pub fn is_twisted(facet: Facet, nodes: [Node], slack: F64 = rounding) -> Bool {
  proved require facet.stays_within(nodes.size)

  find_crossing(facet.nodes.map(node => nodes[node].point), slack) is not none
}

// The ends of the shortest side from one crossing side to the other. The facet's first two nodes
// are the polygon's own points, and can't be merged.
fn closest_in_twist(facet: Facet, nodes: [Node]) -> (Size, Size)? {
  proved require facet.stays_within(nodes.size)
  claim if result is some((a, b)) { a < nodes.size and b < nodes.size }

  outline = facet.nodes.map(node => nodes[node].point)
  (first, last) = try find_crossing(outline, rounding)
  var closest: (Size, Size)? = none, shortest = F64.infinity()
  for side in max(first, 2)..=min(last, outline.size - 2) {
    length = (outline[side + 1] - outline[side]).length()
    if length < shortest {
      closest = (facet.nodes[side], facet.nodes[side + 1])
      shortest = length
    }
  }

  closest
}

// Two sides that cross, in order. Side i runs from point i to the next.
fn find_crossing(outline: [Point], slack: F64) -> (Size, Size)? {
  for last in 2..outline.size {
    (c, d) = (outline[last], outline[(last + 1) % outline.size])
    for first in 0..last - 1 {
      (a, b) = (outline[first], outline[first + 1])
      if separates(c, d, a, b, slack) and separates(a, b, c, d, slack) { return (first, last) }
    }
  }

  none
}

// Whether c and d are on opposite sides of the line through a and b, by more than `slack`.
fn separates(a: Point, b: Point, c: Point, d: Point, slack: F64) -> Bool {
  (to_c, to_d) = ((b - a).cross(c - a), (b - a).cross(d - a))
  to_c * to_d < 0.0 and min(to_c.abs(), to_d.abs()) > slack * (b - a).length()
}
