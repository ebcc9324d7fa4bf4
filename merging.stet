// An event takes in the sides that are near it when it happens. A fast corner can come from further
// off and still arrive within the tolerance, which leaves two nodes where there should be one.

import graph { UnionFind }
import ./wavefront { Arc, Node, Tracks, end_at_events, stay_within, tolerance_at }

// Joins the ends of each arc between two events that coincide. A group stays where its first event
// was, so a long chain of close events doesn't shrink to a point.
pub fn merge_close_events(tracks: Tracks, first_event: Size, tolerance: F64) -> Tracks {
  proved require can_merge(tracks, first_event)
  claim first_event <= result.nodes.size <= tracks.nodes.size
  claim stay_within(result.arcs, result.nodes.size)

  var groups = group_close_events(tracks, first_event, tolerance)

  var nodes = List<Node>(), new_index = List<Size>()
  spec grouped = groups
  for at, node in tracks.nodes {
    invariant groups.has_same_roots(grouped)
    invariant new_index.size == at and min(at, first_event) <= nodes.size <= at
    invariant every index in new_index { index < nodes.size }

    first = groups.find(at)
    new_index.push(if first == at { nodes.size } else { new_index[first] })
    if first == at { nodes.push(node) }
  }

  var arcs = List<Arc>()
  for arc in tracks.arcs {
    (from, to) = (new_index[arc.from], new_index[arc.to])
    if from == to { continue }

    // A ridge that's almost level may now slope the other way.
    arcs.push(
      if nodes[from].depth <= nodes[to].depth {
        Arc { ..arc, from, to }
      } else {
        Arc { from: to, to: from, edge_before: arc.edge_after, edge_after: arc.edge_before }
      }
    )
  }

  Tracks { nodes, arcs }
}

spec fn can_merge(tracks: Tracks, first_event: Size) -> Bool {
  first_event <= tracks.nodes.size <= 1 << 32
    and stay_within(tracks.arcs, tracks.nodes.size)
    and end_at_events(tracks.arcs, first_event)
}

// Whether each of the polygon's own points is in a group by itself.
spec fn leaves_points_alone(groups: UnionFind, first_event: Size) -> Bool {
  every node: Size {
    if node < first_event {
      groups.smallest_in_set(node) == node
    } else {
      groups.smallest_in_set(node) >= first_event
    }
  }
}

fn group_close_events(tracks: Tracks, first_event: Size, tolerance: F64) -> UnionFind {
  proved require can_merge(tracks, first_event)
  claim leaves_points_alone(result, first_event)

  var groups = UnionFind.new()
  var apart = tracks.arcs.filter(arc => arc.from >= first_event)
  loop {
    invariant leaves_points_alone(groups, first_event)
    invariant every arc in apart { tracks.arcs.has(arc) and arc.from >= first_event }
    decreases apart.size

    count = apart.size
    apart.retain(arc => {
      invariant leaves_points_alone(groups, first_event)

      (a, b) = (groups.find(arc.from), groups.find(arc.to))
      is_close = do_coincide(tracks.nodes[a], tracks.nodes[b], tolerance)
      if is_close { _ = groups.union(a, b) }
      not is_close
    })

    if apart.size == count { return groups }
  }
}

fn do_coincide(a: Node, b: Node, tolerance: F64) -> Bool {
  distance = max((a.point - b.point).length(), (a.depth - b.depth).abs())
  distance <= tolerance_at(tolerance, min(a.depth, b.depth))
}
