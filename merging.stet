// An event takes in the sides that are near it when it happens. A fast corner can come from further
// off and still arrive within the tolerance, which leaves two nodes where there should be one.

import graph { UnionFind }
import ./tolerances { standard_tolerance_at }
import ./tracks { Arc, Node, Tracks, end_at_events, stay_within }

// Joins the ends of each arc between two events that coincide. A group stays where its first event
// was, so a long chain of close events doesn't shrink to a point.
pub fn merge_close_events(tracks: Tracks, first_event: Size, tolerance: F64) -> Tracks {
  proved require can_merge(tracks, first_event)
  claim first_event <= result.nodes.size <= tracks.nodes.size
  claim stay_within(result.arcs, result.nodes.size) and end_at_events(result.arcs, first_event)
  claim are_all_apart(result.nodes, result.arcs, first_event, tolerance)

  // No tolerance can merge away one of the polygon's own points.
  claim every at in 0..first_event { identical(result.nodes[at], tracks.nodes[at]) }

  var groups = group_close_events(tracks, first_event, tolerance)

  var nodes = List<Node>(), new_index = List<Size>()
  nodes.reserve(tracks.nodes.size)
  new_index.reserve(tracks.nodes.size)
  spec grouped = groups
  for at, node in tracks.nodes {
    invariant groups.has_same_roots(grouped)
    invariant every earlier, index in new_index {
      root = grouped.smallest_in_set(earlier)
      0 <= root <= earlier
        and index == new_index[root]
        and identical(nodes[index], tracks.nodes[root])
        and if earlier < first_event { index == earlier } else { index >= first_event }
    }

    first = groups.find(at)
    new_index.push(if first == at { nodes.size } else { new_index[first] })
    if first == at { nodes.push(node) }
  }

  var arcs = List<Arc>()
  arcs.reserve(tracks.arcs.size)
  for arc in tracks.arcs {
    (from, to) = (new_index[arc.from], new_index[arc.to])
    if from == to { continue }

    // A ridge that's almost level may now slope the other way.
    arcs.push(
      if from < first_event or nodes[from].depth <= nodes[to].depth {
        Arc { ..arc, from, to }
      } else {
        Arc { from: to, to: from, edge_before: arc.edge_after, edge_after: arc.edge_before }
      }
    )
  }

  Tracks { nodes, arcs }
}

// Whether no arc joins two events that coincide. An arc may have been turned round since its ends
// were compared.
pub spec fn are_all_apart(nodes: [Node], arcs: [Arc], first_event: Int, tolerance: F64) -> Bool {
  every arc in arcs {
    if first_event <= arc.from < nodes.size and first_event <= arc.to < nodes.size {
      not (do_coincide(nodes[arc.from], nodes[arc.to], tolerance)
        and do_coincide(nodes[arc.to], nodes[arc.from], tolerance))
    }
  }
}

// Whether an arc's two ends are in one group, or in groups that don't coincide.
spec fn is_settled(groups: UnionFind, nodes: [Node], arc: Arc, tolerance: F64) -> Bool {
  (a, b) = (groups.smallest_in_set(arc.from), groups.smallest_in_set(arc.to))
  a == b
    or (0 <= a < nodes.size
      and 0 <= b < nodes.size
      and not do_coincide(nodes[a], nodes[b], tolerance))
}

pub spec fn can_merge(tracks: Tracks, first_event: Size) -> Bool {
  first_event <= tracks.nodes.size <= 1 << 32
    and stay_within(tracks.arcs, tracks.nodes.size)
    and end_at_events(tracks.arcs, first_event)
}

// Whether each of the polygon's own points is in a group by itself.
spec fn leaves_points_alone(groups: UnionFind, first_event: Size) -> Bool {
  every node: Size {
    if node < first_event {
      groups.smallest_in_set(node) == node
    } else {
      groups.smallest_in_set(node) >= first_event
    }
  }
}

fn group_close_events(tracks: Tracks, first_event: Size, tolerance: F64) -> UnionFind {
  proved require can_merge(tracks, first_event)
  claim leaves_points_alone(result, first_event)
  claim every arc in tracks.arcs {
    arc.from < first_event or is_settled(result, tracks.nodes, arc, tolerance)
  }

  var groups = UnionFind.new()
  var apart = tracks.arcs.filter(arc => arc.from >= first_event)
  loop {
    invariant leaves_points_alone(groups, first_event)
    invariant every arc in apart { tracks.arcs.has(arc) and arc.from >= first_event }
    invariant every arc in tracks.arcs {
      arc.from < first_event or apart.has(arc) or is_joined(groups, arc)
    }

    decreases apart.size

    var left = List<Arc>()
    for at, arc in apart {
      invariant leaves_points_alone(groups, first_event)
      invariant left.size <= at and every kept in left { apart.has(kept) }
      invariant every other in tracks.arcs {
        other.from < first_event or apart.has(other) or is_joined(groups, other)
      }

      invariant every done in apart[..at] { left.has(done) or is_joined(groups, done) }
      invariant left.size < at
        or every done in apart[..at] { is_settled(groups, tracks.nodes, done, tolerance) }

      (a, b) = (groups.find(arc.from), groups.find(arc.to))
      if do_coincide(tracks.nodes[a], tracks.nodes[b], tolerance) {
        _ = groups.union(a, b)
      } else {
        left.push(arc)
      }
    }

    if left.size == apart.size { return groups }
    apart = left
  }
}

spec fn is_joined(groups: UnionFind, arc: Arc) -> Bool {
  groups.smallest_in_set(arc.from) == groups.smallest_in_set(arc.to)
}

fn do_coincide(a: Node, b: Node, tolerance: F64) -> Bool {
  distance = max((a.point - b.point).length(), (a.depth - b.depth).abs())
  distance <= standard_tolerance_at(tolerance, min(a.depth, b.depth))
}
