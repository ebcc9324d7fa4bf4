// What a shrinking polygon leaves behind: the tracks of its corners, and the nodes where they meet.

import ./polygon { Point }

// A point of the polygon, or a place where an event happened.
pub data Node { point: Point, depth: F64 }

// The track of one corner, from the node where it began to the node where it ended, which is at
// least as deep. The corner joined the end of `edge_before` to the start of `edge_after`.
pub data Arc { from: Size, to: Size, edge_before: Size, edge_after: Size }

// Node i is the polygon's point i, and the events come after those.
pub data Tracks { nodes: List<Node>, arcs: List<Arc> }

// Whether no arc ends at one of the polygon's own points, which are the nodes before `first_event`.
pub spec fn end_at_events(arcs: [Arc], first_event: Int) -> Bool {
  every arc in arcs { arc.to >= first_event }
}

// Whether each arc's two ends are among this many nodes.
pub spec fn stay_within(arcs: [Arc], node_count: Int) -> Bool {
  every arc in arcs { arc.from < node_count and arc.to < node_count }
}
