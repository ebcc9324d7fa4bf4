// Cuts a skeleton's facets off at a depth.

import ./facets { Facet }
import ./insets { point_at }
import ./wavefront { Node }

// The depth that a cut is made at. Events up to `passed` count as having happened, as they do in an
// inset. Moving the cut to the last of them, and not them to the cut, keeps the facets flat.
pub fn depth_to_cut(nodes: [Node], asked: F64, passed: F64) -> F64 {
  var depth = asked
  for node in nodes {
    if depth < node.depth <= passed { depth = node.depth }
  }

  depth
}

// The corners of the part of a facet that's no deeper than `depth`.
pub fn cut_facet(facet: Facet, nodes: [Node], depth: F64) -> List<Node> {
  proved require facet.stays_within(nodes.size)

  with_crossings(facet.nodes.map(node => nodes[node]), depth).filter(at => at.depth <= depth)
}

// Adds a corner wherever a side goes through a depth. It's worked out from the side's lower end, so
// that the facet across the side and an inset both get the very same point.
fn with_crossings(corners: [Node], depth: F64) -> List<Node> {
  var ring = List<Node>()
  for at, from in corners {
    to = corners.get(at + 1) else corners[0]
    (low, high) = if from.depth < to.depth { (from, to) } else { (to, from) }
    ring.push(from)
    if low.depth < depth < high.depth {
      ring.push(Node { point: point_at(low, high, depth), depth })
    }
  }

  ring
}
