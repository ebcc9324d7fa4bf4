// Joins a skeleton's arcs into facets.

import ./wavefront { Arc }

// The part of the polygon that one edge sweeps over. `nodes` go round it the same way as the
// polygon does, and the first two are the edge's start and end.
pub data Facet { edge: Size, nodes: List<Size> }

pub fn trace_facets(edge_count: Size, arcs: [Arc]) -> List<Facet> {
  // Going round a facet climbs the tracks of the corners at its edge's end, and descends those at
  // its start. The key is an edge and a node.
  var next_node = Map<(Size, Size), Size>()
  for arc in arcs {
    next_node[(arc.edge_before, arc.from)] = arc.to
    next_node[(arc.edge_after, arc.to)] = arc.from
  }

  var facets = List<Facet>()
  for edge in 0..edge_count {
    var nodes: List<Size> = [edge]
    var node = (edge + 1) % edge_count
    while node != edge {
      decreases next_node.size

      nodes.push(node)
      node = next_node.swap_remove((edge, node)) else panic("the arcs surround every facet")
    }

    facets.push(Facet { edge, nodes })
  }

  facets
}
