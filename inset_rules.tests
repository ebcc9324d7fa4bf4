// Checks an inset against the rules in NOTES.md, with none of the package's geometry.

import ./rules { Ground, area, contains, deepest_crossing, facet_outlines, size_of, winding }
import ./skeleton { Outline, Piece, Point, Skeleton }

// `slack` is how far from its depth the inset may gain or lose ground, at any of the spots.
pub fn expect_sound_inset(ground: Ground, found: Skeleton, depth: F64, spots: [Point], slack: F64) {
  (pieces, outlines) = (found.inset_pieces(depth), found.inset(depth))
  expect_sound_outlines(ground, outlines)
  expect_sound_pieces(ground, pieces)
  expect pieces.sum(piece => 1 + piece.holes.size) == outlines.size

  (facets, walls, sense) = (facet_outlines(found), ground.walls(), area(ground.outline).sign())
  for Outline { points, edges } in outlines {
    for at, edge in edges {
      for end in [at, (at + 1) % points.size] {
        expect walls[edge].depth_of(points[end]).is_near(depth, 2.0 * slack + found.tolerance)
      }
    }
  }

  for spot in spots {
    // Each hole is in its own outline and in none of its other holes, and no two pieces overlap.
    layers = layers_at(pieces, spot)
    expect layers.all(layer => layer >= 0) and layers.sum() <= 1
    expect F64(outlines.sum(outline => winding(outline.points, spot))) == F64(layers.sum()) * sense

    edge = facets.find_where(facet => contains(facet, spot)) else {
      expect layers.sum() == 0
      continue
    }

    // A facet may be a few tolerances from flat, but no spot is deeper than its deepest node.
    deepest = found.facets[edge].nodes.map(node => found.nodes[node].depth).max()
      else panic("a facet has nodes")
    beyond = min(walls[edge].depth_of(spot), deepest) - depth
    expect layers.sum() == Int(beyond > 0.0) or beyond.abs() <= slack
  }
}

fn expect_sound_outlines(ground: Ground, outlines: [Outline]) {
  for Outline { points, edges } in outlines {
    expect points.size >= 3 and edges.size == points.size
    expect area(points) * area(ground.outline) > 0.0 or not ground.holes.is_empty()

    // One that crosses itself right at a corner goes twice round some ground, or backward.
    for at, corner in points {
      (ahead, behind) =
        (points[(at + 1) % points.size], points[(at + points.size - 1) % points.size])
      turns = winding(points, corner.mix(behind.mix(ahead, 0.5), 0.125))
      expect turns == 0 or F64(turns) == area(points).sign()
    }
  }

  expect deepest_crossing(outlines.map(outline => outline.points))
    <= 1e-12 * size_of(ground.outline)
  expect outlines.map(outline => outline.edges[0]).is_sorted()
}

fn expect_sound_pieces(ground: Ground, pieces: [Piece]) {
  sense = area(ground.outline).sign()
  expect pieces.filter_map(piece => lowest_edge([piece.outline] + piece.holes)).is_sorted()
  for piece in pieces {
    expect area(piece.outline.points) * sense > 0.0
    expect piece.holes.all(hole => area(hole.points) * sense < 0.0)
    expect piece.holes.filter_map(hole => lowest_edge([hole])).is_sorted()

    // No sliver lies on another piece.
    if piece.outline.points is [a, b, c] {
      expect layers_at(pieces, a.mix(b, 0.5).mix(c, 0.25)).sum() <= 1
    }
  }
}

fn lowest_edge(outlines: [Outline]) -> Size? { outlines.flat_map(outline => outline.edges).min() }

// For each piece, it's 1 if that covers the spot, and 0 if it doesn't.
fn layers_at(pieces: [Piece], spot: Point) -> List<Int> {
  pieces.map(piece => {
    Int(contains(piece.outline.points, spot))
      - piece.holes.count(hole => contains(hole.points, spot))
  })
}
