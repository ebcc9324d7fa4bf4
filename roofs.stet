// Lifts a skeleton's facets into a hipped roof, which may be cut off flat.

import vectors { Vec3 }
import ./cuts { Cut }
import ./facets { Facet }
import ./insets { Outline }
import ./tracks { Node }

// How steep a roof is: its angle from the horizontal, or its rise for each unit of run. A "6 in 12"
// roof is `:slope(0.5)`.
pub type Pitch = degrees(F64) | slope(F64)

pub spec fn Pitch.is_allowed(self) -> Bool {
  match self {
    :degrees(angle) => 0.0 <= angle < 90.0
    :slope(rise) => rise >= 0.0
  }
}

// The rise for each unit of run.
pub spec fn Pitch.rise(self) -> F64 {
  match self {
    :degrees(angle) => angle.to_radians().tan()
    :slope(rise) => rise
  }
}

// The pitch was negative, vertical or not a number, or the roof's height would overflow.
pub data BadPitch {}

pub BadPitch is Shown {
  fn text(self) -> Text {
    "a pitch has to be from 0 to under 90 degrees, and give a finite height"
  }
}

// The slope above one edge. z is the height above the eaves. The corners run the same way round as
// the outline, and the first two are the edge's points, as in a Facet.
pub data RoofFacet { edge: Size, corners: List<Vec3<F64>> }

// Whether a facet's first corners are directly above these nodes, each at its depth times the
// slope.
pub spec fn RoofFacet.begins_above(self, first: [Size], nodes: [Node], slope: F64) -> Bool {
  first.size <= @corners.size and every at, node in first {
    node < nodes.size
      and identical(@corners[at].xy(), nodes[node].point)
      and identical(@corners[at].z, nodes[node].depth * slope)
  }
}

// Whether a facet's corners are just those above these nodes, each at its depth times the slope.
// One that's within the tolerance of a cut may be at the cut's height instead.
pub spec fn RoofFacet.is_whole(
  self,
  all: [Size],
  nodes: [Node],
  slope: F64,
  cut: F64,
  tolerance: F64,
) -> Bool {
  all.size == @corners.size and every at, node in all {
    node < nodes.size
      and identical(@corners[at].xy(), nodes[node].point)
      and (identical(@corners[at].z, nodes[node].depth * slope)
        or (identical(@corners[at].z, cut * slope)
          and (nodes[node].depth - cut).abs() <= tolerance))
  }
}

// Facet i is above edge i, and `height` is that of the highest point.
pub data Roof { facets: List<RoofFacet>, height: F64 }

// One piece of a flat top. Its outline and holes run as those of an inset's Piece do.
pub data TopPiece { outline: List<Vec3<F64>>, holes: List<List<Vec3<F64>>> }

pub spec fn TopPiece.is_level_at(self, height: F64) -> Bool {
  (every corner in @outline { corner.z == height }) and every hole in @holes {
    every corner in hole { corner.z == height }
  }
}

// A roof that stops at `depth`, and is flat from there on. Facet i is above edge i. Every corner of
// the `top` is at `height`, and there's no top if nothing was cut off.
pub data CutRoof { facets: List<RoofFacet>, top: List<TopPiece>, height: F64, depth: F64 }

pub fn raise(nodes: [Node], facets: [Facet], max_depth: F64, pitch: Pitch) -> Roof fails BadPitch {
  proved require every facet in facets { facet.stays_within(nodes.size) }

  slope = slope_of(pitch, max_depth)
  lifted = nodes.map(node => Vec3.of(node.point, node.depth * slope))
  Roof {
    facets: facets.map(facet => RoofFacet {
      edge: facet.edge,
      corners: facet.nodes.map(node => lifted[node]),
    }),
    height: max_depth * slope,
  }
}

pub fn raise_cut(cut: Cut, slope: F64) -> CutRoof {
  proved require cut.depth >= 0.0 and (cut.depth * slope).is_finite()
  proved require every facet in cut.facets {
    every corner in facet.corners { 0.0 <= corner.depth <= cut.depth }
  }

  claim identical(result.depth, cut.depth) and identical(result.height, cut.depth * slope)
  claim result.facets.size == cut.facets.size and result.top.size == cut.top.size
  claim every edge, facet in result.facets {
    facet.edge == edge
      and facet.corners.size == cut.facets[edge].corners.size
      and every at, node in cut.facets[edge].corners {
        identical(facet.corners[at].xy(), node.point)
          and identical(facet.corners[at].z, node.depth * slope)
      }
  }

  claim if slope >= 0.0 {
    every facet in result.facets {
      every corner in facet.corners { 0.0 <= corner.z <= result.height }
    }
  }

  claim every piece in result.top { piece.is_level_at(result.height) }

  height = cut.depth * slope
  CutRoof {
    facets: List.filled_by(cut.facets.size, edge => RoofFacet {
      edge,
      corners: cut.facets[edge].corners.map(node => Vec3.of(node.point, node.depth * slope)),
    }),
    top: cut.top.map(piece => TopPiece {
      outline: level_at(piece.outline, height),
      holes: piece.holes.map(hole => level_at(hole, height)),
    }),
    height,
    depth: cut.depth,
  }
}

fn level_at(outline: Outline, height: F64) -> List<Vec3<F64>> {
  outline.points.map(point => Vec3.of(point, height))
}

pub fn slope_of(pitch: Pitch, max_depth: F64) -> F64 fails BadPitch {
  claim succeeds == (pitch.is_allowed() and (max_depth * pitch.rise()).is_finite())
  claim if succeeds { identical(result, pitch.rise()) }
  claim if succeeds {
    every depth: F64 {
      if 0.0 <= depth <= max_depth { (depth * result).is_finite() }
    }
  }

  slope = match pitch {
    :degrees(angle) if 0.0 <= angle < 90.0 => angle.to_radians().tan()
    :slope(rise) if rise >= 0.0 => rise
    else => fail BadPitch {}
  }

  if not (max_depth * slope).is_finite() { fail BadPitch {} }
  slope
}
