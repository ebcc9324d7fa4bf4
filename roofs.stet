// Lifts a skeleton's facets into a hipped roof.

import vectors { Vec3 }
import ./facets { Facet }
import ./wavefront { Node }

// How steep a roof is: its angle from the horizontal, or its rise for each unit of run. A "6 in 12"
// roof is `:slope(0.5)`.
pub type Pitch = degrees(F64) | slope(F64)

pub spec fn Pitch.is_allowed(self) -> Bool {
  match self {
    :degrees(angle) => 0.0 <= angle < 90.0
    :slope(rise) => rise >= 0.0
  }
}

// The rise for each unit of run.
pub spec fn Pitch.rise(self) -> F64 {
  match self {
    :degrees(angle) => angle.to_radians().tan()
    :slope(rise) => rise
  }
}

// The pitch was negative, vertical or not a number, or the roof's height would overflow.
pub data BadPitch {}

pub BadPitch is Shown {
  fn text(self) -> Text {
    "a pitch has to be from 0 to under 90 degrees, and give a finite height"
  }
}

// The slope above one edge. z is the height above the eaves. The corners run the same way round as
// the outline, and the first two are the edge's points, as in a Facet.
pub data RoofFacet { edge: Size, corners: List<Vec3<F64>> }

// Facet i is above edge i, and `height` is that of the highest point.
pub data Roof { facets: List<RoofFacet>, height: F64 }

pub fn raise(nodes: [Node], facets: [Facet], max_depth: F64, pitch: Pitch) -> Roof fails BadPitch {
  proved require every facet in facets { facet.stays_within(nodes.size) }

  slope = match pitch {
    :degrees(angle) if 0.0 <= angle < 90.0 => angle.to_radians().tan()
    :slope(rise) if rise >= 0.0 => rise
    else => fail BadPitch {}
  }

  height = max_depth * slope
  if not height.is_finite() { fail BadPitch {} }

  lifted = nodes.map(node => Vec3.of(node.point, node.depth * slope))
  Roof {
    facets: facets.map(facet => RoofFacet {
      edge: facet.edge,
      corners: facet.nodes.map(node => lifted[node]),
    }),
    height,
  }
}
