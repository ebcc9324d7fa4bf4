// Where events crowd, many ways of merging them are tried. Shrinking the polygon takes far longer
// than merging does, so they share the few shrinkings that are made.

import ./merging { can_merge }
import ./polygon { Polygon }
import ./tolerances { Unstable }
import ./tracks { Tracks }
import ./wavefront { shrink }

// The tracks that a polygon has left, with each tolerance that has been asked for so far.
pub type Tries { pub readonly shape: read Polygon, made: List<Try> }
  claim every made in @made { could_be_of(made.tracks, @shape) }

data Try { tolerance: F64, tracks: Tracks? }

spec fn could_be_of(found: Tracks?, shape: Polygon) -> Bool {
  if found is some(tracks) {
    can_merge(tracks, shape.points.size) and tracks.nodes.size <= shape.most_nodes()
  }
}

pub fn Tries.new(shape: Polygon) -> Tries { Tries { shape, made: [] } }

// It's none if the polygon is unstable with this tolerance.
pub fn Tries.tracks(edit self, tolerance: F64) -> Tracks? {
  claim identical(@shape, (old self).shape) and could_be_of(result, @shape)

  if @made.first_where(made => made.tolerance == tolerance) is some(made) { return made.tracks }
  tracks: Tracks? = shrink(@shape, tolerance) catch Unstable(_) { none }
  @made.push(Try { tolerance, tracks })
  tracks
}
