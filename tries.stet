// Where events crowd, many ways of merging them are tried. Shrinking the polygon takes far longer
// than merging does, so they share the few shrinkings that are made.

import ./merging { can_merge }
import ./polygon { Polygon }
import ./wavefront { Tracks, Unstable, shrink }

// The tracks that a polygon has left, with each tolerance that has been asked for so far.
pub type Tries { pub readonly shape: read Polygon, made: List<Try> }
  claim every made in @made { identical(made.tracks, tracks_of(@shape, made.tolerance)) }

data Try { tolerance: F64, tracks: Tracks? }

pub fn Tries.new(shape: Polygon) -> Tries { Tries { shape, made: [] } }

pub fn Tries.tracks(edit self, tolerance: F64) -> Tracks? {
  claim identical(@shape, (old self).shape) and identical(result, tracks_of(@shape, tolerance))

  if @made.first_where(made => made.tolerance.bits() == tolerance.bits()) is some(made) {
    return made.tracks
  }

  tracks = tracks_of(@shape, tolerance)
  @made.push(Try { tolerance, tracks })
  tracks
}

fn tracks_of(shape: Polygon, tolerance: F64) -> Tracks? {
  claim if result is some(tracks) {
    can_merge(tracks, shape.points.size) and tracks.nodes.size <= shape.most_nodes()
  }

  shrink(shape, tolerance) catch Unstable(_) { return none }
}
