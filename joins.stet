// What holes add to an event: rings that meet are joined, and each hole has to find its region.

part of wavefront

// A corner where a ring was cut. Its wedge of ground opens counterclockwise from `heading`, and all
// else around it is behind the ring.
data Joint { heading: F64, turn: F64 }

fn Wavefront.joint(self, ring: Ring, at: Size) -> Joint {
  proved require @has_side(ring, at)

  direction = @edges[ring.corners[at].edge_after].direction
  Joint { heading: direction.y.atan2(direction.x), turn: ring.corners[at].turn }
}

// If two joints at one point swap the sides that follow them, these are their new turns.
fn Joint.turns_with(self, other: Joint) -> (F64, F64) {
  between = other.heading - @heading + if other.heading < @heading { tau } else { 0.0 }
  (@turn + between, other.turn + tau - between)
}

// The angle by which what's behind two joints overlaps. It's 0 or less if they face each other.
fn Joint.overlap_with(self, other: Joint) -> F64 {
  (first, second) = @turns_with(other)
  max(first, second) - pi
}

// One of the stretches that a hole is cut into turns right, and goes round it. Any others have
// closed round islands, so cutting them out leaves the rest turning even further to the right.
fn Ring.stretch_round_hole(self, sides: [Size]) -> Size? {
  proved require every side in sides { side < @corners.size }

  List
    .filled_by(sides.size, at => @turning_between(sides[(at + 1) % sides.size], sides[at]))
    .find_max_by(left_over => left_over)
}

// Each list has what an event left of some rings. One ring from each is joined, at the two corners
// that face each other.
fn Wavefront.join(self, take ours: List<Ring>, take theirs: List<Ring>, node: Size) -> List<Ring>
    fails Unstable {
  proved require @holds(ours, node + 1) and @holds(theirs, node + 1)
  claim if succeeds { @holds(result, node + 1) }
  claim if succeeds {
    events_left(result) == events_left(old ours) + events_left(old theirs) - 2
  }

  (our, their) = @facing(ours, theirs, node) else fail Unstable {}
  (first, second) = (ours.remove(our.ring), theirs.remove(their.ring))
  ours.append(theirs)
  ours.push(@spliced(first, our.at, second, their.at))
  ours
}

// The two new corners that face each other most nearly. Only a hole can meet another ring, since
// outlines don't share any ground.
fn Wavefront.facing(self, ours: [Ring], theirs: [Ring], node: Size) -> (Place, Place)? {
  proved require @owns_all(ours) and @owns_all(theirs)
  claim if result is some((our, their)) { can_join(ours, our, theirs, their) }

  var best: (Place, Place)? = none, least = F64.infinity()
  their_joints = joints_at(theirs, node)
  for our in joints_at(ours, node) {
    for their in their_joints {
      if not ours[our.ring].is_hole and not theirs[their.ring].is_hole { continue }
      overlap = @joint(ours[our.ring], our.at).overlap_with(@joint(theirs[their.ring], their.at))
      if overlap < least { (best, least) = ((our, their), overlap) }
    }
  }

  best
}

spec fn can_join(ours: [Ring], our: Place, theirs: [Ring], their: Place) -> Bool {
  our.is_in(ours) and their.is_in(theirs) and (ours[our.ring].is_hole or theirs[their.ring].is_hole)
}

// Has each of two rings turn onto the other, at corners that are in the same place.
fn Wavefront.spliced(self, first: Ring, first_at: Size, second: Ring, second_at: Size) -> Ring {
  proved require @has_side(first, first_at) and @has_side(second, second_at)
  claim @owns(result) and result.corners.size == first.corners.size + second.corners.size
  claim result.is_hole == (first.is_hole and second.is_hole)
  claim every count: Int {
    if first.began_within(count) and second.began_within(count) { result.began_within(count) }
  }

  (a, b) = (first.corners[first_at], second.corners[second_at])
  (onto, back) = @joint(first, first_at).turns_with(@joint(second, second_at))
  var corners: List<Corner> = [@new_corner(a.node, a.origin, a.edge_before, b.edge_after, onto)]
  corners.extend(second.corners[second_at + 1..])
  corners.extend(second.corners[..second_at])
  corners.push(@new_corner(a.node, a.origin, b.edge_before, a.edge_after, back))
  corners.extend(first.corners[first_at + 1..])
  corners.extend(first.corners[..first_at])
  Ring { corners, depth: first.depth, is_hole: first.is_hole and second.is_hole }
}

// Makes a region of each outline, and gives each hole to the outline that's around it. `touched`
// came out of an event, and `untouched` took no part in it.
fn Wavefront.regions_of(
  self,
  take touched: List<Ring>,
  take untouched: List<Ring>,
  node: ProofOnly<Size>,
) -> List<Region> fails Unstable {
  proved require @holds(touched, node + 1) and @holds(untouched, node + 1)
  claim if succeeds { @can_shrink(result, node + 1) }
  claim if succeeds {
    events_left_in(result) == events_left(old touched) + events_left(old untouched)
  }

  // An outline that took no part has the new islands inside it, so it only gets what they don't.
  is_enclosed = untouched.any(ring => not ring.is_hole)
  touched.append(untouched)
  var regions = List<Region>(), holes = List<Ring>()
  spec all = touched
  for at, ring in take touched {
    invariant events_left_in(regions) + events_left(holes) == events_left(all[..at])
    invariant @can_shrink(regions, node + 1) and @holds(holes, node + 1)

    if ring.is_hole { holes.push(ring) } else { regions.push([ring]) }
  }

  if holes.is_empty() { return regions }

  // Leaving out the longest keeps the time for all these searches within the square.
  longest = regions.find_max_by(region => region[0].corners.size) else fail Unstable {}
  rest = if is_enclosed { regions.size - 1 } else { longest }
  outlines = List.filled_by(regions.size, at => if at == rest {
    []
  } else {
    regions[at][0].corners.map(corner => corner.point_after(0.0))
  })

  // A hole's ring may be touching an outline just now, but its own edges are the depth away.
  spec (waiting, settled) = (holes, events_left_in(regions))
  for at, hole in take holes {
    invariant events_left_in(regions) == settled + events_left(waiting[..at])

    spot = @edges[hole.corners[0].edge_after].start
    regions[outlines.find_where(outline => surrounds(outline, spot)) else rest].push(hole)
  }

  regions
}
