# skeleton

Finds the straight skeleton of a polygon, with or without holes, by moving every edge inward at the same speed. From that one construction you get sharp-cornered insets at any depth, and a hipped roof with one facet for each edge, which may be cut off flat.

Add it to a Stet program with `stet add PATH/TO/THIS/FOLDER local/skeleton`.

```stet
import local/skeleton { Skeleton }
import vectors { vec2 }

fn main() {
  house = Skeleton.of([vec2(0.0, 0.0), vec2(10.0, 0.0), vec2(10.0, 4.0), vec2(0.0, 4.0)])

  for piece in house.inset(1.0) {
    Console.print("inset {piece.points.map(point => (point.x, point.y))}")
  }

  roof = house.roof(:slope(0.5))  // Or :degrees(30.0).
  for facet in roof.facets {
    Console.print("edge {facet.edge} {facet.corners.map(at => (at.x, at.y, at.z))}")
  }
}
```
```text
inset [(1, 1), (9, 1), (9, 3), (1, 3)]
edge 0 [(0, 0, 0), (10, 0, 0), (8, 2, 1), (2, 2, 1)]
edge 1 [(10, 0, 0), (10, 4, 0), (8, 2, 1)]
edge 2 [(10, 4, 0), (0, 4, 0), (2, 2, 1), (8, 2, 1)]
edge 3 [(0, 4, 0), (0, 0, 0), (2, 2, 1)]
```

demo/main.stet is a longer program to start from. It draws nested borders, a beveled B and a house round a courtyard. Build it with `stet build demo/main.stet -o tmp/demo`, and run `tmp/demo > tmp/demo.svg`.

## Calls
| Call | What it gives |
|-|-|
| `Skeleton.of(points)` | The skeleton. The points may run either way round, and the first may be repeated at the end. Edge i runs from point i to the next. It fails with a `PolygonError`, which says where, if the polygon isn't simple. |
| `Skeleton.of(points, tolerance: 0.01)` | The same, with events that are within that distance handled as one. |
| `Skeleton.with_holes(outline, holes)` | The same for an outline with any number of holes, and it takes a tolerance too. A bad hole fails with a `HoleError`. See below. |
| `inset(depth)` | An `Outline` for each piece that's left at that depth, with its `points`, and the `edges` that its sides came from. If pieces have holes, each of those is an `Outline` in the list too. A negative depth fails with `BadDepth`. |
| `inset_pieces(depth)` | The same inset, as a `Piece` for each piece, with its `outline` and its own `holes`. |
| `roof(pitch)` | A `Roof`, with its `height` and its `facets`, whose `corners` are in 3D. A pitch that's negative or vertical fails with `BadPitch`. |
| `cut_roof(pitch, depth)` | A `CutRoof`, which stops at that depth and has a flat `top`. A depth that isn't more than 0 fails with `BadCutDepth`, and a pitch that `roof` refuses fails with `BadPitch`. See below. |
| `nodes`, `arcs`, `facets` | The skeleton itself. A node has a `point` and a `depth`. Arcs and facets refer to nodes by index, which suits a mesh. |
| `is_clockwise` | Which way round the outline runs, if y is up. |
| `contours` | The outline and then each hole. Each has the points and edges from `first` up to `end`. A hole `is_reversed` if you gave it the same way round as the outline. |
| `max_depth` | The depth of the last event. |
| `tolerance`, `merged_within` | The tolerance that was used, and the distance up to which events were merged. They're equal, unless events were left apart to keep facets from overlapping. |

Facets and pieces run the same way round as the outline. A facet may be concave. No two pieces cover the same ground. A polygon with hairline slits, a hundred-millionth of its size or less, may be refused as `Unstable`. A pitch is `:degrees(angle)`, or `:slope(rise)` for each unit of run.

**The tolerance** is a distance. It's about a billionth of the polygon's size by default, which only makes up for rounding. For measured points, pass about ten times their error, so that a nearly square tower gets one peak. Merging moves nodes, so facets are then only flat to within a few tolerances, and it can reshape the roof, as shown below. Where many events crowd about a tolerance apart, as in the middle of a rounded star:
- Two events may be left within the tolerance of each other, if they're only joined through one that's further off.
- An inset that's taken among them has its twists and inside-out slivers cut off, and pieces that cross are joined. So an edge may lose its side early, and the inset may be empty early. Sound pieces aren't changed, but a sliver that lies on another piece is dropped.
- If every merging that the package tries makes facets overlap, some events are left apart. `merged_within` is then less than `tolerance`, and is usually half of it.

**A small thing can change the whole answer,** and by far more than the tolerance.
- **A tolerance can make two inward corners collide** that would just miss each other, and that reshapes the roof beyond them. Insets and roofs go by the skeleton with its events merged, and nothing tells you that it differs. Take (0, 0), (7, 0), (9, 3), (8, 0), (12, 0), (11.005, 3), (13, 0), (20, 0), (20, 20), (0, 20). Its inset at 5 has an area of 26.9 at the default tolerance. At 0.001, the tips of its two notches collide, and the area is 52.3.
- **Inward corners are never beveled,** so a very sharp one moves far and fast. A hairline notch in a traced outline can then cut a shallow inset in two. Take (0, 0), (20, 0), (20, 20), (10.0005, 20), (10, 19), (9.9995, 20), (0, 20). Its notch is 1 deep and 0.001 wide, and its inset at 0.1 is two pieces. Remove such notches first if you don't want that.

**Time** grows with the square of the number of points: about 30 ms for 1,000, 3 s for 10,000 and 30 s for 30,000, or up to twice that if they're in thousands of holes. Where events crowd about a tolerance apart, it takes several tries, and may take ten times as long. A sunburst with rounded points takes about 10 s for 10,000, and 2 to 3 minutes for 30,000. The slowest kinds that have been found are a rough circle under a tolerance, at about 20 s and 4½ minutes, and a surveyed grille whose tolerance is no more than its points' error. That takes about 30 s for 2,500 holes, and up to 11 minutes for 7,500.

Insets and roofs cost less, and usually far less. Even where thousands of webs vanish at once, an inset took under half as long as its skeleton in every trial. An inset compares the sides whose boxes overlap, so for a sunburst, or rings within rings, its time grows with the square too. So does a cut roof's, and a cut right at an event of a facet with 20,000 corners can take a few seconds.

## Holes
```stet
import local/skeleton { Skeleton }
import vectors { vec2 }

fn main() {
  walls = [vec2(0.0, 0.0), vec2(20.0, 0.0), vec2(20.0, 20.0), vec2(0.0, 20.0)]
  courtyard = [vec2(6.0, 6.0), vec2(6.0, 14.0), vec2(14.0, 14.0), vec2(14.0, 6.0)]
  house = Skeleton.with_holes(walls, [courtyard])

  for piece in house.inset_pieces(1.0) {
    Console.print("outline from edges {piece.outline.edges}")
    for hole in piece.holes { Console.print("hole from edges {hole.edges}") }
  }
}
```
```text
outline from edges [0, 1, 2, 3]
hole from edges [4, 5, 6, 7]
```

- **Giving them.** A hole may run either way round, and may repeat its first point at the end. Points and edges are numbered straight through: the outline's, and then each hole's. A repeated first point has no number.
- **Facets.** Each edge of a hole owns one. It begins with the edge's two points, which are swapped if the hole runs the same way round as the outline.
- **Insets.** A piece's holes run the opposite way to its outline, so all that `inset` gives can be filled as one path, by the even-odd rule or the nonzero rule. An island in a hole is a piece of its own. A piece may have several sides from one edge.
- **Refusals.** A `HoleError` has the `hole` at fault, counted from 0, and its `problem`:

| `problem` | The hole |
|-|-|
| `:malformed(error)` | would be refused as an outline, with this `PolygonError`. |
| `:touches_outline(a, b)` | touches or crosses the outline's edge a, with its edge b. |
| `:touches_hole(other, a, b)` | touches or crosses an earlier hole's edge a, with its edge b. |
| `:outside_outline` | is outside the outline, or goes round it. |
| `:inside_hole(other)` | is inside another hole. |

## Cutting a roof off flat
```stet
import local/skeleton { Skeleton }
import vectors { vec2 }

fn main() {
  house = Skeleton.of([vec2(0.0, 0.0), vec2(10.0, 0.0), vec2(10.0, 4.0), vec2(0.0, 4.0)])
  mansard = house.cut_roof(:slope(0.5), depth: 1.0)

  Console.print("edge 0 {mansard.facets[0].corners.map(at => (at.x, at.y, at.z))}")
  for piece in mansard.top {
    Console.print("top {piece.outline.map(at => (at.x, at.y, at.z))}")
  }
}
```
```text
edge 0 [(0, 0, 0), (10, 0, 0), (9, 1, 0.5), (1, 1, 0.5)]
top [(1, 1, 0.5), (9, 1, 0.5), (9, 3, 0.5), (1, 3, 0.5)]
```

- **`facets`** has one for each edge, which begins as the whole roof's does. One that doesn't reach the cut is unchanged, except that a corner which reaches it up to rounding is raised to `height`.
- **`top`** has a `TopPiece` for each piece, with its `outline` and its `holes` as lists of corners in 3D. They're listed and run as an inset's do. It's empty if the depth is at or beyond `max_depth`.
- **`depth`** is the one that was used, and `height` is that times the slope. It's never more than `max_depth`. An event just beyond it would leave a sliver of top, so it's the first depth, from yours on, that's *clear*: one with no event beyond it that's within the tolerance, or within an eighth of that depth if that's less.
- **Its limit** is 8 tolerances beyond your depth, or an eighth of your depth if that's less. If events crowd all that way, the cut is at whichever depth within the limit has the widest gap before the next event. The top may then have a sliver.
- **In a mesh,** the facets and the top meet at the very same corners, unless a piece as thin as rounding was dropped. An event that's at the cut, up to rounding, gives a facet or a piece of top one corner each time that it passes through, at exactly `height`. Rounding here is about 1e-12 of the polygon's size, or more far from the origin, but never more than the tolerance. So on a map, don't pass a tolerance that's below the default. Among merged events, the side between a facet and the top may bend, to keep out of the next facet. The top then has corners that an inset doesn't, and a facet may touch itself.

## What's proved, checked and tested
### Proved
The proofs stop short of the geometry. They don't show that a node is in the right place, or that a polygon is ever accepted. They take the claims of Stet's own `std` and `graph` as given.

**No call panics or hangs,** whatever numbers you give it. That leaves out running out of memory, and says nothing of how long a call takes.

**A skeleton:**
- No hole is left out. The first nodes are your points, numbered straight through.
- There's exactly one facet for each edge, in order, and it begins with that edge's two points, as you gave them, or swapped if its hole `is_reversed`. That the right holes are reversed is only tested.
- Every index in an arc or a facet is in range, and n edges with h holes have at most n + 2h - 2 events.
- `max_depth` is the depth of the deepest node, and `tolerance` is never less than you asked for.
- No arc joins two events that coincide within `merged_within`. That's the whole tolerance, unless no way was found to merge them all without an overlap. Near the outline, events also have to be within an eighth of their depth to coincide. This is proved on a scaled copy of your polygon, and measuring the distance and scaling it are only tested.

**An inset** is refused exactly when its depth is negative or not a number. Its *reach* is its depth plus the tolerance, or plus an eighth of its depth if that's less. It's empty once its reach is `max_depth` or more.

An inset is drafted from the arcs, and then checked, as described below. These hold of the draft:
- It isn't empty until its reach is `max_depth`.
- It has a side from an edge exactly when that edge's facet goes deeper than its reach.
- Each corner is on an arc, at the inset's depth, or at the arc's start if that's deeper.

Each outline and hole of the draft that passes the checks is returned as it is, unless it goes round a hole that couldn't be mended, which has never been seen. The others are mended or dropped, so the three rules above aren't proved of an inset that needed mending.

`inset_pieces` has a piece for each outline that `inset` gives, and adds no outline or hole of its own. Joining the corners into outlines and holes, their order, and giving each hole to its piece are only tested.

**A roof** is given exactly when the pitch is a slope of 0 or more, or an angle from 0 to under 90 degrees, and the height is finite.
- It has the skeleton's facets. Each corner is directly above its node, at the node's depth times the slope, and `height` is `max_depth` times the slope.
- The eaves are at height 0, and no corner is below them or above `height`.

**A cut roof** is given exactly when the depth is more than 0 and `roof` accepts the pitch. It fails with `BadCutDepth` exactly when the depth is bad.
- It's cut at your depth or at an event within the limit, and never deeper than `max_depth`. If any depth within the limit is clear, it's cut at the first such. Choosing the widest gap when none is clear is only tested. Its `height` is that `depth` times the slope.
- No corner of a facet is below the eaves or above `height`, and every corner of the top is at exactly `height`.
- There's a facet for each edge, in order, with the same first two corners as in the whole roof. One that goes no deeper than the cut is unchanged, except that a corner within the tolerance of the cut may be raised to it. That it's only raised by rounding is only tested. For one that's cut, its other corners and their heights are only tested.
- There's no top if your depth is `max_depth` or more. That a lower cut has a top at all, and its shape, are only tested.

For a pitch in degrees, both roofs are only proved to lie between the eaves and `height` if the angle's tangent isn't negative, which is only tested.

### Checked on every call
`Skeleton.of` and `Skeleton.with_holes` check their answer, and it's proved that the arcs and facets that they return passed these checks. The proofs about insets and roofs rest on them.
- **The facets cover the ground between the outline and the holes.** Each arc is a side of the two facets that it separates, once in each direction, and a facet has no other sides but its edge. No facet crosses itself or is inside out by more than rounding, whatever the tolerance. That's about 1e-13 of the polygon's size, or about 1e-10 if no try meets that, as has only been seen in hairline slivers. Together those leave no gap or overlap. That last step is an argument on paper, at the top of cover.stet.
- **Each facet is flat,** and doesn't double back along its edge, to within 8 tolerances plus rounding.
- **The arcs climb.** None runs downhill, no depth is negative, and a facet reaches `max_depth`.

The first two are made on the scaled copy. That their arithmetic is right is only tested, on good and bad facets, and so is scaling the tolerance there and the nodes back. If one fails, the skeleton is worked out again more finely. If that never passes, or the third fails, the call fails with `Unstable`. In random trials, that happened only to polygons that were made to have hairline slits or slivers, a hundred-millionth of their size or less, and to at most about 1 in 10,000 of those.

An inset is checked too, but an outline or hole that fails is mended or dropped, with no error. It's proved that each one that's returned passed both of these checks, whose arithmetic is only tested.
- **Each is sound.** It has three points or more, and crosses neither itself nor another by more than rounding, even at a corner. It runs the same way round as your outline, or is a hole, which runs the opposite way and has over half the area of your smallest hole.
- **None lies on another piece.** The others wind once round each hole, and not at all round each outline.

### Only tested
- A simple polygon with well-placed holes is accepted, and any other is refused, for the right reason.
- Apart from what merging changes, the nodes are those of the true straight skeleton, and so the insets and roofs have the right shapes.
- An inset never fills one of your holes, and the two fill rules give the same picture.
- A cut roof's facets are flat, and with its top they cover the ground, with no gap, overlap or crack. An event at the cut gives them one corner there. Its top is checked and mended as an inset is, and is the inset at its depth unless an event is near.
- Mending an inset only gains or loses ground whose depth in the merged skeleton is within 8 tolerances of the inset's.
- Events that are well beyond the tolerance stay apart, unless their facets would overlap, and a huge tolerance neither erases a facet or a hole nor reaches across a gap.
- The times of crowded sunbursts and of ladders' insets, by test/times.sh and slow/sunburst.sh. The other times above were measured by hand.

The tests use random polygons, with and without holes, many of them full of ties, off by about the tolerance, or given one that's far too large. They compare the skeleton with a slow, plain simulation, and with the known answers for convex and right-angled polygons.
