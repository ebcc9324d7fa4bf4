# skeleton

This package makes sharp-cornered insets and hipped roofs from a polygon, for uses such as beveled lettering, nested borders and roofs over floor plans. It moves every edge inward at the same speed. The tracks that the corners leave are the polygon's *straight skeleton*, and insets and roofs are both read from that.

A *depth* is how far the edges have moved. An *event* is a place where an edge vanishes or the shape splits, such as the end of a ridge.

## Insets and roofs
Add the package to a Stet program with `stet add PATH/TO/THIS/FOLDER local/skeleton`.

```stet
import local/skeleton { Skeleton }
import vectors { vec2 }

fn main() {
  house = Skeleton.of([vec2(0.0, 0.0), vec2(10.0, 0.0), vec2(10.0, 4.0), vec2(0.0, 4.0)])

  for outline in house.inset(1.0) {
    Console.print("inset {outline.points.map(point => (point.x, point.y))}")
  }

  roof = house.roof(:slope(0.5))  // Or :degrees(30.0).
  for facet in roof.facets {
    Console.print("edge {facet.edge} {facet.corners.map(at => (at.x, at.y, at.z))}")
  }
}
```
```text
inset [(1, 1), (9, 1), (9, 3), (1, 3)]
edge 0 [(0, 0, 0), (10, 0, 0), (8, 2, 1), (2, 2, 1)]
edge 1 [(10, 0, 0), (10, 4, 0), (8, 2, 1)]
edge 2 [(10, 4, 0), (0, 4, 0), (2, 2, 1), (8, 2, 1)]
edge 3 [(0, 4, 0), (0, 0, 0), (2, 2, 1)]
```

- `Skeleton.of(points)` takes points that run either way round, and the first may be repeated at the end. Edge i runs from point i to the next. If the polygon isn't simple, it fails with a `PolygonError` that says where.
- `inset(depth)` gives an `Outline` for each piece that's left. That has its `points`, and the `edges` that its sides came from. No two pieces overlap. A negative depth fails with `BadDepth`.
- `roof(pitch)` gives a `Roof`, with its `height` and a facet for each edge. A facet's `corners` are in 3D, and it may be concave. A pitch is an angle, or the rise for each unit of run. A negative or vertical one fails with `BadPitch`.

Facets and pieces run the same way round as your outline, and `is_clockwise` says which way that is, if y is up. `max_depth` is the depth of the last event. For a mesh, read the skeleton's own `nodes`, which each have a `point` and a `depth`, and its `arcs` and `facets`, which refer to them by index.

demo/main.stet draws nested borders, a beveled B and a house round a courtyard. Build it with `stet build demo/main.stet -o tmp/demo`, and run `tmp/demo > tmp/demo.svg`.

## Holes
```stet
import local/skeleton { Skeleton }
import vectors { vec2 }

fn main() {
  walls = [vec2(0.0, 0.0), vec2(20.0, 0.0), vec2(20.0, 20.0), vec2(0.0, 20.0)]
  courtyard = [vec2(6.0, 6.0), vec2(6.0, 14.0), vec2(14.0, 14.0), vec2(14.0, 6.0)]
  house = Skeleton.with_holes(walls, [courtyard])

  for piece in house.inset_pieces(1.0) {
    Console.print("outline from edges {piece.outline.edges}")
    for hole in piece.holes { Console.print("hole from edges {hole.edges}") }
  }
}
```
```text
outline from edges [0, 1, 2, 3]
hole from edges [4, 5, 6, 7]
```

A hole may run either way round, and may repeat its first point. Points and edges are numbered straight through the outline and then each hole, and a repeated first point has no number. Each of the skeleton's `contours` has the numbers from `first` up to `end`. A hole `is_reversed` if you gave it the same way round as the outline. Its facets then begin with their edge's two points swapped.

`inset_pieces` gives each `Piece` with its `outline` and its own `holes`. An island in a hole is a piece of its own, and a piece may have several sides from one edge. `inset` gives the same outlines and holes in one list. Holes run the opposite way round, so you can fill that list as one path, by the even-odd rule or the nonzero rule.

A bad hole fails with a `HoleError`, which has the `hole` at fault, counted from 0, and its `problem`.

| `problem` | What's wrong |
|-|-|
| `:malformed(error)` | It would be refused as an outline, with this `PolygonError`. |
| `:touches_outline(a, b)` | Its edge b touches or crosses the outline's edge a. |
| `:touches_hole(other, a, b)` | Its edge b touches or crosses an earlier hole's edge a. |
| `:outside_outline` | It's outside the outline, or goes round it. |
| `:inside_hole(other)` | It's inside another hole. |

## Cutting a roof off flat
```stet
import local/skeleton { Skeleton }
import vectors { vec2 }

fn main() {
  house = Skeleton.of([vec2(0.0, 0.0), vec2(10.0, 0.0), vec2(10.0, 4.0), vec2(0.0, 4.0)])
  mansard = house.cut_roof(:slope(0.5), depth: 1.0)

  Console.print("edge 0 {mansard.facets[0].corners.map(at => (at.x, at.y, at.z))}")
  for piece in mansard.top {
    Console.print("top {piece.outline.map(at => (at.x, at.y, at.z))}")
  }
}
```
```text
edge 0 [(0, 0, 0), (10, 0, 0), (9, 1, 0.5), (1, 1, 0.5)]
top [(1, 1, 0.5), (9, 1, 0.5), (9, 3, 0.5), (1, 3, 0.5)]
```

A `CutRoof` has a facet for each edge, and a flat `top`. Each `TopPiece` has an `outline` and `holes`, which are listed and run as an inset's are. The facets and the top meet at the very same corners, so they make a mesh with no cracks. There's no top from `max_depth` on.

The cut may go a little deeper than you asked, to avoid a sliver of top. Its `depth` is the one that was used, and its `height` is that times the slope. A depth that isn't more than 0 fails with `BadCutDepth`, and a pitch is refused whenever `roof` would refuse it.

## Choosing a tolerance
The tolerance is a distance, and events within it of each other are merged into one. The default is about a billionth of the polygon's size, which only makes up for rounding. **For measured points, pass about ten times their error,** as in `Skeleton.of(points, tolerance: 0.01)`, so that a nearly square tower gets one peak. `with_holes` takes one too, and the skeleton's `tolerance` is the one that was used.

Near the outline, the tolerance is cut to an eighth of the depth, so that even a huge one can't erase a facet or reach across a narrow gap. An inset is taken just after any event that's within the tolerance, so it's empty from a tolerance short of `max_depth`.

### Warnings
- **A tolerance can reshape the whole answer, and nothing tells you so.** It can make two inward corners collide that would just miss each other. Take (0, 0), (7, 0), (9, 3), (8, 0), (12, 0), (11.005, 3), (13, 0), (20, 0), (20, 20), (0, 20). Its inset at 5 has an area of 26.9 by default, and 52.3 at a tolerance of 0.001.
- **Inward corners are never beveled,** so a very sharp one moves far and fast. Take (0, 0), (20, 0), (20, 20), (10.0005, 20), (10, 19), (9.9995, 20), (0, 20). Its hairline notch is 1 deep, but cuts the inset at 0.1 in two. Remove such notches from a traced outline if you don't want that.
- **On a map, don't pass a tolerance below the default.** Rounding is coarser far from the origin, and a cut roof may then repeat corners.
- **A corner may occasionally be repeated.** A cut through a spike with no width can repeat one, even if it's clear of events. So can a whole roof's facet in a rounded, symmetric star, such as one with 12 tips and radii of 5 and 3.15, to three places, at a tolerance of 0.001.

### Limits
Merging moves nodes, so facets are only flat to within 8 tolerances. A polygon with hairline slits, a hundred-millionth of its size or less, may be refused as `Unstable`. In trials, no other polygon was, and at most about 1 in 10,000 of those.

A roof is cut at the first depth, from yours on, that's *clear*, which means that no event is within the tolerance beyond it. It goes deeper by at most 8 tolerances and at most an eighth of your depth, and never beyond `max_depth`. An event that's at the cut up to rounding is put at exactly `height`, even in a facet that's otherwise unchanged. It gives a facet or a piece of top one corner each time that it passes through. Rounding here is about 1e-12 of the polygon's size, or more far from the origin, but never more than the tolerance. A piece of top that's as thin as rounding may be dropped, and leave a crack.

Events may crowd about a tolerance apart, as in the middle of a rounded star. That has limits of its own:
- Two events may stay within the tolerance of each other, if they're only joined through one that's further off.
- If every merging that's tried makes facets overlap, some events are left apart. The skeleton's `merged_within` is then less than its `tolerance`, and is usually half of it.
- An inset there is *mended*. Twists and inside-out slivers are cut off, pieces that cross are joined, and a sliver that lies on another piece is dropped. So an edge may lose its side early, and the inset may be empty early.
- If no depth that a cut may go to is clear, it takes the one with the widest gap before the next event. Its top may then have a sliver.
- The side between a cut facet and the top may bend, to keep out of the next facet. The top then has corners that an inset doesn't, and a facet may touch itself.

### Times
A skeleton's time grows with the square of the number of points. It may be twice as long with thousands of holes, and ten times as long where events crowd. These times are rough, and the last two rows are the slowest kinds that have been found.

| Polygon | 1,000 points | 10,000 | 30,000 |
|-|-|-|-|
| An ordinary one | 30 ms | 3 s | 30 s |
| A sunburst with rounded points | | 10 s | 2 to 3 minutes |
| A rough circle under a tolerance | | 20 s | 4½ minutes |
| A surveyed grille whose tolerance is no more than its points' error | | 30 s (2,500 holes) | up to 11 minutes (7,500 holes) |

Insets and roofs cost less, and usually far less. Even where thousands of webs vanish at once, an inset took under half as long as its skeleton in every trial. For a sunburst, or rings within rings, the time of an inset or a cut grows with the square too. A cut right at an event of a facet with 20,000 corners can take a few seconds.

## What's proved and what's only tested
### Proved
The proofs don't show that a node is in the right place, or that a polygon is ever accepted. They take Stet's own `std` and `graph` as given.

- **No call panics or hangs,** whatever numbers you give it, unless it runs out of memory.
- **No edge or hole is left out.** Your points are the first nodes, and each edge has exactly one facet, which begins with that edge's points. Every index is in range, and n edges with h holes have at most n + 2h - 2 events. `max_depth` is the deepest node's depth, and `tolerance` is never less than you asked for.
- **Close events are merged.** No arc joins two that are within `merged_within` of each other, and within an eighth of their depth. That's the whole tolerance, unless a search found no way to merge them all. Measuring and scaling the distance are only tested.
- **An inset** is refused exactly when its depth is negative or not a number, and is empty once `max_depth` is within both the tolerance and an eighth of its depth. Before it's mended, it isn't empty any sooner, its corners are on the arcs, and an edge has a side for just as long as its facet goes on. Mending leaves a sound outline alone, unless it lies on another piece or goes round a hole that couldn't be mended, which has never been seen. `inset_pieces` keeps every piece's outline, and adds nothing.
- **A roof** is given exactly when the slope is 0 or more, or the angle is from 0 to under 90 degrees, and the height is finite. Each corner is directly above its node, at that node's depth times the slope. The eaves are at 0, and no corner is below them or above `height`.
- **A cut roof** is given exactly when `roof` accepts the pitch and the depth is more than 0. It keeps to the limits on its depth, and stops at the first clear one if there is any. No corner is below the eaves or above `height`, and the top is at exactly `height`. There's no top from `max_depth` on. Each edge has a facet that begins as the whole roof's does. One that goes no deeper than the cut is unchanged, except that a corner within the tolerance of the cut may be raised to it.

For a pitch in degrees, a roof is only proved to lie between the eaves and `height` if the angle's tangent isn't negative, which is only tested.

### Checked on every call
It's proved that what you're given has passed these checks. The arithmetic in them, and scaling the polygon for them and back, are only tested.

- **The facets cover the ground,** with no gap or overlap beyond rounding. That's about 1e-13 of the polygon's size, or 1e-10 in some hairline slivers. The check is that facets share their sides and that none is twisted or inside out, and cover.stet argues on paper that this is enough.
- **Each facet is flat,** and doesn't double back along its edge, to within 8 tolerances plus rounding. No arc runs downhill. If no skeleton passes, the call fails with `Unstable`.
- **An inset is sound.** Each outline and hole has three points or more, runs the right way round, crosses nothing by more than rounding, and doesn't lie on another piece. One that fails is mended or dropped, with no error. A hole only counts as one if it has over half the area of your smallest hole.

### Only tested
- A simple polygon with well-placed holes is accepted, and any other is refused for the right reason. The right holes are reversed.
- Apart from what merging changes, the nodes are those of the true straight skeleton.
- Events that are well beyond the tolerance stay apart, unless their facets would overlap. A huge tolerance erases no facet or hole, and reaches across no gap.
- An inset's corners are joined and listed in the right order, and each hole goes to the right piece. It never fills one of your holes, and the two fill rules agree.
- Mending only gains or loses ground whose depth in the merged skeleton is within 8 tolerances of the inset's.
- A cut roof's facets are flat, and with its top they cover the ground with no gap, overlap or crack. It has a top when it should, which is mended as an inset is, and is the inset at its depth unless an event is near. An event at the cut gives one corner, a corner is only raised by rounding, and the widest gap is taken when no depth is clear.
- Crowded sunbursts and the insets of ladders keep to their times, by test/times.sh and slow/sunburst.sh. The other times were measured by hand.

The tests use random polygons, with and without holes, and many are full of ties or off by about the tolerance. They compare the skeleton with a slow, plain simulation, and with the known answers for convex and right-angled polygons.
