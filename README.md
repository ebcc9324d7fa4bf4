# skeleton

Finds the straight skeleton of a simple polygon, by moving every edge inward at the same speed. From that one construction you get sharp-cornered insets at any depth, and a hipped roof with one facet for each edge.

Add it to a Stet program with `stet add PATH/TO/THIS/FOLDER local/skeleton`.

```stet
import local/skeleton { Skeleton }
import vectors { vec2 }

fn main() {
  house = Skeleton.of([vec2(0.0, 0.0), vec2(10.0, 0.0), vec2(10.0, 4.0), vec2(0.0, 4.0)])

  for piece in house.inset(1.0) {
    Console.print("inset {piece.points.map(point => (point.x, point.y))}")
  }

  roof = house.roof(:slope(0.5))  // Or :degrees(30.0).
  for facet in roof.facets {
    Console.print("edge {facet.edge} {facet.corners.map(at => (at.x, at.y, at.z))}")
  }
}
```
```text
inset [(1, 1), (9, 1), (9, 3), (1, 3)]
edge 0 [(0, 0, 0), (10, 0, 0), (8, 2, 1), (2, 2, 1)]
edge 1 [(10, 0, 0), (10, 4, 0), (8, 2, 1)]
edge 2 [(10, 4, 0), (0, 4, 0), (2, 2, 1), (8, 2, 1)]
edge 3 [(0, 4, 0), (0, 0, 0), (2, 2, 1)]
```

demo/main.stet is a longer program to start from. It draws nested borders, a beveled letter and a house. Build it with `stet build demo/main.stet -o tmp/demo`, and run `tmp/demo > tmp/demo.svg`.

## Calls
| Call | What it gives |
|-|-|
| `Skeleton.of(points)` | The skeleton. The points may run either way round, and the first may be repeated at the end. Edge i runs from point i to the next. It fails with a `PolygonError`, which says where, if the polygon isn't simple. |
| `Skeleton.of(points, tolerance: 0.01)` | The same, with events that are within that distance handled as one. |
| `inset(depth)` | An `Outline` for each piece that's left at that depth, with its `points`, and the `edges` that its sides came from. A negative depth fails with `BadDepth`. |
| `roof(pitch)` | A `Roof`, with its `height` and its `facets`, whose `corners` are in 3D. A pitch that's negative or vertical fails with `BadPitch`. |
| `nodes`, `arcs`, `facets` | The skeleton itself. A node has a `point` and a `depth`. Arcs and facets refer to nodes by index, which suits a mesh. |
| `max_depth` | The depth of the last event. |

Facets and insets run the same way round as the polygon. A facet may be concave.

**The tolerance** is about a billionth of the polygon's size by default, which only makes up for rounding. For measured points, pass about ten times their error, so that a nearly square tower gets one peak. Merging moves nodes, so facets are then only flat to within a few tolerances.

**Time** grows with the square of the number of points: about 30 ms for 1,000, 3 s for 10,000 and 30 s for 30,000. Insets and roofs are cheap once you have the skeleton.

## What's proved, checked and tested
**Proved,** for every call that returns a result:
- There's exactly one facet for each edge, in order, and it begins with that edge's two points, as you gave them. A roof has the same facets, with each corner directly above its node.
- `max_depth` is the depth of the deepest node, and an inset at that depth or deeper is empty. `inset` refuses only a depth that's negative or not a number.

**Checked on every call** of `Skeleton.of`: each facet is flat, and doesn't double back along its edge, to within 8 tolerances plus rounding. If the check fails, the skeleton is worked out again more finely, and if that never passes, the call fails with `Unstable`. In random trials, that happened only to about 1 in 60,000 polygons that were made to have hairline slits or slivers, a hundred-millionth of their size or so.

**Only tested:** that a simple polygon is accepted and any other is refused, that the facets cover the polygon, that coinciding events become one, the insets' shapes and the roof's heights. The tests use random polygons, many of them full of ties or off by about the tolerance. They compare the skeleton with a slow, plain simulation, and with the known answers for convex and right-angled polygons.
