# Reviews

## 2027-01-07, at 68e72da
I called the package from a program of my own, and checked its answers apart from its tests.
- **Shapes:** about 80,000 letters and symbols from the DejaVu fonts, and 250,000 floor plans, traced pixels, grilles, rings, gears and strokes. They were turned, rounded, put on a map, stretched, or given spikes, near-duplicate points or tiny holes, with tolerances from 0 to far too large.
- **Checks:** cover and flatness, and insets and cuts at and near events. On 12,000 of the shapes, also crossings, cracks and the order of pieces.
- **Ties:** 150,000 more shapes gave the same area at four depths when turned, reversed, renumbered, moved or rounded.
- **Limits:** sizes from 1e-322 to 1e308, misplaced holes, and times for up to 30,000 points.

I saw no panic, overlap, gap or wrong refusal. 14,000 shapes with hairline slits weren't refused as `Unstable` either.

### Bugs
1. **A cut roof can have a sliver of top along a ridge.** NOTES.md says that it has none, and someone who meshes the top gets needles. Each of these has a tolerance of 0.01 and a slope of 1.
   - (0, 0), (10, 0), (10, 4.01), (0, 4), cut at 1.992. The cut moves to 2.001, and the whole top is a triangle that's 6 long and 0.006 wide. That's thinner than the tolerance, and a quarter as wide as the inset at 1.992. The right answer is a top that's no sliver, or none. The ridge ends at 2.004, well within the 8 tolerances that the cut may move.
   - (20.001, 0), (20, 24), (5.999, 24), (6.001, 20), (1.999, 20), (2, 24), (-0.001, 24), (0.001, 0), cut at 0.99. The narrow wing gets a piece of top that's 4 long and 0.0013 wide.
   - The outline (-0.001, 70), (-0.001, 15.999), (8.001, 15.999), (8, 11.999), (0, 12.001), (0, 0.001), (30, 0), (30, 16), (31.999, 16), (32, 0), (64, 0), (64, 36), (56.001, 36), (56.001, 48), (64, 48), (63.999, 69.999), cut at 11.99, with the five holes below. One piece of top runs from (52, 12) to (52, 24), and is 1.4e-14 wide.
     - (35.999, 48), (40, 48), (39.999, 36.001), (36.001, 36)
     - (28.001, 52), (16, 52), (16.001, 59.999), (28.001, 60.001)
     - (12, 48.001), (8, 48), (7.999, 52), (11.999, 51.999)
     - (40, 22), (36, 22), (36, 24.001), (40, 24)
     - (12, 20.001), (8, 20.001), (8, 22), (12, 21.999)
2. **A large sunburst with rounded points takes minutes.** Point i of n is at the angle 0.3 + 2πi/n, with a radius of 7 if i is even and 10 if it's odd. README.md gives 3 s for 10,000 points and 30 s for 30,000, or ten times that where events crowd. An unturned, unrounded one of 30,000 took 8 s. These are the times for `Skeleton.of`, and the longest was taken while other trials ran. Few users will have so many rays.

   | n | Coordinates | Tolerance | Time | `merged_within` |
   |-|-|-|-|-|
   | 30,000 | rounded to F32 | default | 437 s | 1/16 of the tolerance |
   | 30,000 | rounded to F32 | 1e-5 | 871 s | 1/64 |
   | 10,000 | moved by (512345.67, 5412345.89) | default | 55 s | 1/128 |

### For the owner to decide
README.md or NOTES.md allows both of these, but they could hurt a user.
- **Should a cut facet be allowed to repeat a corner?** Take the square from (0, 0) to (24, 24), with the holes (20.001, 13.999), (17.999, 11.999), (16, 14.001), (16.001, 18), (18.001, 20), (20, 18) and (10, 20), (11.999, 18), (10, 16), (8.001, 18.001). With a tolerance of 0.01 and a slope of 1, cut it at 1.647. Facet 2 has three corners in a row above the same spot, and the first and third are identical. A triangulator that needs a simple polygon may refuse it.
- **Should a very sharp inward corner be beveled?** In (0, 0), (20, 0), (20, 20), (10.0005, 20), (10, 19), (9.9995, 20), (0, 20), a notch that's 1 deep cuts the inset at 0.1 right in two. That's the true straight skeleton, but a flaw that's too fine to see in a traced outline would ruin its bevel, with no warning.

## 2027-01-07, at 6ae10ad
A second review of the same code, again from a program of my own. I didn't retry what's listed above, which is still open.
- **Times of insets and cuts:** 23 kinds of shape with about 10,000 points, such as ladders, honeycombs, spirals, roads and rings within rings. They were turned, rounded, shaken or put on a map, and inset and cut where their events crowd.
- **One argument changed:** 150,000 filleted plans, traced cells, round towers, blobs and nested holes, some in degrees of longitude. I compared insets at a tolerance with those at the default, and checked the edge that each side is said to come from, slivers, the sense of holes, and cuts.
- **Mending:** 40,000 surveyed grilles, inset and cut just as their webs vanish. I looked for crossings, overlaps, filled holes and holes in the wrong piece.
- **First use:** the README's three samples print what it says in a new program, and the demo builds and runs. I also tried empty, doubled and misplaced holes, and depths down to 5e-324.

I saw no panic, overlap, gap, filled hole or wrong refusal.

### Bugs
1. **One inset of a surveyed ladder takes minutes.** The outline is the box from (0, 0) to (3, 2k + 1), and hole i of k is the box from (1, 2i + 1) to (2, 2i + 2). Each box runs counterclockwise from its lowest corner. Going through the points in order, add `uniform(-0.003, 0.003)` from one Python `random.Random(1)` to x and then y. The tolerance is 0.003.

   | k | Points | `with_holes` | `inset(0.4)` | `cut_roof` at 0.4943 | `inset(0.4943)` |
   |-|-|-|-|-|-|
   | 1,250 | 5,004 | 0.3 s | 0.02 s | 0.04 s | 3.7 s |
   | 2,500 | 10,004 | 1.2 s | 0.1 s | 0.2 s | 27 s |
   | 5,000 | 20,004 | 5.7 s | 0.5 s | 0.8 s | 276 s |

   It should take a second or so, as the cut does. README.md says that an inset costs far less than the skeleton, and that its time grows with the square. Here it costs 48 times as much, and grows with the cube. `inset_pieces` is as slow. Up to three trials ran at once, on four cores.

   Few users will meet it. The depth has to be within about 0.001 of this one, where the webs vanish, and the tolerance has to be near the points' error. At the ten times that README.md advises, I saw no slow inset. Nor is every such ladder slow, since k = 7,000 took 2 s. But plain rounding can bring it on. Widen the outline to x = 100 and the holes to x = 99, and in place of the shaking, turn it by 0.3 radians and round it to three places. With k = 5,000 and a tolerance of 0.001, `inset(0.49854)` takes 25 s, and the skeleton takes 2.7 s.

### For the owner to decide
- **Should users be told that a small tolerance can reshape the whole roof?** Take (0, 0), (7, 0), (9, 3), (8, 0), (12, 0), (11.005, 3), (13, 0), (20, 0), (20, 20), (0, 20). The tips of its two notches just miss each other as they move. The inset at 5 has an area of 26.9 at the default tolerance, and 52.3 at a tolerance of 0.001, where the tips collide and `merged_within` is the whole tolerance. The second is what the symmetric shape gives, with 11 for 11.005, so it may well be what's wanted. But README.md only says that merging moves nodes, and rule 5 of NOTES.md reads as if an inset stays within 8 tolerances of the true one. Of the 150,000 shapes above, 16 differed by more than that.
