# Notes

## Open questions about the spec
None.

## Rules that must always hold
1. Each edge of my outline and of my holes owns exactly one facet. It's flat, rises from that edge at the pitch that I chose, and runs the same way round as my outline, however I gave my holes.
2. Whatever tolerance I give, the facets cover the ground between my outline and my holes, with no gap and no overlap, up to rounding. In a cut roof, the facets and the top do so together. Nothing covers a hole.
3. Events that coincide within the tolerance are handled together, so my nearly square tower has one peak. Rule 2 outranks this. Where it does, I'm told so, and my polygon is never refused for it. README.md gives the one other limit.
4. An inset is my polygon with every edge moved in by that depth, in as many pieces as it has split into, and it's empty beyond the last event. It goes by the skeleton with its events merged, so it may be far from the inset at another tolerance. To keep rule 5, it may gain or lose ground whose depth in that skeleton is within 8 tolerances of its own.
5. The outlines and holes of an inset have three points or more, and cross neither themselves nor each other by more than rounding. An outline runs the same way round as mine. A hole runs the opposite way, and lies in its own piece's outline and outside that piece's other holes. No two pieces cover the same ground. So filling them all gives the same picture by the even-odd rule as by the nonzero rule, up to rounding, and never fills a hole of mine.
6. A roof is cut at the first depth, from mine on, that has no event within the tolerance beyond it, so it has no sliver of top along a ridge. It's deeper than mine by at most 8 tolerances and at most an eighth of mine, and that limit comes first where events crowd all the way. If mine is beyond the last event, it's cut at that event. Its height is the slope times that depth. No corner is above that height, and every corner of its top is at exactly that height.
7. A cut roof's facets begin as the whole roof's do, and one that doesn't reach the depth, even up to rounding, is unchanged. Its top is listed and runs as an inset does, and keeps rule 5.
8. An event that's at a cut's depth, up to rounding, gives a facet or a piece of top one corner each time that it passes through the event, at exactly the roof's height. So a facet that passes through it twice has that corner twice. The facets and the top meet at the very same corners, unless a piece as thin as rounding was dropped.
9. If my outline or a hole isn't simple, or a hole is misplaced, I'm told so. It's never ignored, and I'm never given a wrong roof.
10. No call panics or hangs, whatever numbers I give it.
11. A skeleton takes no longer than README.md says, even where events crowd. An inset costs no more than its skeleton where thousands of webs vanish at once, in pieces or not.

## Other rules that a user would notice
- Events up to about twice the tolerance apart may be merged too, and so may ones that are further apart, if their facets would otherwise overlap. A merged event stays where the first of them was.
- The tolerance is never less than about 1e-13 of the polygon's size. The default is raised for a small polygon that's far from the origin. A negative or infinite one is refused.
- Parts of the outline or the holes that are closer than about 1e-12 of the outline's size count as touching, and are refused.
- A polygon of over 2^30 points, counting its holes', is refused as too large.
- If several things are wrong, I'm told of one. Of two holes that touch, the later is the one at fault.
- A hole that reaches over about 1e100 times the outline's size away is refused as outside it, even if it crosses it too.
- A point that's repeated, other than the first at the end, is refused, since an edge with no length can't own a facet.
- A point in the middle of a straight wall is kept, and the wall has two facets. Likewise, an inset keeps a straight corner where two edges in line have met.
- An inset of depth 0 is the polygon. Pieces are listed by the lowest edge that each has a side from, counting its holes' sides, and a piece's holes likewise. `inset` lists outlines and holes together, each by its own lowest edge.
- A pitch of 0 gives a flat roof.
- A cut roof has no top at all from a tolerance short of `max_depth`. From a tolerance beyond it, it's exactly the whole roof, with no corner raised.
