# Notes

## Open questions about the spec
- **Holes.** The spec says "a simple polygon", so there's one outline and no holes. Letters such as O and A, and houses with a courtyard, would need them.
- **The tolerance** isn't given. It's taken to be a distance that the caller may choose, and is tiny by default.
- **The pitch** has no unit. The caller says whether it's an angle or a slope.

## Rules that must always hold
1. Each edge of my polygon owns exactly one facet.
2. The facets cover my polygon, with no gap and no overlap, up to rounding.
3. Every facet is flat, and rises from its own edge at the pitch that I chose.
4. Events that coincide within the tolerance are handled together, so my square has one peak.
5. An inset is my polygon with every edge moved in by that depth, in as many pieces as it has split into.
6. An inset deeper than the last event is empty.
7. If my polygon isn't simple I'm told so, and never given a wrong roof.
