# Notes

## Open questions
- **May a stripe be narrower than its repeat?** Taken as no, since some of its rows would then have no binding point. Any greater width will do, whole repeats or not. So a pinstripe such as `sateen:8:4` is refused.
- **Which are the "several weaves"?** Taken as satin, sateen (its reverse face), twill and plain weave. Satins of 4 and 6 have no fixed step that scatters, so they're rejected, and no irregular satin is put in their place.
- **Are the sides of the grid "repeat edges"?** Taken as yes: the stripes repeat across the loom, so the last one borders the first. So `satin:8:20` by itself needs a limit of 11, where a single panel would need 7. Selvedges are left to the weaver.
- **What if the best scatter breaks the span limit?** A lower-ranked step is used if that saves the design, and the output shows its rank.
- **Are 1 and the repeat less 1 satin steps?** They share no factor with the repeat, but they make a twill, so they're neither ranked nor used for a satin.
- **How large a grid is worth printing?** The spec sets no limit, so any that might fit in memory is tried. Satins of 5, 7, 8, 9, 11, 13 and 17 together make 6 million picks, and take 2.5 GB.

## Rules that must always hold
1. Within a satin repeat, every row and every column has exactly one binding point.
2. I'm shown every satin step for my repeat, ranked by the true distance between its nearest binding points.
3. No loose span in my cloth is over my limit, on either face, even across stripe borders and repeat edges.
4. Each thread is on one shaft, and threads share a shaft only when they always rise together.
5. My design never needs more shafts than my loom has.
6. My design is rejected only if no choice of steps and alignment would fit.

## Other rules
- A span's length is the number of yarns that it passes over or under, so a satin of 8 has spans of 7. A span of exactly the limit is allowed.
- Distances take threads and picks to be equally spaced.
- The grid has as many picks as the least common multiple of the repeats, and the first stripe's first thread is tied at pick 1.
- Steps of equal scatter share a rank, and are listed from the smallest. The same command always gives the same design.
- Shafts are numbered in the order that the threads first need them.
- A rejection names only the first fault found: a stripe's own weave, then the shafts, then the borders. One for a border gives the least limit that would be accepted, and names the first border that needs that limit however it's arranged. If there's none, it says "one of the borders".
- A grid of more than 2^48 cells, which no memory could hold, is refused with exit code 2, before any other fault is looked for.
