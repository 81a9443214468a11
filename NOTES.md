# Notes

## Open questions
None.

## Rules that must always hold
1. Within a satin repeat, every row and every column has exactly one binding point.
2. I'm shown every satin step for my repeat, ranked by the true distance between its nearest binding points.
3. No loose span in my cloth is over my limit, on either face, even across stripe borders and repeat edges.
4. Each thread is on one shaft, and threads share a shaft only when they always rise together.
5. My design never needs more shafts than my loom has.
6. My design is rejected only if no choice of steps and alignment would fit.
7. Threading my loom and following the lift plan, or the tie-up and treadling, weaves exactly the printed grid, whether I read them from the screen or the file.
8. I never need more treadles than my loom has, no shaft is tied to both feet, and I'm rejected for treadles only if neither one foot nor any split would fit.
9. A rejection, a command-line mistake or an undecided design leaves my file as it was, or absent.
10. No shaft carries more threads than it has heddles.
11. Threads that always rise together are parted only when their shaft is full. Without `--heddles`, no shaft is ever full.
12. I'm told whenever the heddles change my cloth.
13. Realigning never keeps me waiting for minutes, or uses up my memory.
14. Every draft ties its first thread at pick 1.
15. Every draft keeps all my limits.
16. I'm left undecided only if the usual design would overfill my loom.

## Other rules
- A stripe narrower than its repeat, such as `sateen:8:4`, is refused. Any greater width will do, whole repeats or not.
- The weaves are satin, sateen, twill and plain. Satins of 4 and 6 have no fixed step that scatters, so they're rejected, and no irregular satin is put in their place.
- The grid's sides join, so the last stripe borders the first, and `satin:8:20` by itself needs a limit of 11. Selvedges are left to the weaver.
- A lower-ranked step is used if that saves the design, and the output shows its rank.
- The steps 1 and the repeat less 1 make a twill, so they're neither ranked nor used for a satin.
- A span's length is the number of yarns that it passes over or under, so a satin of 8 has spans of 7. A span of exactly the limit is allowed.
- Distances take threads and picks to be equally spaced.
- The grid has as many picks as the least common multiple of the repeats.
- Steps of equal scatter share a rank, and are listed from the smallest. The same command always gives the same design.
- Shafts are numbered in the order that the threads first need them.
- Threads fill the shafts from left to right, across all the stripes, and the loads aren't evened out. Fresh shafts count against the loom's.
- `--heddles` changes the steps or the alignment only if the usual design would then need more shafts than the loom has. The best of those that fit is taken instead, or if that's too hard to find, any that fits. The feet and the treadling never change.
- Where the 10 seconds for realigning and always giving the same answer can't both hold, as on a much slower computer, the same answer wins.
- The line that says a draft is realigned comes after the file is saved, and before the draft is printed. It says that a better alignment may exist whenever the search for the best didn't end, even if the draft happens to be the best.
- A rejection for shafts counts the fresh ones. Where the alignment could change the count, it gives the fewest within the span limit, even for a loom that's plainly too small, and that can take as long as realigning. It says "or more" only if the work runs out, or if no arrangement keeps the span limit.
- A rejection names only the first fault found: a stripe's own weave, then the shafts, then the treadles, then the borders. The shafts come last if it takes a search to show that they're too few. One for a border gives the least limit that any arrangement keeps, whatever shafts that one needs, and names the first border that needs that limit however it's arranged. If there's none, it says "one of the borders".
- A grid of more than 2^48 cells, which no memory could hold, is refused with exit code 2, before any other fault is looked for. There's no lower cap.
- `--lift-plan`, `--treadles` and `--wif` never change the design that's chosen.
- If the loom has a treadle for each different set of raised shafts, one is pressed at a time, even where two feet would need fewer.
- Otherwise each whole stripe goes to one foot: stripe 1 to the left, at least one to the right, and stripes whose threads rise together to the same, even if full shafts part them. The split with the fewest treadles is taken. On a tie, it's the one that gives the left foot the first stripe where they differ.
- Treadles are numbered in the order that the picks first need them, all the left foot's first. Each line's shafts or treadles are listed in ascending order.
- A rejection for treadles gives the fewest that would do, by one foot or two.
- The WIF file has no blank lines, and each line ends with a line feed. It's saved before the draft is printed, so it stays if the printing then fails.
