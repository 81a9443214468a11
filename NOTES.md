# Notes

## Open questions
None.

## Rules that must always hold
1. Within a satin repeat, every row and every column has exactly one binding point.
2. I'm shown every satin step for my repeat, ranked by the true distance between its nearest binding points.
3. Every draft keeps all my limits. No loose span is too long, on either face, even across stripe borders and repeat edges. It needs no more shafts or treadles than my loom has, and no shaft carries more threads than it has heddles.
4. Each thread is on one shaft. Threads share a shaft only when they always rise together, and those are parted only when their shaft is full, which it never is without `--heddles`.
5. My design is rejected only if no choice of steps, alignment and feet would fit, and left undecided only if the usual design would overfill my loom.
6. Threading my loom and following the lift plan, or the tie-up and treadling, weaves exactly the printed grid, whether I read them from the screen or the file. No shaft is tied to both feet.
7. A rejection, a command-line mistake or an undecided design leaves my file as it was, or absent.
8. I'm told whenever the heddles change my cloth.
9. Realigning never keeps me waiting for minutes, or uses up my memory.
10. Every draft ties its first thread at pick 1.

## Other rules
- Satins of 4 and 6 have no fixed step that scatters, so they're rejected, and no irregular satin is put in their place.
- Distances take threads and picks to be equally spaced. Steps that share a rank are listed from the smallest.
- Shafts are numbered in the order that the threads first need them, and treadles in the order that the picks first need them, all the left foot's first. Each line's shafts or treadles are listed in ascending order.
- When two feet are used, stripe 1 goes to the left and at least one stripe to the right. Stripes whose threads rise together go to the same foot, even if full shafts part them. If splits tie for the fewest treadles, the one that gives the left foot the first stripe where they differ is taken.
- Only the first fault found is named. The order is a grid that's too large (exit code 2), a stripe's own weave, the shafts, the treadles, and then the borders. The shafts come last if it takes a search to show that they're too few.
- A rejection at a border names the first border that needs the least limit however it's arranged. If there's none, it says "one of the borders".
- Where the alignment could change the count, a rejection for shafts looks for the fewest even if the loom is plainly too small, and that can take as long as realigning. It says "or more" only if the work runs out, or if no arrangement keeps the span limit.
- A realigned draft says that a better alignment may exist whenever the search for the best didn't end, even if the draft happens to be the best.
- The file is saved first, then any line that says the draft is realigned is printed, and then the draft. So the file stays if the printing fails.
- The WIF file has no blank lines, and each line ends with a line feed.
