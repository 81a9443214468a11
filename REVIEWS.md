# Reviews

## 2027-01-08, at 9400c88
One bug was found, and no wrong draft or wrong rejection.

### What was tried
- About 44,000 commands on 2,800 random designs of up to seven stripes, with the shafts and the span limit at and around the least that fits. Each was compared with a separate brute force: the verdict, the counts in a rejection, the best arrangement, the grid, the shafts, the lift plan, the feet, the treadling and the file's lists. About 1,400 were realigned for their heddles. All agreed.
- Odd and huge numbers, malformed stripes, and options given twice.
- `--wif` through a link, a dangling link and a loop, to a pipe, a folder and standard output, with odd names, from eight commands at once, and with the write cut short, which kept the old file.
- Two million threads, 10,000 stripes, and ten stripes with repeats near 50. Each took under a second.
- About 12,000 designs that nearly fill the heddles of a loom with 8 to 40 shafts. Of those, 71 were still running after 8 seconds.

### Bug 1: with `--heddles`, a loom that's nearly full can take minutes and many gigabytes, with no answer
Both inputs are damask stripes with a repeat of 8, at a real loom's size.

**A design that fits.** It has 64 stripes of 25 threads, 1,600 in all:

    tmp/main --shafts 16 --max-span 7 --heddles 100 $(yes satin:8:25 sateen:8:25 | head -32)

- The right answer is a draft on 16 shafts, within seconds. One that fits has step 3 throughout, and first ties at picks 1 1 2 2 … 8 8, four times over. Woven out, it has 100 threads on each shaft, and a longest span of 7.
- The program printed nothing, and its memory kept growing. It was stopped at 15 GB, after 57 seconds. With `--shafts 99` it answers at once.

**A design that doesn't fit.** It has only 16 stripes:

    tmp/main --shafts 20 --max-span 8 --heddles 150 $(yes satin:8:151 sateen:8:151 | head -8)

- The right answer is a rejection, within seconds, since these stripes need 24 shafts. The satin has 8 groups of threads that rise together. Whole repeats put 144 threads in each, and each stripe adds one more to every group but one. A group stays within 150 only if two of the 8 stripes skip it, so at least 4 groups need a second shaft. That makes 12, and the sateen needs 12 more.
- The program printed nothing, and was stopped at 8 GB, after 7 minutes 40 seconds. It answers at once with `--shafts 24` (a draft) or `--shafts 16` (a rejection).
- That rejection says "need 18 shafts or more". A weaver who then tries `--shafts 18` meets the same bug: it was stopped at 4 GB, after 35 seconds.

README.md warned of a slow search for repeats of 12 to 16, or hundreds of stripes. But it said that twenty stripes with repeats of up to 8 "take a few seconds at worst in our trials".

### For the owner to decide
These look deliberate, but could hurt a user.
1. **`--heddles` can change the cloth, and doesn't say so.** This is the open question in NOTES.md: the ticket says that the steps, alignment and grid stay the same. `--shafts 14 --max-span 19 sateen:13:22 sateen:13:16` gives stripe 2 step 5, of rank 1, with a longest span of 18. Adding `--heddles 3` gives it step 10, of rank 2, with a span of 19. Should that be a rejection, or come with a warning? Bug 1's inputs are both of this kind, where the usual design overflows the loom.
2. **Heddles are counted for one copy of the grid, though the grid is said to repeat sideways.** `--shafts 8 --max-span 1 --heddles 150 plain:300` fills two shafts exactly, so a weaver who threads it twice across runs out halfway. She has to list the stripes for the warp's whole width.
3. **The limit that a rejection gives may not be enough on this loom.** `--shafts 5 --max-span 4 --heddles 3 satin:5:6 satin:5:6` says "at best, a loose span of 5". With a limit of 5, it says that 6 shafts are needed. Neither tells her that a limit of 6 fits her 5 shafts.
4. **A stripe is taken as the file's name if that's left out.** `--shafts 8 --max-span 4 satin:5:5 --wif plain:4` exits with 0, weaves the satin alone, and saves it in a file called `plain:4`.

## 2027-01-08, a second look, at 1346af5
No new kind of bug was found, and no wrong draft or wrong rejection. Bug 1 above is still open, and it reaches simpler designs than that review showed.

### What was tried
The first review compared designs of up to seven stripes, so this one went to longer rings and larger repeats.
- About 11,000 commands on 3,000 designs of up to 60 stripes, with repeats of up to 40, at and around the least span limit. Each was compared with a separate search: the verdict, the least limit, the border that's blamed, the sums of the ranks and of the borders' spans, the grid and the longest span. About 1,500 needed a lower-ranked step. All agreed.
- About 23,000 commands with `--heddles`, on 2,000 designs of 8 to 14 stripes with repeats of up to 5, at every shaft count from one too few upward. The verdict, the count in a rejection, the cleanest borders and the threading were compared with an exhaustive count of the shafts' loads. All agreed.
- Speed without `--heddles`: about 1,900 commands on ten stripes with one to three different repeats of up to 50 took under 1.5 seconds each. So did 600 stripes with a repeat of 19, and 60,000 stripes of satin, sateen and plain.
- Speed with `--heddles`: about 22,000 commands on nearly full looms, with a few stripes of large repeats, or a short pattern repeated across the warp. See below.
- `--wif` with a name of 255 bytes or one that isn't UTF-8, over a file with its own permissions or a hard link, and with the standard streams closed. Of 120 runs that were sent a signal to stop, each left the old file or the new one, whole.

### Bug 1 again: it needs neither satin nor many stripes
A fix should be tried on these two as well. Both end with the right answer, but take minutes where seconds would do.

**Twill and plain, on an 8-shaft loom.** One pair of stripes is repeated across a warp of 1,560 threads, as README.md says to do when counting heddles:

    tmp/main --shafts 8 --max-span 6 --heddles 250 $(yes twill:4:10 plain:5 | head -104)

- The right answer is a rejection, within seconds, since these stripes need 9 shafts. However a twill stripe is slid, 5 of its threads are tied by odd picks and 5 by even ones. That's 520 of each in all, which is too many for two shafts, so the twill needs 6. The 520 plain threads need 3 more.
- The program printed nothing for 4 minutes 7 seconds, and used 8.5 GB, before it gave that rejection. With `--shafts 10` it prints a draft at once.
- A design that fits is slow too. With `--shafts 9 --heddles 200` and `head -84`, the draft took 55 seconds and 4.4 GB.

**Only four stripes,** with 392 threads:

    tmp/main --shafts 25 --max-span 38 --heddles 20 satin:19:148 satin:19:26 satin:19:110 satin:19:108

- The program took 80 seconds to say that they need 26 shafts. That count rests on the proof, and wasn't checked separately. With `--shafts 99` it answers at once.
- README.md's "Size" warns of this search, but its smallest example has ten stripes.

### For the owner to decide
The first review's four questions are still open. These two look deliberate or minor, but could hurt a user.
1. **A few stripes whose repeats share no factor can use up the memory, with no warning.** `--shafts 240 --max-span 100 satin:47:47 satin:43:43 satin:41:41 satin:49:49 satin:50:50` has 203 million picks, and was stopped at 8 GB, after 21 seconds. The owner has settled that the grid gets no lower cap, and this needs far more shafts than a dobby loom has. But README.md says that ten stripes with repeats of up to about 50 "take a second or two at most", which is true only of the search. Should it say so?
2. **Sending the output to the WIF file loses the printed draft.** `--shafts 8 --max-span 4 --wif same.txt satin:5:5 > same.txt` exits with 0, and the file has the WIF text alone. Should that be a mistake on the command line?
