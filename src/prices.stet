// What each job in realigning costs, and how much each stage may spend. fitting.stet has the map.
//
// Changing any number here can change a draft, even if the new one is more accurate. These decide
// where a search is cut off, and so which arrangement a nearly full loom gets, or whether it gets
// one at all. Keep them as they are, and charge for the same jobs even if you make one faster.
//
// A unit of work is what took about a nanosecond when the searches were measured. So the comments
// can say what each term pays for, but its size was only fitted to those timings. A fixed term
// stands for the calls and allocations that even the smallest job makes.

// The stages' allowances come to six seconds. Prices are rough and computers differ, so that can
// take nearly all of the ten seconds that README.md promises.
pub const start_work = 300_000_000
pub const quick_search_work = 100_000_000
pub const graph_work = 300_000_000
pub const floors_work = 600_000_000
pub const nudge_work = 1_000_000_000

// The last search gets the most, as no later stage can make up for it. test/full_looms.py has a
// draft that only a long search finds.
pub const search_work = 3_700_000_000

// Sizes are only estimated, so this leaves a margin below the gigabyte that README.md promises.
pub const max_bytes = 800_000_000

// Both the search and the graph pay for these two.

// Ranking a stripe's steps. It has up to `repeat` of them, and measuring each grows with it too.
pub fn list_choices(repeat: Int) -> Int { 1000 + repeat.pow(2) }

// One call of `borders.spans_by_slide`, for stripes with these repeats. The square is for finding
// each pick's loose ends, and the product for trying each left one against each right one.
pub fn slide_border(left: Int, right: Int) -> Int { 900 + (left + right).pow(2) + 4 * left * right }

// The search, in realign.stet.

// Comparing a route with the best that's known to one placement.
pub const try_route = 3

// Taking the best lead, and copying and hashing its tally. A large heap misses the cache more
// often, until nearly every look does.
pub fn take_lead(tally_bytes: Int, leads: Int) -> Int { 300 + tally_bytes + min(leads / 1000, 800) }

// Sliding each candidate of the stripe before a tail against it.
pub fn open_tail(sliding: Int, candidates: Int) -> Int { 300 + sliding * candidates }

// Copying a tally, to count the shafts with one more stripe placed.
pub fn weigh_lead(tally_bytes: Int) -> Int { 45 + tally_bytes / 4 }

// Putting a lead in the heap.
pub const keep_lead = 90

// A family's counts, and an Int for each of its ties.
pub fn family_bytes(repeat: Int) -> Int { 80 + 8 * repeat }

// A stripe's lists. Each placement has up to a join to each of the next stripe's candidates, and a
// route from each start, and either takes up to about five words.
pub fn stripe_bytes(placements: Int, next_candidates: Int, starts: Int) -> Int {
  500 + 40 * placements * (next_candidates + starts)
}

// A lead is seven words. A position that's been seen has an entry in a set, a tail and a link of a
// chain, and both the entry and the tail hold a tally.
pub fn search_bytes(leads: Int, positions: Int, tally_bytes: Int) -> Int {
  56 * leads + (300 + 2 * tally_bytes) * positions
}

// The graph, in graph.stet.

// Finding and keeping the link between two placements.
pub const link_placements = 20

// The floors, in floors.stet.

// Marking a set's ties, and hashing them.
pub fn build_tie_set(repeat: Int) -> Int { 100 + 10 * repeat }

// Counting each placement's leftovers on a set of ties. It has fewer than its repeat.
pub fn count_layer(placements: Int, repeat: Int) -> Int { 100 + placements * (20 + repeat) }

// Reading the count at the end of one link.
pub const follow_link = 3

// Counting each demand's marked ties, for one way of sharing the fresh shafts.
pub fn weigh_demands(demands: Int, ties: Int) -> Int { 100 + demands * (10 + ties) }

// Trial and error, in nudge.stet. An arrangement's counts are about the size of a tally.

// Copying an arrangement, and scoring it.
pub fn start_attempt(stripes: Int, tally_bytes: Int) -> Int { stripes + 4 * tally_bytes }

// Adding a stripe to a run, which searches its placement's links. A longer list is slower to reach
// into, but only up to a point, as the search is by halves.
pub fn lengthen_run(links: Int) -> Int { 50 + min(links, 700) }

// Counting a run's stripes and the one before it, out and in again, and judging the result.
pub fn try_run(stripes: Int, tally_bytes: Int) -> Int { (100 + tally_bytes / 2) * (1 + stripes) }
