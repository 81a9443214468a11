// Shows that a family needs so many shafts, by counting and without trying its arrangements.
//
// However the stripes are arranged, a set of ties gets at least some number of leftover threads.
// Each `twill:4:10` gives one to the odd ties, for example. Fresh shafts are too few if every way
// of sharing them among the ties leaves some set with too little room.
import ./align { Graph, Placement }
import ./budget { Budget, OverBudget }
import ./stripe { PlacedStripe }
import ./tally { Family }
import ./threading { Heddles }

// The ties that are marked get at least this many leftovers between them.
data Demand { ties: List<Bool>, threads: Int }

// What each tie can take: `room` leftovers without a fresh shaft, and never more than `most`.
data Supply { room: Int, most: Int, heddles: Heddles }

// No arrangement that keeps the span limit has fewer shafts for this family. With too little work,
// the count may be lower, but it's still true.
pub fn floor(family: Family, graph: Graph, heddles: Heddles, work: Int) -> Int {
  var least = family.least(heddles)
  if family.is_settled(heddles) { return least }

  demands = demands_on(family, graph, work / 2) catch OverBudget {} {
    [Demand { ties: List.filled(family.repeat, true), threads: family.waiting_threads }]
  }

  room = family.room.max() else panic("a family has ties")
  supply = Supply { room, most: family.waiting_stripes, heddles }
  unmet = demands.map(demand => demand.threads)
  var budget = Budget(work / 2)
  loop {
    is_short = supply.falls_short(
      demands,
      unmet,
      family.repeat,
      least - family.shafts,
      edit budget,
    ) catch OverBudget {} {
      return least
    }

    if not is_short { return least }
    least += 1
  }
}

// Whether no way of sharing the fresh shafts among the first `ties` would take what's unmet of
// every demand.
fn Supply.falls_short(
  self,
  demands: [Demand],
  unmet: [Int],
  ties: Size,
  fresh: Int,
  edit budget: Budget,
) -> Bool {
  budget.spend(100 + demands.size * (10 + ties))
  on_fresh_shafts = fresh * min(@heddles, @most - @room)
  for at, demand in demands {
    marked = demand.ties[..ties].count(is_marked => is_marked)
    if unmet[at] > min(marked * @room + on_fresh_shafts, marked * @most) { return true }
  }

  if ties == 0 { return false }
  for own in 0..min(fresh, (@most - @room).ceil_div(@heddles)) + 1 {
    taken = min(@room + own * @heddles, @most)
    rest = List.filled_by(
      demands.size,
      at => unmet[at] - if demands[at].ties[ties - 1] { taken } else { 0 },
    )
    if not @falls_short(demands, rest, ties - 1, fresh - own, edit budget) { return false }
  }

  true
}

// A stripe's leftovers are a fixed step apart, so evenly spread ties are the hardest for it to
// miss. Only those sets are tried, as there are far too many others.
fn demands_on(family: Family, graph: Graph, work: Int) -> List<Demand> {
  repeat = family.repeat
  var sets = Set<List<Bool>>(), budget = Budget(work)
  for stride in 1..=repeat / 2 {
    for offset in 0..repeat {
      budget.spend(100 + 10 * repeat, times: repeat)
      for share in 1..=repeat {
        sets.add(List.filled_by(repeat, tie => (stride * tie + offset) % repeat < share))
      }
    }
  }

  sets.keys().map(ties => Demand { ties, threads: fewest_on(family, ties, graph, edit budget) })
}

// The fewest leftovers that any path through the graph puts on these ties.
fn fewest_on(family: Family, ties: [Bool], graph: Graph, edit budget: Budget) -> Int {
  // For each placement, the fewest from there to the last stripe, or none if it's a dead end.
  var onward: List<Int?> = List.filled(graph.layers[0].value.size, 0), fewest = 0
  for layer in reverse graph.layers {
    onward = layer.value.map(placement => {
      after = try fewest_after(placement, onward, fewest, edit budget)
      after + leftovers_on(family, ties, placement.placed)
    })

    fewest = onward.filter_map(threads => threads).min() else panic("some arrangement fits")
    budget.spend(100 + onward.size * (20 + family.repeat))
  }

  fewest
}

// The least of `onward` that the placement links to. It stops at `fewest`, which none is below.
fn fewest_after(placement: Placement, onward: [Int?], fewest: Int, edit budget: Budget) -> Int? {
  var best: Int? = none
  for link in placement.links {
    budget.spend(3)
    threads = onward[link.to] else continue
    if threads == fewest { return fewest }
    best = min(best else threads, threads)
  }

  best
}

fn leftovers_on(family: Family, ties: [Bool], placed: PlacedStripe) -> Int {
  var threads = 0
  for thread in 0..family.leftovers_of(placed.stripe) {
    threads += Int(ties[placed.tie_of(thread)])
  }

  threads
}
