// Shows that a family needs so many shafts, by counting and without trying its arrangements.
//
// However the stripes are arranged, a set of ties gets at least some number of leftover threads.
// Each `twill:4:10` gives one to the odd ties, for example. Fresh shafts are too few if every way
// of sharing them among the ties leaves some set with too little room.
//
// This is stage 3 of the map in fitting.stet.
part proofs/floors

import ./align { Graph, Placement }
import ./budget { Budget, OverBudget }
import ./prices
import ./stripe { PlacedStripe }
import ./tally { Family, extras, fresh_for_tie, tied_at }
import ./threading { Heddles }

// The ties that are marked get at least this many leftovers between them.
data Demand { ties: List<Bool>, threads: Int }

// What each tie can take: `room` leftovers without a fresh shaft, and never more than `most`.
data Supply { room: Int, most: Int, heddles: Heddles }

// No arrangement that keeps the span limit has fewer shafts for this family. With too little work,
// the count may be lower, but it's still true.
pub fn floor(family: Family, graph: Graph, heddles: Heddles, work: Int) -> Int {
  claim every ring: List<PlacedStripe> {
    if graph.has(ring) and family.awaits(ring, ring.size) {
      result <= family.total(ring, ring.size, heddles)
    }
  }

  var least = family.least(heddles)
  if family.is_settled(heddles) { return least }

  // Finding the demands gets only half of the work, so that some is always left for using them.
  demands = demands_on(family, graph, work / 2) catch OverBudget {} { [demand_on_all(family)] }
  room = family.room.max() else panic("a family has ties")
  supply = Supply { room, most: family.waiting_stripes, heddles }
  unmet = demands.map(demand => demand.threads)
  var budget = Budget(work / 2)
  loop {
    invariant every ring: List<PlacedStripe> {
      if graph.has(ring) and family.awaits(ring, ring.size) {
        least <= family.total(ring, ring.size, heddles)
      }
    }

    is_short = supply.falls_short(
      demands,
      unmet,
      family.repeat,
      least - family.shafts,
      edit budget,
    ) catch OverBudget {} {
      return least
    }

    if not is_short { return least }

    prove every ring: List<PlacedStripe> {
      if graph.has(ring) and family.awaits(ring, ring.size) {
        least < family.total(ring, ring.size, heddles)
      }
    } by {
      ring_meets_its_demands(family, supply, demands, unmet, ring, least)
    }

    least += 1
  }
}

// Whether no way of sharing the fresh shafts among the first `ties` would take what's unmet of
// every demand.
fn Supply.falls_short(
  self,
  demands: [Demand],
  unmet: [Int],
  ties: Size,
  fresh: Int,
  edit budget: Budget,
) -> Bool {
  claim every loads: List<Int> {
    if succeeds and result { not @meets(demands, unmet, ties, fresh, loads) }
  }

  budget.spend(prices.weigh_demands(demands.size, ties))
  on_fresh_shafts = fresh * min(@heddles, @most - @room)
  for at, demand in demands {
    marked = demand.ties[..ties].count(is_marked => is_marked)
    if unmet[at] > min(marked * @room + on_fresh_shafts, marked * @most) {
      prove every loads: List<Int> { not @meets(demands, unmet, ties, fresh, loads) } by {
        if @meets(demands, unmet, ties, fresh, loads) {
          marked_ties_take_only_so_many(self, demand.ties, loads, ties)
        }
      }

      return true
    }
  }

  if ties == 0 { return false }
  for own in 0..min(fresh, (@most - @room).ceil_div(@heddles)) + 1 {
    invariant every loads: List<Int> {
      if @meets(demands, unmet, ties, fresh, loads) {
        ties <= loads.size and fresh_for_tie(loads[ties - 1], @room, @heddles) >= own
      }
    }

    taken = min(@room + own * @heddles, @most)
    rest = List.filled_by(
      demands.size,
      at => unmet[at] - if demands[at].ties[ties - 1] { taken } else { 0 },
    )
    if not @falls_short(demands, rest, ties - 1, fresh - own, edit budget) { return false }
  }

  true
}

// A stripe's leftovers are a fixed step apart, so evenly spread ties are the hardest for it to
// miss. Only those sets are tried, as there are far too many others.
fn demands_on(family: Family, graph: Graph, work: Int) -> List<Demand> {
  claim every ring: List<PlacedStripe> {
    if succeeds and graph.has(ring) {
      every demand in result { demand.is_true_of(loads_of(family, ring)) }
    }
  }

  var budget = Budget(work), demands = List<Demand>()
  for ties in evenly_spread_sets(family.repeat, edit budget) {
    demands.push(demand_on(ties, family, graph, edit budget))
  }

  demands
}

fn evenly_spread_sets(repeat: Size, edit budget: Budget) -> List<List<Bool>> {
  var sets = Set<List<Bool>>()
  for stride in 1..=repeat / 2 {
    for offset in 0..repeat {
      budget.spend(prices.build_tie_set(repeat), times: repeat)
      for share in 1..=repeat {
        sets.add(List.filled_by(repeat, tie => (stride * tie + offset) % repeat < share))
      }
    }
  }

  sets.keys()
}

fn demand_on_all(family: Family) -> Demand {
  claim every ring: List<PlacedStripe> {
    if family.awaits(ring, ring.size) { result.is_true_of(loads_of(family, ring)) }
  } by {
    tally.extras_add_up(ring, ring.size, family.face, family.repeat)
  }

  Demand { ties: List.filled(family.repeat, true), threads: family.waiting_threads }
}

fn demand_on(ties: [Bool], family: Family, graph: Graph, edit budget: Budget) -> Demand {
  require ties.size == family.repeat
  claim every ring: List<PlacedStripe> {
    if succeeds and graph.has(ring) { result.is_true_of(loads_of(family, ring)) }
  } by {
    both_counts_agree(family, ties, ring, ties.size)
  }

  Demand { ties, threads: fewest_on(family, ties, graph, edit budget) }
}

// The fewest leftovers that any path through the graph puts on these ties.
fn fewest_on(family: Family, ties: [Bool], graph: Graph, edit budget: Budget) -> Int {
  claim every ring: List<PlacedStripe> {
    if succeeds and graph.has(ring) {
      result <= marked_leftovers(family, ties, ring, ring.size, ties.size)
    }
  }

  // For each placement, the fewest from there to the last stripe, or none if it's a dead end.
  var onward: List<Int?> = List.filled(graph.layers[0].value.size, 0), fewest = 0
  for at, layer in reverse graph.layers {
    invariant every ring: List<PlacedStripe> {
      every numbers: List<Int> {
        if graph.has_path(ring, numbers) {
          onward.get(numbers[if at == ring.size { 0 } else { at }]) is some(some(threads))
            and marked_leftovers(family, ties, ring, at, ties.size) + threads
              <= marked_leftovers(family, ties, ring, ring.size, ties.size)
        }
      }
    }

    onward = fewest_from_layer(family, ties, layer.value, onward, fewest, edit budget)
    fewest = onward.filter_map(threads => threads).min() else panic("some arrangement fits")
  }

  fewest
}

// Turns the next layer's `onward` into this one's.
fn fewest_from_layer(
  family: Family,
  ties: [Bool],
  layer: [Placement],
  onward: [Int?],
  fewest: Int,
  edit budget: Budget,
) -> List<Int?> {
  proved require every threads in onward { (threads else fewest) >= fewest }
  claim if succeeds {
    result.size == layer.size and follow_on(family, ties, layer, onward, result)
  }

  budget.spend(prices.count_layer(layer.size, family.repeat))
  var own = List<Int?>()
  for placement in layer {
    after = fewest_after(placement, onward, fewest, edit budget)
    own.push(after.map(threads => threads + leftovers_on(family, ties, placement.placed)))
  }

  own
}

// The least of `onward` that the placement links to. It stops at `fewest`, which none is below.
fn fewest_after(placement: Placement, onward: [Int?], fewest: Int, edit budget: Budget) -> Int? {
  proved require every threads in onward { (threads else fewest) >= fewest }
  claim if succeeds {
    every to, threads in onward {
      if placement.links_to(to) and threads is some(after) {
        result is some(best) and best <= after
      }
    }
  }

  var best: Int? = none
  for link in placement.links {
    budget.spend(prices.follow_link)
    threads = onward[link.to] else continue
    if threads == fewest { return fewest }
    best = min(best else threads, threads)
  }

  best
}

fn leftovers_on(family: Family, ties: [Bool], placed: PlacedStripe) -> Int {
  claim result == marked_threads(ties, placed, family.leftovers_of(placed.stripe), ties.size)

  var threads = 0
  for thread in 0..family.leftovers_of(placed.stripe) {
    threads += Int(ties[placed.tie_of(thread)])
  }

  threads
}
