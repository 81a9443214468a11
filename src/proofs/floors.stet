// Terms and lemmas for proving that no arrangement gets below a floor. In these, `loads` has the
// number of leftovers that some arrangement puts on each tie.
part of floors

spec fn loads_of(family: Family, ring: [PlacedStripe]) -> List<Int> {
  opaque

  claim result.size == family.repeat
  claim every tie, load in result {
    load == extras(ring, ring.size, family.face, family.repeat, tie)
  }

  range_list(0, family.repeat).map(tie => extras(ring, ring.size, family.face, family.repeat, tie))
}

// The load on the marked ties among the first `count`.
spec fn marked_load(ties: [Bool], loads: [Int], count: Int) -> Int {
  require 0 <= count <= ties.size, count <= loads.size

  if count == 0 { return 0 }
  marked_load(ties, loads, count - 1) + if ties[count - 1] { loads[count - 1] } else { 0 }
}

// How many of a stripe's first threads are on marked ties below `below`.
spec fn marked_threads(ties: [Bool], placed: PlacedStripe, threads: Int, below: Int) -> Int {
  if threads <= 0 { return 0 }
  tie = placed.tie(threads - 1)
  marked_threads(ties, placed, threads - 1, below) + Int(tie < below and ties.get(tie) == true)
}

// The same, for the leftovers of the first `count` stripes.
spec fn marked_leftovers(
  family: Family,
  ties: [Bool],
  ring: [PlacedStripe],
  count: Int,
  below: Int,
) -> Int {
  require 0 <= count <= ring.size

  if count == 0 { return 0 }
  last = ring[count - 1]
  marked_leftovers(family, ties, ring, count - 1, below)
    + marked_threads(ties, last, family.leftovers_of(last.stripe), below)
}

// Whether each count is at most its placement's own leftovers, plus those onward by any one link.
spec fn follow_on(
  family: Family,
  ties: [Bool],
  layer: [Placement],
  onward: [Int?],
  counts: [Int?],
) -> Bool {
  counts.size <= layer.size and every from, count in counts {
    every to, threads in onward {
      if layer[from].links_to(to) and threads is some(after) {
        count is some(own)
          and own
            <= after + marked_threads(
              ties,
              layer[from].placed,
              family.leftovers_of(layer[from].placed.stripe),
              ties.size,
            )
      }
    }
  }
}

spec fn Demand.is_true_of(self, loads: [Int]) -> Bool {
  @ties.size == loads.size and @threads <= marked_load(@ties, loads, loads.size)
}

// The fresh shafts that the first `ties` loads need.
spec fn Supply.fresh_for(self, loads: [Int], ties: Int) -> Int {
  require 0 <= ties <= loads.size
  claim result >= 0

  if ties == 0 {
    0
  } else {
    @fresh_for(loads, ties - 1) + fresh_for_tie(loads[ties - 1], @room, @heddles)
  }
}

// Whether the first `ties` loads take what's unmet of each demand, with no more fresh shafts.
spec fn Supply.meets(
  self,
  demands: [Demand],
  unmet: [Int],
  ties: Int,
  fresh: Int,
  loads: [Int],
) -> Bool {
  opaque
  0 <= ties <= loads.size
    and 0 <= @room <= @most
    and (every load in loads { 0 <= load <= @most })
    and @fresh_for(loads, ties) <= fresh
    and unmet.size == demands.size
    and every at, demand in demands {
      demand.ties.size == loads.size and unmet[at] <= marked_load(demand.ties, loads, ties)
    }
}

proof fn marked_ties_take_only_so_many(supply: Supply, marks: [Bool], loads: [Int], ties: Int) {
  require 0 <= ties <= loads.size, marks.size == loads.size, 0 <= supply.room <= supply.most
  require every load in loads { 0 <= load <= supply.most }

  spec marked = marks[..ties].count(is_marked => is_marked)
  spec per_shaft = min(supply.heddles, supply.most - supply.room)
  claim marked_load(marks, loads, ties) <= marked * supply.most
  claim marked_load(marks, loads, ties)
    <= marked * supply.room + supply.fresh_for(loads, ties) * per_shaft

  decreases ties

  if ties > 0 {
    marked_ties_take_only_so_many(supply, marks, loads, ties - 1)
  }
}

proof fn threads_by_tie(ties: [Bool], placed: PlacedStripe, threads: Int, tie: Int) {
  require 0 <= tie < ties.size
  claim marked_threads(ties, placed, threads, 0) == 0
  claim marked_threads(ties, placed, threads, tie + 1)
    == marked_threads(ties, placed, threads, tie)
      + if ties[tie] { tied_at(placed, threads, tie) } else { 0 }
  decreases threads

  if threads > 0 { threads_by_tie(ties, placed, threads - 1, tie) }
}

proof fn leftovers_by_tie(
  family: Family,
  ties: [Bool],
  ring: [PlacedStripe],
  count: Int,
  tie: Int,
) {
  require 0 <= count <= ring.size, 0 <= tie < ties.size
  claim marked_leftovers(family, ties, ring, count, 0) == 0
  claim marked_leftovers(family, ties, ring, count, tie + 1)
    == marked_leftovers(family, ties, ring, count, tie)
      + if ties[tie] { extras(ring, count, family.face, family.repeat, tie) } else { 0 }
  decreases count

  if count > 0 {
    leftovers_by_tie(family, ties, ring, count - 1, tie)
    threads_by_tie(ties, ring[count - 1], family.leftovers_of(ring[count - 1].stripe), tie)
  }
}

// Counting stripe by stripe gives the same as counting tie by tie.
proof fn both_counts_agree(family: Family, ties: [Bool], ring: [PlacedStripe], below: Int) {
  require ties.size == family.repeat, 0 <= below <= ties.size
  claim marked_leftovers(family, ties, ring, ring.size, below)
    == marked_load(ties, loads_of(family, ring), below)
  decreases below

  leftovers_by_tie(family, ties, ring, ring.size, max(below - 1, 0))
  if below > 0 { both_counts_agree(family, ties, ring, below - 1) }
}

proof fn more_room_needs_no_more_shafts(
  family: Family,
  supply: Supply,
  ring: [PlacedStripe],
  ties: Int,
) {
  require family.awaits(ring, ring.size), 0 <= ties <= family.repeat
  require every free in family.room { free <= supply.room }
  claim supply.fresh_for(loads_of(family, ring), ties)
    <= range_list(0, ties).sum(tie => family.fresh(ring, ring.size, supply.heddles, tie))
  decreases ties

  if ties > 0 {
    more_room_needs_no_more_shafts(family, supply, ring, ties - 1)
  }
}

proof fn ring_meets_its_demands(
  family: Family,
  supply: Supply,
  demands: [Demand],
  unmet: [Int],
  ring: [PlacedStripe],
  shafts: Int,
) {
  require family.awaits(ring, ring.size), supply.most == family.waiting_stripes
  require 0 <= supply.room <= supply.most, every free in family.room { free <= supply.room }
  require unmet.size == demands.size
  require every at, demand in demands {
    unmet[at] == demand.threads and demand.is_true_of(loads_of(family, ring))
  }

  claim if family.total(ring, ring.size, supply.heddles) <= shafts {
    supply.meets(demands, unmet, family.repeat, shafts - family.shafts, loads_of(family, ring))
  }

  more_room_needs_no_more_shafts(family, supply, ring, family.repeat)
  prove every tie, load in loads_of(family, ring) { 0 <= load <= supply.most } by {
    tally.tie_has_its_share(ring, ring.size, family.face, family.repeat, tie)
  }
}
