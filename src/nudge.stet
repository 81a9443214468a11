// Frees shafts by trial and error, moving a few neighboring stripes at a time.
//
// This is quick however long the warp is, but it may miss an arrangement that fits, or a better
// one. Its random numbers have a fixed seed, so that a command always gives the same answer.
//
// This is stage 4 of the map in fitting.stet.
import random
import ./align { Graph }
import ./budget { Budget, OverBudget }
import ./cost { Cost }
import ./prices
import ./stripe {
  PlacedStripe, Stripe, begun_at_first_tie, is_arrangement_of, starts_at_first_pick,
}
import ./tally { Tally }
import ./threading { Heddles }

// Like the numbers in prices.stet, these settle which moves are tried. Changing one can change a
// draft, and so can drawing the random numbers in another order, so keep them as they are.
const seed = 1
const longest_run = 40  // A longer one seldom meets the next stripe within the span limit.

// A scramble tries up to this many runs for each stripe, so some are light and some thorough.
const most_scrambling_runs = 2

// Tidying has no goal to stop at, so it tries this many runs for each stripe, if the work lasts.
const tidying_runs = 1000

// How many runs an attempt tries for each stripe. The early rounds are short, so that a family that
// can't do with fewer shafts leaves work for the rest, and later ones grow to suit a hard warp.
fn attempt_runs(round: Int) -> Int { 20 + round * round }

// A placement for each stripe, and the totals that it's judged by.
data Arrangement {
  numbers: List<Size>,        // Each stripe's placement in the graph.
  overflow: List<List<Int>>,  // For each tie of each family, its leftovers less its room.
  cost: Cost = Cost {},
}

// How far an arrangement is from fitting some shafts, and then its cost. Lower is better.
data Score { threads_in_the_way: Int, cost: Cost }

Score is Ordered

// Other placements for the stripes that follow this one.
data Run { after: Size, numbers: List<Size> }

type Nudger {
  graph: read Graph,
  tally: read Tally,
  family_of: List<Size>,
  rng: random.Rng,
  budget: Budget,
}

// Rearranges the ring to need fewer shafts, until it's down to the goal or the work runs out. No
// work is spent on getting a family below its floor.
pub fn toward_fewer_shafts(
  ring: [PlacedStripe],
  graph: Graph,
  tally: Tally,
  floors: [Int],
  goal: Int,
  work: Int,
) -> List<PlacedStripe> {
  require goal >= floors.sum()
  claim starts_at_first_pick(result)
  claim result.size == ring.size and every stripes: List<Stripe> {
    if graph.is_for(stripes) and stripes.size == ring.size { is_arrangement_of(result, stripes) }
  }

  family_of: List<Size> = ring.map(
    placed => tally.families.find_where(family => family.has(placed.stripe))
      else panic("each stripe has a family")
  )
  var nudger = Nudger { graph, tally, family_of, rng: random.new(seed), budget: Budget(work) }
  var best = nudger.arrangement_of(ring)
  nudger.improve(edit best, floors, goal) catch OverBudget {} {}

  // The first stripe may have moved like any other.
  begun_at_first_tie(
    List.filled_by(ring.size, at => graph.layers[at].value[best.numbers[at]].placed)
  )
}

fn Nudger.arrangement_of(self, ring: [PlacedStripe]) -> Arrangement {
  numbers: List<Size> = List.filled_by(ring.size, at => {
    @graph.layers[at].value.find_where(placement => placement.placed == ring[at])
      else panic("the graph has every placement")
  })

  var current = Arrangement {
    numbers,
    overflow: @tally.families.map(family => family.room.map(free => -free)),
  }

  for at in 0..ring.size { @count_stripe(edit current, at, 1) }
  current
}

fn Nudger.improve(edit self, edit best: Arrangement, floors: [Int], goal: Int) {
  var round = 0, shafts = best.shafts(@tally)
  while shafts.sum() > goal {
    for family, floor in floors {
      while shafts[family] > floor and shafts.sum() > goal {
        var fewer = copy shafts
        fewer[family] -= 1
        best = @attempt(best, fewer, round) else break
        shafts = best.shafts(@tally)
      }
    }

    round += 1
  }

  @tidy(edit best, goal)
}

// Tries to get each family down to these shafts. The first round spoils the cloth no more than it
// has to. Later ones try for longer, and every other one scrambles it first, to escape a dead end.
fn Nudger.attempt(edit self, start: Arrangement, shafts: [Int], round: Int) -> Arrangement? {
  @budget.spend(prices.start_attempt(start.numbers.size, @tally.bytes()))
  var current = copy start
  if round > 0 and round % 2 == 0 {
    for _ in 0..@rng.below(most_scrambling_runs * current.numbers.size) {
      @try_a_run(edit current, _ => true)
    }
  }

  tally = @tally
  var score = current.score(tally, shafts)
  for _ in 0..current.numbers.size * attempt_runs(round) {
    if score.threads_in_the_way == 0 { break }
    @try_a_run(edit current, moved => {
      next = moved.score(tally, shafts)
      is_kept = if round == 0 {
        next <= score
      } else {
        next.threads_in_the_way <= score.threads_in_the_way
      }

      if is_kept { score = next }
      is_kept
    })
  }

  if score.threads_in_the_way == 0 { current } else { none }
}

// Wins back what scatter and clean borders it can, without going over the goal.
fn Nudger.tidy(edit self, edit current: Arrangement, goal: Int) {
  tally = @tally
  for _ in 0..tidying_runs * current.numbers.size {
    cost = current.cost
    @try_a_run(edit current, moved => moved.cost <= cost and moved.shafts(tally).sum() <= goal)
  }
}

// Moves a random run of stripes, and moves it back unless the result is to be kept.
fn Nudger.try_a_run(edit self, edit current: Arrangement, is_kept: fn(Arrangement) -> Bool) {
  var run = @random_run(current) else return
  @budget.spend(prices.try_run(run.numbers.size, @tally.bytes()))
  @exchange(edit current, edit run)
  if not is_kept(current) { @exchange(edit current, edit run) }
}

// Follows random links from a random stripe, until one can meet the next stripe where it is.
fn Nudger.random_run(edit self, current: Arrangement) -> Run? {
  count = current.numbers.size
  var run = Run { after: @rng.below(count), numbers: [] }
  var number = current.numbers[run.after]
  for ahead in 0..min(count, longest_run) {
    at = (run.after + ahead) % count
    placement = @graph.layers[at].value[number]
    @budget.spend(prices.lengthen_run(placement.links.size))
    if ahead > 0 and placement.span_into(current.numbers[(at + 1) % count]) is not none {
      return run
    }

    number = (try @rng.choice(placement.links)).to
    run.numbers.push(number)
  }

  none
}

// Swaps the run's placements with the arrangement's, so doing it twice changes nothing.
fn Nudger.exchange(self, edit current: Arrangement, edit run: Run) {
  @count_run(edit current, run, -1)
  for ahead, edit number in run.numbers {
    swap(edit number, edit current.numbers[(run.after + 1 + ahead) % current.numbers.size])
  }

  @count_run(edit current, run, 1)
}

// Adds the stripes that are in the run's place to the totals, or with a sign of -1, takes them out.
fn Nudger.count_run(self, edit current: Arrangement, run: Run, sign: Int) {
  for ahead in 0..=run.numbers.size {
    @count_stripe(edit current, (run.after + ahead) % current.numbers.size, sign)
  }
}

// A stripe counts with its right border.
fn Nudger.count_stripe(self, edit current: Arrangement, at: Size, sign: Int) {
  placement = @graph.layers[at].value[current.numbers[at]]
  span = placement.span_into(current.numbers[(at + 1) % current.numbers.size])
    else panic("an arrangement keeps the span limit")
  current.cost = current.cost.plus(Cost { ranks: sign * placement.rank, spans: sign * span })

  placed = placement.placed
  edit overflow = current.overflow[@family_of[at]]
  for thread in 0..placed.stripe.width % placed.stripe.repeat {
    overflow[placed.tie_of(thread)] += sign
  }
}

// How many each family needs.
fn Arrangement.shafts(self, tally: Tally) -> List<Int> {
  List.filled_by(
    @overflow.size,
    at => tally.families[at].shafts + fresh_for_family(@overflow[at], tally.heddles),
  )
}

fn Arrangement.score(self, tally: Tally, shafts: [Int]) -> Score {
  var threads = 0
  for at, family in tally.families {
    threads += threads_in_the_way(@overflow[at], shafts[at] - family.shafts, tally.heddles)
  }

  Score { threads_in_the_way: threads, cost: @cost }
}

fn fresh_for_family(overflow: [Int], heddles: Heddles) -> Int {
  overflow.sum(threads => max(threads, 0).ceil_div(heddles))
}

// About how many threads would have to move, to empty all but this many of the fresh shafts.
fn threads_in_the_way(overflow: [Int], allowed: Int, heddles: Heddles) -> Int {
  too_many = fresh_for_family(overflow, heddles) - allowed
  if too_many <= 0 { return 0 }

  var on_last_shafts =
    overflow.filter_map(threads => if threads > 0 { (threads - 1) % heddles + 1 } else { none })
  on_last_shafts.sort()
  emptiest = on_last_shafts.first_items(too_many)
  emptiest.sum() + (too_many - emptiest.size) * heddles
}
