// Finds an arrangement for a loom whose shafts the usual one would overfill, or else how many
// shafts it would take. That can be too hard to settle, so it's given a fixed amount of work.
//
// This is the map of realigning. shafts.stet starts it with an arrangement that keeps the span
// limit, which is the usual one, or `any_within_span` if the loom is plainly too small. A Fitting
// then closes in from both sides: `shafts` falls as better arrangements are found, and `least`
// rises as fewer shafts are ruled out. `Fitting.of` runs these stages, each on its own allowance.
//
// 1. realign.stet searches briefly for the best arrangement that fits. That settles most designs,
//    and then the rest is skipped.
// 2. graph.stet lists which placements can follow which. If that's too much, 3 and 4 are skipped.
// 3. floors.stet counts the shafts that no path through the graph can avoid, which raises `least`.
// 4. nudge.stet moves stripes along the graph by trial and error, which lowers `shafts`.
// 5. realign.stet searches again, for longer. If it finds a ring that fits, that replaces the
//    nudged one. If none does, it goes on to look for the fewest shafts.
//
// In the end, the design gets a draft if the loom has `shafts`, is rejected if it hasn't `least`,
// and is otherwise undecided.
//
// The stages count shafts with tally.stet, and rate arrangements with cost.stet. They pay for their
// work from a Budget, in budget.stet, at the prices in prices.stet. Where a budget runs out decides
// some drafts, so read the warning there before you change a stage.
import ./align { Graph }
import ./borders
import ./budget { Budget, OverBudget }
import ./floors
import ./nudge
import ./prices
import ./stripe { PlacedStripe, Stripe, starts_at_first_pick }
import ./tally { Tally }

// What's known so far, of the arrangements that keep the span limit.
pub type Fitting {
  pub readonly stripes: List<Stripe>,
  pub readonly max_span: Int,
  pub readonly tally: Tally,
  pub readonly ring: List<PlacedStripe>,  // The nearest to fitting the loom that's been found.
  pub readonly shafts: Int,               // How many that one needs.
  pub readonly least: Int,                // No arrangement needs fewer.
  pub readonly is_best: Bool = false,     // Whether it's known to be the best that fits the loom.
}
  claim @stripes.size > 0 and @tally.is_for(@stripes)
  claim align.fits(@ring, @stripes, @max_span) and @shafts == @tally.total(@ring, @ring.size)
  claim starts_at_first_pick(@ring)
  claim align.need_more_shafts(@stripes, @max_span, @tally, @least - 1)

// An arrangement that keeps the span limit, if one is quick to find. The usual one can take
// minutes.
pub fn any_within_span(stripes: [Stripe], max_span: Int, tally: Tally) -> List<PlacedStripe>? {
  require stripes.size > 0
  proved require tally.is_for(stripes)
  claim if result is some(ring) {
    align.fits(ring, stripes, max_span) and starts_at_first_pick(ring)
  }

  var budget = Budget(prices.start_work)
  align.arrange_within(stripes, max_span, tally, Int.max_value(), edit budget) catch OverBudget {} {
    none
  }
}

// Learns what it can, starting from an arrangement that needs too many shafts.
pub fn Fitting.of(
  start: List<PlacedStripe>,
  stripes: [Stripe],
  max_span: Int,
  tally: Tally,
  loom_shafts: Int,
) -> Fitting {
  require stripes.size > 0
  proved require tally.is_for(stripes),
    align.fits(start, stripes, max_span),
    starts_at_first_pick(start)
  claim result.stripes == stripes and result.max_span == max_span and result.tally == tally
  claim result.least >= tally.least()

  shafts = tally.shafts_for(start)
  var fitting = Fitting { stripes, max_span, tally, ring: start, shafts, least: tally.least() }
  fitting.search(loom_shafts, prices.quick_search_work)  // This settles most designs.
  if fitting.is_settled(loom_shafts) { return fitting }

  fitting.narrow(loom_shafts)
  fitting.search(loom_shafts, prices.search_work)
  fitting
}

// Looks for the best arrangement that fits the loom and, if there's none, for the fewest shafts.
fn Fitting.search(edit self, loom_shafts: Int, work: Int) {
  claim @builds_on(old self)

  var budget = Budget(work)
  while not @is_settled(loom_shafts) {
    target = if @least <= loom_shafts { loom_shafts } else { @shafts - 1 }
    found = align.arrange_within(
      @stripes,
      @max_span,
      @tally,
      target,
      edit budget,
    ) catch OverBudget {} {
      return
    }

    match found {
      some(ring) => self = Fitting {
        ..self,
        shafts: @tally.shafts_for(ring),
        ring,
        is_best: target == loom_shafts,
      }
      none => @least = target + 1
    }
  }
}

// Closes in on the fewest shafts, in ways that stay quick on a long warp.
fn Fitting.narrow(edit self, loom_shafts: Int) {
  claim @builds_on(old self)

  var budget = Budget(prices.graph_work)
  graph = Graph.of(@stripes, @max_span, edit budget) catch OverBudget {} { return }
  work = prices.floors_work / @tally.families.size
  fewest = @tally.families.map(family => floors.floor(family, graph, @tally.heddles, work))
  prove every ring: List<PlacedStripe> {
    if align.fits(ring, @stripes, @max_span) { fewest.sum() <= @tally.total(ring, ring.size) }
  }

  @least = max(@least, fewest.sum())

  goal = max(@least, loom_shafts)
  ring = nudge.toward_fewer_shafts(@ring, graph, @tally, fewest, goal, prices.nudge_work)
  if borders.longest_span(ring) > @max_span { panic("nudging let a long span through") }
  self = Fitting { ..self, shafts: @tally.shafts_for(ring), ring }
}

fn Fitting.is_settled(self, loom_shafts: Int) -> Bool {
  @is_best or (@least > loom_shafts and @least == @shafts)
}

spec fn Fitting.builds_on(self, other: Fitting) -> Bool {
  @stripes == other.stripes
    and @max_span == other.max_span
    and @tally == other.tally
    and @least >= other.least
}
