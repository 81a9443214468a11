// Chooses the steps and alignment again, if the best ones would fill too many shafts.
//
// Stripes anywhere in the ring can share a shaft, so the cheapest route to a placement is no longer
// the only one worth keeping. This is an A* search, which traces rings back from their ends. The
// routes say what the rest of a ring would cost if there were shafts to spare.
//
// This is stages 1 and 5 of the map in fitting.stet.
part of align

// All that decides how a ring can be finished: the first stripe's candidate, the leftmost stripe
// that's placed and its placement, and the shafts so far.
data Position { first: Size, at: Size, number: Size, tally: Tally }

// The end of a ring, from its position onward.
data Tail { position: Position, cost: Cost, stripes: Chain }

// Stripes from left to right. A longer tail shares a shorter one's, as copies would fill the
// memory.
type Chain = end | link(first: PlacedStripe, rest: Frozen<Chain>)

// A placement to try before a tail. Most are never tried, so they share their tail.
data Lead { tail: Frozen<Tail>, number: Size, priority: Priority }

// The lead that's lowest in these, taken in order, is tried first. Many rings cost the same, and
// following the longest and roomiest tail finishes one soonest.
data Priority {
  cost: Cost,  // Of the cheapest whole ring with this lead, if there were shafts to spare.
  stripes_left: Size,
  least_shafts: Int,
  crowding: Int,  // The tally's room, negated.
}

Priority is Ordered

type Search {
  path: List<Choices>,
  routes: List<List<List<Route?>>>,  // From each of the first stripe's candidates.
  max_span: Int,
  shafts: Int,
  bytes: Int,  // About how much memory it took to find the routes.
}
  claim @path.size > 1 and @path[@path.size - 1] == @path[0]
  claim @routes.size == @path[0].candidates.size and every first, routes in @routes {
    routes.size == @path.size
      and are_routes_from(first * @path[0].stripe.repeat, @path, routes, @max_span)
  }

pub spec fn need_more_shafts(stripes: [Stripe], max_span: Int, tally: Tally, shafts: Int) -> Bool {
  every placed: List<PlacedStripe> {
    if fits(placed, stripes, max_span) { tally.total(placed, placed.size) > shafts }
  }
}

// The best arrangement that keeps the span limit on this many shafts, if there is one. It fails if
// the budget is too small to tell.
pub fn arrange_within(
  stripes: [Stripe],
  max_span: Int,
  tally: Tally,
  shafts: Int,
  edit budget: Budget,
) -> List<PlacedStripe>? {
  require stripes.size > 0
  proved require tally.is_for(stripes)
  claim if succeeds and result is some(placed) {
    fits(placed, stripes, max_span)
      and tally.total(placed, placed.size) <= shafts
      and starts_at_first_pick(placed)
  }

  claim if succeeds and result is none { need_more_shafts(stripes, max_span, tally, shafts) }

  pay_for_choices(stripes, edit budget)
  choices = stripes.map(stripe => Choices.of(stripe))
  top_ranked = choices.map(all => all.top_ranked())
  prove every placed: List<PlacedStripe> {
    if is_chosen_from(placed, top_ranked) or is_chosen_from(placed, choices) {
      is_arrangement_of(placed, stripes)
    }
  }

  // As in `arrange`, nothing can beat the top-ranked steps if they fit.
  if top_ranked != choices
      and Search.of(top_ranked, max_span, shafts, edit budget)
          .cheapest_that_fits(tally, edit budget)
        is some(ring) {
    return ring
  }

  full = Search.of(choices, max_span, shafts, edit budget)
  prove every placed: List<PlacedStripe> {
    if fits(placed, stripes, max_span) and tally.total(placed, placed.size) <= shafts {
      any slid: List<PlacedStripe> { full.starts_before(slid, full.routes.size, tally) }
    }
  } by {
    first_pick_is_enough(full, stripes, tally, placed)
  }

  full.cheapest_that_fits(tally, edit budget)
}

fn Search.of(choices: [Choices], max_span: Int, shafts: Int, edit budget: Budget) -> Search {
  claim if succeeds {
    result.choices() == choices and result.max_span == max_span and result.shafts == shafts
  }

  var bytes = 0
  for at, left in choices {
    right = choices[(at + 1) % choices.size]
    pay_for_joins(left, right, edit budget)
    placements = left.candidates.size * left.stripe.repeat
    bytes += prices.stripe_bytes(placements, right.candidates.size, choices[0].candidates.size)
    check_memory(bytes)
  }

  circuit = Circuit.of(choices, max_span)
  routes = List.filled_by(choices[0].candidates.size, first => {
    lap = circuit.lap_from(choices[0].number(first, 0))
    budget.spend(prices.try_route, times: lap.tries)
    lap.routes
  })

  Search { path: circuit.path, routes, max_span, shafts, bytes }
}

fn pay_for_choices(stripes: [Stripe], edit budget: Budget) {
  for stripe in stripes { budget.spend(prices.list_choices(stripe.repeat)) }
}

fn pay_for_joins(left: Choices, right: Choices, edit budget: Budget) {
  pairs = left.candidates.size * right.candidates.size
  budget.spend(prices.slide_border(left.stripe.repeat, right.stripe.repeat), times: pairs)
}

fn Search.cheapest_that_fits(self, tally: Tally, edit budget: Budget) -> List<PlacedStripe>? {
  proved require awaits_any(tally, @choices())
  claim if succeeds and result is some(ring) { @fits(ring, tally) and starts_at_first_pick(ring) }
  claim if succeeds and result is none {
    every ring: List<PlacedStripe> { not @starts_before(ring, @routes.size, tally) }
  }

  tally_bytes = tally.bytes()
  var leads = Heap<Lead>(), seen = Set<Position>()
  for first in 0..@routes.size {
    invariant every lead in leads.items() { @is_lead(lead, tally) }
    invariant every ring: List<PlacedStripe> {
      if @starts_before(ring, first, tally) { @has_lead(leads.items(), ring, @path.size) }
    }

    position = Position { first, at: @path.size - 1, number: @path[0].number(first, 0), tally }
    @add_leads(edit leads, Frozen.of(Tail { position, cost: Cost {}, stripes: :end }), edit budget)
  }

  loop {
    invariant every lead in leads.items() { @is_lead(lead, tally) }
    invariant every ring: List<PlacedStripe> {
      if @starts_before(ring, @routes.size, tally) { @has_lead(leads.items(), ring, @path.size) }
    }

    // So nothing is lost by skipping a position that's been seen.
    invariant every ring: List<PlacedStripe> {
      every known in seen {
        if @finishes(ring, known) { @has_lead(leads.items(), ring, known.at) }
      }
    }

    budget.spend(prices.take_lead(tally_bytes, leads.size))
    lead = try leads.pop(is_more_promising)
    position = @position_before(lead.tail.position, lead.number)
    if seen.has(position) { continue }
    seen.add(position)

    stripes = Chain.link(@path[position.at].placed(lead.number), Frozen.of(lead.tail.stripes))
    proof tail_grows(self, lead.tail.value, position, stripes.items(), tally)
    if position.at == 0 {
      proof whole_tail_fits(self, lead.tail.value, position, stripes.items(), tally)
      return stripes.list()
    }

    check_memory(@bytes + prices.search_bytes(leads.size, seen.size, tally_bytes))
    route = @routes[position.first][position.at][position.number] else panic("a lead has a route")
    cost = lead.priority.cost.minus(route.cost)
    @add_leads(edit leads, Frozen.of(Tail { position, cost, stripes }), edit budget)
  }
}

fn Chain.list(self) -> List<PlacedStripe> {
  claim result == @items()

  var stripes = List<PlacedStripe>(), chain = self
  while chain is :link(first, rest) {
    stripes.push(first)
    chain = rest.value
  }

  stripes
}

fn is_more_promising(lead: Lead, other: Lead) -> Bool { lead.priority < other.priority }

fn Search.position_before(self, from: Position, number: Size) -> Position {
  proved require @can_precede(from, number)
  claim result.number == number and @is_one_stripe_back(from, result)
  claim every ring: List<PlacedStripe> {
    if @leads_to(ring, from, number) { @finishes(ring, result) }
  }

  at = from.at - 1
  Position { first: from.first, at, number, tally: from.tally.placing(@path[at].placed(number)) }
}

// Adds each placement of the stripe before the tail, unless it's sure to break a limit.
fn Search.add_leads(self, edit leads: Heap<Lead>, tail: Frozen<Tail>, edit budget: Budget) {
  proved require @has(tail.position), tail.position.at > 0
  claim @only_adds_leads(old leads.items(), leads.items(), tail.value)
  claim every ring: List<PlacedStripe> {
    if succeeds and @finishes(ring, tail.position) {
      @has_lead(leads.items(), ring, tail.position.at)
    }
  } by {
    prove @leads_to(ring, tail.position, @number_before(ring, tail.position))
  }

  from = tail.position
  left = @path[from.at - 1]
  sliding = prices.slide_border(left.stripe.repeat, @path[from.at].stripe.repeat)
  budget.spend(prices.open_tail(sliding, left.candidates.size))
  work_of_lead = prices.weigh_lead(from.tally.bytes())
  for number, span in left.spans_into(@path[from.at].placed(from.number)) {
    invariant @only_adds_leads(old leads.items(), leads.items(), tail.value)
    invariant every ring: List<PlacedStripe> {
      every done in 0..number {
        if @leads_to(ring, from, done) { @has_lead(leads.items(), ring, from.at) }
      }
    }

    prove every ring: List<PlacedStripe> {
      if @leads_to(ring, from, number) { @can_precede(from, number) }
    } by {
      ring_can_be_followed(self, ring, from, number)
    }

    route = @routes[from.first][from.at - 1][number] else continue
    if span > @max_span { continue }
    budget.spend(work_of_lead)
    tally = @position_before(from, number).tally
    least = tally.least()
    if least > @shafts { continue }

    rank = left.candidates[number / left.stripe.repeat].rank
    cost = tail.cost.plus(Cost { ranks: rank, spans: span })
    priority = Priority {
      cost: cost.plus(route.cost),
      stripes_left: from.at,
      least_shafts: least,
      crowding: -tally.room(),
    }

    budget.spend(prices.keep_lead)
    leads.push(Lead { tail, number, priority }, is_more_promising)
  }
}

// The longest span across the border, from each placement into the next stripe.
fn Choices.spans_into(self, after: PlacedStripe) -> List<Int> {
  claim result.size == @count()
  claim every number, span in result { span == border_span(@placement(number), after) } by {
    slide = (-(number % @stripe.repeat)).floor_mod(@stripe.repeat.gcd(after.stripe.repeat))
    borders.only_the_slide_matters(
      @placement(number),
      after,
      @unslid(number / @stripe.repeat),
      after.slid(slide),
    )
  }

  by_slide = List.filled_by(
    @candidates.size,
    candidate => borders.spans_by_slide(@placed(@number(candidate, 0)), after),
  )
  List.filled_by(@candidates.size * @stripe.repeat, number => {
    spans = by_slide[number / @stripe.repeat]
    spans[(-(number % @stripe.repeat)).floor_mod(spans.size)]
  })
}
