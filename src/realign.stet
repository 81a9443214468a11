// Chooses the steps and alignment again, if the best ones would fill too many shafts.
//
// Stripes anywhere in the ring can share a shaft, so the cheapest route to a placement is no longer
// the only one worth keeping. This is an A* search, which traces rings back from their ends. The
// routes say what the rest of a ring would cost if there were shafts to spare.
part of align

// All that decides how a ring can be finished: the first stripe's candidate, the leftmost stripe
// that's placed and its placement, and the shafts so far.
data Position { first: Size, at: Size, number: Size, tally: Tally }

// The end of a ring, from its position onward.
data Tail { position: Position, cost: Cost, stripes: List<PlacedStripe> }

// A placement to try before a tail. Most are never tried, so they share their tail.
data Lead { tail: Frozen<Tail>, number: Size, cost: Cost, priority: (Cost, Size, Int, Int) }

data Search {
  path: List<Choices>,
  routes: List<List<List<Route?>>>,  // From each of the first stripe's candidates.
  max_span: Int,
  shafts: Int,
}

// The best arrangement that keeps the span limit on this many shafts, if there is one.
pub fn arrange_within(
  stripes: [Stripe],
  max_span: Int,
  heddles: Heddles,
  shafts: Int,
) -> List<PlacedStripe>? {
  require stripes.size > 0

  choices = stripes.map(stripe => Choices.of(stripe))
  top_ranked = choices.map(all => all.top_ranked())
  tally = Tally.of(stripes, heddles)
  ring = Search.of(top_ranked, max_span, shafts).best_ring(tally)
  if ring is not none or top_ranked == choices { return ring }
  Search.of(choices, max_span, shafts).best_ring(tally)
}

fn Search.of(choices: [Choices], max_span: Int, shafts: Int) -> Search {
  path = choices + [choices[0]]
  joins = List.filled_by(choices.size, at => allowed_joins(path[at], path[at + 1], max_span))
  limit: ProofOnly<Int> = proof_only(max_span)
  routes = List.filled_by(
    path[0].candidates.size,
    first => routes_from(path[0].number(first, 0), path, joins, limit),
  )
  Search { path, routes, max_span, shafts }
}

fn Search.best_ring(self, tally: Tally) -> List<PlacedStripe>? {
  var leads = Heap<Lead>(), seen = Set<Position>()
  for first in 0..@routes.size {
    position = Position { first, at: @path.size - 1, number: @path[0].number(first, 0), tally }
    @add_leads(edit leads, Frozen.of(Tail { position, cost: Cost {}, stripes: [] }))
  }

  loop {
    lead = try leads.pop(is_more_promising)
    position = @step_back(lead.tail.position, lead.number)
    if seen.has(position) { continue }
    seen.add(position)

    stripes = [@path[position.at].placed(lead.number)] + lead.tail.stripes
    if position.at == 0 { return stripes }
    @add_leads(edit leads, Frozen.of(Tail { position, cost: lead.cost, stripes }))
  }
}

fn is_more_promising(lead: Lead, other: Lead) -> Bool { lead.priority < other.priority }

fn Search.step_back(self, from: Position, number: Size) -> Position {
  at = from.at - 1
  Position { first: from.first, at, number, tally: from.tally.placing(@path[at].placed(number)) }
}

// Adds each placement of the stripe before the tail, unless it's sure to break a limit.
fn Search.add_leads(self, edit leads: Heap<Lead>, tail: Frozen<Tail>) {
  from = tail.position
  left = @path[from.at - 1]
  for number, span in left.spans_into(@path[from.at].placed(from.number)) {
    route = @routes[from.first][from.at - 1][number] else continue
    if span > @max_span { continue }
    tally = @step_back(from, number).tally
    least = tally.least()
    if least > @shafts { continue }

    rank = left.candidates[number / left.stripe.repeat].rank
    cost = tail.cost.plus(Cost { ranks: rank, spans: span })

    // Many rings cost the same. Following the longest and roomiest tail finishes one soonest.
    priority = (cost.plus(route.cost), from.at, least, -tally.room())
    leads.push(Lead { tail, number, cost, priority }, is_more_promising)
  }
}

fn Cost.plus(self, other: Cost) -> Cost {
  Cost { ranks: @ranks + other.ranks, spans: @spans + other.spans }
}

// The longest span across the border, from each placement into the next stripe.
fn Choices.spans_into(self, after: PlacedStripe) -> List<Int> {
  by_slide = List.filled_by(
    @candidates.size,
    candidate => borders.spans_by_slide(@placed(@number(candidate, 0)), after),
  )
  List.filled_by(@candidates.size * @stripe.repeat, number => {
    spans = by_slide[number / @stripe.repeat]
    spans[(-(number % @stripe.repeat)).floor_mod(spans.size)]
  })
}
