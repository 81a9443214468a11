// Chooses each stripe's step, and how far to slide it lengthwise against its neighbors.
//
// The stripes form a ring, as the last one borders the first, and each border depends only on its
// two stripes. So the best choice is a shortest path once around the ring, which is found exactly
// by keeping the cheapest route to each placement of each stripe.
part graph, realign, proofs/align, proofs/graph, proofs/realign

import ./borders { are_within, border_span, span_after }
import ./budget { Budget, check_memory }
import ./cost { Cost }
import ./multiples
import ./prices
import ./stripe { PlacedStripe, Stripe, is_arrangement_of, starts_at_first_pick }
import ./tally { Tally, is_slid, sliding_keeps_total }

// A step that a stripe may use. The best rank is 0.
data Candidate { step: Size, rank: Size }

// The ways to place one stripe. They're numbered by candidate, and then by first tie.
type Choices { stripe: Stripe, candidates: List<Candidate> }
  claim every candidate in @candidates { @stripe.allows(candidate.step) }

// A way to carry on into the next stripe within the limit: with that candidate, and a first tie
// that's `slide` picks further along, give or take any multiple of `period`.
data Join { candidate: Size, slide: Size, period: Size, span: Int }

// The cheapest way found to a placement, and the placement before it. A placement's own rank is
// counted as the route leaves it.
data Route { cost: Cost, previous: Size }
data Ring { cost: Cost, stripes: List<PlacedStripe> }

// The ways around the ring that keep the span limit.
type Circuit {
  path: List<Choices>,            // The first stripe comes again at the end, to close the ring.
  joins: List<List<List<Join>>>,  // For each border, from each of its left stripe's candidates.
  max_span: ProofOnly<Int>,
}
  claim is_joined_path(@path, @joins, @max_span)

// The route to each placement of one stripe, or of each stripe. How many tries it takes to find
// them can't be foreseen, so they're counted for a search that has a budget to pay from.
data Crossing { routes: List<Route?>, tries: Int }
data Lap { routes: List<List<Route?>>, tries: Int }

// Whether this arranges the stripes with no span across a border that's over the limit.
pub spec fn fits(placed: [PlacedStripe], stripes: [Stripe], max_span: Int) -> Bool {
  is_arrangement_of(placed, stripes) and are_within(placed, max_span)
}

pub spec fn nothing_fits(stripes: [Stripe], max_span: Int) -> Bool {
  every placed: List<PlacedStripe> { not fits(placed, stripes, max_span) }
}

// The best arrangement in which no span across a border is over the limit, if there is one.
pub fn arrange(stripes: [Stripe], max_span: Int) -> List<PlacedStripe>? {
  require stripes.size > 0
  claim if result is some(placed) {
    fits(placed, stripes, max_span) and starts_at_first_pick(placed)
  }

  claim if result is none { nothing_fits(stripes, max_span) }

  // The top-ranked steps usually fit. Nothing can beat them then, and they're far fewer to search.
  ring = cheapest_ring(stripes.map(stripe => Choices.of(stripe).top_ranked()), max_span)
    else cheapest_ring(stripes.map(stripe => Choices.of(stripe)), max_span)
  ring?.stripes
}

fn Choices.of(stripe: Stripe) -> Choices {
  claim result.stripe == stripe
  claim every step: Size { has_step(result.candidates, step) == stripe.allows(step) }

  var candidates = List<Candidate>()
  ranks = stripe.steps_by_rank()
  for rank, steps in ranks {
    invariant every step: Size {
      has_step(candidates, step) == any done in 0..rank { ranks[done].has(step) }
    }

    candidates.append(steps.map(step => Candidate { step, rank }))
  }

  Choices { stripe, candidates }
}

fn Choices.top_ranked(self) -> Choices {
  Choices { ..self, candidates: @candidates.filter(candidate => candidate.rank == 0) }
}

fn Choices.number(self, candidate: Size, first_tie: Size) -> Size {
  candidate * @stripe.repeat + first_tie
}

fn Choices.placed(self, number: Size) -> PlacedStripe {
  claim number < @count() and result == @placement(number) and @offers(result)

  step = @candidates[number / @stripe.repeat].step
  PlacedStripe { stripe: @stripe, step, first_tie: number % @stripe.repeat }
}

fn Choices.no_routes(self) -> List<Route?> { List.filled(@candidates.size * @stripe.repeat, none) }

fn cheapest_ring(choices: [Choices], max_span: Int) -> Ring? {
  claim if result is some(ring) { is_ring_of(ring.stripes, choices, max_span) }
  claim if result is some(ring) { starts_at_first_pick(ring.stripes) }
  claim if result is none {
    every stripes: List<PlacedStripe> { not is_ring_of(stripes, choices, max_span) }
  }

  circuit = Circuit.of(choices, max_span)
  first = circuit.path[0]

  // Sliding the whole cloth changes nothing, so the first stripe needs only one first tie.
  starts = List.filled_by(first.candidates.size, candidate => first.number(candidate, 0))
  rings = starts.filter_map(start => circuit.ring_from(start))

  prove every stripes: List<PlacedStripe> {
    if is_ring_of(stripes, choices, max_span) { not rings.is_empty() }
  } by {
    slid = slid_to_first_pick(stripes, choices, max_span)
    candidate = first.candidate_of(slid[0])
    prove first.placement(starts[candidate]) == slid[0]
  }

  rings.min_by(ring => ring.cost)
}

fn Circuit.of(choices: [Choices], max_span: Int) -> Circuit {
  claim result.path == choices + [choices[0]] and result.max_span == max_span

  path = choices + [choices[0]]
  joins = List.filled_by(choices.size, at => allowed_joins(path[at], path[at + 1], max_span))
  Circuit { path, joins, max_span: proof_only(max_span) }
}

// The joins from each of the left stripe's candidates.
fn allowed_joins(left: Choices, right: Choices, max_span: Int) -> List<List<Join>> {
  claim joins_all_that_fit(left, result, right, max_span)

  border = List.filled_by(
    left.candidates.size,
    from => joins_from(left.placed(left.number(from, 0)), right, max_span),
  )
  proof joins_serve_every_first_tie(left, border, right, max_span)
  border
}

fn joins_from(before: PlacedStripe, right: Choices, max_span: Int) -> List<Join> {
  claim are_joins_from(before, result, right, right.candidates.size, max_span)

  var joins = List<Join>()
  for candidate in 0..right.candidates.size {
    invariant are_joins_from(before, joins, right, candidate, max_span)

    spans = borders.spans_by_slide(before, right.placed(right.number(candidate, 0)))
    for slide, span in spans {
      invariant are_joins_from(before, joins, right, candidate, max_span)
      invariant every done in 0..slide {
        spans[done] > max_span or has_join(joins, candidate, done)
      }

      if span <= max_span {
        joins.push(Join { candidate, slide, period: spans.size, span })
      }
    }
  }

  joins
}

// The best ring that starts and ends with this placement of the first stripe.
fn Circuit.ring_from(self, start: Size) -> Ring? {
  claim if result is some(ring) { is_ring_of(ring.stripes, @path[..@joins.size], @max_span) }
  claim if result is some(ring) { ring.stripes[0] == @path[0].placement(start) }
  claim start < @path[0].count() and every stripes: List<PlacedStripe> {
    if is_ring_of(stripes, @path[..@joins.size], @max_span)
        and stripes[0] == @path[0].placement(start) {
      result is not none
    }
  }

  routes = @lap_from(start).routes
  prove every other: List<PlacedStripe> {
    if is_ring_of(other, @path[..@joins.size], @max_span)
        and other[0] == @path[0].placement(start) {
      routes[@joins.size][start] is not none
    }
  } by {
    ring_is_reached(start, @path, routes, @max_span, other, @joins.size, start)
  }

  closed = try routes[@joins.size][start]
  var stripes = List<PlacedStripe>(), number = start
  for at in reverse 0..@joins.size {
    invariant stripes.size == @joins.size - at
    invariant number < @path[at].count() and routes[at][number] is not none
    invariant is_traced_back(@path, @path[0].placement(start), stripes, @max_span)
    invariant @path[at].placement(number) == (stripes.last() else @path[0].placement(start))

    route = routes[at + 1][number] else panic("a route comes from a placement that was reached")
    number = route.previous
    stripes.push(@path[at].placed(number))
  }

  proof traced_ring_fits(@path, stripes, @max_span)
  Ring { cost: closed.cost, stripes: stripes.reversed() }
}

// The cheapest route from this placement of the first stripe to each placement of each stripe.
fn Circuit.lap_from(self, start: Size) -> Lap {
  claim result.routes.size == @path.size and are_routes_from(start, @path, result.routes, @max_span)

  var routes: List<List<Route?>> = [@path[0].no_routes()], tries = 0
  routes[0][start] = Route { cost: Cost {}, previous: start }
  for at, border in @joins {
    invariant routes.size == at + 1 and are_routes_from(start, @path, routes, @max_span)

    crossing = cross_border(routes[at], @path[at], border, @path[at + 1])
    tries += crossing.tries
    routes.push(crossing.routes)
  }

  Lap { routes, tries }
}

// Extends the routes to the left stripe's placements into routes to the right one's.
fn cross_border(routes: [Route?], left: Choices, border: [List<Join>], right: Choices) -> Crossing {
  require routes.size == left.candidates.size * left.stripe.repeat,
    border.size == left.candidates.size
  claim follows_only_joins(routes, left, border, right, result.routes)
  claim follows_all_joins(routes, left, border, right, result.routes, routes.size)

  var extended = right.no_routes(), tries = 0
  ties_per_join = right.stripe.repeat / right.stripe.repeat.gcd(left.stripe.repeat)
  for candidate, joins in border {
    // Once every placement has a route, most of the later candidates can't improve on any of them.
    to_beat = highest_cost(extended)
    rank = left.candidates[candidate].rank
    for tie in 0..left.stripe.repeat {
      invariant to_beat is none or every best in extended { best is not none }
      invariant follows_all_joins(
        routes,
        left,
        border,
        right,
        extended,
        candidate * left.stripe.repeat + tie,
      )

      previous = left.number(candidate, tie)
      route = routes[previous] else continue
      proof index_splits(candidate, tie, left.stripe.repeat)

      so_far = route.cost.plus(Cost { ranks: rank })
      if to_beat is some(highest) and so_far >= highest { continue }
      follow_joins(edit extended, previous, so_far, tie, joins, right)
      tries += joins.size * ties_per_join
    }
  }

  Crossing { routes: extended, tries }
}

// This is none until every placement has been reached.
fn highest_cost(routes: [Route?]) -> Cost? {
  claim result is none or every route in routes { route is not none }

  var highest = Cost {}
  for route in routes {
    cost = (try route).cost
    if cost > highest { highest = cost }
  }

  highest
}

// Extends the route to one placement along each of its joins, unless a route as cheap is known.
inline fn follow_joins(
  edit extended: List<Route?>,
  previous: Size,
  so_far: Cost,
  tie: Size,
  joins: [Join],
  right: Choices,
) {
  proved require extended.size == right.count()
  claim has_followed(old extended, extended, previous, tie, joins, right)

  for join in joins {
    cost = so_far.plus(Cost { spans: join.span })
    follow_join(edit extended, Route { cost, previous }, tie, join, right)
  }
}

inline fn follow_join(
  edit extended: List<Route?>,
  route: Route,
  tie: Size,
  join: Join,
  right: Choices,
) {
  claim extended.size == old extended.size
  claim every to, best in extended {
    if join.leads(tie, right, to) {
      best is not none and (best == route or best == (old extended)[to])
    } else {
      best == (old extended)[to]
    }
  }

  for next_tie in (tie + join.slide) % join.period..right.stripe.repeat by join.period {
    invariant every to, best in extended {
      best == (old extended)[to] or (best == route and join.leads(tie, right, to))
    }

    invariant every to, best in extended {
      if join.leads(tie, right, to) and to % right.stripe.repeat < next_tie { best is not none }
    }

    proof leads_to_each_period(join, tie, right, next_tie)
    edit best = extended[right.number(join.candidate, next_tie)]
    if best is some(known) and known.cost <= route.cost { continue }
    best = route
  }
}
