// Terms and lemmas for proving that the search finds an arrangement exactly when one fits.
part of align

spec fn has_step(candidates: [Candidate], step: Int) -> Bool {
  any candidate in candidates { candidate.step == step }
}

spec fn Choices.offers(self, placed: PlacedStripe) -> Bool {
  placed.stripe == @stripe and has_step(@candidates, placed.step)
}

spec fn is_chosen_from(stripes: [PlacedStripe], choices: [Choices]) -> Bool {
  stripes.size == choices.size and every at, placed in stripes { choices[at].offers(placed) }
}

spec fn Choices.count(self) -> Int { @candidates.size * @stripe.repeat }

// A candidate whose first tie is at pick 0.
spec fn Choices.unslid(self, candidate: Int) -> PlacedStripe {
  require 0 <= candidate < @candidates.size

  PlacedStripe { stripe: @stripe, step: @candidates[candidate].step, first_tie: 0 }
}

spec fn Choices.placement(self, number: Int) -> PlacedStripe {
  require 0 <= number < @count()

  PlacedStripe { ..@unslid(number / @stripe.repeat), first_tie: number % @stripe.repeat }
}

spec fn has_join(joins: [Join], candidate: Int, slide: Int) -> Bool {
  any join in joins { join.candidate == candidate and join.slide == slide }
}

// Whether each join keeps the limit, and none is missing for the first `done` candidates.
spec fn are_joins_from(
  before: PlacedStripe,
  joins: [Join],
  right: Choices,
  done: Int,
  limit: Int,
) -> Bool {
  require done <= right.candidates.size

  period = before.stripe.repeat.gcd(right.stripe.repeat)
  (every join in joins {
    join.candidate < right.candidates.size
      and join.period == period
      and border_span(before, right.unslid(join.candidate).slid(join.slide)) <= limit
  })
    and every candidate in 0..done {
      every slide in 0..period {
        border_span(before, right.unslid(candidate).slid(slide)) > limit
          or has_join(joins, candidate, slide)
      }
    }
}

// Whether the join leads from a first tie of the left stripe to this placement of the right one.
spec fn Join.leads(self, tie: Int, right: Choices, to: Int) -> Bool {
  opaque
  @period > 0
    and to / right.stripe.repeat == @candidate
    and to % right.stripe.repeat % @period == (tie + @slide) % @period
}

spec fn any_leads(joins: [Join], tie: Int, right: Choices, to: Int) -> Bool {
  any join in joins { join.leads(tie, right, to) }
}

spec fn is_joined(left: Choices, from: Int, border: [List<Join>], right: Choices, to: Int) -> Bool {
  opaque
  border.get(from / left.stripe.repeat) is some(joins)
    and any_leads(joins, from % left.stripe.repeat, right, to)
}

// Whether two placements are joined exactly when their border keeps the limit.
spec fn joins_all_that_fit(
  left: Choices,
  border: [List<Join>],
  right: Choices,
  limit: Int,
) -> Bool {
  every from in 0..left.count() {
    every to in 0..right.count() {
      is_joined(left, from, border, right, to)
        == (border_span(left.placement(from), right.placement(to)) <= limit)
    }
  }
}

proof fn joins_serve_every_first_tie(
  left: Choices,
  border: [List<Join>],
  right: Choices,
  limit: Int,
) {
  require border.size == left.candidates.size
  require every candidate, joins in border {
    are_joins_from(left.unslid(candidate), joins, right, right.candidates.size, limit)
  }

  claim joins_all_that_fit(left, border, right, limit)

  prove every from in 0..left.count() {
    every to in 0..right.count() {
      is_joined(left, from, border, right, to)
        == (border_span(left.placement(from), right.placement(to)) <= limit)
    }
  } by {
    joins_serve_one_first_tie(
      left.placement(from),
      border[from / left.stripe.repeat],
      right,
      to,
      limit,
    )
  }
}

proof fn joins_serve_one_first_tie(
  before: PlacedStripe,
  joins: [Join],
  right: Choices,
  to: Int,
  limit: Int,
) {
  require 0 <= to < right.count()
  require are_joins_from(
    PlacedStripe { ..before, first_tie: 0 },
    joins,
    right,
    right.candidates.size,
    limit,
  )

  spec after = right.placement(to)
  claim any_leads(joins, before.first_tie, right, to) == (border_span(before, after) <= limit)

  period = before.stripe.repeat.gcd(right.stripe.repeat)
  unslid = PlacedStripe { ..before, first_tie: 0 }
  candidate = to / right.stripe.repeat
  prove every join in joins {
    if join.leads(before.first_tie, right, to) { border_span(before, after) <= limit }
  } by {
    multiples.same_remainder(after.first_tie, before.first_tie + join.slide, period)
    borders.only_the_slide_matters(before, after, unslid, right.unslid(candidate).slid(join.slide))
  }

  if border_span(before, after) <= limit {
    slide = (after.first_tie - before.first_tie).floor_mod(period)
    borders.only_the_slide_matters(before, after, unslid, right.unslid(candidate).slid(slide))
    prove has_join(joins, candidate, slide)
    multiples.same_remainder(after.first_tie, before.first_tie + slide, period)
  }
}

// Whether each extended route comes along a join, from a placement that was reached.
spec fn follows_only_joins(
  routes: [Route?],
  left: Choices,
  border: [List<Join>],
  right: Choices,
  extended: [Route?],
) -> Bool {
  extended.size == right.count() and every to, best in extended {
    if best is some(route) {
      route.previous < routes.size
        and routes[route.previous] is not none
        and is_joined(left, route.previous, border, right, to)
    }
  }
}

// Whether the routes to the first `done` placements have been extended along all of their joins.
spec fn follows_all_joins(
  routes: [Route?],
  left: Choices,
  border: [List<Join>],
  right: Choices,
  extended: [Route?],
  done: Int,
) -> Bool {
  every from in 0..min(done, routes.size) {
    every to, best in extended {
      if routes[from] is not none and is_joined(left, from, border, right, to) { best is not none }
    }
  }
}

// Whether all that the joins lead to is reached, and each new route is along one of them.
spec fn has_followed(
  before: [Route?],
  after: [Route?],
  previous: Int,
  tie: Int,
  joins: [Join],
  right: Choices,
) -> Bool {
  after.size == before.size and every to, best in after {
    if any_leads(joins, tie, right, to) {
      best is some(route) and (route.previous == previous or best == before[to])
    } else {
      best == before[to]
    }
  }
}

// A join leads to one first tie in each period, and to none between them.
proof fn leads_to_each_period(join: Join, tie: Size, right: Choices, next_tie: Int) {
  require join.period > 0, 0 <= next_tie < right.stripe.repeat
  require (next_tie - (tie + join.slide) % join.period) % join.period == 0

  spec number = join.candidate * right.stripe.repeat + next_tie
  claim join.leads(tie, right, number)
  claim every to: Size {
    if join.leads(tie, right, to)
        and next_tie <= to % right.stripe.repeat < next_tie + join.period {
      to == number
    }
  }
}

spec fn is_ring_of(stripes: [PlacedStripe], choices: [Choices], limit: Int) -> Bool {
  opaque
  is_chosen_from(stripes, choices) and are_within(stripes, limit)
}

// Whether the path ends with the stripe that it starts with, and has the right joins at each
// border.
spec fn is_joined_path(path: [Choices], joins: [List<List<Join>>], limit: Int) -> Bool {
  joins.size > 0
    and path.size == joins.size + 1
    and path[joins.size] == path[0]
    and every at, border in joins { joins_all_that_fit(path[at], border, path[at + 1], limit) }
}

// Whether the right stripe's routes are just those that the left one's lead to within the limit.
spec fn crosses(
  routes: [Route?],
  left: Choices,
  extended: [Route?],
  right: Choices,
  limit: Int,
) -> Bool {
  routes.size == left.count()
    and extended.size == right.count()
    and (every to, best in extended {
      if best is some(route) {
        route.previous < routes.size
          and routes[route.previous] is not none
          and border_span(left.placement(route.previous), right.placement(to)) <= limit
      }
    })
    and every from, route in routes {
      every to, best in extended {
        if route is not none and border_span(left.placement(from), right.placement(to)) <= limit {
          best is not none
        }
      }
    }
}

spec fn are_routes_from(start: Int, path: [Choices], routes: [List<Route?>], limit: Int) -> Bool {
  0 < routes.size <= path.size
    and 0 <= start < routes[0].size
    and routes[0].size == path[0].count()
    and (every number, route in routes[0] { (route is not none) == (number == start) })
    and every at in 1..routes.size {
      crosses(routes[at - 1], path[at - 1], routes[at], path[at], limit)
    }
}

spec fn Choices.candidate_of(self, placed: PlacedStripe) -> Int {
  opaque

  require @offers(placed)
  claim 0 <= result < @candidates.size and @candidates[result].step == placed.step

  @candidates.find_where(candidate => candidate.step == placed.step) else 0
}

spec fn Choices.number_of(self, placed: PlacedStripe) -> Int {
  opaque

  require @offers(placed)
  claim 0 <= result < @count() and @placement(result) == placed

  @candidate_of(placed) * @stripe.repeat + placed.first_tie
}

// A route reaches each stripe of any ring that fits, and then its first stripe again.
proof fn ring_is_reached(
  start: Int,
  path: [Choices],
  routes: [List<Route?>],
  limit: Int,
  ring: [PlacedStripe],
  at: Int,
  number: Int,
) {
  require are_routes_from(start, path, routes, limit), routes.size == path.size, 0 < at < path.size
  require is_ring_of(ring, path[..path.size - 1], limit), ring[0] == path[0].placement(start)
  require 0 <= number < path[at].count(),
    path[at].placement(number) == ring[if at == ring.size { 0 } else { at }]
  claim routes[at][number] is not none
  decreases at

  previous = if at == 1 { Int(start) } else { path[at - 1].number_of(ring[at - 1]) }
  if at > 1 {
    ring_is_reached(start, path, routes, limit, ring, at - 1, previous)
  }

  prove span_after(ring, at - 1) <= limit
}

// Whether these stripes, listed from right to left, lead up to `end` within the limit.
spec fn is_traced_back(
  path: [Choices],
  end: PlacedStripe,
  stripes: [PlacedStripe],
  limit: Int,
) -> Bool {
  stripes.size < path.size and every back, placed in stripes {
    path[path.size - 2 - back].offers(placed)
      and border_span(placed, if back == 0 { end } else { stripes[back - 1] }) <= limit
  }
}

proof fn traced_ring_fits(path: [Choices], stripes: [PlacedStripe], limit: Int) {
  require stripes.size > 0, path.size == stripes.size + 1
  require is_traced_back(path, stripes[stripes.size - 1], stripes, limit)
  claim is_ring_of(stripes.reversed(), path[..stripes.size], limit)
}

// Sliding all the stripes together, until the first one's first tie is at pick 0, changes no
// border.
spec fn slid_to_first_pick(
  stripes: [PlacedStripe],
  choices: [Choices],
  limit: Int,
) -> List<PlacedStripe> {
  opaque

  require stripes.size > 0, is_ring_of(stripes, choices, limit)
  claim is_ring_of(result, choices, limit) and result[0].first_tie == 0
  claim is_slid(result, stripes, -stripes[0].first_tie)

  picks = -stripes[0].first_tie
  slid = stripes.map(placed => placed.slid(picks))
  prove every at in 0..stripes.size { span_after(slid, at) == span_after(stripes, at) } by {
    sliding_keeps_border(
      stripes[at],
      stripes[if at + 1 == stripes.size { 0 } else { at + 1 }],
      picks,
    )
  }

  slid
}

proof fn sliding_keeps_border(left: PlacedStripe, right: PlacedStripe, picks: Int) {
  claim border_span(left.slid(picks), right.slid(picks)) == border_span(left, right)

  borders.only_the_slide_matters(left, right, left.slid(picks), right.slid(picks))
}
