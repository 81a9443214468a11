// Terms and lemmas for proving that the search finds an arrangement exactly when one fits.
part of align

spec fn has_step(candidates: [Candidate], step: Int) -> Bool {
  any candidate in candidates { candidate.step == step }
}

spec fn Choices.offers(self, placed: PlacedStripe) -> Bool {
  placed.stripe == @stripe and has_step(@candidates, placed.step)
}

spec fn is_chosen_from(stripes: [PlacedStripe], choices: [Choices]) -> Bool {
  stripes.size == choices.size and every at, placed in stripes { choices[at].offers(placed) }
}

spec fn Choices.count(self) -> Int { @candidates.size * @stripe.repeat }

// A candidate whose first tie is at pick 0.
spec fn Choices.unslid(self, candidate: Int) -> PlacedStripe {
  require 0 <= candidate < @candidates.size

  PlacedStripe { stripe: @stripe, step: @candidates[candidate].step, first_tie: 0 }
}

spec fn Choices.placement(self, number: Int) -> PlacedStripe {
  require 0 <= number < @count()

  PlacedStripe { ..@unslid(number / @stripe.repeat), first_tie: number % @stripe.repeat }
}

spec fn has_join(joins: [Join], candidate: Int, slide: Int) -> Bool {
  any join in joins { join.candidate == candidate and join.slide == slide }
}

// Whether each join keeps the limit, and none is missing for the first `done` candidates.
spec fn are_joins_from(
  before: PlacedStripe,
  joins: [Join],
  right: Choices,
  done: Int,
  limit: Int,
) -> Bool {
  require done <= right.candidates.size

  period = before.stripe.repeat.gcd(right.stripe.repeat)
  (every join in joins {
    join.candidate < right.candidates.size
      and join.period == period
      and border_span(before, right.unslid(join.candidate).slid(join.slide)) <= limit
  })
    and every candidate in 0..done {
      every slide in 0..period {
        border_span(before, right.unslid(candidate).slid(slide)) > limit
          or has_join(joins, candidate, slide)
      }
    }
}

// Whether the join leads from a first tie of the left stripe to this placement of the right one.
spec fn Join.leads(self, tie: Int, right: Choices, to: Int) -> Bool {
  opaque
  @period > 0
    and to / right.stripe.repeat == @candidate
    and to % right.stripe.repeat % @period == (tie + @slide) % @period
}

spec fn any_leads(joins: [Join], tie: Int, right: Choices, to: Int) -> Bool {
  any join in joins { join.leads(tie, right, to) }
}

spec fn is_joined(left: Choices, from: Int, border: [List<Join>], right: Choices, to: Int) -> Bool {
  opaque
  border.get(from / left.stripe.repeat) is some(joins)
    and any_leads(joins, from % left.stripe.repeat, right, to)
}

// Whether two placements are joined exactly when their border keeps the limit.
spec fn joins_all_that_fit(
  left: Choices,
  border: [List<Join>],
  right: Choices,
  limit: Int,
) -> Bool {
  every from in 0..left.count() {
    every to in 0..right.count() {
      is_joined(left, from, border, right, to)
        == (border_span(left.placement(from), right.placement(to)) <= limit)
    }
  }
}

proof fn joins_serve_every_first_tie(
  left: Choices,
  border: [List<Join>],
  right: Choices,
  limit: Int,
) {
  require border.size == left.candidates.size
  require every candidate, joins in border {
    are_joins_from(left.unslid(candidate), joins, right, right.candidates.size, limit)
  }

  claim joins_all_that_fit(left, border, right, limit)

  prove every from in 0..left.count() {
    every to in 0..right.count() {
      is_joined(left, from, border, right, to)
        == (border_span(left.placement(from), right.placement(to)) <= limit)
    }
  } by {
    joins_serve_one_first_tie(
      left.placement(from),
      border[from / left.stripe.repeat],
      right,
      to,
      limit,
    )
  }
}

proof fn joins_serve_one_first_tie(
  before: PlacedStripe,
  joins: [Join],
  right: Choices,
  to: Int,
  limit: Int,
) {
  require 0 <= to < right.count()
  require are_joins_from(
    PlacedStripe { ..before, first_tie: 0 },
    joins,
    right,
    right.candidates.size,
    limit,
  )

  spec after = right.placement(to)
  claim any_leads(joins, before.first_tie, right, to) == (border_span(before, after) <= limit)

  period = before.stripe.repeat.gcd(right.stripe.repeat)
  unslid = PlacedStripe { ..before, first_tie: 0 }
  candidate = to / right.stripe.repeat
  prove every join in joins {
    if join.leads(before.first_tie, right, to) { border_span(before, after) <= limit }
  } by {
    multiples.same_remainder(after.first_tie, before.first_tie + join.slide, period)
    borders.only_the_slide_matters(before, after, unslid, right.unslid(candidate).slid(join.slide))
  }

  if border_span(before, after) <= limit {
    slide = (after.first_tie - before.first_tie).floor_mod(period)
    borders.only_the_slide_matters(before, after, unslid, right.unslid(candidate).slid(slide))
    prove has_join(joins, candidate, slide)
    multiples.same_remainder(after.first_tie, before.first_tie + slide, period)
  }
}

// Whether each extended route comes along a join, from a placement that was reached.
spec fn follows_only_joins(
  routes: [Route?],
  left: Choices,
  border: [List<Join>],
  right: Choices,
  extended: [Route?],
) -> Bool {
  extended.size == right.count() and every to, best in extended {
    if best is some(route) {
      route.previous < routes.size
        and routes[route.previous] is not none
        and is_joined(left, route.previous, border, right, to)
    }
  }
}

// Whether the routes to the first `done` placements have been extended along all of their joins.
spec fn follows_all_joins(
  routes: [Route?],
  left: Choices,
  border: [List<Join>],
  right: Choices,
  extended: [Route?],
  done: Int,
) -> Bool {
  every from in 0..min(done, routes.size) {
    every to, best in extended {
      if routes[from] is not none and is_joined(left, from, border, right, to) { best is not none }
    }
  }
}

// Whether all that the joins lead to is reached, and each new route is along one of them.
spec fn has_followed(
  before: [Route?],
  after: [Route?],
  previous: Int,
  tie: Int,
  joins: [Join],
  right: Choices,
) -> Bool {
  after.size == before.size and every to, best in after {
    if any_leads(joins, tie, right, to) {
      best is some(route) and (route.previous == previous or best == before[to])
    } else {
      best == before[to]
    }
  }
}

// A join leads to one first tie in each period, and to none between them.
proof fn leads_to_each_period(join: Join, tie: Size, right: Choices, next_tie: Int) {
  require join.period > 0, 0 <= next_tie < right.stripe.repeat
  require (next_tie - (tie + join.slide) % join.period) % join.period == 0

  spec number = join.candidate * right.stripe.repeat + next_tie
  claim join.leads(tie, right, number)
  claim every to: Size {
    if join.leads(tie, right, to)
        and next_tie <= to % right.stripe.repeat < next_tie + join.period {
      to == number
    }
  }

  index_splits(join.candidate, next_tie, right.stripe.repeat)
}
