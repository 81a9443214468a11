// Terms for proving that the search finds a ring exactly when one fits both limits. Every tail is
// the end of a ring within the span limit, and each ring that fits always has a lead in the heap.
part of align

spec fn Chain.items(self) -> List<PlacedStripe> {
  match self {
    :end => []
    :link(first, rest) => [first] + rest.value.items()
  }
}

spec fn Search.choices(self) -> [Choices] { @path[..@path.size - 1] }

spec fn Search.fits(self, ring: [PlacedStripe], tally: Tally) -> Bool {
  is_ring_of(ring, @choices(), @max_span) and tally.total(ring, ring.size) <= @shafts
}

spec fn Search.has(self, position: Position) -> Bool {
  position.first < @routes.size
    and position.at < @path.size
    and position.number < @path[position.at].count()
}

// Whether this ring's stripes before the position would finish any tail that's there.
spec fn Search.finishes(self, ring: [PlacedStripe], position: Position) -> Bool {
  opaque
  @has(position)
    and is_ring_of(ring, @choices(), @max_span)
    and ring[0] == @path[0].unslid(position.first)
    and ring[if position.at == ring.size { 0 } else { position.at }]
      == @path[position.at].placement(position.number)
    and position.tally.awaits(ring, position.at)
    and position.tally.total(ring, position.at) <= @shafts
}

spec fn Search.leads_to(self, ring: [PlacedStripe], from: Position, number: Int) -> Bool {
  opaque
  @has(from)
    and @finishes(ring, from)
    and 0 < from.at <= ring.size
    and 0 <= number < @path[from.at - 1].count()
    and ring[from.at - 1] == @path[from.at - 1].placement(number)
    and (from.at > 1 or number == from.first * @path[0].stripe.repeat)
}

// Whether the ring would finish one of the leads, which has got at least this far.
spec fn Search.has_lead(self, leads: [Lead], ring: [PlacedStripe], at: Int) -> Bool {
  any lead in leads {
    lead.tail.position.at <= at and @leads_to(ring, lead.tail.position, lead.number)
  }
}

// Whether the tail keeps the span limit, and its position is true of it.
spec fn Search.is_tail(self, position: Position, stripes: [PlacedStripe], tally: Tally) -> Bool {
  opaque
  @has(position)
    and position.at + stripes.size == @path.size - 1
    and @routes[position.first][position.at].get(position.number) is some(route)
    and (position.at > 0 or route is not none)
    and @path[position.at].placement(position.number)
      == (stripes.first() else @path[0].unslid(position.first))
    and (every at, placed in stripes {
      @path[position.at + at].offers(placed)
        and border_span(placed, stripes.get(at + 1) else @path[0].unslid(position.first))
          <= @max_span
    })
    and every ring: List<PlacedStripe> {
      if tally.awaits(ring, ring.size) and ends_with(ring, position.at, stripes) {
        position.tally.awaits(ring, position.at)
          and position.tally.total(ring, position.at) == tally.total(ring, ring.size)
      }
    }
}

spec fn ends_with(ring: [PlacedStripe], from: Size, stripes: [PlacedStripe]) -> Bool {
  ring.size == from + stripes.size
    and every at in from..ring.size { ring[at] == stripes[at - from] }
}

// Whether a route reaches this placement, and its border with the position keeps the span limit.
spec fn Search.can_precede(self, from: Position, number: Size) -> Bool {
  opaque
  @has(from)
    and from.at > 0
    and number < @path[from.at - 1].count()
    and @routes[from.first][from.at - 1].get(number) is some(some(_))
    and border_span(@path[from.at - 1].placement(number), @path[from.at].placement(from.number))
      <= @max_span
}

// If this placement would finish a ring, whether that has few enough shafts.
spec fn Search.can_end(self, from: Position, number: Size) -> Bool {
  opaque
  if from.at == 1 {
    number < @path[0].count() and every ring: List<PlacedStripe> {
      if ring.size > 0 and from.tally.awaits(ring, 1) and ring[0] == @path[0].placement(number) {
        from.tally.total(ring, 1) <= @shafts
      }
    }
  } else {
    true
  }
}

spec fn Search.is_one_stripe_back(self, from: Position, to: Position) -> Bool {
  @has(from)
    and @has(to)
    and to.first == from.first
    and to.at == from.at - 1
    and every ring: List<PlacedStripe> {
      if to.at < ring.size
          and from.tally.awaits(ring, from.at)
          and ring[to.at] == @path[to.at].placement(to.number) {
        to.tally.awaits(ring, to.at)
          and to.tally.total(ring, to.at) == from.tally.total(ring, from.at)
      }
    }
}

proof fn tail_grows(
  search: Search,
  tail: Tail,
  to: Position,
  stripes: [PlacedStripe],
  tally: Tally,
) {
  require search.is_tail(tail.position, tail.stripes.items(), tally)
  require search.can_precede(tail.position, to.number), search.is_one_stripe_back(tail.position, to)
  require stripes == [search.path[to.at].placement(to.number)] + tail.stripes.items()
  claim search.is_tail(to, stripes, tally)
}

proof fn whole_tail_fits(
  search: Search,
  tail: Tail,
  to: Position,
  ring: List<PlacedStripe>,
  tally: Tally,
) {
  require search.is_tail(tail.position, tail.stripes.items(), tally),
    ends_with(ring, 1, tail.stripes.items())
  require search.can_end(tail.position, to.number), search.is_one_stripe_back(tail.position, to)
  require search.is_tail(to, ring, tally), to.at == 0, awaits_any(tally, search.choices())
  claim search.fits(ring, tally) and starts_at_first_pick(ring)

  prove ring[0] == search.path[0].unslid(to.first)
}

spec fn awaits_any(tally: Tally, choices: [Choices]) -> Bool {
  every ring: List<PlacedStripe> {
    if is_chosen_from(ring, choices) { tally.awaits(ring, ring.size) }
  }
}

proof fn ring_can_be_followed(
  search: Search,
  ring: List<PlacedStripe>,
  from: Position,
  number: Size,
) {
  require search.leads_to(ring, from, number)
  claim search.can_precede(from, number)

  spec start = from.first * search.path[0].stripe.repeat
  prove span_after(ring, from.at - 1) <= search.max_span
  if from.at > 1 {
    ring_is_reached(
      start,
      search.path,
      search.routes[from.first],
      search.max_span,
      ring,
      from.at - 1,
      number,
    )
  }
}

spec fn Search.is_lead(self, lead: Lead, tally: Tally) -> Bool {
  @is_tail(lead.tail.position, lead.tail.stripes.items(), tally)
    and @can_precede(lead.tail.position, lead.number)
    and @can_end(lead.tail.position, lead.number)
}

spec fn Search.only_adds_leads(self, before: [Lead], after: [Lead], tail: Tail) -> Bool {
  (every lead in before { after.has(lead) }) and every lead in after {
    before.has(lead)
      or (lead.tail.value == tail
        and @can_precede(tail.position, lead.number)
        and @can_end(tail.position, lead.number))
  }
}

// Whether the ring fits, and starts at pick 0 with one of the first `count` candidates.
spec fn Search.starts_before(self, ring: [PlacedStripe], count: Int, tally: Tally) -> Bool {
  require count <= @routes.size

  @fits(ring, tally)
    and ring.size > 0
    and any first in 0..count { ring[0] == @path[0].unslid(first) }
}

spec fn Search.number_before(self, ring: [PlacedStripe], from: Position) -> Int {
  opaque

  require @finishes(ring, from), from.at > 0
  claim @leads_to(ring, from, result)

  if from.at == 1 {
    from.first * @path[0].stripe.repeat
  } else {
    @path[from.at - 1].number_of(ring[from.at - 1])
  }
}

// Sliding the whole cloth changes neither limit, so the first stripe needs only one first tie.
proof fn first_pick_is_enough(
  search: Search,
  stripes: [Stripe],
  tally: Tally,
  ring: List<PlacedStripe>,
) {
  require tally.is_for(stripes), is_arrangement_of(ring, stripes), search.fits(ring, tally)
  claim any slid: List<PlacedStripe> { search.starts_before(slid, search.routes.size, tally) }

  slid = slid_to_first_pick(ring, search.choices(), search.max_span)
  sliding_keeps_total(tally, stripes, ring, slid, -ring[0].first_tie)
  prove slid[0] == search.path[0].unslid(search.path[0].candidate_of(slid[0]))
}
