// Why the shafts can be counted without weaving the cloth. Each thread follows a pattern, a stripe
// has every pattern of its face and repeat, and no two patterns lift alike.
part of design

// How a thread rises and falls: it's tied once in each repeat, at this pick.
spec data Pattern { face: Face, repeat: Int, tie: Int }

// A weft face is always a sateen's. With a repeat of 2, it would be the same as a warp face.
spec fn Pattern.is_possible(self, picks: Int) -> Bool {
  0 <= @tie < @repeat
    and @repeat >= (if @face == :weft { 4 } else { 2 })
    and picks > 0
    and picks % @repeat == 0
}

spec fn Pattern.rises(self, pick: Int) -> Bool {
  (@repeat > 0 and pick % @repeat == @tie) == (@face == :weft)
}

spec fn Pattern.lift(self, picks: Size) -> List<Bool> {
  opaque

  claim result.size == picks and every pick in 0..picks { result[pick] == @rises(pick) }

  range_list(0, picks).map(pick => @rises(pick))
}

spec fn pattern_of(placed: PlacedStripe, thread: Int) -> Pattern {
  Pattern { face: placed.stripe.kind.face, repeat: placed.stripe.repeat, tie: placed.tie(thread) }
}

spec fn all_patterns(families: [(Face, Repeat)]) -> List<Pattern> {
  opaque

  claim result.size == families.sum(((_, repeat)) => repeat)
  claim every pattern: Pattern {
    result.has(pattern)
      == (0 <= pattern.tie < pattern.repeat
        and any family in families { family.0 == pattern.face and family.1 == pattern.repeat })
  }

  claim if families.all_distinct(family => family) { result.all_distinct(pattern => pattern) }

  (face, repeat) = families.last() else return []
  added = range_list(0, repeat).map(tie => Pattern { face, repeat, tie })
  prove every pattern: Pattern {
    if pattern.face == face and pattern.repeat == repeat and 0 <= pattern.tie < repeat {
      added.has(pattern)
    }
  } by {
    prove added[pattern.tie] == pattern
  }

  all_patterns(families[..families.size - 1]) + added
}

proof fn tally_counts_every_setup(tally: Tally, stripes: [Stripe]) {
  require tally.is_for(stripes)
  claim every setup: Setup {
    if setup.weaves(stripes) and setup.threading.fills(tally.heddles) {
      setup.threading.lifts.size == tally.total(setup.stripes, stripes.size)
    }
  } by {
    each_pattern_has_its_own_shafts(setup, stripes, tally.kinds(), tally.heddles)
  }
}

proof fn each_pattern_has_its_own_shafts(
  setup: Setup,
  stripes: [Stripe],
  families: [(Face, Repeat)],
  heddles: Heddles,
) {
  require setup.weaves(stripes), setup.threading.fills(heddles)
  require families.all_distinct(family => family)
  require every stripe in stripes { families.has((stripe.kind.face, stripe.repeat)) }
  require every family in families {
    any stripe in stripes { family == (stripe.kind.face, stripe.repeat) }
  }

  claim setup.threading.lifts.size
    == families.sum(((face, repeat)) => family_shafts(setup.stripes, face, repeat, heddles))

  picks = setup.cloth.pick_count
  lifts = setup.threading.lifts
  patterns = all_patterns(families)
  prove every pattern in patterns {
    pattern.is_possible(picks) and lifts.has(pattern.lift(picks))
  } by {
    if stripes.find_where(
      stripe => stripe.kind.face == pattern.face and stripe.repeat == pattern.repeat
    ) is some(at) {
      stripe_has_pattern(setup.cloth, setup.stripes[at], threads_before(setup.stripes, at), pattern)
    }
  }

  prove every a in patterns {
    every b in patterns {
      if a.lift(picks) == b.lift(picks) { a == b }
    }
  } by {
    patterns_lift_differently(a, b, picks)
  }

  prove every x in 0..setup.cloth.threads.size {
    any pattern in patterns { setup.cloth.threads[x] == pattern.lift(picks) }
  } by {
    at = cloth.stripe_at(setup.stripes, setup.stripes.size, x)
    start = threads_before(setup.stripes, at)
    thread_follows_pattern(setup.cloth, setup.stripes[at], start, x - start)
    prove patterns.has(pattern_of(setup.stripes[at], x - start))
  }

  each_shaft_has_one_pattern(lifts, patterns, picks)
  prove every pattern in patterns {
    followers(lifts, pattern, picks) == pattern.shafts_in(setup.stripes, heddles)
  } by {
    threading.like_threads_take_just_enough(
      setup.threading,
      setup.cloth,
      heddles,
      pattern.lift(picks),
    )
    cloth_has_like_threads(setup, stripes, pattern, stripes.size)
  }

  patterns_add_up_by_family(families, setup.stripes, heddles)
}

// How many of these threads or shafts follow the pattern.
spec fn followers(lifts: [List<Bool>], pattern: Pattern, picks: Size) -> Int {
  lifts.count(own => own == pattern.lift(picks))
}

spec fn Pattern.shafts_in(self, ring: [PlacedStripe], heddles: Heddles) -> Int {
  like_threads(ring, ring.size, @face, @repeat, @tie).ceil_div(heddles)
}

proof fn patterns_add_up_by_family(
  families: [(Face, Repeat)],
  ring: [PlacedStripe],
  heddles: Heddles,
) {
  claim all_patterns(families).sum(pattern => pattern.shafts_in(ring, heddles))
    == families.sum(((face, repeat)) => family_shafts(ring, face, repeat, heddles))

  if families.size > 0 {
    patterns_add_up_by_family(families[..families.size - 1], ring, heddles)
  }
}

proof fn each_shaft_has_one_pattern(lifts: [List<Bool>], patterns: [Pattern], picks: Size) {
  require patterns.all_distinct(pattern => pattern.lift(picks))
  require every lift in lifts {
    any pattern in patterns { lift == pattern.lift(picks) }
  }

  claim lifts.size == patterns.sum(pattern => followers(lifts, pattern, picks))

  if lifts.last() is some(last)
      and patterns.find_where(pattern => last == pattern.lift(picks)) is some(at) {
    earlier = lifts[..lifts.size - 1]
    each_shaft_has_one_pattern(earlier, patterns, picks)
    sum_differs_at(
      patterns,
      at,
      pattern => followers(lifts, pattern, picks),
      pattern => followers(earlier, pattern, picks),
    )
  }
}

proof fn cloth_has_like_threads(setup: Setup, stripes: [Stripe], pattern: Pattern, count: Int) {
  require setup.weaves(stripes),
    pattern.is_possible(setup.cloth.pick_count),
    0 <= count <= stripes.size

  spec end = threads_before(setup.stripes, count)
  claim end <= setup.cloth.threads.size
    and followers(setup.cloth.threads[..end], pattern, setup.cloth.pick_count)
      == like_threads(setup.stripes, count, pattern.face, pattern.repeat, pattern.tie)

  decreases count

  if count > 0 {
    cloth_has_like_threads(setup, stripes, pattern, count - 1)
    last = setup.stripes[count - 1]
    stripe_has_like_threads(
      setup.cloth,
      last,
      threads_before(setup.stripes, count - 1),
      pattern,
      last.stripe.width,
    )
  }
}

proof fn stripe_has_like_threads(
  cloth: Cloth,
  placed: PlacedStripe,
  start: Int,
  pattern: Pattern,
  threads: Int,
) {
  require has_stripe(cloth, placed, start), placed.stripe.allows(placed.step)
  require pattern.is_possible(cloth.pick_count), 0 <= threads <= placed.stripe.width

  spec is_member =
    pattern.face == placed.stripe.kind.face and pattern.repeat == placed.stripe.repeat
  claim followers(cloth.threads[..start + threads], pattern, cloth.pick_count)
    == followers(cloth.threads[..start], pattern, cloth.pick_count)
      + if is_member { tied_at(placed, threads, pattern.tie) } else { 0 }

  decreases threads

  if threads > 0 {
    stripe_has_like_threads(cloth, placed, start, pattern, threads - 1)
    last = pattern_of(placed, threads - 1)
    thread_follows_pattern(cloth, placed, start, threads - 1)
    if last.lift(cloth.pick_count) == pattern.lift(cloth.pick_count) {
      patterns_lift_differently(last, pattern, cloth.pick_count)
    }
  }
}

proof fn thread_follows_pattern(cloth: Cloth, placed: PlacedStripe, start: Int, thread: Int) {
  require has_stripe(cloth, placed, start), 0 <= thread < placed.stripe.width
  claim cloth.threads[start + thread] == pattern_of(placed, thread).lift(cloth.pick_count)
}

proof fn stripe_has_pattern(cloth: Cloth, placed: PlacedStripe, start: Int, pattern: Pattern) {
  require has_stripe(cloth, placed, start), placed.stripe.allows(placed.step)
  require pattern.face == placed.stripe.kind.face, pattern.repeat == placed.stripe.repeat
  require 0 <= pattern.tie < pattern.repeat
  claim pattern.is_possible(cloth.pick_count) and cloth.threads.has(pattern.lift(cloth.pick_count))

  thread_follows_pattern(cloth, placed, start, placed.thread_tied_by(pattern.tie))
}

proof fn patterns_lift_differently(a: Pattern, b: Pattern, picks: Size) {
  require a.is_possible(picks), b.is_possible(picks), a.lift(picks) == b.lift(picks)
  claim a == b

  if a.face != b.face {
    // Of the first four picks, a warp face rises over at least two, and a weft face at most one.
    prove a.rises(0) == b.rises(0) and a.rises(1) == b.rises(1)
    prove a.rises(2) == b.rises(2) and a.rises(3) == b.rises(3)
  } else {
    // They agree on their first tie, and on their last.
    prove a.rises(a.tie) == b.rises(a.tie) and a.rises(b.tie) == b.rises(b.tie)
    last = picks - min(a.repeat, b.repeat) + a.tie
    prove a.rises(last) == b.rises(last)
    division_is_unique(last, a.repeat, picks / a.repeat - 1, last - picks + a.repeat)
    division_is_unique(last, b.repeat, picks / b.repeat - 1, last - picks + b.repeat)
  }
}

// Threads that share a shaft follow one pattern, so their stripes have the same repeat.
proof fn shared_shafts_have_one_foot(chosen: [Foot], setup: Setup, stripes: [Stripe]) {
  require setup.weaves(stripes), keep_repeats_together(chosen, stripes)
  claim give_shafts_one_foot(chosen, setup.stripes, setup.threading)

  prove every a, shaft in setup.threading.shaft_of {
    every b, other in setup.threading.shaft_of {
      if shaft == other {
        stripes[cloth.stripe_at(setup.stripes, setup.stripes.size, a)].repeat
          == stripes[cloth.stripe_at(setup.stripes, setup.stripes.size, b)].repeat
      }
    }
  } by {
    patterns_lift_differently(
      pattern_at(setup, stripes, a),
      pattern_at(setup, stripes, b),
      setup.cloth.pick_count,
    )
  }
}

spec fn pattern_at(setup: Setup, stripes: [Stripe], thread: Int) -> Pattern {
  opaque

  require setup.weaves(stripes), 0 <= thread < setup.cloth.threads.size
  claim result.is_possible(setup.cloth.pick_count)
  claim result.lift(setup.cloth.pick_count) == setup.cloth.threads[thread]
  claim result.repeat == stripes[cloth.stripe_at(setup.stripes, setup.stripes.size, thread)].repeat

  at = cloth.stripe_at(setup.stripes, setup.stripes.size, thread)
  start = threads_before(setup.stripes, at)
  pattern = pattern_of(setup.stripes[at], thread - start)
  thread_follows_pattern(setup.cloth, setup.stripes[at], start, thread - start)
  stripe_has_pattern(setup.cloth, setup.stripes[at], start, pattern)
  pattern
}
