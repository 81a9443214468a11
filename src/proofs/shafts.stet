// Why the shafts can be counted before any step or alignment is chosen. Each thread follows a
// pattern, a stripe has every pattern of its face and repeat, and no two patterns lift alike.
part of design

// How a thread rises and falls: it's tied once in each repeat, at this pick.
spec data Pattern { face: Face, repeat: Int, tie: Int }

// A weft face is always a sateen's. With a repeat of 2, it would be the same as a warp face.
spec fn Pattern.is_possible(self, picks: Int) -> Bool {
  0 <= @tie < @repeat
    and @repeat >= (if @face == :weft { 4 } else { 2 })
    and picks > 0
    and picks % @repeat == 0
}

spec fn Pattern.rises(self, pick: Int) -> Bool {
  (@repeat > 0 and pick % @repeat == @tie) == (@face == :weft)
}

spec fn Pattern.lift(self, picks: Size) -> List<Bool> {
  opaque

  claim result.size == picks and every pick in 0..picks { result[pick] == @rises(pick) }

  range_list(0, picks).map(pick => @rises(pick))
}

spec fn pattern_of(placed: PlacedStripe, thread: Int) -> Pattern {
  Pattern { face: placed.stripe.kind.face, repeat: placed.stripe.repeat, tie: placed.tie(thread) }
}

spec fn all_patterns(families: [(Face, Repeat)]) -> List<Pattern> {
  opaque

  claim result.size == families.sum(((_, repeat)) => repeat)
  claim every pattern: Pattern {
    result.has(pattern)
      == (0 <= pattern.tie < pattern.repeat
        and any family in families { family.0 == pattern.face and family.1 == pattern.repeat })
  }

  claim if families.all_distinct(family => family) { result.all_distinct(pattern => pattern) }

  (face, repeat) = families.last() else return []
  added = range_list(0, repeat).map(tie => Pattern { face, repeat, tie })
  prove every pattern: Pattern {
    if pattern.face == face and pattern.repeat == repeat and 0 <= pattern.tie < repeat {
      added.has(pattern)
    }
  } by {
    prove added[pattern.tie] == pattern
  }

  all_patterns(families[..families.size - 1]) + added
}

proof fn each_pattern_has_one_shaft(draft: Draft, stripes: [Stripe], families: [(Face, Repeat)]) {
  require draft.weaves(stripes), families.all_distinct(family => family)
  require every stripe in stripes { families.has((stripe.kind.face, stripe.repeat)) }
  require every family in families {
    any stripe in stripes { family == (stripe.kind.face, stripe.repeat) }
  }

  claim draft.threading.lifts.size == families.sum(((_, repeat)) => repeat)

  picks = draft.cloth.pick_count
  lifts = draft.threading.lifts
  patterns = all_patterns(families)
  prove every pattern in patterns {
    pattern.is_possible(picks) and lifts.has(pattern.lift(picks))
  } by {
    if stripes.find_where(
      stripe => stripe.kind.face == pattern.face and stripe.repeat == pattern.repeat
    ) is some(at) {
      stripe_has_pattern(draft.cloth, draft.stripes[at], threads_before(draft.stripes, at), pattern)
    }
  }

  prove every a in patterns {
    every b in patterns {
      if a.lift(picks) == b.lift(picks) { a == b }
    }
  } by {
    patterns_lift_differently(a, b, picks)
  }

  pigeonhole(patterns, pattern => pattern.lift(picks), lifts)

  prove every x in 0..draft.cloth.threads.size {
    any pattern in patterns { draft.cloth.threads[x] == pattern.lift(picks) }
  } by {
    at = cloth.stripe_at(draft.stripes, draft.stripes.size, x)
    start = threads_before(draft.stripes, at)
    thread_follows_pattern(draft.cloth, draft.stripes[at], start, x - start)
    prove patterns.has(pattern_of(draft.stripes[at], x - start))
  }

  no_more_shafts_than_lifts(
    draft.threading,
    draft.cloth,
    patterns.map(pattern => pattern.lift(picks)),
  )
}

proof fn no_more_shafts_than_lifts(threading: Threading, cloth: Cloth, lifts: [List<Bool>]) {
  require is_threaded_for(threading, cloth), every thread in cloth.threads { lifts.has(thread) }
  claim threading.lifts.size <= lifts.size

  pigeonhole(threading.lifts, lift => lift, lifts)
}

proof fn thread_follows_pattern(cloth: Cloth, placed: PlacedStripe, start: Int, thread: Int) {
  require has_stripe(cloth, placed, start), 0 <= thread < placed.stripe.width
  claim cloth.threads[start + thread] == pattern_of(placed, thread).lift(cloth.pick_count)
}

proof fn stripe_has_pattern(cloth: Cloth, placed: PlacedStripe, start: Int, pattern: Pattern) {
  require has_stripe(cloth, placed, start), placed.stripe.allows(placed.step)
  require pattern.face == placed.stripe.kind.face, pattern.repeat == placed.stripe.repeat
  require 0 <= pattern.tie < pattern.repeat
  claim pattern.is_possible(cloth.pick_count) and cloth.threads.has(pattern.lift(cloth.pick_count))

  thread_follows_pattern(cloth, placed, start, placed.thread_tied_by(pattern.tie))
}

proof fn patterns_lift_differently(a: Pattern, b: Pattern, picks: Size) {
  require a.is_possible(picks), b.is_possible(picks), a.lift(picks) == b.lift(picks)
  claim a == b

  if a.face != b.face {
    // Of the first four picks, a warp face rises over at least two, and a weft face at most one.
    prove a.rises(0) == b.rises(0) and a.rises(1) == b.rises(1)
    prove a.rises(2) == b.rises(2) and a.rises(3) == b.rises(3)
  } else {
    // They agree on their first tie, and on their last.
    prove a.rises(a.tie) == b.rises(a.tie) and a.rises(b.tie) == b.rises(b.tie)
    last = picks - min(a.repeat, b.repeat) + a.tie
    prove a.rises(last) == b.rises(last)
    division_is_unique(last, a.repeat, picks / a.repeat - 1, last - picks + a.repeat)
    division_is_unique(last, b.repeat, picks / b.repeat - 1, last - picks + b.repeat)
  }
}

// Threads that share a shaft follow one pattern, so their stripes have the same repeat.
proof fn shared_shafts_have_one_foot(chosen: [Foot], draft: Draft, stripes: [Stripe]) {
  require draft.weaves(stripes), keep_repeats_together(chosen, stripes)
  claim give_shafts_one_foot(chosen, draft.stripes, draft.threading)

  prove every a, shaft in draft.threading.shaft_of {
    every b, other in draft.threading.shaft_of {
      if shaft == other {
        stripes[cloth.stripe_at(draft.stripes, draft.stripes.size, a)].repeat
          == stripes[cloth.stripe_at(draft.stripes, draft.stripes.size, b)].repeat
      }
    }
  } by {
    patterns_lift_differently(
      pattern_at(draft, stripes, a),
      pattern_at(draft, stripes, b),
      draft.cloth.pick_count,
    )
  }
}

spec fn pattern_at(draft: Draft, stripes: [Stripe], thread: Int) -> Pattern {
  opaque

  require draft.weaves(stripes), 0 <= thread < draft.cloth.threads.size
  claim result.is_possible(draft.cloth.pick_count)
  claim result.lift(draft.cloth.pick_count) == draft.cloth.threads[thread]
  claim result.repeat == stripes[cloth.stripe_at(draft.stripes, draft.stripes.size, thread)].repeat

  at = cloth.stripe_at(draft.stripes, draft.stripes.size, thread)
  start = threads_before(draft.stripes, at)
  pattern = pattern_of(draft.stripes[at], thread - start)
  thread_follows_pattern(draft.cloth, draft.stripes[at], start, thread - start)
  stripe_has_pattern(draft.cloth, draft.stripes[at], start, pattern)
  pattern
}
