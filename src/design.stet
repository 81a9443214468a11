// Turns a designer's stripes into a cloth that fits her loom, or says why there's none.
part proofs/rejections, proofs/shafts, proofs/treadles

import ./align
import ./borders
import ./cloth {
  Cloth, TooLarge, common_repeat, first_pick_ties_first_thread, has_stripe, holds_whole_repeats,
  is_common_repeat, is_woven_from, threads_before,
}
import ./feet { Foot, are_feet_for, is_treadle_count, keep_repeats_together, treadle_count }
import ./fitting { Fitting }
import ./multiples
import ./spans
import ./steps
import ./stripe { PlacedStripe, Stripe, is_arrangement_of, starts_at_first_pick }
import ./tally { Tally, family_shafts, like_threads, tied_at }
import ./threading { Heddles, Threading, is_threaded_for, unlimited }
import ./treadling { Treadling, give_shafts_one_foot }
import ./weave { Face, Repeat }

// Only a floor loom has treadles.
pub data Limits { shafts: Int, max_span: Int, treadles: Int? = none, heddles: Heddles = unlimited }

// Why a design isn't the usual one, which is the one that a loom with shafts to spare would get.
pub data Realignment {
  usual_shafts: Int,
  is_best: Bool,  // Whether it's known that no better arrangement fits.
}

pub type Design {
  pub readonly limits: Limits,
  pub readonly stripes: List<PlacedStripe>,
  pub readonly cloth: Cloth,
  pub readonly threading: Threading,
  pub readonly treadling: Treadling?,
  pub readonly longest_span: Int,
  pub readonly realignment: Realignment?,
}
  claim is_woven_from(@cloth, @stripes)
  claim is_common_repeat(@cloth.pick_count, @stripes.map(placed => placed.stripe))
  claim spans.keeps_limit(@cloth, @limits.max_span)
  claim spans.is_longest(@cloth, @longest_span)
  claim is_threaded_for(@threading, @cloth)
  claim @threading.fills(@limits.heddles)
  claim @threading.lifts.size <= @limits.shafts
  claim if @treadling is some(treadling) { treadling.weaves(@stripes, @cloth, @threading) }
  claim match @limits.treadles {
    some(treadles) => @treadling is some(treadling) and treadling.tie_up.size <= treadles
    none => @treadling is none
  }

  // The first pick ties the first thread. A tied thread is up in a sateen, and otherwise down.
  claim starts_at_first_pick(@stripes)
  claim @cloth.threads[0][0] == (@stripes[0].stripe.kind == :sateen)

// Stripes are given by their positions, from 0.
pub type Rejection =
  | no_satin_step(at: Size, repeat: Int)
  | too_few_shafts(needed: Int)
  | too_few_shafts_at_best(least: Int)  // No arrangement needs fewer, and some may need more.
  | too_few_shafts_within_span(needed: Int)  // The fewest of any that keeps the span limit.
  | too_few_shafts_within_span_at_best(least: Int)  // None that keeps the span limit needs fewer.
  | too_few_treadles(needed: Int)
  | span_in_stripe(at: Size, span: Int)
  | span_across_border(left: Size, right: Size, span: Int)  // No arrangement does better there.
  | span_across_some_border(span: Int)  // Each border can do better, but not all at once.

// No arrangement was found that fits the loom's shafts, but there may be one.
pub data Undecided { usual_shafts: Int }

// A way to set up the loom, whether or not the search would ever consider it. Only claims use it.
pub data Setup {
  stripes: List<PlacedStripe>,
  cloth: Cloth,
  threading: Threading,
  treadling: Treadling?,
}

pub spec fn Setup.weaves(self, stripes: [Stripe]) -> Bool {
  is_arrangement_of(@stripes, stripes)
    and is_woven_from(@cloth, @stripes)
    and is_threaded_for(@threading, @cloth)
    and if @treadling is some(treadling) { treadling.weaves(@stripes, @cloth, @threading) }
}

pub spec fn Setup.keeps(self, limits: Limits) -> Bool {
  spans.keeps_limit(@cloth, limits.max_span)
    and @threading.fills(limits.heddles)
    and @threading.lifts.size <= limits.shafts
    and if limits.treadles is some(treadles) {
      @treadling is some(treadling) and treadling.tie_up.size <= treadles
    }
}

// Whether all that a rejection tells the designer is so.
pub spec fn Rejection.is_true_of(self, stripes: [Stripe], limits: Limits) -> Bool {
  match self {
    :no_satin_step(at, repeat) => at < stripes.size
      and stripes[at].repeat == repeat
      and every step: Int { not stripes[at].allows(step) }
    :too_few_shafts(needed) =>
      needed > limits.shafts and always_need(stripes, limits.heddles, needed)
    :too_few_shafts_at_best(least) => least > limits.shafts and every setup: Setup {
      if setup.weaves(stripes) and setup.threading.fills(limits.heddles) {
        setup.threading.lifts.size >= least
      }
    }
    :too_few_shafts_within_span(needed) =>
      needed > limits.shafts and is_fewest_shafts(stripes, limits, needed)
    :too_few_shafts_within_span_at_best(least) =>
      least > limits.shafts and need_within_span(stripes, limits, least)
    :too_few_treadles(needed) => limits.treadles is some(treadles)
      and needed > treadles
      and is_fewest_treadles(stripes, needed)
    :span_in_stripe(at, span) =>
      span > limits.max_span and at < stripes.size and span == stripes[at].repeat - 1
    :span_across_border(left, right, span) => span > limits.max_span
      and left < stripes.size
      and right == (left + 1) % stripes.size
      and is_least_limit(stripes, span)
      and is_unavoidable(stripes, left, span)
    :span_across_some_border(span) => span > limits.max_span and is_least_limit(stripes, span)
  }
}

// Whether the usual arrangement needs just the shafts that the designer is told, and the loom has
// fewer.
pub spec fn Undecided.is_true_of(
  self,
  usual: [PlacedStripe],
  stripes: [Stripe],
  limits: Limits,
) -> Bool {
  @usual_shafts > limits.shafts and every setup: Setup {
    if setup.stripes == usual and setup.weaves(stripes) and setup.threading.fills(limits.heddles) {
      setup.threading.lifts.size == @usual_shafts
    }
  }
}

spec fn always_need(stripes: [Stripe], heddles: Int, shafts: Int) -> Bool {
  every setup: Setup {
    if setup.weaves(stripes) and setup.threading.fills(heddles) {
      setup.threading.lifts.size == shafts
    }
  }
}

spec fn needs_at_most(
  placed: [PlacedStripe],
  stripes: [Stripe],
  heddles: Int,
  shafts: Int,
) -> Bool {
  every setup: Setup {
    if setup.stripes == placed and setup.weaves(stripes) and setup.threading.fills(heddles) {
      setup.threading.lifts.size <= shafts
    }
  }
}

// Whether some arrangement within the span limit does with this many shafts, and none has fewer.
spec fn is_fewest_shafts(stripes: [Stripe], limits: Limits, shafts: Int) -> Bool {
  (any placed: List<PlacedStripe> {
    align.fits(placed, stripes, limits.max_span)
      and needs_at_most(placed, stripes, limits.heddles, shafts)
  }) and need_within_span(stripes, limits, shafts)
}

spec fn need_within_span(stripes: [Stripe], limits: Limits, shafts: Int) -> Bool {
  every setup: Setup {
    if setup.weaves(stripes)
        and setup.threading.fills(limits.heddles)
        and borders.are_within(setup.stripes, limits.max_span) {
      setup.threading.lifts.size >= shafts
    }
  }
}

// Whether some choice of feet does with this many treadles, and no treadling has fewer.
spec fn is_fewest_treadles(stripes: [Stripe], treadles: Int) -> Bool {
  (any chosen: List<Foot> {
    keep_repeats_together(chosen, stripes) and is_treadle_count(treadles, stripes, chosen)
  })
    and every setup: Setup {
      if setup.weaves(stripes) and setup.treadling is some(treadling) {
        treadling.tie_up.size >= treadles
      }
    }
}

spec fn weaves_keep(stripes: [Stripe], max_span: Int) -> Bool {
  every stripe in stripes { stripe.repeat - 1 <= max_span }
}

// Whether this limit would do, and no lower one would.
spec fn is_least_limit(stripes: [Stripe], span: Int) -> Bool {
  weaves_keep(stripes, span)
    and align.nothing_fits(stripes, span - 1)
    and any placed: List<PlacedStripe> { align.fits(placed, stripes, span) }
}

// Whether every arrangement has a span at least this long across the stripe's right border.
spec fn is_unavoidable(stripes: [Stripe], left: Int, span: Int) -> Bool {
  require 0 <= left < stripes.size

  every placed: List<PlacedStripe> {
    if is_arrangement_of(placed, stripes) { borders.span_after(placed, left) >= span }
  }
}

pub fn Design.solve(stripes: [Stripe], limits: Limits) -> Design {
  require stripes.size > 0
  claim if succeeds {
    result.limits == limits and is_arrangement_of(result.stripes, stripes)
  }

  // A design says that it's realigned exactly when it isn't the usual one.
  claim if succeeds {
    (result.realignment is none) == (align.arrange(stripes, limits.max_span) == result.stripes)
  }

  // A design is rejected only if no way of weaving it would fit, and the reason given is true.
  claim every setup: Setup {
    if fails Rejection and setup.weaves(stripes) { not setup.keeps(limits) }
  }

  claim if fails Rejection(why) { why.is_true_of(stripes, limits) }

  // A design is left undecided only if the usual one would overfill the loom, which takes a limit
  // on the heddles.
  claim if fails Undecided(why) {
    align.arrange(stripes, limits.max_span) is some(usual)
      and why.is_true_of(usual, stripes, limits)
      and limits.heddles != unlimited
  }

  // So a design that fits gets its draft, unless it has to be realigned or its grid is too large.
  claim every setup: Setup {
    if setup.weaves(stripes)
        and setup.keeps(limits)
        and (limits.heddles == unlimited
          or align.arrange(stripes, limits.max_span) == setup.stripes) {
      succeeds or fails TooLarge
    }
  }

  // A grid is refused as too large only if no memory could hold it.
  claim every setup: Setup {
    if fails TooLarge and setup.weaves(stripes) {
      setup.cloth.threads.size * setup.cloth.pick_count > 1 << 48
    }
  }

  proof true_rejections_rule_out_every_setup(stripes, limits)
  proof every_setup_has_the_stripes_size(stripes)
  _ = common_repeat(stripes)  // Refuses a cloth that's too large, before any work is spent on it.
  if rejection_of_weaves(stripes, limits) is some(rejection) { fail rejection }
  chosen_feet = feet_within(stripes, limits)
  usual = align.arrange(stripes, limits.max_span) else fail rejection_at_border(stripes, limits)
  (placed, realignment) = within_shafts(usual, stripes, limits)

  prove placed.map(chosen => chosen.stripe) == stripes
  cloth = Cloth.of(placed)
  proof first_pick_ties_first_thread(cloth, placed)
  threading = Threading.of(cloth, limits.heddles)
  var treadling: Treadling? = none
  if chosen_feet is some(chosen) {
    spec threaded = Setup { stripes: placed, cloth, threading, treadling: none }
    proof shared_shafts_have_one_foot(chosen, threaded, stripes)
    treadling = Treadling.of(chosen, placed, cloth, threading)
  }

  longest_span = spans.longest(cloth)

  // Neither check below can fail. They stay for builds that skip the proofs.
  prove longest_span <= limits.max_span and threading.lifts.size <= limits.shafts by {
    borders.weaves_and_borders_decide(cloth, placed, longest_span - 1)
  }

  if longest_span > limits.max_span { panic("the search let a long span through") }
  if threading.lifts.size > limits.shafts { panic("the shafts were miscounted") }

  Design { limits, stripes: placed, cloth, threading, treadling, longest_span, realignment }
}

// One pick's line of the lift plan. Raising these shafts weaves that row of the cloth.
pub fn Design.shafts_up(self, pick: Size) -> List<Size> {
  require pick < @cloth.pick_count
  claim every thread, shaft in @threading.shaft_of {
    result.has(shaft) == @cloth.threads[thread][pick]
  }

  @threading.shafts_up(pick)
}

// Finds a fault that no choice of steps or alignment could mend.
fn rejection_of_weaves(stripes: [Stripe], limits: Limits) -> Rejection? {
  require stripes.size > 0
  claim if result is some(why) { why.is_true_of(stripes, limits) }
  claim if result is none { weaves_keep(stripes, limits.max_span) }

  for at, stripe in stripes {
    if stripe.kind.is_scattered and not steps.has_satin(stripe.repeat) {
      return :no_satin_step(at, stripe.repeat)
    }

    if stripe.repeat - 1 > limits.max_span { return :span_in_stripe(at, stripe.repeat - 1) }
  }

  tally = Tally.of(stripes, limits.heddles)
  proof tally_counts_every_setup(tally, stripes)
  least = tally.least()
  if least <= limits.shafts { return none }
  if tally.is_settled() { return :too_few_shafts(least) }

  // A loom with just `least` shafts may well be rejected too, so look for a count that would do.
  start = fitting.any_within_span(stripes, limits.max_span, tally)
    else return :too_few_shafts_at_best(least)
  rejection_within_span(Fitting.of(start, stripes, limits.max_span, tally, limits.shafts), limits)
}

// Keeps the usual arrangement unless it fills too many shafts.
fn within_shafts(
  usual: List<PlacedStripe>,
  stripes: [Stripe],
  limits: Limits,
) -> (List<PlacedStripe>, Realignment?) {
  require stripes.size > 0
  proved require align.fits(usual, stripes, limits.max_span), starts_at_first_pick(usual)
  claim if fails Rejection(why) { why.is_true_of(stripes, limits) }
  claim if fails Undecided(why) {
    why.is_true_of(usual, stripes, limits) and stripes.sum(stripe => stripe.width) > limits.heddles
  }

  claim if succeeds {
    align.fits(result.0, stripes, limits.max_span)
      and starts_at_first_pick(result.0)
      and needs_at_most(result.0, stripes, limits.heddles, limits.shafts)
      and (result.1 is none) == (result.0 == usual)
  }

  claim every setup: Setup {
    if setup.stripes == usual and setup.weaves(stripes) and setup.keeps(limits) {
      succeeds and result.0 == usual
    }
  }

  tally = Tally.of(stripes, limits.heddles)
  proof tally_counts_every_setup(tally, stripes)
  usual_shafts = tally.shafts_for(usual)
  if usual_shafts <= limits.shafts { return (usual, none) }

  found = Fitting.of(usual, stripes, limits.max_span, tally, limits.shafts)
  if found.shafts <= limits.shafts {
    return (found.ring, Realignment { usual_shafts, is_best: found.is_best })
  }

  if found.least <= limits.shafts { fail Undecided { usual_shafts } }
  fail rejection_within_span(found, limits)
}

fn rejection_within_span(found: Fitting, limits: Limits) -> Rejection {
  proved require found.max_span == limits.max_span, found.tally.heddles == limits.heddles
  proved require found.least > limits.shafts
  claim result.is_true_of(found.stripes, limits)

  proof tally_counts_every_setup(found.tally, found.stripes)
  if found.least == found.shafts {
    :too_few_shafts_within_span(found.least)
  } else {
    :too_few_shafts_within_span_at_best(found.least)
  }
}

// Each stripe's foot, if the loom has treadles. It fails if it has too few.
fn feet_within(stripes: [Stripe], limits: Limits) -> List<Foot>? {
  require stripes.size > 0
  claim if fails Rejection(why) { why.is_true_of(stripes, limits) }
  claim if succeeds {
    match limits.treadles {
      some(treadles) => result is some(chosen) and feet.fit(chosen, stripes, treadles)
      none => result is none
    }
  }

  treadles = try limits.treadles
  chosen = feet.choose(stripes, treadles)
  needed = treadle_count(stripes, chosen)
  if needed <= treadles { return chosen }

  prove every setup: Setup {
    if setup.weaves(stripes) and setup.treadling is some(treadling) {
      treadling.tie_up.size >= needed
    }
  } by {
    if setup.treadling is some(treadling) {
      no_treadling_has_fewer(setup, treadling, stripes, needed)
    }
  }

  fail Rejection.too_few_treadles(needed)
}

// Gives the least limit that would do, and the first border, if any, that always needs all of it.
fn rejection_at_border(stripes: [Stripe], limits: Limits) -> Rejection {
  proved require weaves_keep(stripes, limits.max_span), align.nothing_fits(stripes, limits.max_span)
  claim result.is_true_of(stripes, limits)

  // The worst border usually sets the least limit, so starting from there saves most of the search.
  at_best = List.filled_by(stripes.size, left => unavoidable_span(stripes, left))
  worst = at_best.max() else panic("there's at least one stripe")
  span = least_limit(stripes, max(limits.max_span, worst - 1))
  if stripes.size == 1 { return :span_across_border(0, 0, span) }  // It's the only border.
  left = at_best.find(span) else return :span_across_some_border(span)
  :span_across_border(left, (left + 1) % stripes.size, span)
}

// The best that a stripe's right border could do, if each side were placed just to suit it.
fn unavoidable_span(stripes: [Stripe], left: Size) -> Int {
  require left < stripes.size
  claim is_unavoidable(stripes, left, result)

  borders.least_span(stripes[left], stripes[(left + 1) % stripes.size])
}

fn least_limit(stripes: [Stripe], max_span: Int) -> Int {
  proved require weaves_keep(stripes, max_span), align.nothing_fits(stripes, max_span)
  claim result > max_span and is_least_limit(stripes, result)

  var best = align.arrange(stripes, Int.max_value()) else panic("with no limit, any alignment fits")
  var too_short = max_span
  loop {
    invariant is_arrangement_of(best, stripes)
    invariant too_short >= max_span and align.nothing_fits(stripes, too_short)

    span = borders.longest_span(best)

    // The least limit is above `too_short`, and no more than `span`.
    prove align.fits(best, stripes, span) and not align.fits(best, stripes, too_short)

    if span == too_short + 1 { return span }

    halfway = (too_short + span) / 2
    match align.arrange(stripes, halfway) {
      some(better) => best = better
      none => too_short = halfway
    }
  }
}
