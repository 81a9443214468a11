// Turns a designer's stripes into a cloth that fits her loom, or says why there's none.
//
// This file has the design, and `Design.solve`. The rest of the module is in its parts:
// - outcomes has the limits that go in, and what can come out instead of the usual design.
// - terms defines the words that the claims use.
// - shafts judges the shafts, and blame finds the border to name in a rejection.
part outcomes, terms, shafts, blame
part proofs/rejections, proofs/shafts, proofs/treadles

import ./align
import ./borders
import ./cloth {
  Cloth, TooLarge, common_repeat, first_pick_ties_first_thread, has_stripe, holds_whole_repeats,
  is_common_repeat, is_woven_from, threads_before,
}
import ./feet { Foot, are_feet_for, is_treadle_count, keep_repeats_together, treadle_count }
import ./fitting { Fitting }
import ./multiples
import ./spans
import ./steps
import ./stripe { PlacedStripe, Stripe, is_arrangement_of, starts_at_first_pick }
import ./tally { Tally, family_shafts, like_threads, tied_at }
import ./threading { Heddles, Threading, is_threaded_for, unlimited }
import ./treadling { Treadling, give_shafts_one_foot }
import ./weave { Face, Repeat }

pub type Design {
  pub readonly limits: Limits,
  pub readonly stripes: List<PlacedStripe>,
  pub readonly cloth: Cloth,
  pub readonly threading: Threading,
  pub readonly treadling: Treadling?,
  pub readonly longest_span: Int,
  pub readonly realignment: Realignment?,
}
  claim is_woven_from(@cloth, @stripes)
  claim is_common_repeat(@cloth.pick_count, @stripes.map(placed => placed.stripe))
  claim spans.keeps_limit(@cloth, @limits.max_span)
  claim spans.is_longest(@cloth, @longest_span)
  claim is_threaded_for(@threading, @cloth)
  claim @threading.fills(@limits.heddles)
  claim @threading.lifts.size <= @limits.shafts
  claim if @treadling is some(treadling) { treadling.weaves(@stripes, @cloth, @threading) }
  claim match @limits.treadles {
    some(treadles) => @treadling is some(treadling) and treadling.tie_up.size <= treadles
    none => @treadling is none
  }

  // The first pick ties the first thread. A tied thread is up in a sateen, and otherwise down.
  claim starts_at_first_pick(@stripes)
  claim @cloth.threads[0][0] == (@stripes[0].stripe.kind == :sateen)

pub fn Design.solve(stripes: [Stripe], limits: Limits) -> Design {
  require stripes.size > 0
  claim if succeeds {
    result.limits == limits and is_arrangement_of(result.stripes, stripes)
  }

  // A design says that it's realigned exactly when it isn't the usual one.
  claim if succeeds {
    (result.realignment is none) == (align.arrange(stripes, limits.max_span) == result.stripes)
  }

  // A design is rejected only if no way of weaving it would fit, and the reason given is true.
  claim every setup: Setup {
    if fails Rejection and setup.weaves(stripes) { not setup.keeps(limits) }
  }

  claim if fails Rejection(why) { why.is_true_of(stripes, limits) }

  // A design is left undecided only if the usual one would overfill the loom, which takes a limit
  // on the heddles.
  claim if fails Undecided(why) {
    align.arrange(stripes, limits.max_span) is some(usual)
      and why.is_true_of(usual, stripes, limits)
      and limits.heddles != unlimited
  }

  // So a design that fits gets its draft, unless it has to be realigned or its grid is too large.
  claim every setup: Setup {
    if setup.weaves(stripes)
        and setup.keeps(limits)
        and (limits.heddles == unlimited
          or align.arrange(stripes, limits.max_span) == setup.stripes) {
      succeeds or fails TooLarge
    }
  }

  // A grid is refused as too large only if no memory could hold it.
  claim every setup: Setup {
    if fails TooLarge and setup.weaves(stripes) {
      setup.cloth.threads.size * setup.cloth.pick_count > 1 << 48
    }
  }

  proof true_rejections_rule_out_every_setup(stripes, limits)
  proof every_setup_has_the_stripes_size(stripes)
  _ = common_repeat(stripes)  // Refuses a cloth that's too large, before any work is spent on it.
  if fault_in_a_stripe(stripes, limits) is some(rejection) { fail rejection }
  tally = Tally.of(stripes, limits.heddles)
  if rejection_for_shafts(tally, stripes, limits) is some(rejection) { fail rejection }
  chosen_feet = feet_within(stripes, limits)
  usual = align.arrange(stripes, limits.max_span) else fail rejection_at_border(stripes, limits)
  Fitted { placed, realignment } = fit_to_shafts(usual, tally, stripes, limits)

  prove placed.map(chosen => chosen.stripe) == stripes
  cloth = Cloth.of(placed)
  proof first_pick_ties_first_thread(cloth, placed)
  threading = Threading.of(cloth, limits.heddles)
  var treadling: Treadling? = none
  if chosen_feet is some(chosen) {
    spec threaded = Setup { stripes: placed, cloth, threading, treadling: none }
    proof shared_shafts_have_one_foot(chosen, threaded, stripes)
    treadling = Treadling.of(chosen, placed, cloth, threading)
  }

  longest_span = spans.longest(cloth)

  // Neither check below can fail. They stay for builds that skip the proofs.
  prove longest_span <= limits.max_span and threading.lifts.size <= limits.shafts by {
    borders.weaves_and_borders_decide(cloth, placed, longest_span - 1)
  }

  if longest_span > limits.max_span { panic("the search let a long span through") }
  if threading.lifts.size > limits.shafts { panic("the shafts were miscounted") }

  Design { limits, stripes: placed, cloth, threading, treadling, longest_span, realignment }
}

// One pick's line of the lift plan. Raising these shafts weaves that row of the cloth.
pub fn Design.shafts_up(self, pick: Size) -> List<Size> {
  require pick < @cloth.pick_count
  claim every thread, shaft in @threading.shaft_of {
    result.has(shaft) == @cloth.threads[thread][pick]
  }

  @threading.shafts_up(pick)
}

// Finds a stripe whose own weave can't be used, whatever is beside it.
fn fault_in_a_stripe(stripes: [Stripe], limits: Limits) -> Rejection? {
  claim if result is some(why) { why.is_true_of(stripes, limits) }
  claim if result is none { weaves_keep(stripes, limits.max_span) }

  for at, stripe in stripes {
    if stripe.kind.is_scattered and not steps.has_satin(stripe.repeat) {
      return :no_satin_step(at, stripe.repeat)
    }

    if stripe.repeat - 1 > limits.max_span { return :span_in_stripe(at, stripe.repeat - 1) }
  }

  none
}

// Each stripe's foot, if the loom has treadles. It fails if it has too few.
fn feet_within(stripes: [Stripe], limits: Limits) -> List<Foot>? {
  require stripes.size > 0
  claim if fails Rejection(why) { why.is_true_of(stripes, limits) }
  claim if succeeds {
    match limits.treadles {
      some(treadles) => result is some(chosen) and feet.fit(chosen, stripes, treadles)
      none => result is none
    }
  }

  treadles = try limits.treadles
  chosen = feet.choose(stripes, treadles)
  needed = treadle_count(stripes, chosen)
  if needed <= treadles { return chosen }

  prove every setup: Setup {
    if setup.weaves(stripes) and setup.treadling is some(treadling) {
      treadling.tie_up.size >= needed
    }
  } by {
    if setup.treadling is some(treadling) {
      no_treadling_has_fewer(setup, treadling, stripes, needed)
    }
  }

  fail Rejection.too_few_treadles(needed)
}
