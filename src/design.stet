// Turns a designer's stripes into a cloth that fits her loom, or says why there's none.
part proofs/shafts

import ./align
import ./borders
import ./cloth { Cloth, common_repeat, has_stripe, is_common_repeat, is_woven_from, threads_before }
import ./spans
import ./steps
import ./stripe { PlacedStripe, Stripe, is_arrangement_of }
import ./threading { Threading, is_threaded_for }
import ./weave { Face, Repeat }

pub data Limits { shafts: Int, max_span: Int }

pub type Design {
  pub readonly limits: Limits,
  pub readonly stripes: List<PlacedStripe>,
  pub readonly cloth: Cloth,
  pub readonly threading: Threading,
  pub readonly longest_span: Int,
}
  claim is_woven_from(@cloth, @stripes)
  claim is_common_repeat(@cloth.pick_count, @stripes.map(placed => placed.stripe))
  claim spans.keeps_limit(@cloth, @limits.max_span)
  claim spans.is_longest(@cloth, @longest_span)
  claim is_threaded_for(@threading, @cloth)
  claim @threading.lifts.size <= @limits.shafts

// Stripes are given by their positions, from 0.
pub type Rejection =
  | no_satin_step(at: Size, repeat: Int)
  | too_few_shafts(needed: Int)
  | span_in_stripe(at: Size, span: Int)
  | span_across_border(left: Size, right: Size, span: Int)  // No arrangement has a shorter span.

// A way to set up the loom, whether or not the search would ever consider it.
pub spec data Draft { stripes: List<PlacedStripe>, cloth: Cloth, threading: Threading }

pub spec fn Draft.weaves(self, stripes: [Stripe]) -> Bool {
  is_arrangement_of(@stripes, stripes)
    and is_woven_from(@cloth, @stripes)
    and is_threaded_for(@threading, @cloth)
}

pub fn Design.solve(stripes: [Stripe], limits: Limits) -> Design {
  require stripes.size > 0
  claim if succeeds {
    result.limits == limits and is_arrangement_of(result.stripes, stripes)
  }

  _ = common_repeat(stripes)  // Refuses a cloth that's too large, before any work is spent on it.
  if rejection_of_weaves(stripes, limits) is some(rejection) { fail rejection }
  placed =
    align.arrange(stripes, limits.max_span) else fail rejection_at_border(stripes, limits.max_span)

  // The search reasons about stripes and isn't proved, so its answer is measured on the cloth.
  cloth = Cloth.of(placed)
  threading = Threading.of(cloth)
  longest_span = spans.longest(cloth)
  if longest_span > limits.max_span { panic("the search let a long span through") }
  if threading.lifts.size > limits.shafts { panic("the shafts were miscounted") }

  Design { limits, stripes: placed, cloth, threading, longest_span }
}

// Finds a fault that no choice of steps or alignment could mend.
fn rejection_of_weaves(stripes: [Stripe], limits: Limits) -> Rejection? {
  for at, stripe in stripes {
    if stripe.kind.is_scattered and not steps.has_satin(stripe.repeat) {
      return :no_satin_step(at, stripe.repeat)
    }

    if stripe.repeat - 1 > limits.max_span { return :span_in_stripe(at, stripe.repeat - 1) }
  }

  needed = shafts_needed(stripes)
  if needed > limits.shafts { :too_few_shafts(needed) } else { none }
}

// A stripe has a thread tied at each pick of its repeat, and so needs that many shafts. It shares
// them all with any stripe of the same face and repeat, and none with any other.
fn shafts_needed(stripes: [Stripe]) -> Int {
  claim every draft: Draft {
    if draft.weaves(stripes) { draft.threading.lifts.size == result }
  }

  families = Set.of(stripes.map(stripe => (stripe.kind.face, stripe.repeat))).keys()
  prove every draft: Draft {
    if draft.weaves(stripes) {
      draft.threading.lifts.size == families.sum(((_, repeat)) => repeat)
    }
  } by {
    each_pattern_has_one_shaft(draft, stripes, families)
  }

  families.sum(((_, repeat)) => repeat)
}

// Finds the least limit that would do, and a border that needs all of it.
fn rejection_at_border(stripes: [Stripe], max_span: Int) -> Rejection {
  var best = align.arrange(stripes, Int.max_value()) else panic("with no limit, any alignment fits")
  var too_short = max_span
  loop {
    (left, span) = worst_border(best)
    if span == too_short + 1 {
      return :span_across_border(left, (left + 1) % stripes.size, span)
    }

    halfway = (too_short + span) / 2
    match align.arrange(stripes, halfway) {
      some(better) => best = better
      none => too_short = halfway
    }
  }
}

// The stripe whose right border has the longest span across it, and that span.
fn worst_border(stripes: [PlacedStripe]) -> (Size, Int) {
  crossing = List.filled_by(
    stripes.size,
    at => borders.spans_by_slide(stripes[at], stripes[(at + 1) % stripes.size])[0],
  )
  left = crossing.find_max_by(span => span) else panic("there's at least one stripe")
  (left, crossing[left])
}
