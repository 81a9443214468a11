// Judges whether the loom has enough shafts. The stripes' tally may show at once that it hasn't,
// and that's named before the treadles or the borders. Otherwise it depends on the arrangement.
//
// Either way it can take a search of several seconds, which fitting.stet describes.
part of design

// An arrangement that the loom has the shafts for.
data Fitted { placed: List<PlacedStripe>, realignment: Realignment? }

// Rejects a loom that the tally shows to be too small for any arrangement. Telling that is quick,
// but finding the count to give may not be.
fn rejection_for_shafts(tally: Tally, stripes: [Stripe], limits: Limits) -> Rejection? {
  require stripes.size > 0
  proved require tally.is_for(stripes), tally.heddles == limits.heddles
  claim if result is some(why) { why.is_true_of(stripes, limits) }

  proof tally_counts_every_setup(tally, stripes)
  least = tally.least()
  if least <= limits.shafts { return none }
  if tally.is_settled() { return :too_few_shafts(least, :exactly, :all_of_them) }

  // A loom with just `least` shafts may well be rejected too, so look for a count that would do.
  start = fitting.any_within_span(stripes, limits.max_span, tally)
    else return :too_few_shafts(least, :or_more, :all_of_them)
  rejection_within_span(Fitting.of(start, stripes, limits.max_span, tally, limits.shafts), limits)
}

// Keeps the usual arrangement unless it fills too many shafts, and then realigns it.
fn fit_to_shafts(
  usual: List<PlacedStripe>,
  tally: Tally,
  stripes: [Stripe],
  limits: Limits,
) -> Fitted {
  require stripes.size > 0
  proved require tally.is_for(stripes), tally.heddles == limits.heddles
  proved require align.fits(usual, stripes, limits.max_span), starts_at_first_pick(usual)
  claim if fails Rejection(why) { why.is_true_of(stripes, limits) }
  claim if fails Undecided(why) {
    why.is_true_of(usual, stripes, limits) and not tally.is_settled()
  }

  claim if succeeds {
    align.fits(result.placed, stripes, limits.max_span)
      and starts_at_first_pick(result.placed)
      and needs_at_most(result.placed, stripes, limits.heddles, limits.shafts)
      and (result.realignment is none) == (result.placed == usual)
  }

  claim every setup: Setup {
    if setup.stripes == usual and setup.weaves(stripes) and setup.keeps(limits) {
      succeeds and result.placed == usual
    }
  }

  proof tally_counts_every_setup(tally, stripes)
  usual_shafts = tally.shafts_for(usual)
  if usual_shafts <= limits.shafts { return Fitted { placed: usual, realignment: none } }

  found = Fitting.of(usual, stripes, limits.max_span, tally, limits.shafts)
  if found.shafts <= limits.shafts {
    realignment = Realignment { usual_shafts, is_best: found.is_best }
    return Fitted { placed: found.ring, realignment }
  }

  if found.least <= limits.shafts { fail Undecided { usual_shafts } }
  fail rejection_within_span(found, limits)
}

fn rejection_within_span(found: Fitting, limits: Limits) -> Rejection {
  proved require found.max_span == limits.max_span, found.tally.heddles == limits.heddles
  proved require found.least > limits.shafts
  claim result.is_true_of(found.stripes, limits)

  proof tally_counts_every_setup(found.tally, found.stripes)
  bound = if found.least == found.shafts { Bound.exactly } else { Bound.or_more }
  :too_few_shafts(found.least, bound, :within_span)
}
