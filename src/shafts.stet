// Judges whether the loom has enough shafts.
part of design

// Keeps the usual arrangement unless it fills too many shafts.
fn within_shafts(
  usual: List<PlacedStripe>,
  stripes: [Stripe],
  limits: Limits,
) -> (List<PlacedStripe>, Realignment?) {
  require stripes.size > 0
  proved require align.fits(usual, stripes, limits.max_span), starts_at_first_pick(usual)
  claim if fails Rejection(why) { why.is_true_of(stripes, limits) }
  claim if fails Undecided(why) {
    why.is_true_of(usual, stripes, limits) and stripes.sum(stripe => stripe.width) > limits.heddles
  }

  claim if succeeds {
    align.fits(result.0, stripes, limits.max_span)
      and starts_at_first_pick(result.0)
      and needs_at_most(result.0, stripes, limits.heddles, limits.shafts)
      and (result.1 is none) == (result.0 == usual)
  }

  claim every setup: Setup {
    if setup.stripes == usual and setup.weaves(stripes) and setup.keeps(limits) {
      succeeds and result.0 == usual
    }
  }

  tally = Tally.of(stripes, limits.heddles)
  proof tally_counts_every_setup(tally, stripes)
  usual_shafts = tally.shafts_for(usual)
  if usual_shafts <= limits.shafts { return (usual, none) }

  found = Fitting.of(usual, stripes, limits.max_span, tally, limits.shafts)
  if found.shafts <= limits.shafts {
    return (found.ring, Realignment { usual_shafts, is_best: found.is_best })
  }

  if found.least <= limits.shafts { fail Undecided { usual_shafts } }
  fail rejection_within_span(found, limits)
}

fn rejection_within_span(found: Fitting, limits: Limits) -> Rejection {
  proved require found.max_span == limits.max_span, found.tally.heddles == limits.heddles
  proved require found.least > limits.shafts
  claim result.is_true_of(found.stripes, limits)

  proof tally_counts_every_setup(found.tally, found.stripes)
  if found.least == found.shafts {
    :too_few_shafts_within_span(found.least)
  } else {
    :too_few_shafts_within_span_at_best(found.least)
  }
}
