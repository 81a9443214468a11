// The terms of the claims about a design. They say what each answer means, and are never run.
part of design

// A way to set up the loom, whether or not the search would ever consider it. Only claims use it.
pub data Setup {
  stripes: List<PlacedStripe>,
  cloth: Cloth,
  threading: Threading,
  treadling: Treadling?,
}

pub spec fn Setup.weaves(self, stripes: [Stripe]) -> Bool {
  is_arrangement_of(@stripes, stripes)
    and is_woven_from(@cloth, @stripes)
    and is_threaded_for(@threading, @cloth)
    and if @treadling is some(treadling) { treadling.weaves(@stripes, @cloth, @threading) }
}

pub spec fn Setup.keeps(self, limits: Limits) -> Bool {
  spans.keeps_limit(@cloth, limits.max_span)
    and @threading.fills(limits.heddles)
    and @threading.lifts.size <= limits.shafts
    and if limits.treadles is some(treadles) {
      @treadling is some(treadling) and treadling.tie_up.size <= treadles
    }
}

// Whether all that a rejection tells the designer is so.
pub spec fn Rejection.is_true_of(self, stripes: [Stripe], limits: Limits) -> Bool {
  match self {
    :no_satin_step(at, repeat) => at < stripes.size
      and stripes[at].repeat == repeat
      and every step: Int { not stripes[at].allows(step) }
    :too_few_shafts(needed, bound, among) => needed > limits.shafts and match (among, bound) {
      (:all_of_them, :exactly) => always_need(stripes, limits.heddles, needed)
      (:all_of_them, :or_more) => never_need_fewer(stripes, limits.heddles, needed)
      (:within_span, :exactly) => is_fewest_shafts(stripes, limits, needed)
      (:within_span, :or_more) => need_within_span(stripes, limits, needed)
    }
    :too_few_treadles(needed) => limits.treadles is some(treadles)
      and needed > treadles
      and is_fewest_treadles(stripes, needed)
    :span_in_stripe(at, span) =>
      span > limits.max_span and at < stripes.size and span == stripes[at].repeat - 1
    :span_across_border(left, right, span) => span > limits.max_span
      and left < stripes.size
      and right == (left + 1) % stripes.size
      and is_least_limit(stripes, span)
      and is_unavoidable(stripes, left, span)
    :span_across_some_border(span) => span > limits.max_span and is_least_limit(stripes, span)
  }
}

// Whether the usual arrangement needs just the shafts that the designer is told, and the loom has
// fewer.
pub spec fn Undecided.is_true_of(
  self,
  usual: [PlacedStripe],
  stripes: [Stripe],
  limits: Limits,
) -> Bool {
  @usual_shafts > limits.shafts and every setup: Setup {
    if setup.stripes == usual and setup.weaves(stripes) and setup.threading.fills(limits.heddles) {
      setup.threading.lifts.size == @usual_shafts
    }
  }
}

spec fn always_need(stripes: [Stripe], heddles: Int, shafts: Int) -> Bool {
  every setup: Setup {
    if setup.weaves(stripes) and setup.threading.fills(heddles) {
      setup.threading.lifts.size == shafts
    }
  }
}

spec fn never_need_fewer(stripes: [Stripe], heddles: Int, shafts: Int) -> Bool {
  every setup: Setup {
    if setup.weaves(stripes) and setup.threading.fills(heddles) {
      setup.threading.lifts.size >= shafts
    }
  }
}

spec fn needs_at_most(
  placed: [PlacedStripe],
  stripes: [Stripe],
  heddles: Int,
  shafts: Int,
) -> Bool {
  every setup: Setup {
    if setup.stripes == placed and setup.weaves(stripes) and setup.threading.fills(heddles) {
      setup.threading.lifts.size <= shafts
    }
  }
}

// Whether some arrangement within the span limit does with this many shafts, and none has fewer.
spec fn is_fewest_shafts(stripes: [Stripe], limits: Limits, shafts: Int) -> Bool {
  (any placed: List<PlacedStripe> {
    align.fits(placed, stripes, limits.max_span)
      and needs_at_most(placed, stripes, limits.heddles, shafts)
  }) and need_within_span(stripes, limits, shafts)
}

spec fn need_within_span(stripes: [Stripe], limits: Limits, shafts: Int) -> Bool {
  every setup: Setup {
    if setup.weaves(stripes)
        and setup.threading.fills(limits.heddles)
        and borders.are_within(setup.stripes, limits.max_span) {
      setup.threading.lifts.size >= shafts
    }
  }
}

// Whether some choice of feet does with this many treadles, and no treadling has fewer.
spec fn is_fewest_treadles(stripes: [Stripe], treadles: Int) -> Bool {
  (any chosen: List<Foot> {
    keep_repeats_together(chosen, stripes) and is_treadle_count(treadles, stripes, chosen)
  })
    and every setup: Setup {
      if setup.weaves(stripes) and setup.treadling is some(treadling) {
        treadling.tie_up.size >= treadles
      }
    }
}

spec fn weaves_keep(stripes: [Stripe], max_span: Int) -> Bool {
  every stripe in stripes { stripe.repeat - 1 <= max_span }
}

// Whether this limit would do, and no lower one would.
spec fn is_least_limit(stripes: [Stripe], span: Int) -> Bool {
  weaves_keep(stripes, span)
    and align.nothing_fits(stripes, span - 1)
    and any placed: List<PlacedStripe> { align.fits(placed, stripes, span) }
}

// Whether every arrangement has a span at least this long across the stripe's right border.
spec fn is_unavoidable(stripes: [Stripe], left: Int, span: Int) -> Bool {
  require 0 <= left < stripes.size

  every placed: List<PlacedStripe> {
    if is_arrangement_of(placed, stripes) { borders.span_after(placed, left) >= span }
  }
}
