// Why a design that's refused couldn't have been woven.
part of design

proof fn true_rejections_rule_out_every_setup(stripes: [Stripe], limits: Limits) {
  require stripes.size > 0
  claim every why: Rejection {
    every setup: Setup {
      if why.is_true_of(stripes, limits) and setup.weaves(stripes) { not setup.keeps(limits) }
    }
  } by {
    true_rejection_rules_out(why, stripes, limits, setup)
  }
}

proof fn true_rejection_rules_out(why: Rejection, stripes: [Stripe], limits: Limits, setup: Setup) {
  require stripes.size > 0, why.is_true_of(stripes, limits), setup.weaves(stripes)
  claim not setup.keeps(limits)

  borders.weaves_and_borders_decide(setup.cloth, setup.stripes, limits.max_span)
}

proof fn every_setup_has_the_stripes_size(stripes: [Stripe]) {
  claim every setup: Setup {
    if setup.weaves(stripes) {
      setup.cloth.threads.size == stripes.sum(stripe => stripe.width)
        and holds_whole_repeats(setup.cloth.pick_count, stripes)
    }
  }
}
