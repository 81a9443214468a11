// Why a design that's refused couldn't have been woven.
part of design

proof fn true_rejections_rule_out_every_draft(stripes: [Stripe], limits: Limits) {
  require stripes.size > 0
  claim every why: Rejection {
    every draft: Draft {
      if why.is_true_of(stripes, limits) and draft.weaves(stripes) { not draft.keeps(limits) }
    }
  } by {
    true_rejection_rules_out(why, stripes, limits, draft)
  }
}

proof fn true_rejection_rules_out(why: Rejection, stripes: [Stripe], limits: Limits, draft: Draft) {
  require stripes.size > 0, why.is_true_of(stripes, limits), draft.weaves(stripes)
  claim not draft.keeps(limits)

  borders.weaves_and_borders_decide(draft.cloth, draft.stripes, limits.max_span)
}

proof fn every_draft_has_the_stripes_size(stripes: [Stripe]) {
  claim every draft: Draft {
    if draft.weaves(stripes) {
      draft.cloth.threads.size == stripes.sum(stripe => stripe.width)
        and holds_whole_repeats(draft.cloth.pick_count, stripes)
    }
  }
}
