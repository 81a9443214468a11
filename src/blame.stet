// Finds the border to blame, when no arrangement keeps the span limit.
part of design

// Gives the least limit that would do, and the first border, if any, that always needs all of it.
fn rejection_at_border(stripes: [Stripe], limits: Limits) -> Rejection {
  proved require weaves_keep(stripes, limits.max_span), align.nothing_fits(stripes, limits.max_span)
  claim result.is_true_of(stripes, limits)

  // The worst border usually sets the least limit, so starting from there saves most of the search.
  unavoidable = List.filled_by(stripes.size, left => unavoidable_span(stripes, left))
  worst = unavoidable.max() else panic("there's at least one stripe")
  span = least_limit(stripes, max(limits.max_span, worst - 1))
  if stripes.size == 1 { return :span_across_border(0, 0, span) }  // It's the only border.
  left = unavoidable.find(span) else return :span_across_some_border(span)
  :span_across_border(left, (left + 1) % stripes.size, span)
}

// The best that a stripe's right border could do, if each side were placed just to suit it.
fn unavoidable_span(stripes: [Stripe], left: Size) -> Int {
  require left < stripes.size
  claim is_unavoidable(stripes, left, result)

  borders.least_span(stripes[left], stripes[(left + 1) % stripes.size])
}

fn least_limit(stripes: [Stripe], max_span: Int) -> Int {
  proved require weaves_keep(stripes, max_span), align.nothing_fits(stripes, max_span)
  claim result > max_span and is_least_limit(stripes, result)

  var best = align.arrange(stripes, Int.max_value()) else panic("with no limit, any alignment fits")
  var too_short = max_span
  loop {
    invariant is_arrangement_of(best, stripes)
    invariant too_short >= max_span and align.nothing_fits(stripes, too_short)

    span = borders.longest_span(best)

    // The least limit is above `too_short`, and no more than `span`.
    prove align.fits(best, stripes, span) and not align.fits(best, stripes, too_short)

    if span == too_short + 1 { return span }

    halfway = (too_short + span) / 2
    match align.arrange(stripes, halfway) {
      some(better) => best = better
      none => too_short = halfway
    }
  }
}
