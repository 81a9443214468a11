// Lemmas about a stripe's ties and rows.
part of stripe

pub proof fn each_row_has_one_binding_point(placed: PlacedStripe, pick: Int) {
  spec repeat = placed.stripe.repeat

  require 0 <= pick < repeat

  claim any thread in 0..repeat { placed.tie(thread) == pick }
  claim every a in 0..repeat {
    every b in 0..a { not (placed.tie(a) == pick and placed.tie(b) == pick) }
  }

  prove every a in 0..repeat {
    every b in 0..a { placed.tie(a) != placed.tie(b) }
  } by {
    ties_differ(placed, a, b)
  }

  pigeonhole_in_range(range_list(0, repeat), thread => placed.tie(thread), 0, repeat)
}

proof fn ties_differ(placed: PlacedStripe, a: Int, b: Int) {
  require 0 <= b < a < placed.stripe.repeat
  claim placed.tie(a) != placed.tie(b)

  laps = (placed.first_tie + placed.step * a) / placed.stripe.repeat
    - (placed.first_tie + placed.step * b) / placed.stripe.repeat
  no_early_return(placed, a - b, laps)
}

// Fewer steps than the repeat never add up to whole repeats. If they did, so would the still fewer
// `repeat % count`, and so on down to a count that divides the repeat and gives a shared factor.
proof fn no_early_return(placed: PlacedStripe, count: Int, laps: Int) {
  require 0 < count < placed.stripe.repeat
  claim placed.step * count != laps * placed.stripe.repeat
  decreases count

  factor = placed.stripe.repeat / count
  rest = placed.stripe.repeat % count
  if placed.step * count == laps * placed.stripe.repeat {
    if rest > 0 {
      no_early_return(placed, rest, placed.step - factor * laps)
    } else {
      division_is_unique(placed.step, factor, laps, 0)

      // The factor divides both the step and the repeat, though their gcd is 1.
      prove placed.step.gcd(placed.stripe.repeat) % factor == 0
    }
  }
}

// A row depends only on how far its pick is from the first tie.
pub proof fn rows_repeat(a: PlacedStripe, p: Int, b: PlacedStripe, q: Int) {
  require a.stripe == b.stripe, a.step == b.step, p >= 0, q >= 0
  require ((p - a.first_tie) - (q - b.first_tie)) % a.stripe.repeat == 0
  claim a.row(p) == b.row(q)
}

// Any whole repeat's worth of threads has a pick on both faces.
pub proof fn pick_changes_face(placed: PlacedStripe, pick: Int, from: Int) {
  require pick >= 0, 0 <= from <= placed.stripe.width - placed.stripe.repeat
  claim any thread in from..from + placed.stripe.repeat {
    placed.row(pick)[thread] != placed.row(pick)[from]
  }

  onward = PlacedStripe { ..placed, first_tie: placed.tie(from) }
  tie = pick % placed.stripe.repeat
  tied = onward.thread_tied_by(tie)
  loose = onward.thread_tied_by(if tie == 0 { 1 } else { 0 })
  ties_carry_on(placed, from, tied)
  ties_carry_on(placed, from, loose)
  prove placed.row(pick)[from + tied] != placed.row(pick)[from + loose]
}

// The weave looks the same from any thread, apart from its first tie.
pub proof fn ties_carry_on(placed: PlacedStripe, from: Int, further: Int) {
  require from >= 0, further >= 0
  claim placed.tie(from + further)
    == (placed.tie(from) + placed.step * further) % placed.stripe.repeat
}
