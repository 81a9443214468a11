// Lemmas about a stripe's rows.
part of stripe

// A row depends only on how far its pick is from the first tie.
pub proof fn rows_repeat(a: PlacedStripe, p: Int, b: PlacedStripe, q: Int) {
  require a.stripe == b.stripe, a.step == b.step, p >= 0, q >= 0
  require ((p - a.first_tie) - (q - b.first_tie)) % a.stripe.repeat == 0
  claim a.row(p) == b.row(q)
}

// Any whole repeat's worth of threads has a pick on both faces.
pub proof fn pick_changes_face(placed: PlacedStripe, pick: Int, from: Int) {
  require pick >= 0, 0 <= from <= placed.stripe.width - placed.stripe.repeat
  claim any thread in from..from + placed.stripe.repeat {
    placed.row(pick)[thread] != placed.row(pick)[from]
  }

  onward = PlacedStripe { ..placed, first_tie: placed.tie(from) }
  tie = pick % placed.stripe.repeat
  tied = onward.thread_tied_by(tie)
  loose = onward.thread_tied_by(if tie == 0 { 1 } else { 0 })
  ties_carry_on(placed, from, tied)
  ties_carry_on(placed, from, loose)
  prove placed.row(pick)[from + tied] != placed.row(pick)[from + loose]
}

// The weave looks the same from any thread, apart from its first tie.
pub proof fn ties_carry_on(placed: PlacedStripe, from: Int, further: Int) {
  require from >= 0, further >= 0
  claim placed.tie(from + further)
    == (placed.tie(from) + placed.step * further) % placed.stripe.repeat
}
