// Lemmas about the spans that cross a border.
part of borders

spec fn LooseEnd.is_end_of(self, row: [Bool], side: Side) -> Bool {
  row.size > 0 and match side {
    :left => @is_raised == row[0] and @length == leading_run(row)
    :right => @is_raised == row[row.size - 1] and @length == trailing_run(row)
  }
}

// Whether this is the longest crossing of the right stripe's first few picks, once it's been slid.
spec fn is_longest_crossing(
  left: PlacedStripe,
  right: PlacedStripe,
  slide: Int,
  picks: Int,
  span: Int,
) -> Bool {
  span >= 0
    and (every pick in 0..picks { crossing(left.row(pick + slide), right.row(pick)) <= span })
    and (span == 0
      or any pick in 0..picks { crossing(left.row(pick + slide), right.row(pick)) == span })
}

// Two rows meet somewhere along the border, if their picks differ by a multiple of the repeats'
// gcd.
proof fn rows_meet(left: PlacedStripe, p: Int, right: PlacedStripe, q: Int) {
  require p >= 0, q >= 0, (p - q) % left.stripe.repeat.gcd(right.stripe.repeat) == 0
  claim crossing(left.row(p), right.row(q)) <= border_span(left, right)

  pick = multiples.meeting_pick(left.stripe.repeat, right.stripe.repeat, p, q)
  rows_repeat(left, pick, left, p)
  rows_repeat(right, pick, right, q)
}

proof fn longest_crossing_is_border_span(
  left: PlacedStripe,
  right: PlacedStripe,
  slide: Int,
  span: Int,
) {
  spec picks = joint_repeat(left.stripe.repeat, right.stripe.repeat)

  require 0 <= slide <= picks, is_longest_crossing(left, right, slide, picks, span)

  claim span == border_span(left, right.slid(slide))

  slid = right.slid(slide)
  prove every pick in 0..picks {
    crossing(left.row(pick + slide), right.row(pick)) <= border_span(left, slid)
  } by {
    rows_repeat(right, pick, slid, pick + slide)
    rows_meet(left, pick + slide, slid, pick + slide)
  }

  prove every pick in 0..picks { crossing(left.row(pick), slid.row(pick)) <= span } by {
    unslid = if pick >= slide { pick - slide } else { pick - slide + picks }
    rows_repeat(left, unslid + slide, left, pick)
    rows_repeat(right, unslid, slid, pick)
  }
}
