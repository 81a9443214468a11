// Lemmas about the spans that cross a border.
part of borders

spec fn LooseEnd.is_end_of(self, row: [Bool], side: Side) -> Bool {
  row.size > 0 and match side {
    :left => @is_raised == row[0] and @length == leading_run(row)
    :right => @is_raised == row[row.size - 1] and @length == trailing_run(row)
  }
}

// Whether this is the longest crossing of the right stripe's first few picks, once it's been slid.
spec fn is_longest_crossing(
  left: PlacedStripe,
  right: PlacedStripe,
  slide: Int,
  picks: Int,
  span: Int,
) -> Bool {
  span >= 0
    and (every pick in 0..picks { crossing(left.row(pick + slide), right.row(pick)) <= span })
    and (span == 0
      or any pick in 0..picks { crossing(left.row(pick + slide), right.row(pick)) == span })
}

// Two rows meet somewhere along the border, if their picks differ by a multiple of the repeats'
// gcd.
proof fn rows_meet(left: PlacedStripe, p: Int, right: PlacedStripe, q: Int) {
  require p >= 0, q >= 0, (p - q) % left.stripe.repeat.gcd(right.stripe.repeat) == 0
  claim crossing(left.row(p), right.row(q)) <= border_span(left, right)

  pick = multiples.meeting_pick(left.stripe.repeat, right.stripe.repeat, p, q)
  rows_repeat(left, pick, left, p)
  rows_repeat(right, pick, right, q)
}

proof fn longest_crossing_is_border_span(
  left: PlacedStripe,
  right: PlacedStripe,
  slide: Int,
  span: Int,
) {
  spec picks = joint_repeat(left.stripe.repeat, right.stripe.repeat)

  require 0 <= slide <= picks, is_longest_crossing(left, right, slide, picks, span)

  claim span == border_span(left, right.slid(slide))

  slid = right.slid(slide)
  prove every pick in 0..picks {
    crossing(left.row(pick + slide), right.row(pick)) <= border_span(left, slid)
  } by {
    rows_repeat(right, pick, slid, pick + slide)
    rows_meet(left, pick + slide, slid, pick + slide)
  }

  prove every pick in 0..picks { crossing(left.row(pick), slid.row(pick)) <= span } by {
    unslid = if pick >= slide { pick - slide } else { pick - slide + picks }
    rows_repeat(left, unslid + slide, left, pick)
    rows_repeat(right, unslid, slid, pick)
  }
}

// A border depends only on how far apart the two first ties are, give or take the repeats' gcd.
pub proof fn only_the_slide_matters(
  left: PlacedStripe,
  right: PlacedStripe,
  other_left: PlacedStripe,
  other_right: PlacedStripe,
) {
  require are_slid_alike(left, right, other_left, other_right)
  claim border_span(left, right) == border_span(other_left, other_right)

  // Neither border has a longer span than the other.
  same_rows_meet(left, right, other_left, other_right)
  same_rows_meet(other_left, other_right, left, right)
}

spec fn are_slid_alike(
  left: PlacedStripe,
  right: PlacedStripe,
  other_left: PlacedStripe,
  other_right: PlacedStripe,
) -> Bool {
  gap = (right.first_tie - left.first_tie) - (other_right.first_tie - other_left.first_tie)
  left.stripe == other_left.stripe
    and left.step == other_left.step
    and right.stripe == other_right.stripe
    and right.step == other_right.step
    and gap % left.stripe.repeat.gcd(right.stripe.repeat) == 0
}

proof fn same_rows_meet(
  left: PlacedStripe,
  right: PlacedStripe,
  other_left: PlacedStripe,
  other_right: PlacedStripe,
) {
  require are_slid_alike(left, right, other_left, other_right)
  claim border_span(left, right) <= border_span(other_left, other_right)

  prove every pick in 0..joint_repeat(left.stripe.repeat, right.stripe.repeat) {
    crossing(left.row(pick), right.row(pick)) <= border_span(other_left, other_right)
  } by {
    p = pick - left.first_tie + other_left.first_tie + left.stripe.repeat
    q = pick - right.first_tie + other_right.first_tie + right.stripe.repeat
    rows_repeat(left, pick, other_left, p)
    rows_repeat(right, pick, other_right, q)
    rows_meet(other_left, p, other_right, q)
  }
}
