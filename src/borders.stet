// Works out the loose spans that cross from one stripe into the next, without weaving the cloth.
// Each stripe ties every pick, so such a span depends on those two stripes alone.
part proofs/borders, proofs/woven_spans

import ./cloth { Cloth, has_stripe, is_woven_from, stripe_at, threads_before }
import ./multiples { joint_repeat }
import ./spans { has_span_over, is_loose, keeps_limit }
import ./stripe { PlacedStripe, Stripe, pick_changes_face, rows_repeat }

// The part of a pick's span that lies inside a stripe, up against its side.
data LooseEnd { is_raised: Bool, length: Int }

type Side = left | right

// How many threads a pick passes from one side of a stripe, before it first changes face.
spec fn leading_run(row: [Bool]) -> Int {
  opaque

  require row.size > 0
  claim 0 < result <= row.size and every at in 0..result { row[at] == row[0] }
  claim result == row.size or row[result] != row[0]

  row.find_where(is_raised => is_raised != row[0]) else row.size
}

spec fn trailing_run(row: [Bool]) -> Int {
  opaque

  require row.size > 0

  spec last = row.size - 1
  claim 0 < result <= row.size and every at in row.size - result..row.size { row[at] == row[last] }
  claim result == row.size or row[last - result] != row[last]

  leading_run(row.reversed())
}

// The span that runs from one row into the next, or 0 if the pick changes face between them.
spec fn crossing(left: [Bool], right: [Bool]) -> Int {
  require left.size > 0, right.size > 0

  if left[left.size - 1] == right[0] { trailing_run(left) + leading_run(right) } else { 0 }
}

spec fn longest_crossing(left: PlacedStripe, right: PlacedStripe, picks: Int) -> Int {
  opaque

  require picks > 0
  claim every pick in 0..picks { crossing(left.row(pick), right.row(pick)) <= result }
  claim any pick in 0..picks { crossing(left.row(pick), right.row(pick)) == result }

  last = crossing(left.row(picks - 1), right.row(picks - 1))
  if picks == 1 { last } else { max(longest_crossing(left, right, picks - 1), last) }
}

// The longest span of any pick across the border between two stripes.
pub spec fn border_span(left: PlacedStripe, right: PlacedStripe) -> Int {
  longest_crossing(left, right, joint_repeat(left.stripe.repeat, right.stripe.repeat))
}

// The longest span across a stripe's right border. The last stripe borders the first.
pub spec fn span_after(stripes: [PlacedStripe], at: Int) -> Int {
  require 0 <= at < stripes.size

  border_span(stripes[at], stripes[if at + 1 == stripes.size { 0 } else { at + 1 }])
}

pub spec fn are_within(stripes: [PlacedStripe], limit: Int) -> Bool {
  every at in 0..stripes.size { span_after(stripes, at) <= limit }
}

// This is why the search needn't weave: a cloth keeps a limit exactly when each of its weaves and
// each of its borders does.
pub proof fn weaves_and_borders_decide(cloth: Cloth, stripes: [PlacedStripe], limit: Int) {
  require stripes.size > 0, is_woven_from(cloth, stripes)
  claim keeps_limit(cloth, limit)
    == (are_within(stripes, limit)
      and every placed in stripes { placed.stripe.repeat - 1 <= limit })

  if keeps_limit(cloth, limit) {
    prove every at, placed in stripes { placed.stripe.repeat - 1 <= limit } by {
      start = threads_before(stripes, at)
      thread_spans_its_repeat(cloth, placed, start, start, limit)
    }

    prove every at in 0..stripes.size { span_after(stripes, at) <= limit } by {
      border_keeps_limit(cloth, stripes, at, limit)
    }
  } else if are_within(stripes, limit)
      and every placed in stripes { placed.stripe.repeat - 1 <= limit } {
    prove every x, thread in cloth.threads { not has_span_over(thread, limit) } by {
      at = stripe_at(stripes, stripes.size, x)
      thread_spans_its_repeat(cloth, stripes[at], threads_before(stripes, at), x, limit)
    }

    prove every pick in 0..cloth.pick_count { not has_span_over(line_of(cloth, pick), limit) } by {
      pick_keeps_limit(cloth, stripes, pick, limit)
    }
  }
}

// The longest span across the border, for each number of picks by which the right stripe could be
// slid from where it's placed. 0 is a clean cut, where every pick changes face. Further slides
// only repeat these, so there are as many as the greatest common divisor of the two repeats.
pub fn spans_by_slide(left: PlacedStripe, right: PlacedStripe) -> List<Int> {
  claim result.size == left.stripe.repeat.gcd(right.stripe.repeat)
  claim every slide, span in result { span == border_span(left, right.slid(slide)) }

  before = loose_ends(left, :right)
  after = loose_ends(right, :left)
  slide_count = before.size.gcd(after.size)
  List.filled_by(slide_count, slide => {
    var longest = 0
    for pick in 0..before.size / slide_count * after.size {
      invariant is_longest_crossing(left, right, slide, pick, longest)

      proof rows_repeat(left, pick + slide, left, (pick + slide) % before.size)
      proof rows_repeat(right, pick, right, pick % after.size)
      ending = before[(pick + slide) % before.size]
      starting = after[pick % after.size]
      if ending.is_raised == starting.is_raised {
        longest = max(longest, ending.length + starting.length)
      }
    }

    proof longest_crossing_is_border_span(left, right, slide, longest)
    longest
  })
}

// The longest span across any of a ring's borders.
pub fn longest_span(stripes: [PlacedStripe]) -> Int {
  claim are_within(stripes, result) and not are_within(stripes, result - 1)

  crossing = List.filled_by(
    stripes.size,
    at => spans_by_slide(stripes[at], stripes[(at + 1) % stripes.size])[0],
  )
  prove every placed in stripes { placed.slid(0) == placed }
  prove every at in 0..stripes.size { span_after(stripes, at) == crossing[at] }
  crossing.max() else panic("there's at least one stripe")
}

// The shortest that any steps and alignment can make the longest span across the border.
pub fn least_span(left: Stripe, right: Stripe) -> Int {
  claim every before: PlacedStripe {
    every after: PlacedStripe {
      if before.stripe == left
          and left.allows(before.step)
          and after.stripe == right
          and right.allows(after.step) {
        result <= border_span(before, after)
      }
    }
  }

  befores = left.with_each_step()
  afters = right.with_each_step()
  least = befores.flat_map(before => afters.map(after => least_by_sliding(before, after))).min()
    else panic("each stripe has a step")
  prove every a in befores {
    every b in afters { least <= least_by_sliding(a, b) }
  }

  least
}

fn least_by_sliding(left: PlacedStripe, right: PlacedStripe) -> Int {
  claim every before: PlacedStripe {
    every after: PlacedStripe {
      if before.stripe == left.stripe
          and before.step == left.step
          and after.stripe == right.stripe
          and after.step == right.step {
        result <= border_span(before, after)
      }
    }
  } by {
    gap = (after.first_tie - before.first_tie) - (right.first_tie - left.first_tie)
    slide = gap.floor_mod(left.stripe.repeat.gcd(right.stripe.repeat))
    only_the_slide_matters(before, after, left, right.slid(slide))
  }

  spans_by_slide(left, right).min() else panic("there's at least one slide")
}

// One loose end for each pick of the stripe's repeat.
fn loose_ends(placed: PlacedStripe, side: Side) -> List<LooseEnd> {
  claim result.size == placed.stripe.repeat
  claim every pick, end in result { end.is_end_of(placed.row(pick), side) }

  (outermost, inward) = match side {
    :left => (0, 1)
    :right => (placed.stripe.width - 1, -1)
  }

  List.filled_by(placed.stripe.repeat, pick => {
    is_raised = placed.is_raised(outermost, pick)
    var length = 1
    proof pick_changes_face(placed, pick, 0)
    while placed.is_raised(outermost + inward * length, pick) == is_raised {
      invariant every at in 0..placed.stripe.width {
        if (at - outermost).abs() < length { placed.row(pick)[at] == is_raised }
      }

      length += 1
    }

    LooseEnd { is_raised, length }
  })
}
