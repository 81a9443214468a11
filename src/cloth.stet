// One repeat of the whole cloth. Copies of it join up on all four sides.
part proofs/cloth

import ./multiples
import ./stripe { PlacedStripe, Stripe, each_row_has_one_binding_point, starts_at_first_pick }

const addressable_bytes = 1 << 48

// `threads[x][y]` is true if thread x is raised over pick y.
pub data Cloth { threads: List<List<Bool>>, pick_count: Size }
  where threads.all(thread => thread.size == pick_count)

pub type TooLarge {}

pub spec fn holds_whole_repeats(picks: Int, stripes: [Stripe]) -> Bool {
  every stripe in stripes { picks % stripe.repeat == 0 }
}

// Whether this many picks hold whole repeats, and any other number that does is a multiple of it.
pub spec fn is_common_repeat(picks: Int, stripes: [Stripe]) -> Bool {
  picks > 0 and holds_whole_repeats(picks, stripes) and every other: Int {
    if holds_whole_repeats(other, stripes) { other % picks == 0 }
  }
}

// Whether every cloth of these stripes has more than 2^48 cells.
pub spec fn is_too_large(stripes: [Stripe]) -> Bool {
  every picks: Int {
    if picks > 0 and holds_whole_repeats(picks, stripes) {
      stripes.sum(stripe => stripe.width) * picks > 1 << 48
    }
  }
}

// The fewest picks that hold a whole number of every stripe's repeat. It fails if the cloth would
// have more cells than any memory could hold.
pub fn common_repeat(stripes: [Stripe]) -> Size {
  claim if succeeds { is_common_repeat(result, stripes) }
  claim if succeeds { stripes.sum(stripe => stripe.width) <= 1 << 48 }
  claim if fails { is_too_large(stripes) }

  var picks = 1, threads = 0
  for at, stripe in stripes {
    invariant threads == stripes[..at].sum(done => done.width)

    proof lengthening_fits_one_more(picks, stripes, at)
    picks = picks.checked_mul(stripe.repeat / picks.gcd(stripe.repeat)) else fail TooLarge {}
    threads = threads.checked_add(stripe.width) else fail TooLarge {}
  }

  if threads > addressable_bytes / picks { fail TooLarge {} }
  picks
}

// How many threads there are to the left of a stripe.
pub spec fn threads_before(stripes: [PlacedStripe], at: Int) -> Int {
  require 0 <= at <= stripes.size
  claim result >= at

  if at == 0 {
    0
  } else {
    threads_before(stripes, at - 1) + stripes[at - 1].stripe.width
  }
}

// Which of the first `count` stripes a thread of the cloth is in.
pub spec fn stripe_at(stripes: [PlacedStripe], count: Int, thread: Int) -> Int {
  require 0 <= count <= stripes.size, 0 <= thread < threads_before(stripes, count)
  claim 0 <= result < count
  claim 0 <= thread - threads_before(stripes, result) < stripes[result].stripe.width

  if thread >= threads_before(stripes, count - 1) {
    count - 1
  } else {
    stripe_at(stripes, count - 1, thread)
  }
}

// Whether the stripe lies in the cloth from this thread on, for a whole number of its repeats.
pub spec fn has_stripe(cloth: Cloth, placed: PlacedStripe, start: Int) -> Bool {
  0 <= start <= cloth.threads.size - placed.stripe.width
    and cloth.pick_count > 0
    and cloth.pick_count % placed.stripe.repeat == 0
    and every x in start..start + placed.stripe.width {
      every y in 0..cloth.pick_count { cloth.threads[x][y] == placed.rises(x - start, y) }
    }
}

// Whether the cloth is these stripes, side by side and in order, and nothing else.
pub spec fn is_woven_from(cloth: Cloth, stripes: [PlacedStripe]) -> Bool {
  cloth.threads.size == threads_before(stripes, stripes.size)
    and every at, placed in stripes { has_stripe(cloth, placed, threads_before(stripes, at)) }
}

// In the woven cloth, any square of one repeat inside a stripe has exactly one binding point in
// each of its rows and columns. That's where a sateen's thread is up, or any other weave's is down.
pub proof fn each_repeat_is_bound_once(
  cloth: Cloth,
  placed: PlacedStripe,
  start: Int,
  left: Int,
  top: Int,
) {
  spec repeat = placed.stripe.repeat
  spec bound = placed.stripe.kind == :sateen

  require has_stripe(cloth, placed, start)
  require start <= left <= start + placed.stripe.width - repeat,
    0 <= top <= cloth.pick_count - repeat

  claim every y in top..top + repeat {
    has_just_one(cloth.threads[left..left + repeat].map(thread => thread[y]), bound)
  } by {
    row_is_bound_once(
      cloth.threads[left..left + repeat].map(thread => thread[y]),
      placed,
      left - start,
      y,
    )
  }

  claim every x in left..left + repeat {
    has_just_one(cloth.threads[x][top..top + repeat], bound)
  } by {
    column_is_bound_once(cloth.threads[x][top..top + repeat], placed, x - start, top)
  }
}

spec fn has_just_one(cells: [Bool], side: Bool) -> Bool {
  cells.has(side) and every a in 0..cells.size {
    every b in 0..a { not (cells[a] == side and cells[b] == side) }
  }
}

// Weaves the stripes side by side, from left to right.
pub fn Cloth.of(stripes: [PlacedStripe]) -> Cloth {
  claim if succeeds { is_woven_from(result, stripes) }
  claim if fails { is_too_large(stripes.map(placed => placed.stripe)) }
  claim if succeeds {
    is_common_repeat(result.pick_count, stripes.map(placed => placed.stripe))
  }

  picks = common_repeat(stripes.map(placed => placed.stripe))
  threads = stripes.flat_map(placed => weave_threads(placed, picks))
  proof side_by_side(stripes, placed => weave_threads(placed, picks), stripes.size)
  Cloth { threads, pick_count: picks }
}

fn weave_threads(placed: PlacedStripe, picks: Size) -> List<List<Bool>> {
  claim result.size == placed.stripe.width and every thread in result { thread.size == picks }
  claim every x in 0..placed.stripe.width {
    every y in 0..picks { result[x][y] == placed.rises(x, y) }
  }

  width = placed.stripe.width
  List.filled_by(width, thread => List.filled_by(picks, pick => placed.is_raised(thread, pick)))
}

// Which threads are raised over one pick.
pub fn Cloth.row(self, pick: Size) -> List<Bool> {
  require pick < @pick_count

  @threads.map(thread => thread[pick])
}
