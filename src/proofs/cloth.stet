// Lemmas about setting stripes side by side.
part of cloth

proof fn lengthening_fits_one_more(picks: Int, stripes: [Stripe], at: Int) {
  require 0 <= at < stripes.size, is_common_repeat(picks, stripes[..at])
  claim is_common_repeat(multiples.joint_repeat(picks, stripes[at].repeat), stripes[..at + 1])

  prove every other: Int {
    if holds_whole_repeats(other, stripes[..at + 1]) {
      other % multiples.joint_repeat(picks, stripes[at].repeat) == 0
    }
  } by {
    multiples.joint_repeat_divides(picks, stripes[at].repeat, other)
  }
}

proof fn side_by_side(
  stripes: [PlacedStripe],
  weave: fn(PlacedStripe) -> List<List<Bool>>,
  count: Int,
) {
  require 0 <= count <= stripes.size
  require every placed in stripes { weave(placed).size == placed.stripe.width }

  spec threads = stripes[..count].flat_map(weave)
  claim threads.size == threads_before(stripes, count)
  claim every at in 0..count {
    start = threads_before(stripes, at)
    start + stripes[at].stripe.width <= threads.size
      and every x in start..start + stripes[at].stripe.width {
        threads[x] == weave(stripes[at])[x - start]
      }
  }

  decreases count

  if count > 0 { side_by_side(stripes, weave, count - 1) }
}

proof fn row_is_bound_once(cells: [Bool], placed: PlacedStripe, from: Int, pick: Int) {
  require from >= 0, pick >= 0, cells.size == placed.stripe.repeat
  require every at, cell in cells { cell == placed.rises(from + at, pick) }
  claim has_just_one(cells, placed.stripe.kind == :sateen)

  onward = PlacedStripe { ..placed, first_tie: placed.tie(from) }
  each_row_has_one_binding_point(onward, pick % cells.size)
  prove every at in 0..cells.size {
    (onward.tie(at) == pick % cells.size) == (cells[at] == (placed.stripe.kind == :sateen))
  }
}

proof fn column_is_bound_once(cells: [Bool], placed: PlacedStripe, thread: Int, from: Int) {
  require from >= 0, thread >= 0, cells.size == placed.stripe.repeat
  require every at, cell in cells { cell == placed.rises(thread, from + at) }
  claim has_just_one(cells, placed.stripe.kind == :sateen)

  tied = (placed.tie(thread) - from).floor_mod(cells.size)

  prove cells[tied] == (placed.stripe.kind == :sateen)
}

pub proof fn thread_is_in_stripe(stripes: [PlacedStripe], count: Int, at: Int, inside: Int) {
  require 0 <= at < count <= stripes.size, 0 <= inside < stripes[at].stripe.width
  claim threads_before(stripes, at) + inside < threads_before(stripes, count)
  claim stripe_at(stripes, count, threads_before(stripes, at) + inside) == at
  decreases count

  if at < count - 1 { thread_is_in_stripe(stripes, count - 1, at, inside) }
}

pub proof fn first_pick_ties_first_thread(cloth: Cloth, stripes: [PlacedStripe]) {
  require is_woven_from(cloth, stripes), starts_at_first_pick(stripes)
  claim cloth.threads[0][0] == (stripes[0].stripe.kind == :sateen)
}
