// Lemmas about setting stripes side by side.
part of cloth

proof fn lengthening_holds_whole_repeats(picks: Int, stripes: [Stripe], repeat: Int) {
  require picks > 0, repeat > 0, holds_whole_repeats(picks, stripes)

  spec longer = picks * (repeat / picks.gcd(repeat))
  claim longer > 0 and longer % repeat == 0 and holds_whole_repeats(longer, stripes)
}

proof fn side_by_side(
  stripes: [PlacedStripe],
  weave: fn(PlacedStripe) -> List<List<Bool>>,
  count: Int,
) {
  require 0 <= count <= stripes.size
  require every placed in stripes { weave(placed).size == placed.stripe.width }

  spec threads = stripes[..count].flat_map(weave)
  claim threads.size == threads_before(stripes, count)
  claim every at in 0..count {
    start = threads_before(stripes, at)
    start + stripes[at].stripe.width <= threads.size
      and every x in start..start + stripes[at].stripe.width {
        threads[x] == weave(stripes[at])[x - start]
      }
  }

  decreases count

  if count > 0 {
    side_by_side(stripes, weave, count - 1)
    prove threads == stripes[..count - 1].flat_map(weave) + weave(stripes[count - 1])
  }
}
