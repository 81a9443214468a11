// One repeat of the whole cloth. Copies of it join up on all four sides.
import ./stripe { PlacedStripe, Stripe }
import ./weave { Weave, is_binding_point }

const addressable_bytes = 1 << 48

// `threads[x][y]` is true if thread x is raised over pick y.
pub data Cloth { threads: List<List<Bool>>, pick_count: Size }
  where threads.all(thread => thread.size == pick_count)

pub type TooLarge {}

// The fewest picks that hold a whole number of every stripe's repeat. It fails if the cloth would
// have more cells than any memory could hold.
pub fn common_repeat(stripes: [Stripe]) -> Size {
  var picks = 1, threads = 0
  for stripe in stripes {
    picks = picks.checked_mul(stripe.repeat / picks.gcd(stripe.repeat)) else fail TooLarge {}
    threads = threads.checked_add(stripe.width) else fail TooLarge {}
  }

  if threads > addressable_bytes / picks { fail TooLarge {} }
  picks
}

// Weaves the stripes side by side, from left to right.
pub fn Cloth.of(stripes: [PlacedStripe]) -> Cloth {
  picks = common_repeat(stripes.map(placed => placed.stripe))
  threads = stripes.flat_map(placed => weave_threads(placed.weave(), placed.stripe.width, picks))
  Cloth { threads, pick_count: picks }
}

fn weave_threads(weave: Weave, width: Size, picks: Size) -> List<List<Bool>> {
  claim result.size == width and every thread in result { thread.size == picks }
  claim every x in 0..width {
    every y in 0..picks {
      result[x][y] == (is_binding_point(weave, x, y) == (weave.face == :weft))
    }
  }

  List.filled_by(width, thread => List.filled_by(picks, pick => weave.is_raised(thread, pick)))
}

// Which threads are raised over one pick.
pub fn Cloth.row(self, pick: Size) -> List<Bool> {
  require pick < @pick_count

  @threads.map(thread => thread[pick])
}
