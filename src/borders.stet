// Works out the loose spans that cross from one stripe into the next, without weaving the cloth.
// Each stripe ties every pick, so such a span depends on those two stripes alone.
import ./stripe { PlacedStripe }

// The part of a pick's span that lies inside a stripe, up against its side.
data LooseEnd { is_raised: Bool, length: Int }

type Side = left | right

// The longest span across the border, for each number of picks by which the right stripe could be
// slid from where it's placed. 0 is a clean cut, where every pick changes face. Further slides
// only repeat these, so there are as many as the greatest common divisor of the two repeats.
pub fn spans_by_slide(left: PlacedStripe, right: PlacedStripe) -> List<Int> {
  before = loose_ends(left, :right)
  after = loose_ends(right, :left)
  slide_count = before.size.gcd(after.size)
  List.filled_by(slide_count, slide => {
    var longest = 0
    for pick in 0..before.size / slide_count * after.size {
      ending = before[(pick + slide) % before.size]
      starting = after[pick % after.size]
      if ending.is_raised == starting.is_raised {
        longest = max(longest, ending.length + starting.length)
      }
    }

    longest
  })
}

// One loose end for each pick of the stripe's repeat.
fn loose_ends(placed: PlacedStripe, side: Side) -> List<LooseEnd> {
  weave = placed.weave()
  (outermost, inward) = match side {
    :left => (0, 1)
    :right => (placed.stripe.width - 1, -1)
  }

  List.filled_by(weave.repeat, pick => {
    is_raised = weave.is_raised(outermost, pick)
    var length = 1
    while weave.is_raised(outermost + inward * length, pick) == is_raised { length += 1 }
    LooseEnd { is_raised, length }
  })
}
