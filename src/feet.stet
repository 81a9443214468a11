// Chooses which foot works each stripe, and so how many treadles a design needs.
//
// A stripe raises a different set of shafts at each pick of its repeat, whatever its step and
// alignment. So a foot needs as many treadles as the least common multiple of its stripes' repeats,
// which is called its cycle here.
part proofs/feet

import ./cloth { holds_whole_repeats }
import ./multiples
import ./stripe { Stripe }

pub type Foot = either | left | right

// Whether one foot works every stripe, or else they're split, with the first on the left.
pub spec fn are_feet_for(feet: [Foot], stripes: [Stripe]) -> Bool {
  feet.size == stripes.size
    and feet.size > 0
    and if feet[0] == :either {
      every foot in feet { foot == :either }
    } else {
      feet[0] == :left and feet.has(:right) and not feet.has(:either)
    }
}

// Only stripes of the same repeat can share shafts, so this keeps each shaft to one foot.
pub spec fn keep_repeats_together(feet: [Foot], stripes: [Stripe]) -> Bool {
  feet.size == stripes.size and every a in 0..feet.size {
    every b in 0..feet.size {
      if stripes[a].repeat == stripes[b].repeat { feet[a] == feet[b] }
    }
  }
}

// Whether all of the foot's stripes start again after this many picks.
pub spec fn is_period(picks: Int, stripes: [Stripe], feet: [Foot], foot: Foot) -> Bool {
  picks > 0 and feet.size == stripes.size and every at, stripe in stripes {
    if feet[at] == foot { picks % stripe.repeat == 0 }
  }
}

pub spec fn is_cycle(picks: Int, stripes: [Stripe], feet: [Foot], foot: Foot) -> Bool {
  is_period(picks, stripes, feet, foot) and every other: Int {
    if is_period(other, stripes, feet, foot) { picks <= other }
  }
}

// Whether the cycles of the feet in use add up to this many treadles.
pub spec fn is_treadle_count(treadles: Int, stripes: [Stripe], feet: [Foot]) -> Bool {
  are_feet_for(feet, stripes)
    and if feet[0] == :either {
      is_cycle(treadles, stripes, feet, :either)
    } else {
      any left: Int {
        is_cycle(left, stripes, feet, :left) and is_cycle(treadles - left, stripes, feet, :right)
      }
    }
}

pub spec fn fit(feet: [Foot], stripes: [Stripe], treadles: Int) -> Bool {
  are_feet_for(feet, stripes) and keep_repeats_together(feet, stripes) and every count: Int {
    if is_treadle_count(count, stripes, feet) { count <= treadles }
  }
}

// Whether this is a split, and each foot's stripes start again after its number of picks.
pub spec fn has_periods(feet: [Foot], left: Int, right: Int, stripes: [Stripe]) -> Bool {
  feet.has(:right)
    and is_period(left, stripes, feet, :left)
    and is_period(right, stripes, feet, :right)
}

// Whether each stripe starts again after one of these numbers of picks, the first after the left's.
pub spec fn are_periods_of_split(left: Int, right: Int, stripes: [Stripe]) -> Bool {
  left > 0
    and right > 0
    and stripes.size > 0
    and left % stripes[0].repeat == 0
    and every stripe in stripes { left % stripe.repeat == 0 or right % stripe.repeat == 0 }
}

// Whether neither one foot's cycle, nor the two of any split, come to less than this.
pub spec fn need_at_least(stripes: [Stripe], treadles: Int) -> Bool {
  (every picks: Int {
    if picks > 0 and holds_whole_repeats(picks, stripes) { treadles <= picks }
  })
    and every left: Int {
      every right: Int {
        if are_periods_of_split(left, right, stripes) { treadles <= left + right }
      }
    }
}

// Each stripe's foot. If the loom has too few treadles for one foot, this is the way that needs the
// fewest, which may still be too many.
pub fn choose(stripes: [Stripe], treadles: Int) -> List<Foot> {
  require stripes.size > 0
  claim are_feet_for(result, stripes) and keep_repeats_together(result, stripes)
  claim if result[0] == :left or treadle_count(stripes, result) > treadles {
    need_at_least(stripes, treadle_count(stripes, result))
  }

  one_foot = List.filled(stripes.size, Foot.either)
  for_one_foot = treadle_count(stripes, one_foot)
  if for_one_foot <= treadles { return one_foot }
  split = best_split(stripes) else return one_foot
  if treadle_count(stripes, split) < for_one_foot { split } else { one_foot }
}

// On a tie, the left foot gets the first stripe where the splits differ.
fn best_split(stripes: [Stripe]) -> List<Foot>? {
  require stripes.size > 0
  claim if result is some(feet) {
    are_feet_for(feet, stripes) and keep_repeats_together(feet, stripes)
  }

  claim every left: Int {
    every right: Int {
      if are_periods_of_split(left, right, stripes) and not holds_whole_repeats(left, stripes) {
        result is some(feet) and treadle_count(stripes, feet) <= left + right
      }
    }
  }

  splits_to_try(stripes)
    .min_by(feet => (treadle_count(stripes, feet), feet.map(foot => foot == :right)))
}

// A stripe whose repeat divides the left foot's cycle costs nothing there, and ties favor the left.
// So if any split beats one foot, the best gives all such stripes to the left, and it's enough to
// try one split for each cycle that the left foot could have.
fn splits_to_try(stripes: [Stripe]) -> List<List<Foot>> {
  require stripes.size > 0
  claim every feet in result {
    are_feet_for(feet, stripes) and keep_repeats_together(feet, stripes)
  }

  claim every left: Int {
    every right: Int {
      if are_periods_of_split(left, right, stripes) and not holds_whole_repeats(left, stripes) {
        any feet in result { has_periods(feet, left, right, stripes) }
      }
    }
  }

  cycles = left_cycles(stripes)
  splits = cycles.map(left => split_by(stripes, left))
  proof one_split_has_any_periods(splits, cycles, stripes)
  splits.filter(feet => feet.has(:right))
}

// These all divide the cloth's picks, so there are at most a few thousand.
fn left_cycles(stripes: [Stripe]) -> List<Int> {
  require stripes.size > 0
  claim every picks in result { picks > 0 and picks % stripes[0].repeat == 0 }
  claim stand_for_all(result, stripes, stripes.size)

  var cycles = Set<Int>()
  cycles.add(stripes[0].repeat)
  for at, stripe in stripes {
    invariant every picks in cycles { picks > 0 and picks % stripes[0].repeat == 0 }
    invariant stand_for_all(cycles.keys(), stripes, at)

    spec earlier = cycles.keys()
    cycles.extend(cycles.map(picks => least_common_multiple(picks, stripe.repeat)))
    proof cycles_take_in_one_more(earlier, cycles.keys(), stripes, at)
  }

  cycles.keys()
}

fn split_by(stripes: [Stripe], left_cycle: Int) -> List<Foot> {
  claim is_split_by(result, stripes, left_cycle)

  stripes.map(stripe => if left_cycle % stripe.repeat == 0 { Foot.left } else { Foot.right })
}

pub fn treadle_count(stripes: [Stripe], feet: [Foot]) -> Int {
  proved require are_feet_for(feet, stripes)
  claim is_treadle_count(result, stripes, feet)
  claim every left: Int {
    every right: Int {
      if has_periods(feet, left, right, stripes) { result <= left + right }
    }
  }

  if feet[0] == :either {
    cycle(stripes, feet, :either)
  } else {
    cycle(stripes, feet, :left) + cycle(stripes, feet, :right)
  }
}

// How many picks it takes for all of the foot's stripes to start again together.
pub fn cycle(stripes: [Stripe], feet: [Foot], foot: Foot) -> Size {
  require feet.size == stripes.size
  claim is_cycle(result, stripes, feet, foot)

  var picks = 1
  for at, stripe in stripes {
    invariant every other: Int {
      if is_period(other, stripes, feet, foot) { other % picks == 0 }
    }

    if feet[at] == foot { picks = least_common_multiple(picks, stripe.repeat) }
  }

  picks
}

fn least_common_multiple(a: Int, b: Int) -> Int {
  require a > 0, b > 0
  claim result == multiples.joint_repeat(a, b)
  claim every factor: Int {
    if factor > 0 and a % factor == 0 { result % factor == 0 }
  }

  claim every other: Int {
    if other % a == 0 and other % b == 0 { other % result == 0 }
  } by {
    multiples.joint_repeat_divides(a, b, other)
  }

  a * (b / a.gcd(b))
}
