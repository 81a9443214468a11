// Chooses which foot works each stripe, and so how many treadles a design needs.
//
// A stripe raises a different set of shafts at each pick of its repeat, whatever its step and
// alignment. So a foot needs as many treadles as the least common multiple of its stripes' repeats,
// which is called its cycle here.
import ./multiples
import ./stripe { Stripe }

pub type Foot = either | left | right

// Whether one foot works every stripe, or else they're split, with the first on the left.
pub spec fn are_feet_for(feet: [Foot], stripes: [Stripe]) -> Bool {
  feet.size == stripes.size
    and feet.size > 0
    and if feet[0] == :either {
      every foot in feet { foot == :either }
    } else {
      feet[0] == :left and feet.has(:right) and not feet.has(:either)
    }
}

// Only stripes of the same repeat can share shafts, so this keeps each shaft to one foot.
pub spec fn keep_repeats_together(feet: [Foot], stripes: [Stripe]) -> Bool {
  feet.size == stripes.size and every a in 0..feet.size {
    every b in 0..feet.size {
      if stripes[a].repeat == stripes[b].repeat { feet[a] == feet[b] }
    }
  }
}

// The least common multiple of the foot's repeats, among the first `count` stripes.
pub spec fn cycle_among(count: Int, stripes: [Stripe], feet: [Foot], foot: Foot) -> Int {
  require 0 <= count <= stripes.size, feet.size == stripes.size
  claim result > 0

  if count == 0 { return 1 }
  earlier = cycle_among(count - 1, stripes, feet, foot)
  if feet[count - 1] == foot {
    multiples.joint_repeat(earlier, stripes[count - 1].repeat)
  } else {
    earlier
  }
}

pub spec fn treadles_for(stripes: [Stripe], feet: [Foot]) -> Int {
  require are_feet_for(feet, stripes)

  if feet[0] == :either {
    cycle_among(stripes.size, stripes, feet, :either)
  } else {
    cycle_among(stripes.size, stripes, feet, :left)
      + cycle_among(stripes.size, stripes, feet, :right)
  }
}

// Each stripe's foot. If the loom has too few treadles for one foot, this is the way that needs the
// fewest, which may still be too many.
pub fn choose(stripes: [Stripe], treadles: Int) -> List<Foot> {
  require stripes.size > 0
  claim are_feet_for(result, stripes) and keep_repeats_together(result, stripes)

  one_foot = List.filled(stripes.size, Foot.either)
  for_one_foot = treadle_count(stripes, one_foot)
  if for_one_foot <= treadles { return one_foot }
  split = best_split(stripes) else return one_foot
  if treadle_count(stripes, split) < for_one_foot { split } else { one_foot }
}

// A stripe whose repeat divides the left foot's cycle costs nothing there, and ties favor the left.
// So if any split beats one foot, the best gives all such stripes to the left, and it's enough to
// try one split for each cycle that the left foot could have.
fn best_split(stripes: [Stripe]) -> List<Foot>? {
  require stripes.size > 0

  left_cycles(stripes)
    .map(left => split_by(stripes, left))
    .filter(feet => feet.has(:right))
    .min_by(feet => (treadle_count(stripes, feet), feet.map(foot => foot == :right)))
}

// These all divide the cloth's picks, so there are at most a few thousand.
fn left_cycles(stripes: [Stripe]) -> List<Int> {
  require stripes.size > 0

  var cycles = Set<Int>()
  cycles.add(stripes[0].repeat)
  for stripe in stripes[1..] {
    cycles.extend(cycles.map(picks => least_common_multiple(picks, stripe.repeat)))
  }

  cycles.keys()
}

fn split_by(stripes: [Stripe], left_cycle: Int) -> List<Foot> {
  stripes.map(stripe => if left_cycle % stripe.repeat == 0 { Foot.left } else { Foot.right })
}

pub fn treadle_count(stripes: [Stripe], feet: [Foot]) -> Int {
  proved require are_feet_for(feet, stripes)
  claim result == treadles_for(stripes, feet)

  if feet[0] == :either {
    cycle(stripes, feet, :either)
  } else {
    cycle(stripes, feet, :left) + cycle(stripes, feet, :right)
  }
}

// How many picks it takes for all of the foot's stripes to start again together.
pub fn cycle(stripes: [Stripe], feet: [Foot], foot: Foot) -> Size {
  require feet.size == stripes.size
  claim result == cycle_among(stripes.size, stripes, feet, foot)

  var picks = 1
  for at, stripe in stripes {
    if feet[at] == foot { picks = least_common_multiple(picks, stripe.repeat) }
  }

  picks
}

fn least_common_multiple(a: Int, b: Int) -> Int {
  require a > 0, b > 0
  claim result == multiples.joint_repeat(a, b)

  a * (b / a.gcd(b))
}
