// Why one split for each of the left foot's cycles is enough.
part of feet

// Whether the cycle divides the period, and holds all that it does of the first `count` repeats.
spec fn stands_for(picks: Int, period: Int, stripes: [Stripe], count: Int) -> Bool {
  require 0 <= count <= stripes.size

  picks > 0 and period % picks == 0 and every at in 0..count {
    if period % stripes[at].repeat == 0 { picks % stripes[at].repeat == 0 }
  }
}

spec fn stand_for_all(cycles: [Int], stripes: [Stripe], count: Int) -> Bool {
  require stripes.size > 0, 0 <= count <= stripes.size

  every period: Int {
    if period % stripes[0].repeat == 0 {
      any picks in cycles { stands_for(picks, period, stripes, count) }
    }
  }
}

proof fn cycles_take_in_one_more(earlier: [Int], cycles: [Int], stripes: [Stripe], at: Int) {
  require 0 <= at < stripes.size, stand_for_all(earlier, stripes, at)
  require every picks in earlier {
    picks > 0
      and cycles.has(picks)
      and any joint in cycles { joint == multiples.joint_repeat(picks, stripes[at].repeat) }
  }

  claim stand_for_all(cycles, stripes, at + 1)

  repeat = stripes[at].repeat
  prove every period: Int {
    if period % stripes[0].repeat == 0 {
      any picks in cycles { stands_for(picks, period, stripes, at + 1) }
    }
  } by {
    if earlier.first_where(picks => stands_for(picks, period, stripes, at)) is some(picks) {
      if period % repeat == 0 {
        multiples.joint_repeat_divides(picks, repeat, period)
        prove stands_for(multiples.joint_repeat(picks, repeat), period, stripes, at + 1)
      } else {
        prove stands_for(picks, period, stripes, at + 1)
      }
    }
  }
}

spec fn is_split_by(feet: [Foot], stripes: [Stripe], left_cycle: Int) -> Bool {
  feet.size == stripes.size and every at, stripe in stripes {
    if left_cycle % stripe.repeat == 0 { feet[at] == :left } else { feet[at] == :right }
  }
}

proof fn one_split_has_any_periods(splits: [List<Foot>], cycles: [Int], stripes: [Stripe]) {
  require stripes.size > 0, stand_for_all(cycles, stripes, stripes.size)
  require splits.size == cycles.size,
    every at, feet in splits { is_split_by(feet, stripes, cycles[at]) }
  claim every left: Int {
    every right: Int {
      if are_periods_of_split(left, right, stripes) and not holds_whole_repeats(left, stripes) {
        any feet in splits { has_periods(feet, left, right, stripes) }
      }
    }
  } by {
    if cycles.find_where(picks => stands_for(picks, left, stripes, stripes.size)) is some(at) {
      prove is_split_by(splits[at], stripes, left)
    }
  }
}
