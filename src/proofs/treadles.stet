// Why no treadling has fewer treadles than its feet's cycles add up to. A foot can only press the
// same treadle twice if all its stripes have started again in between.
part of design

proof fn no_treadling_has_fewer(
  setup: Setup,
  treadling: Treadling,
  stripes: [Stripe],
  treadles: Int,
) {
  require setup.weaves(stripes), treadling.weaves(setup.stripes, setup.cloth, setup.threading)
  require feet.need_at_least(stripes, treadles)
  claim treadling.tie_up.size >= treadles

  if treadling.feet[0] == :either {
    used = first_treadles(setup, treadling, stripes, :either, 0)
    pigeonhole_in_range(used, treadle => treadle, 0, treadling.tie_up.size)
    prove holds_whole_repeats(used.size, stripes)
  } else {
    left = first_treadles(setup, treadling, stripes, :left, 0)
    right = first_treadles(setup, treadling, stripes, :right, 1)
    pigeonhole_in_range(left + right, treadle => treadle, 0, treadling.tie_up.size)
    prove feet.are_periods_of_split(left.size, right.size, stripes)
  }
}

// Whether the foot's treadle is at this place in each pick's list.
spec fn presses_at(treadling: Treadling, foot: Foot, place: Int) -> Bool {
  every treadles in treadling.pressed {
    0 <= place < treadles.size
      and treadles[place] < treadling.tie_up.size
      and treadling.tie_up[treadles[place]].foot == foot
  }
}

// The treadles that a foot presses before its stripes first start again together.
spec fn first_treadles(
  setup: Setup,
  treadling: Treadling,
  stripes: [Stripe],
  foot: Foot,
  place: Int,
) -> List<Size> {
  opaque

  require setup.weaves(stripes), treadling.weaves(setup.stripes, setup.cloth, setup.threading)
  require presses_at(treadling, foot, place)
  claim feet.is_period(result.size, stripes, treadling.feet, foot)
    and result.size <= setup.cloth.pick_count
  claim every treadle in result {
    treadle < treadling.tie_up.size and treadling.tie_up[treadle].foot == foot
  }

  claim result.all_distinct(treadle => treadle)

  picks = least_period(stripes, treadling.feet, foot, setup.cloth.pick_count)
  prove every a in 0..picks {
    every b in 0..a { treadling.pressed[a][place] != treadling.pressed[b][place] }
  } by {
    if treadling.pressed[a][place] == treadling.pressed[b][place] {
      same_treadle_is_a_period_apart(setup, treadling, stripes, foot, place, a, b)
    }
  }

  range_list(0, picks).map(pick => treadling.pressed[pick][place])
}

spec fn least_period(stripes: [Stripe], chosen: [Foot], foot: Foot, period: Int) -> Int {
  opaque

  require feet.is_period(period, stripes, chosen, foot)
  claim result <= period and feet.is_period(result, stripes, chosen, foot)
  claim every picks in 0..result { not feet.is_period(picks, stripes, chosen, foot) }

  range_list(0, period).find_where(picks => feet.is_period(picks, stripes, chosen, foot))
    else period
}

proof fn same_treadle_is_a_period_apart(
  setup: Setup,
  treadling: Treadling,
  stripes: [Stripe],
  foot: Foot,
  place: Int,
  a: Int,
  b: Int,
) {
  require is_arrangement_of(setup.stripes, stripes),
    treadling.weaves(setup.stripes, setup.cloth, setup.threading)
  require presses_at(treadling, foot, place), 0 <= b < a < setup.cloth.pick_count
  require treadling.pressed[a][place] == treadling.pressed[b][place]
  claim feet.is_period(a - b, stripes, treadling.feet, foot)

  prove every at, stripe in stripes {
    if treadling.feet[at] == foot { (a - b) % stripe.repeat == 0 }
  } by {
    // The thread that's tied at one of the picks has to be tied at the other.
    placed = setup.stripes[at]
    inside = placed.thread_tied_by(a % stripe.repeat)
    thread = threads_before(setup.stripes, at) + inside
    cloth.thread_is_in_stripe(setup.stripes, setup.stripes.size, at, inside)
    shaft = setup.threading.shaft_of[thread]

    // The other foot's treadle makes no difference to it.
    prove treadling.ties_only_to(foot, shaft)
    prove treadling.raises(treadling.pressed[a], shaft)
      == treadling.raises(treadling.pressed[b], shaft)
    prove placed.rises(inside, a) == placed.rises(inside, b)
    multiples.same_remainder(a, b, stripe.repeat)
  }
}
