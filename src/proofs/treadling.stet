// Why a foot that goes around its treadles, again and again, weaves its own stripes.
part of treadling

// Whether the shafts of the first `count` threads have their stripes' feet.
spec fn has_feet_of(
  foot_of: [Foot],
  count: Int,
  feet: [Foot],
  stripes: [PlacedStripe],
  threading: Threading,
) -> Bool {
  require give_shafts_one_foot(feet, stripes, threading)

  every thread, shaft in threading.shaft_of {
    if thread < count {
      shaft < foot_of.size and foot_of[shaft] == feet[stripe_at(stripes, stripes.size, thread)]
    }
  }
}

// Whether these treadles raise just the foot's own shafts, for each pick of one of its periods.
spec fn are_treadles_of(
  treadles: [Treadle],
  foot: Foot,
  feet: [Foot],
  stripes: [PlacedStripe],
  threading: Threading,
) -> Bool {
  give_shafts_one_foot(feet, stripes, threading)
    and is_period(treadles.size, stripes.map(placed => placed.stripe), feet, foot)
    and (every treadle in treadles {
      treadle.foot == foot and every shaft in treadle.shafts { shaft < threading.lifts.size }
    })
    and every pick, treadle in treadles {
      every thread, shaft in threading.shaft_of {
        treadle.shafts.has(shaft)
          == (feet[stripe_at(stripes, stripes.size, thread)] == foot
            and threading.is_up(shaft, pick))
      }
    }
}

proof fn two_feet_weave(
  treadling: Treadling,
  left: [Treadle],
  right: [Treadle],
  stripes: [PlacedStripe],
  cloth: Cloth,
  threading: Threading,
) {
  require is_woven_from(cloth, stripes), is_threaded_for(threading, cloth)
  require are_feet_for(treadling.feet, stripes.map(placed => placed.stripe)),
    treadling.feet[0] != :either
  require are_treadles_of(left, :left, treadling.feet, stripes, threading)
  require are_treadles_of(right, :right, treadling.feet, stripes, threading)
  require treadling.tie_up == left + right, treadling.pressed.size == cloth.pick_count
  require every pick, treadles in treadling.pressed {
    treadles.size == 2
      and treadles[0] == pick % left.size
      and treadles[1] == left.size + pick % right.size
  }

  claim treadling.weaves(stripes, cloth, threading)

  prove every thread, shaft in threading.shaft_of {
    every pick, treadles in treadling.pressed {
      treadling.raises(treadles, shaft) == cloth.threads[thread][pick]
    }
  } by {
    foot_weaves_thread(left, :left, treadling.feet, stripes, cloth, threading, thread, pick)
    foot_weaves_thread(right, :right, treadling.feet, stripes, cloth, threading, thread, pick)
  }
}

proof fn foot_weaves_thread(
  treadles: [Treadle],
  foot: Foot,
  feet: [Foot],
  stripes: [PlacedStripe],
  cloth: Cloth,
  threading: Threading,
  thread: Int,
  pick: Int,
) {
  require is_woven_from(cloth, stripes), is_threaded_for(threading, cloth)
  require are_treadles_of(treadles, foot, feet, stripes, threading)
  require 0 <= thread < cloth.threads.size, 0 <= pick < cloth.pick_count
  claim treadles[pick % treadles.size].shafts.has(threading.shaft_of[thread])
    == (feet[stripe_at(stripes, stripes.size, thread)] == foot and cloth.threads[thread][pick])

  at = stripe_at(stripes, stripes.size, thread)
  if feet[at] == foot {
    repeat = stripes[at].stripe.repeat
    prove pick % treadles.size % repeat == pick % repeat
  }
}
