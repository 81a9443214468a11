// Ties the shafts to a floor loom's treadles, and says which to press at each pick.
part proofs/treadling

import ./cloth {
  Cloth, holds_whole_repeats, is_common_repeat, is_woven_from, stripe_at, thread_is_in_stripe,
  threads_before,
}
import ./feet { Foot, are_feet_for, cycle, is_cycle, is_period, is_treadle_count }
import ./stripe { PlacedStripe }
import ./threading { Threading, is_threaded_for }

pub data Treadle { foot: Foot, shafts: List<Size> }

pub data Treadling {
  feet: List<Foot>,  // For each stripe, the foot that works it.
  tie_up: List<Treadle>,
  pressed: List<List<Size>>,  // For each pick, its treadles.
}

// Whether each pick takes one treadle for each foot in use, each stripe's shafts are tied only to
// its own foot, and pressing the treadles weaves the cloth.
pub spec fn Treadling.weaves(
  self,
  stripes: [PlacedStripe],
  cloth: Cloth,
  threading: Threading,
) -> Bool {
  is_woven_from(cloth, stripes)
    and is_threaded_for(threading, cloth)
    and are_feet_for(@feet, stripes.map(placed => placed.stripe))
    and @pressed.size == cloth.pick_count
    and (every treadles in @pressed { @can_press(treadles) })
    and (every treadle in @tie_up {
      every shaft in treadle.shafts { shaft < threading.lifts.size }
    })
    and (every thread, shaft in threading.shaft_of {
      @ties_only_to(@feet[stripe_at(stripes, stripes.size, thread)], shaft)
    })
    and every thread, shaft in threading.shaft_of {
      every pick, treadles in @pressed { @raises(treadles, shaft) == cloth.threads[thread][pick] }
    }
}

pub spec fn Treadling.can_press(self, treadles: [Size]) -> Bool {
  (every treadle in treadles { treadle < @tie_up.size })
    and if @feet.has(:either) {
      treadles.size == 1 and @tie_up[treadles[0]].foot == :either
    } else {
      treadles.size == 2
        and @tie_up[treadles[0]].foot == :left
        and @tie_up[treadles[1]].foot == :right
    }
}

pub spec fn Treadling.ties_only_to(self, foot: Foot, shaft: Size) -> Bool {
  every treadle in @tie_up {
    if treadle.shafts.has(shaft) { treadle.foot == foot }
  }
}

pub spec fn Treadling.raises(self, treadles: [Size], shaft: Size) -> Bool {
  any treadle in treadles {
    treadle < @tie_up.size and @tie_up[treadle].shafts.has(shaft)
  }
}

// Whether the threading is for these stripes, and those that share a shaft have the same foot.
pub spec fn give_shafts_one_foot(
  feet: [Foot],
  stripes: [PlacedStripe],
  threading: Threading,
) -> Bool {
  feet.size == stripes.size
    and threading.shaft_of.size == threads_before(stripes, stripes.size)
    and every a, shaft in threading.shaft_of {
      every b, other in threading.shaft_of {
        if shaft == other {
          feet[stripe_at(stripes, stripes.size, a)] == feet[stripe_at(stripes, stripes.size, b)]
        }
      }
    }
}

pub proof fn no_shaft_is_tied_to_both_feet(
  treadling: Treadling,
  stripes: [PlacedStripe],
  cloth: Cloth,
  threading: Threading,
) {
  require treadling.weaves(stripes, cloth, threading)
  claim every a in treadling.tie_up {
    every b in treadling.tie_up {
      every shaft in a.shafts {
        if b.shafts.has(shaft) { a.foot == b.foot }
      }
    }
  } by {
    // No shaft is idle, so this one has a thread, and is tied only to that thread's foot.
    prove shaft < threading.lifts.size
  }
}

// Numbers the treadles in the order that the picks first need them, all the left foot's first.
pub fn Treadling.of(
  feet: [Foot],
  stripes: [PlacedStripe],
  cloth: Cloth,
  threading: Threading,
) -> Treadling {
  spec asked = stripes.map(placed => placed.stripe)

  proved require is_woven_from(cloth, stripes), is_common_repeat(cloth.pick_count, asked)
  proved require is_threaded_for(threading, cloth)
  proved require are_feet_for(feet, asked), give_shafts_one_foot(feet, stripes, threading)
  claim result.weaves(stripes, cloth, threading)
  claim is_treadle_count(result.tie_up.size, asked, feet)

  if feet[0] == :either {
    tie_up = treadles_of(:either, feet, stripes, threading)
    prove holds_whole_repeats(tie_up.size, asked)
    return Treadling { feet, tie_up, pressed: List.filled_by(cloth.pick_count, pick => [pick]) }
  }

  left = treadles_of(:left, feet, stripes, threading)
  right = treadles_of(:right, feet, stripes, threading)
  two_feet = Treadling {
    feet,
    tie_up: left + right,
    pressed: List.filled_by(cloth.pick_count, pick => [
      pick % left.size,
      left.size + pick % right.size,
    ]),
  }

  proof two_feet_weave(two_feet, left, right, stripes, cloth, threading)
  two_feet
}

// A treadle for each pick of the foot's cycle.
fn treadles_of(
  foot: Foot,
  feet: [Foot],
  stripes: [PlacedStripe],
  threading: Threading,
) -> List<Treadle> {
  proved require give_shafts_one_foot(feet, stripes, threading)
  claim is_cycle(result.size, stripes.map(placed => placed.stripe), feet, foot)
  claim are_treadles_of(result, foot, feet, stripes, threading)

  foot_of = feet_by_shaft(feet, stripes, threading)
  List.filled_by(cycle(stripes.map(placed => placed.stripe), feet, foot), pick => Treadle {
    foot,
    shafts: threading.shafts_up(pick).filter(shaft => foot_of[shaft] == foot),
  })
}

fn feet_by_shaft(feet: [Foot], stripes: [PlacedStripe], threading: Threading) -> List<Foot> {
  proved require give_shafts_one_foot(feet, stripes, threading)
  claim result.size == threading.lifts.size
  claim has_feet_of(result, threading.shaft_of.size, feet, stripes, threading)

  var foot_of = List.filled(threading.lifts.size, Foot.either), start = 0
  for at, placed in stripes {
    invariant start == threads_before(stripes, at)
      and has_feet_of(foot_of, start, feet, stripes, threading)

    for thread in start..start + placed.stripe.width {
      invariant has_feet_of(foot_of, thread, feet, stripes, threading)

      proof thread_is_in_stripe(stripes, stripes.size, at, thread - start)
      foot_of[threading.shaft_of[thread]] = feet[at]
    }

    start += placed.stripe.width
  }

  foot_of
}
