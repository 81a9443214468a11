// Ties the shafts to a floor loom's treadles, and says which to press at each pick.
import ./cloth { Cloth, is_woven_from, stripe_at }
import ./feet { Foot, are_feet_for, cycle }
import ./stripe { PlacedStripe }
import ./threading { Threading, is_threaded_for }

pub data Treadle { foot: Foot, shafts: List<Size> }

pub data Treadling {
  feet: List<Foot>,  // For each stripe, the foot that works it.
  tie_up: List<Treadle>,
  pressed: List<List<Size>>,  // For each pick, its treadles.
}

// Whether each pick takes one treadle for each foot in use, each stripe's shafts are tied only to
// its own foot, and pressing the treadles weaves the cloth.
pub spec fn Treadling.weaves(
  self,
  stripes: [PlacedStripe],
  cloth: Cloth,
  threading: Threading,
) -> Bool {
  is_woven_from(cloth, stripes)
    and is_threaded_for(threading, cloth)
    and are_feet_for(@feet, stripes.map(placed => placed.stripe))
    and @pressed.size == cloth.pick_count
    and (every treadles in @pressed { @can_press(treadles) })
    and (every treadle in @tie_up {
      every shaft in treadle.shafts { shaft < threading.lifts.size }
    })
    and (every thread, shaft in threading.shaft_of {
      @ties_only_to(@feet[stripe_at(stripes, stripes.size, thread)], shaft)
    })
    and every thread, shaft in threading.shaft_of {
      every pick, treadles in @pressed { @raises(treadles, shaft) == cloth.threads[thread][pick] }
    }
}

pub spec fn Treadling.can_press(self, treadles: [Size]) -> Bool {
  (every treadle in treadles { treadle < @tie_up.size })
    and if @feet.has(:either) {
      treadles.size == 1 and @tie_up[treadles[0]].foot == :either
    } else {
      treadles.size == 2
        and @tie_up[treadles[0]].foot == :left
        and @tie_up[treadles[1]].foot == :right
    }
}

pub spec fn Treadling.ties_only_to(self, foot: Foot, shaft: Size) -> Bool {
  every treadle in @tie_up {
    if treadle.shafts.has(shaft) { treadle.foot == foot }
  }
}

pub spec fn Treadling.raises(self, treadles: [Size], shaft: Size) -> Bool {
  any treadle in treadles {
    treadle < @tie_up.size and @tie_up[treadle].shafts.has(shaft)
  }
}

// Numbers the treadles in the order that the picks first need them, all the left foot's first.
pub fn Treadling.of(
  feet: [Foot],
  stripes: [PlacedStripe],
  cloth: Cloth,
  threading: Threading,
) -> Treadling {
  if feet[0] == :either {
    tie_up = treadles_of(:either, feet, stripes, threading)
    return Treadling { feet, tie_up, pressed: List.filled_by(cloth.pick_count, pick => [pick]) }
  }

  left = treadles_of(:left, feet, stripes, threading)
  right = treadles_of(:right, feet, stripes, threading)
  Treadling {
    feet,
    tie_up: left + right,
    pressed: List.filled_by(cloth.pick_count, pick => [
      pick % left.size,
      left.size + pick % right.size,
    ]),
  }
}

// A treadle for each pick of the foot's cycle.
fn treadles_of(
  foot: Foot,
  feet: [Foot],
  stripes: [PlacedStripe],
  threading: Threading,
) -> List<Treadle> {
  foot_of = feet_by_shaft(feet, stripes, threading)
  List.filled_by(cycle(stripes.map(placed => placed.stripe), feet, foot), pick => Treadle {
    foot,
    shafts: threading.shafts_up(pick).filter(shaft => foot_of[shaft] == foot),
  })
}

fn feet_by_shaft(feet: [Foot], stripes: [PlacedStripe], threading: Threading) -> List<Foot> {
  var foot_of = List.filled(threading.lifts.size, Foot.either), start = 0
  for at, placed in stripes {
    for thread in start..start + placed.stripe.width {
      foot_of[threading.shaft_of[thread]] = feet[at]
    }

    start += placed.stripe.width
  }

  foot_of
}
