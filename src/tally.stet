// Counts the shafts that stripes need, without weaving them.
//
// Threads always rise together if they have the same face and repeat, and the same pick ties them.
// Each whole repeat of a stripe has one thread for each tie, whatever its step and alignment. Those
// only decide the ties of the stripe's leftover threads, which are all different.
import ./stripe { PlacedStripe, Stripe }
import ./threading { Heddles }
import ./weave { Face, Repeat }

// The threads of one face and repeat.
data Family {
  face: Face,
  repeat: Repeat,
  shafts: Int,           // For the threads whose ties are known.
  waiting_threads: Int,  // The leftovers whose ties aren't known yet.
  waiting_stripes: Int,  // How many stripes they're in, and so the most that one tie could get.
  room: List<Int>,       // For each tie, how many of them it could take without a fresh shaft.
}

pub type Tally { heddles: Heddles, families: List<Family> }

pub fn shafts_needed(stripes: [PlacedStripe], heddles: Heddles) -> Int {
  var tally = Tally.of(stripes.map(placed => placed.stripe), heddles)
  for placed in reverse stripes { tally = tally.placing(placed) }
  tally.least()
}

// The count before any step or alignment is chosen.
pub fn Tally.of(stripes: [Stripe], heddles: Heddles) -> Tally {
  kinds = Set.of(stripes.map(stripe => (stripe.kind.face, stripe.repeat))).keys()
  families = kinds.map(((face, repeat)) => Family.of(stripes, face, repeat, heddles))
  Tally { heddles, families }
}

// The count once one more of the stripes has its step and alignment.
pub fn Tally.placing(self, placed: PlacedStripe) -> Tally {
  Tally { ..self, families: @families.map(family => family.placing(placed, @heddles)) }
}

// Roughly how easily the rest of the leftovers could go on the shafts that are already started.
pub fn Tally.room(self) -> Int { @families.sum(family => family.room.sum()) }

// No arrangement needs fewer shafts than this.
pub fn Tally.least(self) -> Int { @families.sum(family => family.least(@heddles)) }

// If this is true, every arrangement needs just the least.
pub fn Tally.is_settled(self) -> Bool { @families.all(family => family.is_settled(@heddles)) }

fn Family.of(stripes: [Stripe], face: Face, repeat: Repeat, heddles: Heddles) -> Family {
  members = stripes.filter(stripe => stripe.kind.face == face and stripe.repeat == repeat)
  load = members.sum(stripe => stripe.width / repeat)
  waiting_stripes = members.count(stripe => stripe.width % repeat > 0)
  Family {
    face,
    repeat,
    shafts: repeat * load.ceil_div(heddles),
    waiting_threads: members.sum(stripe => stripe.width % repeat),
    waiting_stripes,
    room: List.filled(repeat, min((-load).floor_mod(heddles), waiting_stripes)),
  }
}

fn Family.placing(self, placed: PlacedStripe, heddles: Heddles) -> Family {
  stripe = placed.stripe
  leftovers = stripe.width % stripe.repeat
  if stripe.kind.face != @face or stripe.repeat != @repeat or leftovers == 0 { return self }

  var room = copy @room
  for thread in 0..leftovers {
    room[(placed.first_tie + placed.step * thread) % @repeat] -= 1
  }

  Family {
    ..self,
    shafts: @shafts + room.count(free => free < 0),
    waiting_threads: @waiting_threads - leftovers,
    waiting_stripes: @waiting_stripes - 1,
    room: room.map(free => min(if free < 0 { heddles - 1 } else { free }, @waiting_stripes - 1)),
  }
}

fn Family.least(self, heddles: Heddles) -> Int {
  overflow = @waiting_threads - @room.sum()
  if overflow <= 0 { @shafts } else { @shafts + overflow.ceil_div(min(heddles, @waiting_stripes)) }
}

// Whether none of the leftovers can start a fresh shaft, or else each of them has to.
fn Family.is_settled(self, heddles: Heddles) -> Bool {
  @room.all(free => free == @waiting_stripes)
    or (@room.all(free => free == 0) and min(heddles, @waiting_stripes) == 1)
}
