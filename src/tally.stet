// Counts the shafts that stripes need, without weaving them.
//
// Threads always rise together if they have the same face and repeat, and the same pick ties them.
// Each whole repeat of a stripe has one thread for each tie, whatever its step and alignment. Those
// only decide the ties of the stripe's leftover threads, which are all different.
part proofs/tally

import ./prices
import ./stripe { PlacedStripe, Stripe, is_arrangement_of }
import ./threading { Heddles }
import ./weave { Face, Repeat }

// The threads of one face and repeat.
pub data Family {
  face: Face,
  repeat: Repeat,
  shafts: Int,           // For the threads whose ties are known.
  waiting_threads: Int,  // The leftovers whose ties aren't known yet.
  waiting_stripes: Int,  // How many stripes they're in, and so the most that one tie could get.
  room: List<Int>,       // For each tie, how many of them it could take without a fresh shaft.
}

pub type Tally { pub readonly heddles: Heddles, pub readonly families: List<Family> }

// The count before any step or alignment is chosen.
pub fn Tally.of(stripes: [Stripe], heddles: Heddles) -> Tally {
  claim result.heddles == heddles and result.is_for(stripes)

  // If one shaft could take every thread, no alignment changes the count.
  claim if stripes.sum(stripe => stripe.width) <= heddles { result.is_settled() }

  kinds = Set.of(stripes.map(stripe => (stripe.kind.face, stripe.repeat))).keys()
  families = kinds.map(((face, repeat)) => Family.of(stripes, face, repeat, heddles))
  tally = Tally { heddles, families }
  prove tally.kinds() == kinds
  tally
}

// The shafts that one arrangement needs.
pub fn Tally.shafts_for(self, ring: [PlacedStripe]) -> Int {
  proved require @awaits(ring, ring.size)
  claim result == @total(ring, ring.size)

  var tally = self
  for at, placed in reverse ring {
    invariant tally.awaits(ring, at) and tally.total(ring, at) == @total(ring, ring.size)

    tally = tally.placing(placed)
  }

  tally.least()
}

// The count once one more of the stripes has its step and alignment.
pub fn Tally.placing(self, placed: PlacedStripe) -> Tally {
  claim every ring: List<PlacedStripe> {
    every at in 0..ring.size {
      if @awaits(ring, at + 1) and ring[at] == placed {
        result.awaits(ring, at) and result.total(ring, at) == @total(ring, at + 1)
      }
    }
  }

  Tally { ..self, families: @families.map(family => family.placing(placed, @heddles)) }
}

// Roughly how easily the rest of the leftovers could go on the shafts that are already started.
pub fn Tally.room(self) -> Int { @families.sum(family => family.room.sum()) }

// About how much memory it takes. Jobs that copy a tally are priced by this too.
pub fn Tally.bytes(self) -> Int { @families.sum(family => prices.family_bytes(family.repeat)) }

// No way of placing the rest of the stripes needs fewer shafts than this.
pub fn Tally.least(self) -> Int {
  claim every ring: List<PlacedStripe> {
    every count in 0..=ring.size {
      if @awaits(ring, count) {
        result <= @total(ring, count)
          and if count == 0 or @is_settled() { result == @total(ring, count) }
      }
    }
  }

  @families.sum(family => family.least(@heddles))
}

// If this is true, every way needs just the least.
pub fn Tally.is_settled(self) -> Bool { @families.all(family => family.is_settled(@heddles)) }

fn Family.of(stripes: [Stripe], face: Face, repeat: Repeat, heddles: Heddles) -> Family {
  claim result.face == face and result.repeat == repeat
  claim every ring: List<PlacedStripe> {
    if is_arrangement_of(ring, stripes) {
      result.awaits(ring, ring.size)
        and result.total(ring, ring.size, heddles) == family_shafts(ring, face, repeat, heddles)
    }
  } by {
    whole_repeats_come_first(result, ring, heddles)
  }

  claim if stripes.sum(stripe => stripe.width) <= heddles { result.is_settled(heddles) } by {
    one_shaft_has_room_for_all(stripes, face, repeat, heddles)
  }

  members = stripes.filter(stripe => is_in_family(stripe, face, repeat))
  load = members.sum(stripe => stripe.width / repeat)
  waiting_stripes = members.count(stripe => stripe.width % repeat > 0)
  prove every ring: List<PlacedStripe> {
    if is_arrangement_of(ring, stripes) {
      own = share(ring, ring.size, face, repeat)
      own.repeats == load
        and own.stripes_with_leftovers == waiting_stripes
        and own.leftovers == members.sum(stripe => stripe.width % repeat)
    }
  } by {
    share_ignores_placement(ring, stripes, ring.size, face, repeat)
    prove stripes[..ring.size] == stripes
  }

  Family {
    face,
    repeat,
    shafts: repeat * load.ceil_div(heddles),
    waiting_threads: members.sum(stripe => stripe.width % repeat),
    waiting_stripes,
    room: List.filled(repeat, min((-load).floor_mod(heddles), waiting_stripes)),
  }
}

pub fn Family.has(self, stripe: Stripe) -> Bool { is_in_family(stripe, @face, @repeat) }

fn is_in_family(stripe: Stripe, face: Face, repeat: Repeat) -> Bool {
  stripe.kind.face == face and stripe.repeat == repeat
}

// How many leftovers the stripe has, if it's in this family.
pub fn Family.leftovers_of(self, stripe: Stripe) -> Int {
  if @has(stripe) { stripe.width % @repeat } else { 0 }
}

fn Family.placing(self, placed: PlacedStripe, heddles: Heddles) -> Family {
  claim result.follows(self, placed, heddles)

  leftovers = @leftovers_of(placed.stripe)
  if leftovers == 0 { return self }

  var room = copy @room
  for thread in 0..leftovers {
    invariant every tie, free in room { free == @room[tie] - tied_at(placed, thread, tie) }

    room[placed.tie_of(thread)] -= 1
  }

  // Room that nothing is left to use is dropped, so that the search sees more tallies as equal.
  after = Family {
    ..self,
    shafts: @shafts + room.count(free => free < 0),
    waiting_threads: @waiting_threads - leftovers,
    waiting_stripes: @waiting_stripes - 1,
    room: room.map(free => min(if free < 0 { heddles - 1 } else { free }, @waiting_stripes - 1)),
  }

  prove every ring: List<PlacedStripe> {
    every at in 0..ring.size {
      if @awaits(ring, at + 1) and ring[at] == placed {
        after.awaits(ring, at) and after.total(ring, at, heddles) == @total(ring, at + 1, heddles)
      }
    }
  } by {
    placing_keeps_total(self, after, room, ring, at, heddles)
  }

  after
}

pub fn Family.least(self, heddles: Heddles) -> Int {
  claim every ring: List<PlacedStripe> {
    every count in 0..=ring.size {
      if @awaits(ring, count) {
        result <= @total(ring, count, heddles)
          and if count == 0 or @is_settled(heddles) { result == @total(ring, count, heddles) }
      }
    }
  } by {
    extras_add_up(ring, count, @face, @repeat)
    leftovers_need_room(self, ring, count, heddles, @repeat)
  }

  // A fresh shaft takes at most one leftover from each stripe.
  overflow = @waiting_threads - @room.sum()
  if overflow <= 0 { @shafts } else { @shafts + overflow.ceil_div(min(heddles, @waiting_stripes)) }
}

// Whether none of the leftovers can start a fresh shaft, or else each of them has to.
pub fn Family.is_settled(self, heddles: Heddles) -> Bool {
  @room.all(free => free == @waiting_stripes)
    or (@room.all(free => free == 0) and min(heddles, @waiting_stripes) == 1)
}
