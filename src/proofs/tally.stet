// Terms and lemmas for proving that the tally counts the shafts that each tie's threads fill.
part of tally

pub spec fn Tally.kinds(self) -> List<(Face, Repeat)> {
  @families.map(family => (family.face, family.repeat))
}

// Whether it's just the ring's first `count` stripes that are still to be placed.
pub spec fn Tally.awaits(self, ring: [PlacedStripe], count: Int) -> Bool {
  opaque
  0 <= count <= ring.size and every family in @families { family.awaits(ring, count) }
}

// The shafts in all, once those stripes are placed as they are in the ring.
pub spec fn Tally.total(self, ring: [PlacedStripe], count: Int) -> Int {
  opaque

  require 0 <= count <= ring.size

  @families.sum(family => family.total(ring, count, @heddles))
}

// Whether each family is counted once, with just enough shafts for the threads of each tie.
pub spec fn Tally.is_for(self, stripes: [Stripe]) -> Bool {
  @kinds().all_distinct(kind => kind)
    and (every stripe in stripes { @kinds().has((stripe.kind.face, stripe.repeat)) })
    and (every kind in @kinds() {
      any stripe in stripes { kind == (stripe.kind.face, stripe.repeat) }
    })
    and every ring: List<PlacedStripe> {
      if is_arrangement_of(ring, stripes) {
        @awaits(ring, ring.size)
          and @total(ring, ring.size)
            == @kinds().sum(((face, repeat)) => family_shafts(ring, face, repeat, @heddles))
      }
    }
}

spec fn is_member(stripe: Stripe, face: Face, repeat: Int) -> Bool {
  stripe.kind.face == face and stripe.repeat == repeat
}

// How many of a stripe's first threads this pick ties.
pub spec fn tied_at(placed: PlacedStripe, threads: Int, tie: Int) -> Int {
  claim result >= 0
  claim (result > 0) == any thread in 0..threads { placed.tie(thread) == tie }

  if threads <= 0 {
    0
  } else {
    tied_at(placed, threads - 1, tie) + Int(placed.tie(threads - 1) == tie)
  }
}

// How many threads of the first `count` stripes have this face, repeat and tie.
pub spec fn like_threads(
  ring: [PlacedStripe],
  count: Int,
  face: Face,
  repeat: Int,
  tie: Int,
) -> Int {
  require 0 <= count <= ring.size

  if count == 0 { return 0 }
  last = ring[count - 1]
  like_threads(ring, count - 1, face, repeat, tie)
    + if is_member(last.stripe, face, repeat) { tied_at(last, last.stripe.width, tie) } else { 0 }
}

pub spec fn family_shafts(
  ring: [PlacedStripe],
  face: Face,
  repeat: Repeat,
  heddles: Heddles,
) -> Int {
  range_list(0, repeat)
    .sum(tie => like_threads(ring, ring.size, face, repeat, tie).ceil_div(heddles))
}

spec fn leftovers_of(stripe: Stripe, face: Face, repeat: Repeat) -> Int {
  if is_member(stripe, face, repeat) { stripe.width % repeat } else { 0 }
}

// What a family has in some stripes, however they're placed.
spec data Share { repeats: Int, leftovers: Int, stripes_with_leftovers: Int }

spec fn share(ring: [PlacedStripe], count: Int, face: Face, repeat: Repeat) -> Share {
  require 0 <= count <= ring.size
  claim result.repeats >= 0 and result.stripes_with_leftovers >= 0

  if count == 0 {
    return Share { repeats: 0, leftovers: 0, stripes_with_leftovers: 0 }
  }

  stripe = ring[count - 1].stripe
  before = share(ring, count - 1, face, repeat)
  if not is_member(stripe, face, repeat) { return before }
  Share {
    repeats: before.repeats + stripe.width / repeat,
    leftovers: before.leftovers + stripe.width % repeat,
    stripes_with_leftovers: before.stripes_with_leftovers + Int(stripe.width % repeat > 0),
  }
}

// How many of a family's leftovers in the first `count` stripes have this tie.
pub spec fn extras(ring: [PlacedStripe], count: Int, face: Face, repeat: Repeat, tie: Int) -> Int {
  require 0 <= count <= ring.size
  claim result >= 0

  if count == 0 { return 0 }
  last = ring[count - 1]
  extras(ring, count - 1, face, repeat, tie)
    + tied_at(last, leftovers_of(last.stripe, face, repeat), tie)
}

// Whether it's just the first `count` stripes that are still to be placed.
pub spec fn Family.awaits(self, ring: [PlacedStripe], count: Int) -> Bool {
  0 <= count <= ring.size
    and @waiting_threads == share(ring, count, @face, @repeat).leftovers
    and @waiting_stripes == share(ring, count, @face, @repeat).stripes_with_leftovers
    and @room.size == @repeat
    and every free in @room { 0 <= free <= @waiting_stripes }
}

pub spec fn fresh_for_tie(threads: Int, room: Int, heddles: Heddles) -> Int {
  if threads <= room { 0 } else { (threads - room).ceil_div(heddles) }
}

// The shafts that one tie's waiting leftovers would start.
pub spec fn Family.fresh(
  self,
  ring: [PlacedStripe],
  count: Int,
  heddles: Heddles,
  tie: Int,
) -> Int {
  opaque

  claim result >= 0

  if 0 <= count <= ring.size and 0 <= tie < @room.size {
    fresh_for_tie(extras(ring, count, @face, @repeat, tie), @room[tie], heddles)
  } else {
    0
  }
}

pub spec fn Family.total(self, ring: [PlacedStripe], count: Int, heddles: Heddles) -> Int {
  opaque

  require 0 <= count <= ring.size

  @shafts + range_list(0, @repeat).sum(tie => @fresh(ring, count, heddles, tie))
}

// Whether this is the same count as `before`, with one more stripe placed.
spec fn Family.follows(self, before: Family, placed: PlacedStripe, heddles: Heddles) -> Bool {
  every ring: List<PlacedStripe> {
    every at in 0..ring.size {
      if before.awaits(ring, at + 1) and ring[at] == placed {
        @awaits(ring, at) and @total(ring, at, heddles) == before.total(ring, at + 1, heddles)
      }
    }
  }
}

// If there's a heddle for every thread, a tie's first shaft has room for a leftover from each
// stripe.
proof fn one_shaft_has_room_for_all(
  stripes: [Stripe],
  face: Face,
  repeat: Repeat,
  heddles: Heddles,
) {
  spec members = stripes.filter(stripe => stripe.kind.face == face and stripe.repeat == repeat)
  spec load = members.sum(stripe => stripe.width / repeat)
  spec waiting = members.count(stripe => stripe.width % repeat > 0)

  require stripes.sum(stripe => stripe.width) <= heddles

  claim waiting <= (-load).floor_mod(heddles)

  prove waiting <= members.size <= load
  prove load + members.size <= members.sum(stripe => stripe.width)
}

proof fn a_repeat_has_each_tie_once(placed: PlacedStripe, threads: Int, tie: Int) {
  require 0 <= threads <= placed.stripe.repeat, 0 <= tie < placed.stripe.repeat
  claim tied_at(placed, threads, tie) == Int(placed.thread_tied_by(tie) < threads)
  decreases threads

  if threads > 0 {
    a_repeat_has_each_tie_once(placed, threads - 1, tie)
    stripe.each_row_has_one_binding_point(placed, tie)
  }
}

proof fn only_leftovers_differ(placed: PlacedStripe, repeats: Int, leftovers: Int, tie: Int) {
  spec repeat = placed.stripe.repeat

  require repeats >= 0, 0 <= leftovers <= repeat, 0 <= tie < repeat

  claim tied_at(placed, repeats * repeat + leftovers, tie)
    == repeats + tied_at(placed, leftovers, tie)

  decreases (repeats, leftovers)

  if leftovers > 0 {
    only_leftovers_differ(placed, repeats, leftovers - 1, tie)
    prove placed.tie(repeats * repeat + leftovers - 1) == placed.tie(leftovers - 1)
  } else if repeats > 0 {
    only_leftovers_differ(placed, repeats - 1, repeat, tie)
    a_repeat_has_each_tie_once(placed, repeat, tie)
  }
}

proof fn each_thread_has_one_tie(placed: PlacedStripe, threads: Int, ties: Int) {
  require threads >= 0, ties >= 0, threads == 0 or ties == placed.stripe.repeat
  claim range_list(0, ties).sum(tie => tied_at(placed, threads, tie)) == threads
  decreases threads

  if threads > 0 {
    each_thread_has_one_tie(placed, threads - 1, ties)
    sum_differs_at(
      range_list(0, ties),
      placed.tie(threads - 1),
      tie => tied_at(placed, threads, tie),
      tie => tied_at(placed, threads - 1, tie),
    )
  }
}

pub proof fn extras_add_up(ring: [PlacedStripe], count: Int, face: Face, repeat: Repeat) {
  require 0 <= count <= ring.size
  claim range_list(0, repeat).sum(tie => extras(ring, count, face, repeat, tie))
    == share(ring, count, face, repeat).leftovers
  decreases count

  if count > 0 {
    extras_add_up(ring, count - 1, face, repeat)
    last = ring[count - 1]
    each_thread_has_one_tie(last, leftovers_of(last.stripe, face, repeat), repeat)
  }
}

// A tie has a thread from each whole repeat, and at most one more from each stripe.
pub proof fn tie_has_its_share(
  ring: [PlacedStripe],
  count: Int,
  face: Face,
  repeat: Repeat,
  tie: Int,
) {
  require 0 <= count <= ring.size, 0 <= tie < repeat

  spec extra = extras(ring, count, face, repeat, tie)
  claim like_threads(ring, count, face, repeat, tie)
    == share(ring, count, face, repeat).repeats + extra
  claim extra <= share(ring, count, face, repeat).stripes_with_leftovers

  decreases count

  if count > 0 {
    tie_has_its_share(ring, count - 1, face, repeat, tie)
    last = ring[count - 1]
    if is_member(last.stripe, face, repeat) {
      only_leftovers_differ(last, last.stripe.width / repeat, last.stripe.width % repeat, tie)
      a_repeat_has_each_tie_once(last, last.stripe.width % repeat, tie)
    }
  }
}

proof fn share_ignores_placement(
  ring: [PlacedStripe],
  stripes: [Stripe],
  count: Int,
  face: Face,
  repeat: Repeat,
) {
  require is_arrangement_of(ring, stripes), 0 <= count <= ring.size

  spec members = stripes[..count].filter(stripe => is_member(stripe, face, repeat))
  spec own = share(ring, count, face, repeat)
  claim own.repeats == members.sum(stripe => stripe.width / repeat)
  claim own.leftovers == members.sum(stripe => stripe.width % repeat)
  claim own.stripes_with_leftovers == members.count(stripe => stripe.width % repeat > 0)

  decreases count

  if count > 0 {
    share_ignores_placement(ring, stripes, count - 1, face, repeat)
  }
}

proof fn whole_repeats_come_first(family: Family, ring: [PlacedStripe], heddles: Heddles) {
  spec load = share(ring, ring.size, family.face, family.repeat).repeats

  require family.awaits(ring, ring.size), family.shafts == family.repeat * load.ceil_div(heddles)
  require every free in family.room {
    free == min((-load).floor_mod(heddles), family.waiting_stripes)
  }

  claim family.total(ring, ring.size, heddles)
    == family_shafts(ring, family.face, family.repeat, heddles)

  prove every tie in 0..family.repeat {
    like_threads(ring, ring.size, family.face, family.repeat, tie).ceil_div(heddles)
      == load.ceil_div(heddles) + family.fresh(ring, ring.size, heddles, tie)
  } by {
    tie_has_its_share(ring, ring.size, family.face, family.repeat, tie)
    room_is_used_first(load, extras(ring, ring.size, family.face, family.repeat, tie), heddles)
  }
}

proof fn room_is_used_first(load: Int, more: Int, heddles: Heddles) {
  require load >= 0, more >= 0
  claim (load + more).ceil_div(heddles)
    == load.ceil_div(heddles) + fresh_for_tie(more, (-load).floor_mod(heddles), heddles)
}

// `room` is what each tie has left once the stripe is placed, or -1 if it needs a fresh shaft.
proof fn placing_keeps_total(
  before: Family,
  after: Family,
  room: [Int],
  ring: [PlacedStripe],
  at: Int,
  heddles: Heddles,
) {
  require 0 <= at < ring.size, before.awaits(ring, at + 1), after.awaits(ring, at)
  require after.face == before.face, after.repeat == before.repeat, room.size == before.repeat
  require after.shafts == before.shafts + room.count(free => free < 0)
  require every tie, free in room {
    free
        == before.room[tie]
          - tied_at(ring[at], leftovers_of(ring[at].stripe, before.face, before.repeat), tie)
      and after.room[tie] == min(if free < 0 { heddles - 1 } else { free }, after.waiting_stripes)
  }

  claim after.total(ring, at, heddles) == before.total(ring, at + 1, heddles)

  prove every tie in 0..before.repeat {
    before.fresh(ring, at + 1, heddles, tie)
      == after.fresh(ring, at, heddles, tie) + Int(room[tie] < 0)
  } by {
    tie_has_its_share(ring, at, before.face, before.repeat, tie)
    if is_member(ring[at].stripe, before.face, before.repeat) {
      a_repeat_has_each_tie_once(ring[at], ring[at].stripe.width % before.repeat, tie)
    }
  }
}

// The leftovers go in the room that there is, or else on fresh shafts, which each take only so
// many.
proof fn leftovers_need_room(
  family: Family,
  ring: [PlacedStripe],
  count: Int,
  heddles: Heddles,
  ties: Int,
) {
  require family.awaits(ring, count), 0 <= ties <= family.repeat

  spec threads =
    range_list(0, ties).sum(tie => extras(ring, count, family.face, family.repeat, tie))
  spec fresh = range_list(0, ties).sum(tie => family.fresh(ring, count, heddles, tie))
  spec room = family.room[..ties].sum(free => free)
  spec per_shaft = min(heddles, family.waiting_stripes)
  claim fresh >= 0 and threads <= room + fresh * per_shaft
  claim if every free in family.room { free == family.waiting_stripes } { fresh == 0 }
  claim if every free in family.room { free == 0 } { room == 0 and fresh <= threads }

  decreases ties

  if ties > 0 {
    tie = ties - 1
    leftovers_need_room(family, ring, count, heddles, tie)
    tie_has_its_share(ring, count, family.face, family.repeat, tie)
  }
}

// Sliding all the stripes together only passes each tie's threads on to another tie.
pub proof fn sliding_keeps_total(
  tally: Tally,
  stripes: [Stripe],
  ring: List<PlacedStripe>,
  slid: List<PlacedStripe>,
  picks: Int,
) {
  require tally.is_for(stripes), is_arrangement_of(ring, stripes), is_slid(slid, ring, picks)
  claim tally.total(slid, slid.size) == tally.total(ring, ring.size)

  prove every kind in tally.kinds() {
    family_shafts(slid, kind.0, kind.1, tally.heddles)
      == family_shafts(ring, kind.0, kind.1, tally.heddles)
  } by {
    sliding_keeps_family(ring, slid, picks, kind.0, kind.1, tally.heddles)
  }
}

pub spec fn is_slid(slid: [PlacedStripe], ring: [PlacedStripe], picks: Int) -> Bool {
  slid.size == ring.size and every at, placed in ring { slid[at] == placed.slid(picks) }
}

proof fn sliding_keeps_family(
  ring: [PlacedStripe],
  slid: [PlacedStripe],
  picks: Int,
  face: Face,
  repeat: Repeat,
  heddles: Heddles,
) {
  require is_slid(slid, ring, picks)
  claim family_shafts(slid, face, repeat, heddles) == family_shafts(ring, face, repeat, heddles)

  before = range_list(0, repeat)
    .map(tie => like_threads(ring, ring.size, face, repeat, tie).ceil_div(heddles))
  after = range_list(0, repeat)
    .map(tie => like_threads(slid, slid.size, face, repeat, tie).ceil_div(heddles))
  turn = picks.floor_mod(repeat)
  turned = after[turn..] + after[..turn]
  prove every tie in 0..repeat { before[tie] == turned[tie] } by {
    moved = if tie + turn < repeat { tie + turn } else { tie + turn - repeat }
    sliding_moves_like_threads(ring, slid, picks, ring.size, face, repeat, tie, moved)
  }

  prove before == turned
  prove before.sum() == after.sum()
}

proof fn sliding_moves_like_threads(
  ring: [PlacedStripe],
  slid: [PlacedStripe],
  picks: Int,
  count: Int,
  face: Face,
  repeat: Repeat,
  tie: Int,
  moved: Int,
) {
  require is_slid(slid, ring, picks), 0 <= count <= ring.size
  require 0 <= tie < repeat, moved == (tie + picks).floor_mod(repeat)
  claim like_threads(slid, count, face, repeat, moved)
    == like_threads(ring, count, face, repeat, tie)
  decreases count

  if count > 0 {
    sliding_moves_like_threads(ring, slid, picks, count - 1, face, repeat, tie, moved)
    last = ring[count - 1]
    if last.stripe.repeat == repeat {
      sliding_moves_ties(last, picks, last.stripe.width, tie, moved)
    }
  }
}

proof fn sliding_moves_ties(placed: PlacedStripe, picks: Int, threads: Int, tie: Int, moved: Int) {
  require 0 <= tie < placed.stripe.repeat, moved == (tie + picks).floor_mod(placed.stripe.repeat)
  claim tied_at(placed.slid(picks), threads, moved) == tied_at(placed, threads, tie)
  decreases threads

  if threads > 0 {
    sliding_moves_ties(placed, picks, threads - 1, tie, moved)
    prove placed.slid(picks).tie(threads - 1)
      == (placed.tie(threads - 1) + picks).floor_mod(placed.stripe.repeat)
  }
}
