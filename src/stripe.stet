// A stripe as the designer asks for it, and as it's woven once its step and alignment are chosen.
part proofs/stripe

import ./multiples
import ./steps
import ./weave { Face, Repeat }

pub table Kind | face: Face | is_scattered: Bool {
  satin        | :warp      | true
  sateen       | :weft      | true
  twill        | :warp      | false
  plain        | :warp      | false
}

// A stripe holds at least one whole repeat, so every pick is tied somewhere inside it.
pub data Stripe { kind: Kind, repeat: Repeat, width: Int } where width >= repeat

pub table Mistake | message: Str {
  unknown_weave   | "the weave has to be satin, sateen, twill or plain"
  wrong_form      | "write WEAVE:REPEAT:THREADS, as in satin:8:16, or plain:THREADS"
  not_a_number    | "the repeat and the threads have to be whole numbers"
  too_large       | "a number is too large"
  short_repeat    | "the repeat has to be at least 2"
  too_narrow      | "a stripe needs at least as many threads as its repeat"
}

// Reads a stripe such as "satin:8:16" or "plain:4".
pub fn parse(text: Str) -> Stripe {
  parts = text.split(':').list()
  kind = Kind.from_name(parts[0]) else fail Mistake.unknown_weave
  (repeat, width) = match parts {
    [_, threads] if kind == :plain => (2, parse_number(threads))
    [_, size, threads] if kind != :plain => (parse_number(size), parse_number(threads))
    else => fail Mistake.wrong_form
  }

  if repeat < 2 { fail Mistake.short_repeat }
  if width < repeat { fail Mistake.too_narrow }
  Stripe { kind, repeat, width }
}

// Whether this is likely to be meant as a stripe, even if the rest of it is mistyped.
pub fn starts_with_weave(text: Str) -> Bool {
  Kind.all.any(kind => text.starts_with("{kind.name}:"))
}

fn parse_number(text: Str) -> Int {
  if text.is_empty() or not text.bytes.all(byte => byte.is_digit()) { fail Mistake.not_a_number }
  text.to_int() else fail Mistake.too_large
}

pub spec fn Stripe.allows(self, step: Int) -> Bool {
  if @kind is :satin | :sateen { steps.is_satin_step(@repeat, step) } else { step == 1 }
}

// The steps that this stripe may use, in groups of equal scatter, with the best group first.
pub fn Stripe.steps_by_rank(self) -> List<List<Size>> {
  claim every step: Size {
    @allows(step) == any equals in result { equals.has(step) }
  }

  if @kind.is_scattered { steps.ranks(@repeat).map(rank => rank.steps) } else { [[1]] }
}

// A stripe whose step and alignment have been chosen. `first_tie` is the pick that ties its thread
// 0, so changing that slides the stripe lengthwise.
pub data PlacedStripe { stripe: Stripe, step: Size, first_tie: Int }
  where 0 < step < stripe.repeat, step.gcd(stripe.repeat) == 1, 0 <= first_tie < stripe.repeat

// The stripe with each step that it may use, and its first tie at pick 0.
pub fn Stripe.with_each_step(self) -> List<PlacedStripe> {
  claim every step: Size {
    if @allows(step) {
      any placed in result { placed.stripe == self and placed.step == step }
    }
  }

  @steps_by_rank()
    .flat_map(equals => equals.map(step => PlacedStripe { stripe: self, step, first_tie: 0 }))
}

// The pick that ties one of the stripe's threads in the first repeat.
pub spec fn PlacedStripe.tie(self, thread: Int) -> Int {
  claim if thread >= 0 { 0 <= result < @stripe.repeat }

  (@first_tie + @step * thread) % @stripe.repeat
}

// Returning a Size would add a range check to the innermost loop of every search.
pub fn PlacedStripe.tie_of(self, thread: Size) -> Int {
  claim result == @tie(thread)

  (@first_tie + @step * thread) % @stripe.repeat
}

// The thread that a pick ties in the stripe's first repeat.
pub spec fn PlacedStripe.thread_tied_by(self, pick: Int) -> Int {
  opaque

  require 0 <= pick < @stripe.repeat
  claim 0 <= result < @stripe.repeat and @tie(result) == pick

  each_row_has_one_binding_point(self, pick)
  range_list(0, @stripe.repeat).find_where(thread => @tie(thread) == pick) else 0
}

// Whether one of the stripe's threads lies over a pick. Only a sateen's rise where they're tied.
pub spec fn PlacedStripe.rises(self, thread: Int, pick: Int) -> Bool {
  opaque
  is_tied = @tie(thread) == pick % @stripe.repeat
  is_tied == (@stripe.kind == :sateen)
}

pub fn PlacedStripe.is_raised(self, thread: Size, pick: Size) -> Bool {
  claim result == @rises(thread, pick)

  is_tied = @tie_of(thread) == pick % @stripe.repeat
  match @stripe.kind.face {
    :warp => not is_tied
    :weft => is_tied
  }
}

// Whether these are the stripes that were asked for, in order, each with a step that it may use.
pub spec fn is_arrangement_of(placed: [PlacedStripe], stripes: [Stripe]) -> Bool {
  placed.size == stripes.size and every at, stripe in stripes {
    placed[at].stripe == stripe and stripe.allows(placed[at].step)
  }
}

// Whether pick 0 ties the first stripe's first thread.
pub spec fn starts_at_first_pick(placed: [PlacedStripe]) -> Bool {
  placed.size > 0 and placed[0].first_tie == 0
}

// The same cloth, begun at the first pick that ties its first thread.
pub fn begun_at_first_tie(ring: [PlacedStripe]) -> List<PlacedStripe> {
  require ring.size > 0
  claim starts_at_first_pick(result)

  ring.map(placed => PlacedStripe {
    ..placed,
    first_tie: (placed.first_tie - ring[0].first_tie).floor_mod(placed.stripe.repeat),
  })
}

// Which of the stripe's threads are raised over one pick.
pub spec fn PlacedStripe.row(self, pick: Int) -> List<Bool> {
  opaque

  claim result.size == @stripe.width
  claim every thread in 0..@stripe.width { result[thread] == @rises(thread, pick) }

  range_list(0, @stripe.width).map(thread => @rises(thread, pick))
}

// The same stripe, moved lengthwise by some picks.
pub spec fn PlacedStripe.slid(self, picks: Int) -> PlacedStripe {
  PlacedStripe { ..self, first_tie: (@first_tie + picks).floor_mod(@stripe.repeat) }
}
