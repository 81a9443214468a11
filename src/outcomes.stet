// A designer's limits, and what she's told if the usual design doesn't keep them.
part of design

// Only a floor loom has treadles.
pub data Limits { shafts: Int, max_span: Int, treadles: Int? = none, heddles: Heddles = unlimited }

// Why a design isn't the usual one, which is the one that a loom with shafts to spare would get.
pub data Realignment {
  usual_shafts: Int,
  is_best: Bool,  // Whether it's known that no better arrangement fits.
}

// Stripes are given by their positions, from 0.
pub type Rejection =
  | no_satin_step(at: Size, repeat: Int)
  | too_few_shafts(needed: Int, bound: Bound, among: Arrangements)
  | too_few_treadles(needed: Int)
  | span_in_stripe(at: Size, span: Int)
  | span_across_border(left: Size, right: Size, span: Int)  // No arrangement does better there.
  | span_across_some_border(span: Int)  // Each border can do better, but not all at once.

// No arrangement needs fewer shafts than a rejection gives. This says whether one needs just that
// many, or they may all need more.
pub type Bound = exactly | or_more

// Which arrangements a count of shafts is about.
pub type Arrangements = all_of_them | within_span

// No arrangement was found that fits the loom's shafts, but there may be one.
pub data Undecided { usual_shafts: Int }
