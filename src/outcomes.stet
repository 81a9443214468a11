// A designer's limits, and what she's told if the usual design doesn't keep them.
part of design

// Only a floor loom has treadles.
pub data Limits { shafts: Int, max_span: Int, treadles: Int? = none, heddles: Heddles = unlimited }

// Why a design isn't the usual one, which is the one that a loom with shafts to spare would get.
pub data Realignment {
  usual_shafts: Int,
  is_best: Bool,  // Whether it's known that no better arrangement fits.
}

// Stripes are given by their positions, from 0.
pub type Rejection =
  | no_satin_step(at: Size, repeat: Int)
  | too_few_shafts(needed: Int)
  | too_few_shafts_at_best(least: Int)  // No arrangement needs fewer, and some may need more.
  | too_few_shafts_within_span(needed: Int)  // The fewest of any that keeps the span limit.
  | too_few_shafts_within_span_at_best(least: Int)  // None that keeps the span limit needs fewer.
  | too_few_treadles(needed: Int)
  | span_in_stripe(at: Size, span: Int)
  | span_across_border(left: Size, right: Size, span: Int)  // No arrangement does better there.
  | span_across_some_border(span: Int)  // Each border can do better, but not all at once.

// No arrangement was found that fits the loom's shafts, but there may be one.
pub data Undecided { usual_shafts: Int }
