// What makes one arrangement better than another. Every search keeps the same cost low.

// The sum of the steps' ranks, and of the longest span across each border. Costs compare by their
// ranks first, so no border is made cleaner at the expense of scatter.
pub data Cost { ranks: Int = 0, spans: Int = 0 }

pub Cost is Ordered

pub fn Cost.plus(self, other: Cost) -> Cost {
  Cost { ranks: @ranks + other.ranks, spans: @spans + other.spans }
}

pub fn Cost.minus(self, other: Cost) -> Cost {
  Cost { ranks: @ranks - other.ranks, spans: @spans - other.spans }
}
