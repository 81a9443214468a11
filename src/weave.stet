// A weave in which each thread is tied once per repeat, a fixed step along from its neighbor's tie.
// Threads run lengthwise (the warp) and picks run across (the weft). Both are counted from 0.

// How many threads, and how many picks, it takes for a weave to start again.
pub type Repeat = Int where it >= 2

// The yarn that lies on top everywhere but at the binding points.
pub type Face = warp | weft

pub data Weave {
  face: Face,
  repeat: Repeat,
  step: Int,
  first_tie: Int = 0,  // The pick that ties thread 0. Changing it slides the weave lengthwise.
} where 0 < step < repeat, step.gcd(repeat) == 1, 0 <= first_tie < repeat

// The pick that ties this thread in the first repeat.
spec fn tie(weave: Weave, thread: Int) -> Int {
  (weave.first_tie + weave.step * thread) % weave.repeat
}

// Whether the thread lies over the pick.
pub fn Weave.is_raised(self, thread: Size, pick: Size) -> Bool {
  claim result == (is_binding_point(self, thread, pick) == (@face == :weft))

  is_tied = (@first_tie + @step * thread) % @repeat == pick % @repeat
  match @face {
    :warp => not is_tied
    :weft => is_tied
  }
}

pub spec fn is_binding_point(weave: Weave, thread: Int, pick: Int) -> Bool {
  tie(weave, thread) == pick % weave.repeat
}

pub proof fn each_column_has_one_binding_point(weave: Weave, thread: Int) {
  require 0 <= thread < weave.repeat
  claim any pick in 0..weave.repeat { is_binding_point(weave, thread, pick) }
  claim every a in 0..weave.repeat {
    every b in 0..a {
      not (is_binding_point(weave, thread, a) and is_binding_point(weave, thread, b))
    }
  }

  prove is_binding_point(weave, thread, tie(weave, thread))
}

pub proof fn each_row_has_one_binding_point(weave: Weave, pick: Int) {
  require 0 <= pick < weave.repeat
  claim any thread in 0..weave.repeat { is_binding_point(weave, thread, pick) }
  claim every a in 0..weave.repeat {
    every b in 0..a {
      not (is_binding_point(weave, a, pick) and is_binding_point(weave, b, pick))
    }
  }

  prove every a in 0..weave.repeat {
    every b in 0..a { tie(weave, a) != tie(weave, b) }
  } by {
    ties_differ(weave, a, b)
  }

  pigeonhole_in_range(range_list(0, weave.repeat), thread => tie(weave, thread), 0, weave.repeat)
}

proof fn ties_differ(weave: Weave, a: Int, b: Int) {
  require 0 <= b < a < weave.repeat
  claim tie(weave, a) != tie(weave, b)

  laps = (weave.first_tie + weave.step * a) / weave.repeat
    - (weave.first_tie + weave.step * b) / weave.repeat
  no_early_return(weave, a - b, laps)
}

// Fewer steps than the repeat never add up to whole repeats. If they did, so would the still fewer
// `repeat % count`, and so on down to a count that divides the repeat and gives a shared factor.
proof fn no_early_return(weave: Weave, count: Int, laps: Int) {
  require 0 < count < weave.repeat
  claim weave.step * count != laps * weave.repeat
  decreases count

  factor = weave.repeat / count
  rest = weave.repeat % count
  if weave.step * count == laps * weave.repeat {
    if rest > 0 {
      no_early_return(weave, rest, weave.step - factor * laps)
    } else {
      division_is_unique(weave.step, factor, laps, 0)

      // The factor divides both the step and the repeat, though their gcd is 1.
      prove weave.step.gcd(weave.repeat) % factor == 0
    }
  }
}
