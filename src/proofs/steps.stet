// Lemmas about scatter and ranks.
part of steps

// The squared distance from a tie to the nearest one on a thread that's this far across.
spec fn nearest_on_thread(repeat: Repeat, step: Int, across: Int) -> Int {
  ahead = step * across % repeat
  squared_length(across, if ahead <= repeat - ahead { ahead } else { ahead - repeat })
}

proof fn no_tie_is_nearer(repeat: Repeat, step: Size, x: Int, y: Int) {
  require reaches_another_tie(repeat, step, x, y)
  claim squared_length(x, y)
    >= if x == 0 { repeat * repeat } else { nearest_on_thread(repeat, step, x.abs()) }

  across = x.abs()
  along = if x < 0 { -y } else { y }
  ahead = step * across % repeat
  if x == 0 { squares_grow(repeat, along) } else { squares_grow(min(ahead, repeat - ahead), along) }
}

proof fn squares_grow(small: Int, large: Int) {
  require 0 <= small <= large.abs()
  claim small * small <= large * large
}

// Cutting sorted steps wherever the score changes loses none, and gives each score one run.
proof fn runs_of_sorted(steps: [Size], score: fn(Size) -> Int) {
  require is_best_first(steps, score)

  spec runs = steps.chunks_by(score)
  claim every step in steps {
    any run in runs { run.has(step) }
  }

  claim every run in runs {
    every step in run { steps.has(step) and score(step) == score(run[0]) }
  }

  claim every run in runs { is_rising(run) }
  claim every later in 0..runs.size {
    every at in 0..later { score(runs[at][0]) > score(runs[later][0]) }
  }

  decreases steps.size

  if steps.size > 0 {
    rest = steps[runs[0].size..]
    runs_of_sorted(rest, score)
    prove runs == [steps[..runs[0].size]] + rest.chunks_by(score)
    prove every step in rest { score(steps[0]) > score(step) }
  }
}
