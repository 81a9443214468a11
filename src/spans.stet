// Measures loose spans, where a yarn stays on one face of the cloth without being tied down.
import ./cloth { Cloth }

// The side that a yarn is on, when its line of crossings is repeated without end.
pub spec fn side(line: [Bool], at: Int) -> Bool {
  line.size > 0 and at >= 0 and line[at % line.size]
}

// Whether the yarn stays on one side for all of `from..to`, which may cross the repeat's edge.
pub spec fn is_loose(line: [Bool], from: Int, to: Int) -> Bool {
  every at in from..to { side(line, at) == side(line, from) }
}

pub spec fn has_span_over(line: [Bool], limit: Int) -> Bool {
  any from in 0..line.size { is_loose(line, from, from + limit + 1) }
}

// Whether no thread and no pick has a loose span over the limit.
pub spec fn keeps_limit(cloth: Cloth, limit: Int) -> Bool {
  (every thread in cloth.threads { not has_span_over(thread, limit) })
    and every pick in 0..cloth.pick_count {
      not has_span_over(cloth.threads.map(thread => thread[pick]), limit)
    }
}

// Whether some thread or pick has a loose span this long, and none has a longer one.
pub spec fn is_longest(cloth: Cloth, span: Int) -> Bool {
  keeps_limit(cloth, span) and not keeps_limit(cloth, span - 1)
}

// The longest loose span of any thread or pick.
pub fn longest(cloth: Cloth) -> Int {
  claim every limit: Int {
    if limit >= result { keeps_limit(cloth, limit) }
  }

  claim if cloth.pick_count > 0 { is_longest(cloth, result) }

  var span = 0
  for thread in cloth.threads {
    invariant span == 0 or not keeps_limit(cloth, span - 1)

    span = max(span, longest_in(thread))
  }

  for pick in 0..cloth.pick_count {
    invariant (span == 0 and pick == 0) or not keeps_limit(cloth, span - 1)
    invariant every limit: Int {
      every thread in cloth.threads {
        if limit >= span { not has_span_over(thread, limit) }
      }
    }

    invariant every limit: Int {
      every done in 0..pick {
        if limit >= span {
          not has_span_over(cloth.threads.map(thread => thread[done]), limit)
        }
      }
    }

    span = max(span, longest_in(cloth.row(pick)))
  }

  span
}

fn longest_in(line: [Bool]) -> Int {
  require line.size > 0
  claim result > 0 and has_span_over(line, result - 1)
  claim every limit: Int {
    if limit >= result { not has_span_over(line, limit) }
  }

  // Going twice around meets a span that crosses the edge in one piece.
  var span = 1, start = 0
  for at in 1..2 * line.size {
    invariant 0 <= start < at and at - start <= span and is_loose(line, start, at)
    invariant start == 0 or side(line, start - 1) != side(line, start)
    invariant every from in 0..at {
      every to in 0..=at {
        if is_loose(line, from, to) { to - from <= span }
      }
    }

    if line[at % line.size] != line[start % line.size] { start = at }
    proof span_starts_in_first_repeat(line, start, at + 1)
    span = max(span, at + 1 - start)
  }

  if span >= line.size {
    panic("every stripe ties each of its threads, and every pick")
  }

  span
}

// A span anywhere along the endless line has a copy that starts in its first repeat.
pub proof fn span_starts_in_first_repeat(line: [Bool], from: Int, to: Int) {
  require 0 <= from < 2 * line.size, is_loose(line, from, to)
  claim has_span_over(line, to - from - 1)

  if from >= line.size {
    prove every at in from - line.size..to - line.size {
      side(line, at) == side(line, at + line.size)
    }
  }
}
