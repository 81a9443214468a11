// Finds the steps that make a satin, and ranks them by how well they scatter its binding points.
import ./weave { Repeat }

// Steps that scatter equally well.
pub data Rank { scatter: Int, steps: List<Size> }

// Lists the best rank first. It's empty for a repeat of 2, 3, 4 or 6.
pub fn ranks(repeat: Repeat) -> List<Rank> {
  steps = satin_steps(repeat)
  steps
    .chunks_by(step => scatter(repeat, step))
    .map(equals => Rank { scatter: scatter(repeat, equals[0]), steps: equals })
}

// A step of 1, forward or back, lines the ties up side by side, which makes a twill.
spec fn is_satin_step(repeat: Int, step: Int) -> Bool {
  1 < step < repeat - 1 and step.gcd(repeat) == 1
}

// This is quick even for a repeat that would take long to rank.
pub fn has_satin(repeat: Repeat) -> Bool {
  claim result == any step in 0..repeat { is_satin_step(repeat, step) }

  for step in 2..repeat - 1 {
    if step.gcd(repeat) == 1 { return true }
  }

  false
}

fn satin_steps(repeat: Repeat) -> List<Size> {
  claim every step: Size { is_satin_step(repeat, step) == result.has(step) }
  claim every at in 1..result.size {
    scatter(repeat, result[at - 1]) >= scatter(repeat, result[at])
  }

  var steps = List<Size>()
  for step in 2..repeat - 1 {
    invariant every other: Size {
      (other < step and is_satin_step(repeat, other)) == steps.has(other)
    }

    if step.gcd(repeat) == 1 { steps.push(step) }
  }

  steps.sorted_by(step => -scatter(repeat, step))
}

// Whether going this far from one binding point lands on another, in a cloth without end.
spec fn reaches_another_tie(repeat: Int, step: Int, across: Int, along: Int) -> Bool {
  (across != 0 or along != 0) and (step * across - along) % repeat == 0
}

spec fn squared_length(across: Int, along: Int) -> Int { across * across + along * along }

// The square of the shortest distance between two binding points. A square compares exactly.
fn scatter(repeat: Repeat, step: Size) -> Int {
  claim every x: Int {
    every y: Int {
      if reaches_another_tie(repeat, step, x, y) { result <= squared_length(x, y) }
    }
  }

  claim any x: Int {
    any y: Int {
      reaches_another_tie(repeat, step, x, y) and result == squared_length(x, y)
    }
  }

  var nearest = repeat * repeat  // The same thread's next tie.
  spec var nearest_x = 0
  spec var nearest_y = Int(repeat)
  var across = 1
  while across * across < nearest {
    invariant across >= 1 and nearest <= repeat * repeat
    invariant every x in 1..across { nearest <= nearest_on_thread(repeat, step, x) }
    invariant reaches_another_tie(repeat, step, nearest_x, nearest_y)
      and nearest == squared_length(nearest_x, nearest_y)
    invariant 0 <= nearest_x < across and -repeat <= nearest_y <= repeat

    ahead = step * across % repeat
    along = if ahead <= repeat - ahead { ahead } else { ahead - repeat }
    distance = across * across + along * along
    if distance < nearest {
      nearest = distance
      spec nearest_x = across
      spec nearest_y = along
      proof both_ways_reach_a_tie(repeat, step, across)
    }

    across += 1
  }

  prove every x: Int {
    every y: Int {
      if reaches_another_tie(repeat, step, x, y) { nearest <= squared_length(x, y) }
    }
  } by {
    no_tie_is_nearer(repeat, step, x, y)
    if x.abs() >= across { squares_grow(across, x) }
  }

  nearest
}

// The squared distance from a tie to the nearest one on a thread that's this far across.
spec fn nearest_on_thread(repeat: Repeat, step: Int, across: Int) -> Int {
  ahead = step * across % repeat
  squared_length(across, if ahead <= repeat - ahead { ahead } else { ahead - repeat })
}

proof fn both_ways_reach_a_tie(repeat: Repeat, step: Size, across: Int) {
  require across > 0
  claim reaches_another_tie(repeat, step, across, step * across % repeat)
  claim reaches_another_tie(repeat, step, across, step * across % repeat - repeat)
}

proof fn no_tie_is_nearer(repeat: Repeat, step: Size, x: Int, y: Int) {
  require reaches_another_tie(repeat, step, x, y)
  claim squared_length(x, y)
    >= if x == 0 { repeat * repeat } else { nearest_on_thread(repeat, step, x.abs()) }

  across = x.abs()
  along = if x < 0 { -y } else { y }
  ahead = step * across % repeat
  if x == 0 { squares_grow(repeat, along) } else { squares_grow(min(ahead, repeat - ahead), along) }
}

proof fn squares_grow(small: Int, large: Int) {
  require 0 <= small <= large.abs()
  claim small * small <= large * large
}
