// Finds the steps that make a satin, and ranks them by how well they scatter its binding points.
part proofs/steps

import ./weave { Repeat }

// Steps that scatter equally well.
pub data Rank { scatter: Int, steps: List<Size> }

// Lists the best rank first. It's empty for a repeat of 2, 3, 4 or 6.
pub fn ranks(repeat: Repeat) -> List<Rank> {
  // Every satin step is listed, and nothing else.
  claim every step: Size {
    is_satin_step(repeat, step) == any rank in result { rank.steps.has(step) }
  }

  // A rank's scatter is the true one of each of its steps, and beats that of every later rank.
  claim every rank in result {
    every step in rank.steps { is_scatter_of(repeat, step, rank.scatter) }
  }

  claim every later in 0..result.size {
    every at in 0..later { result[at].scatter > result[later].scatter }
  }

  // No rank is empty, or has a step twice.
  claim every rank in result { rank.steps.size > 0 and is_rising(rank.steps) }

  steps = satin_steps(repeat)
  proof runs_of_sorted(steps, step => scatter(repeat, step))
  steps
    .chunks_by(step => scatter(repeat, step))
    .map(equals => Rank { scatter: scatter(repeat, equals[0]), steps: equals })
}

// A step of 1, forward or back, lines the ties up side by side, which makes a twill.
pub spec fn is_satin_step(repeat: Int, step: Int) -> Bool {
  1 < step < repeat - 1 and step.gcd(repeat) == 1
}

spec fn is_rising(steps: [Size]) -> Bool {
  every later in 0..steps.size {
    every at in 0..later { steps[at] < steps[later] }
  }
}

// Whether the highest scores come first, and steps that tie are listed once each, from the
// smallest.
spec fn is_best_first(steps: [Size], score: fn(Size) -> Int) -> Bool {
  every later in 0..steps.size {
    every at in 0..later {
      score(steps[at]) > score(steps[later])
        or (score(steps[at]) == score(steps[later]) and steps[at] < steps[later])
    }
  }
}

// This is quick even for a repeat that would take long to rank.
pub fn has_satin(repeat: Repeat) -> Bool {
  claim result == any step in 0..repeat { is_satin_step(repeat, step) }

  for step in 2..repeat - 1 {
    if step.gcd(repeat) == 1 { return true }
  }

  false
}

fn satin_steps(repeat: Repeat) -> List<Size> {
  claim every step: Size { is_satin_step(repeat, step) == result.has(step) }
  claim is_best_first(result, step => scatter(repeat, step))

  var steps = List<Size>()
  for step in 2..repeat - 1 {
    invariant is_rising(steps)
    invariant every other: Size {
      (other < step and is_satin_step(repeat, other)) == steps.has(other)
    }

    if step.gcd(repeat) == 1 { steps.push(step) }
  }

  steps.sorted_by(step => -scatter(repeat, step))
}

// Whether going this far from one binding point lands on another, in a cloth without end.
spec fn reaches_another_tie(repeat: Int, step: Int, across: Int, along: Int) -> Bool {
  (across != 0 or along != 0) and (step * across - along) % repeat == 0
}

spec fn squared_length(across: Int, along: Int) -> Int { across * across + along * along }

// Whether this is the square of the shortest distance between two binding points.
spec fn is_scatter_of(repeat: Int, step: Int, square: Int) -> Bool {
  opaque
  (every x: Int {
    every y: Int {
      if reaches_another_tie(repeat, step, x, y) { square <= squared_length(x, y) }
    }
  })
    and any x: Int {
      any y: Int {
        reaches_another_tie(repeat, step, x, y) and square == squared_length(x, y)
      }
    }
}

// The square of the shortest distance between two binding points. A square compares exactly.
fn scatter(repeat: Repeat, step: Size) -> Int {
  claim is_scatter_of(repeat, step, result)

  var nearest = repeat * repeat  // The same thread's next tie.
  spec var nearest_x = 0
  spec var nearest_y = Int(repeat)
  var across = 1
  while across * across < nearest {
    invariant across >= 1 and nearest <= repeat * repeat
    invariant every x in 1..across { nearest <= nearest_on_thread(repeat, step, x) }
    invariant reaches_another_tie(repeat, step, nearest_x, nearest_y)
      and nearest == squared_length(nearest_x, nearest_y)
    invariant 0 <= nearest_x < across and -repeat <= nearest_y <= repeat

    ahead = step * across % repeat
    along = if ahead <= repeat - ahead { ahead } else { ahead - repeat }
    distance = across * across + along * along
    if distance < nearest {
      nearest = distance
      spec nearest_x = across
      spec nearest_y = along
    }

    across += 1
  }

  prove every x: Int {
    every y: Int {
      if reaches_another_tie(repeat, step, x, y) { nearest <= squared_length(x, y) }
    }
  } by {
    no_tie_is_nearer(repeat, step, x, y)
  }

  nearest
}
