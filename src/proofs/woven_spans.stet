// Lemmas that tie the spans of weaves and borders to those of the woven cloth.
part of borders

spec fn line_of(cloth: Cloth, pick: Int) -> List<Bool> {
  require 0 <= pick < cloth.pick_count

  cloth.threads.map(thread => thread[pick])
}

// Whether the endless line has this row in it, from `start` on.
spec fn has_row(line: [Bool], row: [Bool], start: Int) -> Bool {
  row.size > 0
    and start >= 0
    and every at in start..start + row.size { spans.side(line, at) == row[at - start] }
}

// Lengthwise, the longest span runs from one tie to the next.
proof fn thread_spans_its_repeat(
  cloth: Cloth,
  placed: PlacedStripe,
  start: Int,
  x: Int,
  limit: Int,
) {
  require has_stripe(cloth, placed, start), start <= x < start + placed.stripe.width
  claim has_span_over(cloth.threads[x], limit) == (placed.stripe.repeat - 1 > limit)

  line = cloth.threads[x]
  repeat = placed.stripe.repeat
  tie = placed.tie(x - start)
  tied_side = placed.stripe.kind == :sateen
  if repeat - 1 > limit {
    loose_between_ties(line, repeat, tie, tied_side, limit)
  } else {
    prove every from in 0..line.size { not is_loose(line, from, from + limit + 1) } by {
      tied_within_a_repeat(line, repeat, tie, tied_side, from)
    }
  }
}

spec fn is_tied_regularly(line: [Bool], repeat: Int, tie: Int, tied_side: Bool) -> Bool {
  repeat >= 2
    and 0 <= tie < repeat
    and line.size > 0
    and line.size % repeat == 0
    and every at in 0..line.size { line[at] == ((at % repeat == tie) == tied_side) }
}

proof fn ties_cross_the_edge(line: [Bool], repeat: Int, tie: Int, tied_side: Bool, at: Int) {
  require is_tied_regularly(line, repeat, tie, tied_side), at >= 0
  claim spans.side(line, at) == ((at % repeat == tie) == tied_side)
}

proof fn loose_between_ties(line: [Bool], repeat: Int, tie: Int, tied_side: Bool, limit: Int) {
  require is_tied_regularly(line, repeat, tie, tied_side), limit < repeat - 1
  claim has_span_over(line, limit)

  spans.span_starts_in_first_repeat(line, tie + 1, tie + limit + 2)
}

proof fn tied_within_a_repeat(line: [Bool], repeat: Int, tie: Int, tied_side: Bool, from: Int) {
  require is_tied_regularly(line, repeat, tie, tied_side), from >= 0
  claim not is_loose(line, from, from + repeat)

  change = if from % repeat == tie { from + 1 } else { from + (tie - from).floor_mod(repeat) }
  ties_cross_the_edge(line, repeat, tie, tied_side, change)
}

// Each pick runs through a stripe, and straight on through the next one.
proof fn rows_adjoin(cloth: Cloth, stripes: [PlacedStripe], at: Int, pick: Int) {
  require is_woven_from(cloth, stripes), 0 <= at < stripes.size, 0 <= pick < cloth.pick_count

  spec next = if at + 1 == stripes.size { 0 } else { at + 1 }
  claim has_row(line_of(cloth, pick), stripes[at].row(pick), threads_before(stripes, at))
  claim has_row(line_of(cloth, pick), stripes[next].row(pick), threads_before(stripes, at + 1))
}

proof fn border_keeps_limit(cloth: Cloth, stripes: [PlacedStripe], at: Int, limit: Int) {
  require is_woven_from(cloth, stripes),
    0 <= at < stripes.size,
    keeps_limit(cloth, limit),
    limit >= 0
  claim span_after(stripes, at) <= limit

  left = stripes[at]
  right = stripes[if at + 1 == stripes.size { 0 } else { at + 1 }]
  multiples.joint_repeat_divides(left.stripe.repeat, right.stripe.repeat, cloth.pick_count)
  prove every pick in 0..cloth.pick_count {
    crossing(left.row(pick), right.row(pick)) <= limit
  } by {
    rows_adjoin(cloth, stripes, at, pick)
    crossing_is_loose(
      line_of(cloth, pick),
      left.row(pick),
      right.row(pick),
      threads_before(stripes, at),
      limit,
    )
  }
}

proof fn crossing_is_loose(line: [Bool], left: [Bool], right: [Bool], start: Int, limit: Int) {
  require has_row(line, left, start), has_row(line, right, start + left.size)
  require start + left.size <= line.size, limit >= 0
  claim if crossing(left, right) > limit { has_span_over(line, limit) }

  from = start + left.size - trailing_run(left)
  if crossing(left, right) > limit { prove is_loose(line, from, from + limit + 1) }
}

proof fn pick_keeps_limit(cloth: Cloth, stripes: [PlacedStripe], pick: Int, limit: Int) {
  require is_woven_from(cloth, stripes), 0 <= pick < cloth.pick_count
  require are_within(stripes, limit), every placed in stripes { placed.stripe.repeat - 1 <= limit }
  claim not has_span_over(line_of(cloth, pick), limit)

  line = line_of(cloth, pick)
  prove every from in 0..line.size { not is_loose(line, from, from + limit + 1) } by {
    at = stripe_at(stripes, stripes.size, from)
    right = stripes[if at + 1 == stripes.size { 0 } else { at + 1 }]
    rows_adjoin(cloth, stripes, at, pick)
    span_ends_in_time(line, stripes[at], right, pick, threads_before(stripes, at), from, limit)
  }
}

// A span that starts in a stripe ends within one of its repeats, or else in the next stripe.
proof fn span_ends_in_time(
  line: [Bool],
  left: PlacedStripe,
  right: PlacedStripe,
  pick: Int,
  start: Int,
  from: Int,
  limit: Int,
) {
  spec border = start + left.stripe.width

  require pick >= 0, has_row(line, left.row(pick), start), has_row(line, right.row(pick), border)
  require start <= from < border, left.stripe.repeat - 1 <= limit, border_span(left, right) <= limit

  claim not is_loose(line, from, from + limit + 1)

  if from + left.stripe.repeat <= border {
    pick_changes_face(left, pick, from - start)
  } else {
    pick_changes_face(right, pick, 0)
    rows_meet(left, pick, right, pick)
  }
}
