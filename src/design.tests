import ./samples

fn solved(text: Str, shafts: Int, max_span: Int) -> Design {
  Design.solve(samples.stripes(text), Limits { shafts, max_span })
}

test "a design may use every shaft and the whole span limit" {
  found = solved("satin:8:16 sateen:8:8 satin:8:8 sateen:8:24", 16, 7)
  expect found.threading.lifts.size == 16 and found.longest_span == 7
}

test "one shaft too few is rejected" {
  expect solved("satin:8:8 sateen:8:8 twill:8:8 plain:2", 17, 99) fails Rejection.too_few_shafts(18)
}

test "a weave's own span can be over the limit" {
  expect solved("plain:2 sateen:8:8", 99, 6) fails Rejection.span_in_stripe(1, 7)
}

test "a repeat with no satin step is rejected, though a twill may have it" {
  repeat = each(2, 3, 4, 6)
  expect solved("plain:2 sateen:{repeat}:12", 99, 99) fails Rejection.no_satin_step(1, _)
  expect solved("twill:{repeat}:12", 99, 99).longest_span == repeat - 1
}

test "a rejection at a border gives the least limit that would do" {
  expect solved("satin:5:5 satin:8:8 plain:2", 99, each(7..11)) fails Rejection.span_across_border(
    0,
    1,
    11,
  )
  expect solved("satin:5:5 satin:8:8 plain:2", 99, 11).longest_span == 11
}

test "the repeat's edge is a border too" {
  expect solved("satin:5:5 plain:2 satin:8:8", 99, 10) fails Rejection.span_across_border(2, 0, 11)
}
