import ./samples { placed, stripes }
import ./budget { OverBudget }

test "a lone satin takes its best step" {
  expect arrange(stripes("satin:13:26"), 12) == [placed("satin:13:26", 5)]
}

test "a sateen mirrors the satin beside it, which cuts both borders cleanly" {
  expect arrange(stripes("satin:8:8 sateen:8:8"), 7)
    == [placed("satin:8:8", 3), placed("sateen:8:8", 5, first_tie: 5)]
}

test "a satin carries on from where its neighbor stopped" {
  expect arrange(stripes("satin:5:7 satin:5:8"), 4)
    == [placed("satin:5:7", 2), placed("satin:5:8", 2, first_tie: 4)]
}

test "the last stripe has to meet the first" {
  expect arrange(stripes("satin:5:7 satin:5:7"), 4) is none
  expect arrange(stripes("satin:5:6"), 4) is none
}

test "a span of exactly the limit may cross a border" {
  expect arrange(stripes("satin:5:5 satin:8:8"), 10) is none
  expect arrange(stripes("satin:5:5 satin:8:8"), 11) is not none
}

test "a search that runs out of budget fails, and doesn't say that nothing fits" {
  ring = stripes("satin:5:6 satin:5:6")
  var small = Budget(each(0, 3000, 6000)), ample = Budget(1_000_000)
  expect arrange_within(ring, 6, Tally.of(ring, 3), 5, edit small) fails OverBudget {}
  expect arrange_within(ring, 6, Tally.of(ring, 3), 5, edit ample) is not none
}

test "a graph links two placements exactly when their border keeps the limit" {
  max_span = each(7, 9, 99)
  var budget = Budget(1_000_000)
  ring = stripes("satin:8:9 sateen:8:11 twill:4:6 satin:8:9 sateen:8:11 satin:8:9 plain:3")
  layers = Graph.of(ring, max_span, edit budget).layers
  expect layers.map(layer => layer.value.size) == [16, 16, 4, 16, 16, 16, 2]
  for at, layer in layers {
    for left in layer.value {
      for to, right in layers[(at + 1) % layers.size].value {
        span = borders.spans_by_slide(left.placed, right.placed)[0]
        expect left.span_into(to) == if span <= max_span { span } else { none }
      }
    }
  }
}
