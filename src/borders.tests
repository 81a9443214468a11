import ./samples { placed }

test "a satin meets its sateen cleanly when the two edge threads are tied by one pick" {
  expect spans_by_slide(placed("satin:5:5", 2), placed("sateen:5:5", 3)) == [5, 5, 4, 0, 4]
}

test "two satins keep their own span only where one carries on from the other" {
  expect spans_by_slide(placed("satin:5:5", 2), placed("satin:5:5", 2)) == [4, 6, 8, 5, 7]
}

test "a part of a repeat moves the place where they carry on" {
  expect spans_by_slide(placed("satin:5:6", 2), placed("satin:5:5", 2)) == [5, 7, 4, 6, 8]
}

test "no slide helps repeats that share no factor" {
  expect spans_by_slide(placed("satin:5:5", 2), placed("satin:8:8", 3)) == [11]
}
