import ./samples { cloth_from, line, placed, stripes }

test "the cloth is as long as the least common multiple of its repeats" {
  expect common_repeat(stripes("satin:8:8 sateen:8:9")) == 8
  expect common_repeat(stripes("satin:8:8 satin:12:12 plain:2")) == 24
  expect common_repeat(stripes("satin:5:5 satin:7:7")) == 35
}

test "a cloth too large to count is refused" {
  expect common_repeat(stripes("plain:9223372036854775807 plain:2")) fails TooLarge {}
  expect common_repeat(
    stripes("satin:4000000007:4000000007 satin:4000000009:4000000009")
  ) fails TooLarge {}
  expect common_repeat(stripes("satin:4000000007:4000000007")) fails TooLarge {}
}

test "each stripe starts its weave at its own first thread" {
  cloth = Cloth.of([placed("plain:3", 1), placed("twill:4:4", 1, first_tie: 2)])
  expect cloth == cloth_from([".#.##.#", "#.####.", ".#..###", "#.##.##"])
  expect cloth.row(1) == line("#.####.")
}
