import ./samples
import ./threading { unlimited }

fn counted(text: Str, heddles: Heddles) -> (Int, Bool) {
  tally = Tally.of(samples.stripes(text), heddles)
  (tally.least(), tally.is_settled())
}

test "with heddles to spare, each face and repeat needs a shaft for each tie" {
  expect counted("satin:8:9 sateen:8:8 twill:8:15 plain:3", each(4, unlimited)) == (18, true)
}

test "whole repeats fill their shafts across all the stripes" {
  expect counted("plain:120 satin:5:10 ".repeat(4), each(120, 150, 239)) == (9, true)
  expect counted("plain:120 satin:5:10 ".repeat(4), 240) == (7, true)
}

test "leftovers that can't share a fresh shaft need one each" {
  expect counted("satin:5:12 plain:6", 2) == (11, true)
  expect counted("satin:5:7 satin:5:8", 1) == (15, true)
}

test "the count isn't settled if two stripes' leftovers could fill one shaft" {
  expect counted("plain:3 plain:3", 3) == (2, false)
  expect counted("satin:5:7 satin:5:8", 2) == (8, false)
}
