import ./samples
import ./tally { Tally }

const ample = 1_000_000_000

fn floors_of(text: Str, max_span: Int, heddles: Heddles, work: Int = ample) -> List<Int> {
  stripes = samples.stripes(text)
  var budget = Budget(ample)
  graph = Graph.of(stripes, max_span, edit budget)
  Tally.of(stripes, heddles).families.map(family => floor(family, graph, heddles, work))
}

test "a fresh shaft takes only the leftovers that its tie has no room for" {
  expect floors_of("satin:8:151 sateen:8:151 ".repeat(8), 8, 150) == [12, 12]
}

test "the odd ties and the even ties each need room of their own" {
  expect floors_of("twill:4:10 plain:5 ".repeat(104), 6, 250) == [6, 3]
}

test "a tight span limit can force the leftovers onto more shafts" {
  expect floors_of("plain:3 ".repeat(80), 2, 108) == [3]
  expect floors_of("plain:3 ".repeat(80), 1, 108) == [4]
}

test "with too little work, a floor is only lower" {
  expect floors_of("twill:4:10 plain:5 ".repeat(104), 6, 250, each(0, 10_000)) == [5, 3]
}
