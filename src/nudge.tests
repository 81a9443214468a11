import ./borders
import ./samples

// The usual arrangement once it's been nudged, and the shafts that it then needs.
fn nudged(
  text: Str,
  max_span: Int,
  heddles: Heddles,
  shafts: Int,
  work: Int = 100_000_000,
) -> (List<PlacedStripe>, Int) {
  stripes = samples.stripes(text)
  tally = Tally.of(stripes, heddles)
  var budget = Budget(Int.max_value())
  graph = Graph.of(stripes, max_span, edit budget)
  usual = align.arrange(stripes, max_span) else panic("the span limit is too low")
  floors = tally.families.map(family => family.least(heddles))
  ring = toward_fewer_shafts(usual, graph, tally, floors, shafts, work)
  expect borders.longest_span(ring) <= max_span and ring[0].first_tie == 0
  (ring, tally.shafts_for(ring))
}

test "leftovers are spread evenly, if that fills every heddle" {
  expect nudged("satin:8:25 sateen:8:25 ".repeat(32), 7, 100, 16).1 == 16
}

test "leftovers are heaped on a few ties, if not all can have a fresh shaft" {
  expect nudged("twill:4:10 plain:5 ".repeat(84), 6, 200, 9).1 == 9
}

test "the best steps are kept where sliding is enough" {
  (ring, shafts) = nudged("satin:13:14 sateen:13:14 ".repeat(13), 24, 14, 26)
  expect shafts == 26 and ring.all(placed => placed.step is 5 | 8)
}

test "if the work runs out, the fewest shafts so far are kept" {
  warp = "twill:4:10 plain:5 ".repeat(104)
  expect nudged(warp, 6, 250, 8, work: 0).1 == 11
  expect nudged(warp, 6, 250, 8).1 == 9
}

test "a short ring keeps even the tightest span limit, and never gains a shaft" {
  (text, max_span) = each(
    ("plain:3 plain:3", 1),
    ("satin:5:6 satin:5:6", 5),
    ("satin:11:12 twill:11:13", 20),
    ("satin:8:9 twill:4:6 sateen:8:11 plain:3", 8),
  )
  heddles = each(2..=4)
  fewest = Tally.of(samples.stripes(text), heddles).least()
  expect nudged(text, max_span, heddles, fewest, work: 1_000_000).1
    <= nudged(text, max_span, heddles, fewest, work: 0).1
}
