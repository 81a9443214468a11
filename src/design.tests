import ./model { Band, Weaving }
import ./samples

fn solved(text: Str, shafts: Int, max_span: Int) -> Design {
  Design.solve(samples.stripes(text), Limits { shafts, max_span })
}

fn rejection(text: Str, shafts: Int, max_span: Int) -> Rejection {
  _ = solved(text, shafts, max_span) catch Rejection(why) { return why }
  panic("{text} should have been rejected, with {shafts} shafts and a limit of {max_span}")
}

test "a design may use every shaft and the whole span limit" {
  found = solved("satin:8:16 sateen:8:8 satin:8:8 sateen:8:24", 16, 7)
  expect found.threading.lifts.size == 16 and found.longest_span == 7
}

test "one shaft too few is rejected" {
  expect rejection("satin:8:8 sateen:8:8 twill:8:8 plain:2", 17, 99)
    == :too_few_shafts(18, :exactly, :all_of_them)
}

test "a weave's own span can be over the limit" {
  expect solved("plain:2 sateen:8:8", 99, 6) fails Rejection.span_in_stripe(1, 7)
}

test "a repeat with no satin step is rejected, though a twill may have it" {
  repeat = each(2, 3, 4, 6)
  expect solved("plain:2 sateen:{repeat}:12", 99, 99) fails Rejection.no_satin_step(1, _)
  expect solved("twill:{repeat}:12", 99, 99).longest_span == repeat - 1
}

test "a rejection at a border gives the least limit that would do" {
  expect solved("satin:5:5 satin:8:8 plain:2", 99, each(7..11)) fails Rejection.span_across_border(
    0,
    1,
    11,
  )
  expect solved("satin:5:5 satin:8:8 plain:2", 99, 11).longest_span == 11
}

test "the repeat's edge is a border too" {
  expect solved("satin:5:5 plain:2 satin:8:8", 99, 10) fails Rejection.span_across_border(2, 0, 11)
}

test "a rejection doesn't blame a border that could do better" {
  // The two satins can meet within the limit, and it's the twill that no alignment helps.
  expect rejection("plain:2 satin:13:13 satin:13:13 twill:13:13", 99, 12)
    == :span_across_border(2, 3, 18)
  expect rejection("satin:13:13 twill:13:13 satin:8:8", 99, 12) == :span_across_border(1, 2, 19)
}

test "no border is blamed if each could do better at another's cost" {
  expect rejection("plain:2 plain:3", 2, 1) == :span_across_some_border(2)
  expect rejection("twill:8:8 satin:8:8", 8, each(7..11)) == :span_across_some_border(11)
}

test "a rejection names a weave's fault first, then the shafts, and then a border" {
  expect rejection("satin:5:5 satin:8:8", 12, 6) == :span_in_stripe(1, 7)
  expect rejection("satin:5:5 satin:8:8", 12, 7) == :too_few_shafts(13, :exactly, :all_of_them)
  expect rejection("satin:5:5 satin:8:8", 13, 7) == :span_across_border(0, 1, 11)
}

test "too few treadles are named after the shafts, and before a border" {
  stripes = samples.stripes("satin:5:5 satin:8:8")
  tight = Limits { shafts: 13, max_span: 7, treadles: 12 }
  smaller = Limits { ..tight, shafts: 12 }
  expect Design.solve(stripes, smaller) fails Rejection.too_few_shafts(13, :exactly, :all_of_them)
  expect Design.solve(stripes, tight) fails Rejection.too_few_treadles(13)
  expect Design.solve(stripes, Limits { ..tight, treadles: 13 }) fails Rejection.span_across_border(
    0,
    1,
    11,
  )
}

test "the largest limits are as good as none" {
  expect solved("satin:5:5 satin:8:8", Int.max_value(), Int.max_value()).longest_span == 11
}

// How the model measures one weaving. Its cost is its ranks, and then its spans across borders.
data Score { shafts: Int, span: Int, border_spans: List<Int>, cost: (Int, Int) }

fn score_of(weaving: Weaving, bands: [Band], heddles: Heddles = unlimited) -> Score {
  border_spans = weaving.border_spans(bands)
  Score {
    shafts: weaving.shaft_count(heddles),
    span: weaving.longest_span(),
    border_spans,
    cost: (weaving.ranks, border_spans.sum()),
  }
}

fn Score.keeps(self, limits: Limits) -> Bool {
  @shafts <= limits.shafts and @span <= limits.max_span
}

fn weaving_of(found: Design, weavings: [Weaving]) -> Size {
  choices = found.stripes.map(placed => (Int(placed.step), placed.first_tie))
  weavings.find_where(weaving => weaving.choices == choices)
    else panic("the model has no such weaving")
}

// The design is as the model weaves it, and the cheapest of those that keep the limits.
fn check_is_best(found: Design, limits: Limits, weavings: [Weaving], scores: [Score]) {
  at = weaving_of(found, weavings)
  own = scores[at]
  expect found.cloth.threads == weavings[at].threads
  expect found.longest_span == own.span and found.threading.lifts.size == own.shafts
  expect own.keeps(limits)
  expect scores.all(other => not other.keeps(limits) or other.cost >= own.cost)
}

// Compares the solver with the model at every span limit that could make a difference.
fn check_against_model(text: Str) {
  bands = model.read_bands(text)
  weavings = model.all_weavings(bands)
  scores = weavings.map(weaving => score_of(weaving, bands))
  lengths = scores.map(score => score.span).sorted()
  least = lengths[0]
  shafts = scores[0].shafts

  expect scores.all(score => score.shafts == shafts)
  expect rejection(text, shafts - 1, least) == :too_few_shafts(shafts, :exactly, :all_of_them)

  // A border is to blame if it needs the least limit in every weaving.
  at_fault = List
    .filled_by(bands.size, left => scores.all(score => score.border_spans[left] >= least))
    .find(true)

  for limit in 1..least {
    why = rejection(text, shafts, limit)
    if bands.find_where(band => band.repeat - 1 > limit) is some(at) {
      expect why == :span_in_stripe(at, bands[at].repeat - 1)
    } else if at_fault is some(left) {
      expect why == :span_across_border(left, (left + 1) % bands.size, least)
    } else {
      expect why == :span_across_some_border(least)
    }
  }

  for limit in least..=lengths[lengths.size - 1] {
    check_is_best(solved(text, shafts, limit), Limits { shafts, max_span: limit }, weavings, scores)
  }
}

table SmallWeave | weave: Str | repeat: Size {
  plain          | "plain"    | 2
  twill_3        | "twill"    | 3
  twill_4        | "twill"    | 4
  twill_6        | "twill"    | 6
  satin_5        | "satin"    | 5
  sateen_5       | "sateen"   | 5
  satin_8        | "satin"    | 8
  sateen_8       | "sateen"   | 8
}

type ExtraThreads = Int where 0 <= it <= 8
data SmallStripe { kind: SmallWeave, extra: ExtraThreads }

// The model weaves every combination, so a longer ring needs shorter repeats.
type ShortStripe = SmallStripe where it.kind.repeat <= 5

fn SmallStripe.text(self) -> Text {
  width = @kind.repeat + @extra
  if @kind == :plain { "plain:{width}" } else { "{@kind.weave}:{@kind.repeat}:{width}" }
}

test "any two small stripes match the model" (left: SmallStripe, right: SmallStripe) {
  set_time_limit(120s)
  check_against_model("{left.text()} {right.text()}")
}

test "any three stripes with short repeats match the model" (stripes: [ShortStripe; 3]) {
  set_time_limit(120s)
  check_against_model(stripes.map(short => short.text()).join(" "))
}

test "longer rings match the model" {
  set_time_limit(120s)
  extra = each(0..4)
  check_against_model("satin:5:{5 + extra} sateen:5:6 satin:5:7")
  check_against_model("twill:6:7 sateen:8:{8 + extra} twill:4:5")
  check_against_model("plain:3 satin:8:9 twill:4:{4 + extra} sateen:8:8")
}

test "repeats with several ranks match the model" {
  set_time_limit(120s)
  repeat = each(11, 13, 16)
  satin = "satin:{repeat}:{repeat + each(0..11)}"
  check_against_model(satin)
  check_against_model("twill:4:5 {satin}")
}

test "two stripes that each have several ranks match the model" {
  set_time_limit(120s)
  check_against_model("satin:11:{each(12, 14)} satin:11:13")
}

test "a lower-ranked step is used only where it saves the design" {
  expect solved("satin:11:11 twill:11:11", 11, 15).stripes[0].step == 2
  expect solved("satin:11:11 twill:11:11", 11, 20).stripes[0].step is 3 | 4 | 7 | 8
  check_against_model("satin:11:{each(11, 12, 16)} twill:11:11")
}

test "among lower-ranked steps too, scatter counts for more than clean borders" {
  check_against_model("satin:13:13 twill:13:13")
}

test "heddles change the alignment only where that saves the design" {
  stripes = samples.stripes("plain:151 satin:5:10 plain:149 satin:5:10")
  limits = Limits { shafts: 8, max_span: 5, treadles: 7, heddles: 150 }
  usual = Design.solve(stripes, Limits { ..limits, heddles: unlimited })

  roomy = Design.solve(stripes, limits)
  expect roomy.stripes == usual.stripes and roomy.threading.lifts.size == 8

  tight = Design.solve(stripes, Limits { ..limits, shafts: 7 })
  expect tight.stripes[2].first_tie != usual.stripes[2].first_tie
  expect [0, 1, 3].all(at => tight.stripes[at] == usual.stripes[at])
  expect tight.threading.lifts.size == 7
  expect tight.treadling?.feet == usual.treadling?.feet
  expect tight.treadling?.pressed == usual.treadling?.pressed
}

// Compares the solver with the model at each span limit and shaft count that could matter.
fn check_heddles_against_model(text: Str, heddles: Heddles) {
  stripes = samples.stripes(text)
  bands = model.read_bands(text)
  weavings = model.all_weavings(bands).filter(weaving => weaving.choices[0].1 == 0)
  scores = weavings.map(weaving => score_of(weaving, bands, heddles))
  counts = scores.map(score => score.shafts).sorted()

  for max_span in Set.of(scores.map(score => score.span)) {
    usual = weaving_of(solved(text, Int.max_value(), max_span), weavings)
    usual_shafts = scores[usual].shafts
    fewest = scores.filter(score => score.span <= max_span).map(score => score.shafts).sorted()[0]
    for shafts in counts[0] - 1..=usual_shafts {
      limits = Limits { shafts, max_span, heddles }
      found = Design.solve(stripes, limits) catch Rejection(why) {
        expect shafts < fewest and match why {
          :too_few_shafts(needed, :exactly, :all_of_them) => counts.all(count => count == needed)
          else => why == :too_few_shafts(fewest, :exactly, :within_span)
        }

        continue
      }

      check_is_best(found, limits, weavings, scores)
      is_usual = weaving_of(found, weavings) == usual
      expect is_usual == (usual_shafts <= shafts)
      expect found.realignment
        == if is_usual { none } else { Realignment { usual_shafts, is_best: true } }
    }
  }
}

type FewHeddles = Int where 1 <= it <= 6

test "any three short repeats match the model, with few heddles" (
  stripes: [ShortStripe; 3],
  heddles: FewHeddles,
) {
  set_time_limit(120s)
  check_heddles_against_model(stripes.map(short => short.text()).join(" "), heddles)
}

test "stripes whose leftover threads could share shafts match the model" {
  set_time_limit(120s)
  extra = each(0..3)
  heddles = each(2..=4)
  check_heddles_against_model("satin:5:{6 + extra} twill:5:7 satin:5:8", heddles)
  check_heddles_against_model("satin:11:{13 + extra} twill:11:15", heddles)
  check_heddles_against_model("sateen:8:{10 + extra} plain:3 sateen:8:13 plain:5", heddles)
}
