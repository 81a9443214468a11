import ./cloth { Cloth }
import ./model
import ./samples

// Each stripe's foot, and the treadles that they need.
fn chosen(text: Str, treadles: Int) -> (Text, Int) {
  stripes = samples.stripes(text)
  feet = choose(stripes, treadles)
  (feet.map(foot => foot.name).join(" "), treadle_count(stripes, feet))
}

test "one foot is used if it fits, though two would need fewer treadles" {
  expect chosen("satin:5:10 plain:4", each(10, Int.max_value())) == ("either either", 10)
  expect chosen("satin:5:10 plain:4", each(1, 7, 9)) == ("left right", 7)
}

test "one foot may need the fewest treadles" {
  expect chosen("satin:10:10", 7) == ("either", 10)
  expect chosen("satin:5:5 twill:5:5", 4) == ("either either", 5)
  expect chosen(each("satin:8:16 plain:4", "plain:4 satin:8:16"), 7) == ("either either", 8)
}

test "a tie gives the left foot the first stripe that differs" {
  expect chosen("twill:4:4 twill:6:6 plain:2", 11) == ("left right left", 10)

  // The left foot's cycle may be 12 or 18, and the right's is then the other.
  expect chosen("twill:6:6 twill:4:4 twill:18:18 twill:12:12", 30) == ("left left right left", 30)
  expect chosen("twill:6:6 twill:18:18 twill:4:4 twill:12:12", 30) == ("left left right right", 30)
}

table SmallStripe | text: Str {
  plain           | "plain:3"
  twill_2         | "twill:2:2"
  twill_3         | "twill:3:4"
  twill_4         | "twill:4:4"
  satin_5         | "satin:5:5"
  sateen_5        | "sateen:5:7"
  twill_6         | "twill:6:6"
  satin_10        | "satin:10:10"
  twill_12        | "twill:12:12"
  sateen_12       | "sateen:12:12"
  sateen_15       | "sateen:15:15"
}

type FewStripes = List<SmallStripe> where 1 <= it.size <= 6

test "the choice matches a model that tries every split of the woven cloth" (small: FewStripes) {
  set_time_limit(120s)
  text = small.map(stripe => stripe.text).join(" ")
  stripes = samples.stripes(text)
  cloth = Cloth.of(stripes.map(stripe => stripe.with_each_step()[0]))
  ways = model.ways_to_treadle(cloth.threads, stripes.map(stripe => stripe.width))
  fewest = ways.min_by(((_, treadles)) => treadles) else panic("one foot is always a way")
  for treadles in 1..=cloth.pick_count + 1 {
    expect chosen(text, treadles) == if ways[0].1 <= treadles { ways[0] } else { fewest }
  }
}
