import ./cloth { Cloth }
import ./samples

test "a stripe names its weave, repeat and width" {
  expect parse("satin:8:16") == Stripe { kind: :satin, repeat: 8, width: 16 }
  expect parse("sateen:5:7") == Stripe { kind: :sateen, repeat: 5, width: 7 }
  expect parse("twill:3:3") == Stripe { kind: :twill, repeat: 3, width: 3 }
  expect parse("plain:4") == Stripe { kind: :plain, repeat: 2, width: 4 }
}

test "any stripe reads back as it's written" (asked: Stripe) {
  if asked.kind == :plain {
    expect parse("plain:{asked.width}") == Stripe { ..asked, repeat: 2 }
  } else {
    expect parse("{asked.kind.name}:{asked.repeat}:{asked.width}") == asked
  }
}

test "each mistake is named" {
  expect parse(each("", "velvet:5:5", ":5:5")) fails :unknown_weave
  expect parse(each("satin", "satin:5", "satin:5:5:2", "plain:2:4")) fails :wrong_form
  expect parse(each("satin::5", "satin:-5:5", "plain:2.5")) fails :not_a_number
  expect parse("plain:9223372036854775808") fails :too_large
  expect parse(each("satin:0:5", "twill:1:5")) fails :short_repeat
  expect parse(each("satin:8:7", "plain:1")) fails :too_narrow
}

test "no text crashes the parser" (text: Text) {
  _ = parse(text) catch _ { return }
}

// One row of text for each pick, in which a # is a raised thread.
fn picture_of(placed: PlacedStripe) -> List<Text> {
  List.filled_by(placed.stripe.repeat, pick => {
    List
      .filled_by(placed.stripe.width, thread => if placed.is_raised(thread, pick) {
        "#"
      } else {
        "."
      })
      .join("")
  })
}

test "each tie is a step along from its neighbor's" {
  expect picture_of(samples.placed("satin:5:5", 2)) == [".####", "###.#", "#.###", "####.", "##.##"]
}

test "a weft face rises only at its ties, which start at the first tie" {
  expect picture_of(samples.placed("sateen:5:5", 2, first_tie: 1))
    == ["..#..", "#....", "...#.", ".#...", "....#"]
}

test "beginning at the first tie moves the earlier picks to the end" {
  start = each(0..5)
  ring = [
    samples.placed("sateen:5:6", 2, first_tie: start),
    samples.placed("plain:3", 1, first_tie: each(0..2)),
    samples.placed("twill:3:4", 1, first_tie: each(0..3)),
  ]
  expect Cloth.of(begun_at_first_tie(ring)).threads
    == Cloth.of(ring).threads.map(thread => thread[start..] + thread[..start])
}
