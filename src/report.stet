// Words the results for the designer, who counts stripes, threads, picks and shafts from 1.
import unicode
import ./design { Design, Limits, Realignment, Rejection, Undecided }
import ./steps
import ./stripe { PlacedStripe }
import ./threading { Threading }
import ./treadling { Treadling }

// The steps, the stripes, the cloth grid, the shafts and how to lift them.
pub fn draft_text(design: Design, with_lift_plan: Bool) -> Text {
  var sections = List<Text>()
  if rankings(design.stripes) is some(section) { sections.push(section) }
  sections.append([stripe_table(design.stripes), grid(design), shaft_table(design.threading)])
  if with_lift_plan { sections.push(lift_plan(design)) }
  if design.treadling is some(treadling) {
    sections.append([tie_up_table(treadling), treadling_table(treadling)])
  }

  sections.push(summary(design))
  sections.join("\n")
}

// Ranks the steps of each satin repeat, once however many stripes have it.
fn rankings(stripes: [PlacedStripe]) -> Text? {
  satins = stripes.filter(placed => placed.stripe.kind.is_scattered)
  if satins.is_empty() { return none }

  var rows: List<List<Text>> = [["repeat", "rank", "nearest ties", "steps"]]
  for repeat in Set.of(satins.map(placed => placed.stripe.repeat)) {
    for at, rank in steps.ranks(repeat) {
      distance = F64(rank.scatter).sqrt()
      rows.push(["{repeat}", "{at + 1}", distance.to_fixed(2), spaced(rank.steps)])
    }
  }

  "Steps, best scatter first\n" + unicode.format_table(rows, [:right, :right, :right])
}

fn stripe_table(stripes: [PlacedStripe]) -> Text {
  var rows: List<List<Text>> = [
    ["stripe", "threads", "weave", "repeat", "step", "rank", "first tie"],
  ]
  var threads_before = 0
  for at, placed in stripes {
    stripe = placed.stripe
    rank = stripe.steps_by_rank().find_where(equals => equals.has(placed.step))
      else panic("a stripe uses one of its own steps")
    rows.push([
      "{at + 1}",
      "{threads_before + 1}-{threads_before + stripe.width}",
      stripe.kind.name,
      "{stripe.repeat}",
      "{placed.step}",
      if stripe.kind.is_scattered { "{rank + 1}" } else { "-" },
      "pick {placed.first_tie + 1}",
    ])
    threads_before += stripe.width
  }

  "Stripes\n" + unicode.format_table(rows, [:right, :left, :left, :right, :right, :right])
}

// A cell is two columns wide, so that it's about square in a terminal and the scatter looks true.
fn grid(design: Design) -> Text {
  cloth = design.cloth
  var text = "Cloth, {cloth.threads.size} threads by {cloth.pick_count} picks"
  text.add(" (# thread up, . thread down, | stripe border)\n")
  for pick in 0..cloth.pick_count {
    var thread = 0
    for placed in design.stripes {
      for inside in 0..placed.stripe.width {
        text.push(if inside == 0 { '|' } else { ' ' })
        text.push(if cloth.threads[thread][pick] { '#' } else { '.' })
        thread += 1
      }
    }

    text.add("|\n")
  }

  text
}

fn shaft_table(threading: Threading) -> Text {
  var threads_by_shaft = List.filled(threading.lifts.size, List<Size>())
  for thread, shaft in threading.shaft_of { threads_by_shaft[shaft].push(thread + 1) }

  var rows: List<List<Text>> = [["shaft", "threads"]]
  for shaft, threads in threads_by_shaft { rows.push(["{shaft + 1}", spaced(threads)]) }
  "Shafts\n" + unicode.format_table(rows, [:right])
}

fn lift_plan(design: Design) -> Text {
  var rows: List<List<Text>> = [["pick", "shafts up"]]
  for pick in 0..design.cloth.pick_count {
    rows.push(["{pick + 1}", counted_from_one(design.shafts_up(pick))])
  }

  "Lift plan\n" + unicode.format_table(rows, [:right])
}

fn tie_up_table(treadling: Treadling) -> Text {
  var rows: List<List<Text>> = [["treadle", "foot", "shafts up"]]
  for at, treadle in treadling.tie_up {
    rows.push(["{at + 1}", treadle.foot.name, counted_from_one(treadle.shafts)])
  }

  "Tie-up\n" + unicode.format_table(rows, [:right])
}

fn treadling_table(treadling: Treadling) -> Text {
  var rows: List<List<Text>> = [["pick", "treadles"]]
  for pick, treadles in treadling.pressed { rows.push(["{pick + 1}", counted_from_one(treadles)]) }
  "Treadling\n" + unicode.format_table(rows, [:right])
}

fn summary(design: Design) -> Text {
  var used = "{design.threading.lifts.size} of {design.limits.shafts} shafts"
  if design.treadling is some(treadling) {
    used.add(" and {treadling.tie_up.size} of {loom_treadles(design.limits)} treadles")
  }

  "Uses {used}. "
    + "The longest loose span is {design.longest_span}, and the limit is {design.limits.max_span}."
}

fn loom_treadles(limits: Limits) -> Int {
  limits.treadles else panic("treadles are only counted for a loom that has them")
}

fn spaced(numbers: [Size]) -> Text { numbers.map(number => "{number}").join(" ") }

fn counted_from_one(positions: [Size]) -> Text { positions.map(at => "{at + 1}").join(" ") }

pub fn realignment_text(realignment: Realignment) -> Text {
  caveat = if realignment.is_best { "" } else { ", and a better alignment may exist" }
  "realigned to fit the heddles: the usual design needs {realignment.usual_shafts} shafts{caveat}"
}

pub fn undecided_text(undecided: Undecided, limits: Limits) -> Text {
  "no alignment was found for {limits.shafts} shafts, "
    + "and the usual design needs {undecided.usual_shafts}"
}

pub fn rejection_text(rejection: Rejection, limits: Limits) -> Text {
  match rejection {
    :no_satin_step(at, repeat) =>
      "stripe {at + 1}: no step makes a satin with a repeat of {repeat}; use 5, or 7 or more"
    :too_few_shafts(needed, bound, among) => {
      scope = if among == :within_span { "within the span limit, " } else { "" }
      or_more = if bound == :or_more { " or more" } else { "" }
      "{scope}these stripes need {needed} shafts{or_more}, and the loom has {limits.shafts}"
    }
    :too_few_treadles(needed) =>
      "these stripes need {needed} treadles, and the loom has {loom_treadles(limits)}"
    :span_in_stripe(at, span) =>
      "stripe {at + 1} has loose spans of {span}, and the limit is {limits.max_span}"
    :span_across_border(left, right, span) => {
      edge = if right <= left { " across the repeat's edge" } else { "" }
      "at best, a loose span of {span} runs from stripe {left + 1}{edge} into stripe {right + 1}, "
        + "and the limit is {limits.max_span}"
    }
    :span_across_some_border(span) =>
      "at best, a loose span of {span} runs across one of the borders, "
        + "and the limit is {limits.max_span}"
  }
}
