// A slow model, written from the spec, that weaves every choice of steps and alignments in full. It
// must call none of the program's code.

// The model's own reading of a stripe.
pub data Band { weave: Text, repeat: Size, width: Size }

// Reads stripes as they're written on the command line.
pub fn read_bands(text: Str) -> List<Band> {
  text.words().map(word => {
    parts = word.split(':').list()
    numbers = parts[1..].map(digits => digits.to_int() else panic("{word} isn't a stripe"))
    Band {
      weave: parts[0],
      repeat: if parts[0] == "plain" { 2 } else { numbers[0] },
      width: numbers[numbers.size - 1],
    }
  })
}

// One way to weave the bands, as a list of threads.
pub data Weaving {
  threads: List<List<Bool>> = [],
  choices: List<(Int, Int)> = [],  // Each band's step and first tie.
  ranks: Int = 0,
}

pub fn all_weavings(bands: [Band]) -> List<Weaving> {
  var picks = 1
  while bands.any(band => picks % band.repeat != 0) { picks += 1 }

  var weavings: List<Weaving> = [Weaving {}]
  for band in bands {
    var wider = List<Weaving>()
    for (step, rank) in ranked_steps(band) {
      for first_tie in 0..band.repeat {
        threads = weave(band, step, first_tie, picks)
        for start in weavings {
          wider.push(Weaving {
            threads: start.threads + threads,
            choices: start.choices + [(step, first_tie)],
            ranks: start.ranks + rank,
          })
        }
      }
    }

    weavings = wider
  }

  weavings
}

fn weave(band: Band, step: Int, first_tie: Int, picks: Size) -> List<List<Bool>> {
  is_sateen = band.weave == "sateen"
  var threads = List.filled(band.width, List.filled(picks, not is_sateen)), tie = first_tie
  for edit thread in threads {
    for pick in tie..picks by band.repeat { thread[pick] = is_sateen }
    tie = (tie + step) % band.repeat
  }

  threads
}

// Each step, with the number of different scatters that beat its own.
fn ranked_steps(band: Band) -> List<(Int, Int)> {
  if band.weave is "twill" | "plain" { return [(1, 0)] }

  var scatters = Map<Int, Int>()
  for step in 2..band.repeat - 1 {
    ties = List.filled_by(band.repeat, thread => step * thread % band.repeat)
    if Set.of(ties).size < band.repeat { continue }
    var nearest = band.repeat.pow(2)
    for across in 1..band.repeat {
      nearest = min(nearest, across.pow(2) + min(ties[across], band.repeat - ties[across]).pow(2))
    }

    scatters[step] = nearest
  }

  scatters.map((step, own) => (step, Set.of(scatters.values()).count(other => other > own)))
}

// Each thread joins the shaft of those that rise with it, or starts a fresh one if that's full.
pub fn Weaving.shaft_count(self, heddles: Int) -> Int {
  var free_heddles = Map<List<Bool>, Int>(), shafts = 0
  for thread in @threads {
    edit free = free_heddles.get_or_insert(thread, 0)
    if free == 0 {
      shafts += 1
      free = heddles
    }

    free -= 1
  }

  shafts
}

pub fn Weaving.longest_span(self) -> Int {
  var longest = 0
  for yarn in @threads + @picks() {
    for from in 0..yarn.size { longest = max(longest, walk(yarn, from, 1)) }
  }

  longest
}

// The longest span across each band's right border, or 0 if none crosses it.
pub fn Weaving.border_spans(self, bands: [Band]) -> List<Int> {
  picks = @picks()
  List.filled_by(bands.size, at => {
    last = bands[..at + 1].sum(band => band.width) - 1
    crossing = picks.filter(yarn => walk(yarn, last, 1) > 1)
    crossing.map(yarn => walk(yarn, last, -1) + walk(yarn, last, 1) - 1).max() else 0
  })
}

fn Weaving.picks(self) -> List<List<Bool>> {
  List.filled_by(@threads[0].size, pick => @threads.map(thread => thread[pick]))
}

// How far the yarn stays on one face, going around the repeat's edge.
fn walk(yarn: [Bool], from: Int, direction: Int) -> Int {
  var length = 1
  while yarn[(from + direction * length).floor_mod(yarn.size)] == yarn[from] { length += 1 }
  length
}

// Every way to work stripes of these widths, as each one's foot and the treadles in all. One foot
// comes first, and then the splits, in the order that ties are settled.
pub fn ways_to_treadle(threads: [List<Bool>], widths: [Int]) -> List<(Text, Int)> {
  var splits: List<List<Text>> = [["left"]]
  for _ in 1..widths.size {
    splits = splits.flat_map(feet => [feet + ["left"], feet + ["right"]])
  }

  var ways: List<(Text, Int)> = [(widths.map(_ => "either").join(" "), different_rows(threads))]
  for feet in splits {
    var left = Set<List<Bool>>(), right = Set<List<Bool>>()
    for at, foot in feet {
      own = threads[widths[..at].sum()..widths[..at + 1].sum()]
      if foot == "left" { left.extend(own) } else { right.extend(own) }
    }

    if right.is_empty() or left.has_any(right) { continue }
    ways.push((feet.join(" "), different_rows(left.keys()) + different_rows(right.keys())))
  }

  ways
}

fn different_rows(threads: [List<Bool>]) -> Int { Set.of(Weaving { threads }.picks()).size }
