// Writes a design in WIF, the weavers' exchange format, which counts everything from 1.
import ./design { Design }

data Section { name: Text, lines: Text }

pub fn encode(design: Design) -> Text {
  sections = draft_sections(design)
  var text = "[WIF]\nVersion=1.1\nDate=April 20, 1997\nDevelopers=satin\nSource Program=satin\n"
  text.add("[CONTENTS]\n")
  for section in sections { text.add("{section.name}=true\n") }
  for section in sections { text.add("[{section.name}]\n{section.lines}") }
  text
}

fn draft_sections(design: Design) -> List<Section> {
  shafts = design.threading.lifts.size
  treadles = if design.treadling is some(treadling) { treadling.tie_up.size } else { shafts }
  threads = design.cloth.threads.size
  picks = design.cloth.pick_count
  var sections: List<Section> = [
    Section { name: "WEAVING", lines: "Shafts={shafts}\nTreadles={treadles}\nRising Shed=true\n" },
    Section { name: "WARP", lines: "Threads={threads}\n" },
    Section { name: "WEFT", lines: "Threads={picks}\n" },
    numbered("THREADING", threads, thread => [design.threading.shaft_of[thread]]),
  ]
  if design.treadling is some(treadling) {
    sections.push(numbered("TIEUP", treadles, treadle => treadling.tie_up[treadle].shafts))
    sections.push(numbered("TREADLING", picks, pick => treadling.pressed[pick]))
  } else {
    sections.push(numbered("LIFTPLAN", picks, pick => design.shafts_up(pick)))
  }

  sections
}

// A section with a line such as "1=2,3,5" for each thread, treadle or pick.
fn numbered(name: Str, count: Size, positions: fn(Size) -> List<Size>) -> Section {
  var lines = ""
  for key in 0..count {
    numbers = positions(key).map(at => "{at + 1}").join(",")
    lines.add("{key + 1}={numbers}\n")
  }

  Section { name, lines }
}
