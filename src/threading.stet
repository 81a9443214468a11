// Puts each thread on a lifting shaft.
import ./cloth { Cloth }

pub data Threading {
  lifts: List<List<Bool>>,  // For each shaft, whether it rises at each pick.
  shaft_of: List<Size>,     // For each thread, its shaft.
}

// Whether each thread is on one shaft, which it shares with just the threads that always rise with
// it, and whether the shafts' lifts weave the cloth with none of them idle.
pub spec fn is_threaded_for(threading: Threading, cloth: Cloth) -> Bool {
  threading.shaft_of.size == cloth.threads.size
    and (every shaft in threading.shaft_of { shaft < threading.lifts.size })
    and (every at, shaft in threading.shaft_of { threading.lifts[shaft] == cloth.threads[at] })
    and (every shaft in 0..threading.lifts.size { threading.shaft_of.has(shaft) })
    and every a in 0..cloth.threads.size {
      every b in 0..cloth.threads.size {
        (threading.shaft_of[a] == threading.shaft_of[b]) == (cloth.threads[a] == cloth.threads[b])
      }
    }
}

// Numbers the shafts in the order that the threads first need them.
pub fn Threading.of(cloth: Cloth) -> Threading {
  claim is_threaded_for(result, cloth)

  var lifts = List<List<Bool>>(), shaft_of = List<Size>()
  for thread in cloth.threads {
    // No two shafts lift alike, so threads that rise together can only find the same one.
    invariant every a in 0..lifts.size {
      every b in 0..a { lifts[a] != lifts[b] }
    }

    shaft = lifts.find(thread) else lifts.size
    if shaft == lifts.size { lifts.push(thread) }
    shaft_of.push(shaft)
  }

  Threading { lifts, shaft_of }
}

pub spec fn Threading.is_up(self, shaft: Size, pick: Int) -> Bool {
  shaft < @lifts.size and 0 <= pick < @lifts[shaft].size and @lifts[shaft][pick]
}

// The shafts that rise at one pick, in ascending order.
pub fn Threading.shafts_up(self, pick: Size) -> List<Size> {
  claim every shaft: Size { result.has(shaft) == @is_up(shaft, pick) }

  var shafts = List<Size>()
  for shaft, lift in @lifts {
    if lift[pick] { shafts.push(shaft) }
  }

  shafts
}
