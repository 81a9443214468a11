// Puts each thread on a lifting shaft.
part proofs/threading

import ./cloth { Cloth }

// How many threads each shaft can carry.
pub type Heddles = Int where it >= 1

// No cloth has enough threads to fill a shaft that has this many heddles.
pub const unlimited: Heddles = Int.max_value()

pub data Threading {
  lifts: List<List<Bool>>,  // For each shaft, whether it rises at each pick.
  shaft_of: List<Size>,     // For each thread, its shaft.
}

// Whether each thread is on one shaft, and the shafts' lifts weave the cloth with none idle.
pub spec fn is_threaded_for(threading: Threading, cloth: Cloth) -> Bool {
  threading.shaft_of.size == cloth.threads.size
    and (every shaft in threading.shaft_of { shaft < threading.lifts.size })
    and (every at, shaft in threading.shaft_of { threading.lifts[shaft] == cloth.threads[at] })
    and every shaft in 0..threading.lifts.size { threading.shaft_of.has(shaft) }
}

// How many threads a shaft carries.
pub spec fn load(shaft_of: [Size], shaft: Int) -> Int { shaft_of.count(own => own == shaft) }

// Whether no shaft has more threads than heddles, and a later one lifts alike only if it's full.
pub spec fn Threading.fills(self, heddles: Int) -> Bool {
  (every shaft in 0..@lifts.size { load(@shaft_of, shaft) <= heddles })
    and every fresh in 0..@lifts.size {
      every shaft in 0..fresh {
        if @lifts[shaft] == @lifts[fresh] { load(@shaft_of, shaft) == heddles }
      }
    }
}

// Threads share a shaft only if they rise together, and those are parted only by a full shaft.
pub proof fn only_a_full_shaft_parts_threads(
  threading: Threading,
  cloth: Cloth,
  heddles: Heddles,
  a: Size,
  b: Size,
) {
  require is_threaded_for(threading, cloth), threading.fills(heddles)
  require a < cloth.threads.size, b < cloth.threads.size

  spec shaft_of = threading.shaft_of
  claim if shaft_of[a] == shaft_of[b] { cloth.threads[a] == cloth.threads[b] }
  claim if shaft_of[a] < shaft_of[b] and cloth.threads[a] == cloth.threads[b] {
    load(shaft_of, shaft_of[a]) == heddles and heddles < cloth.threads.size
  }
}

// Numbers the shafts in the order that the threads first need them.
pub fn Threading.of(cloth: Cloth, heddles: Heddles = unlimited) -> Threading {
  claim is_threaded_for(result, cloth) and result.fills(heddles)

  var lifts = List<List<Bool>>(), loads = List<Int>(), shaft_of = List<Size>()
  for thread in cloth.threads {
    invariant loads.size == lifts.size
      and every shaft, threads in loads { threads == load(shaft_of, shaft) and threads <= heddles }

    // Of the shafts that lift alike, only the latest can have room.
    invariant every fresh in 0..lifts.size {
      every shaft in 0..fresh {
        if lifts[shaft] == lifts[fresh] { loads[shaft] == heddles }
      }
    }

    shaft = match lifts.find_last_where(lift => lift == thread) {
      some(latest) if loads[latest] < heddles => latest
      else => lifts.size
    }

    if shaft == lifts.size {
      lifts.push(thread)
      loads.push(0)
    }

    loads[shaft] += 1
    shaft_of.push(shaft)
  }

  Threading { lifts, shaft_of }
}

pub spec fn Threading.is_up(self, shaft: Size, pick: Int) -> Bool {
  shaft < @lifts.size and 0 <= pick < @lifts[shaft].size and @lifts[shaft][pick]
}

// The shafts that rise at one pick, in ascending order.
pub fn Threading.shafts_up(self, pick: Size) -> List<Size> {
  claim every shaft: Size { result.has(shaft) == @is_up(shaft, pick) }

  var shafts = List<Size>()
  for shaft, lift in @lifts {
    if lift[pick] { shafts.push(shaft) }
  }

  shafts
}
