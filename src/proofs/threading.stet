// Why threads that rise together take just enough shafts: all but the last of theirs are full.
part of threading

pub proof fn like_threads_take_just_enough(
  threading: Threading,
  cloth: Cloth,
  heddles: Heddles,
  lift: [Bool],
) {
  require is_threaded_for(threading, cloth), threading.fills(heddles)
  claim threading.lifts.count(own => own == lift)
    == cloth.threads.count(own => own == lift).ceil_div(heddles)

  first_shafts_are_full(threading, cloth, heddles, lift, threading.lifts.size)
  all_threads_are_carried(threading, cloth, lift, cloth.threads.size)
}

// How many threads that rise like this are on the first `shafts` shafts.
spec fn carried(shaft_of: [Size], lifts: [List<Bool>], lift: [Bool], shafts: Int) -> Int {
  require shafts <= lifts.size

  shaft_of.count(shaft => shaft < shafts and lifts[shaft] == lift)
}

proof fn all_threads_are_carried(threading: Threading, cloth: Cloth, lift: [Bool], threads: Int) {
  require is_threaded_for(threading, cloth), 0 <= threads <= cloth.threads.size
  claim carried(threading.shaft_of[..threads], threading.lifts, lift, threading.lifts.size)
    == cloth.threads[..threads].count(own => own == lift)
  decreases threads

  if threads > 0 { all_threads_are_carried(threading, cloth, lift, threads - 1) }
}

proof fn one_more_shaft(shaft_of: [Size], lifts: [List<Bool>], lift: [Bool], shaft: Int) {
  require 0 <= shaft < lifts.size
  claim carried(shaft_of, lifts, lift, shaft + 1)
    == carried(shaft_of, lifts, lift, shaft)
      + if lifts[shaft] == lift { load(shaft_of, shaft) } else { 0 }
}

proof fn first_shafts_are_full(
  threading: Threading,
  cloth: Cloth,
  heddles: Heddles,
  lift: [Bool],
  shafts: Int,
) {
  require is_threaded_for(threading, cloth),
    threading.fills(heddles),
    0 <= shafts <= threading.lifts.size

  spec threads = carried(threading.shaft_of, threading.lifts, lift, shafts)
  spec room = threading.lifts[..shafts].count(own => own == lift) * heddles - threads
  claim 0 <= room < heddles
  claim every fresh in shafts..threading.lifts.size {
    if threading.lifts[fresh] == lift { room == 0 }
  }

  decreases shafts

  if shafts > 0 {
    first_shafts_are_full(threading, cloth, heddles, lift, shafts - 1)
    one_more_shaft(threading.shaft_of, threading.lifts, lift, shafts - 1)
    prove load(threading.shaft_of, shafts - 1) > 0
  }
}
