import ./samples { cloth_from, placed }

test "threads that differ at just one pick get different shafts" {
  expect Threading.of(cloth_from(["###", "...", "#.#"])).shaft_of == [0, 1, 0]
}

test "weaves of one face and repeat share their shafts, whatever their steps" {
  cloth = Cloth.of([placed("twill:5:5", 1), placed("satin:5:5", 2, first_tie: 1)])
  expect Threading.of(cloth).shaft_of == [0, 1, 2, 3, 4, 1, 3, 0, 2, 4]
}

test "a satin shares no shaft with its sateen" {
  cloth = Cloth.of([placed("satin:5:10", 2), placed("sateen:5:10", 2)])
  expect Threading.of(cloth).lifts.size == 10
}

test "lifting the shafts weaves the cloth, and no shaft is idle" (threads: List<[Bool; 3]>) {
  cloth = Cloth { threads: threads.map(thread => copy thread[..]), pick_count: 3 }
  found = Threading.of(cloth)
  expect found.shaft_of.map(shaft => found.lifts[shaft]) == cloth.threads
  expect found.lifts.size == Set.of(cloth.threads).size
}

test "a shaft is filled before a fresh one is started, and the loads aren't evened out" {
  cloth = Cloth.of([placed("plain:10", 1)])
  expect Threading.of(cloth, 2).shaft_of == [0, 1, 0, 1, 2, 3, 2, 3, 4, 5]
  expect Threading.of(cloth, 4).shaft_of == [0, 1, 0, 1, 0, 1, 0, 1, 2, 3]
  expect Threading.of(cloth, 5) == Threading.of(cloth)
}

test "threads that rise together go onto shafts in batches" (threads: List<[Bool; 2]>) {
  heddles = each(1..=4)
  cloth = Cloth { threads: threads.map(thread => copy thread[..]), pick_count: 2 }
  batch_of = List.filled_by(threads.size, at => {
    (cloth.threads[at], threads[..at].count(other => other == threads[at]) / heddles)
  })

  batches = Set.of(batch_of).keys()

  found = Threading.of(cloth, heddles)
  expect found.shaft_of.map(shaft => batches[shaft]) == batch_of
  expect found.lifts == batches.map(((lift, _)) => lift)
}
