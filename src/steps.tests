test "the classic satins have the steps that weavers use" {
  expect ranks(5) == [Rank { scatter: 5, steps: [2, 3] }]
  expect ranks(8) == [Rank { scatter: 8, steps: [3, 5] }]
  expect ranks(10) == [Rank { scatter: 10, steps: [3, 7] }]
}

test "steps of equal scatter share a rank, and the widest scatter comes first" {
  expect ranks(13) == [
    Rank { scatter: 13, steps: [5, 8] },
    Rank { scatter: 10, steps: [3, 4, 9, 10] },
    Rank { scatter: 5, steps: [2, 6, 7, 11] },
  ]
}

test "some repeats have no satin" { expect ranks(each(2, 3, 4, 6)).is_empty() }

test "scatter is what a look at every nearby cell finds" {
  for repeat in 2..=30 {
    for step in 1..repeat {
      var distances = List<Int>()
      for x in -repeat..=repeat {
        for y in -repeat..=repeat {
          if (x, y) != (0, 0) and (step * x - y) % repeat == 0 { distances.push(x * x + y * y) }
        }
      }

      expect scatter(repeat, step) == distances.min()
    }
  }
}
