import ./samples { cloth_from, line }

test "a span counts on either face" {
  expect longest_in(line("#.")) == 1
  expect longest_in(line(".###.#")) == 3
  expect longest_in(line("#...#.")) == 3
}

test "a span carries on across the repeat's edge" {
  expect longest_in(line("##.###.##")) == 4
  expect longest_in(line("....#.")) == 5
}

test "both threads and picks are measured" {
  expect longest(cloth_from(["#.##", ".#.."])) == 3
  expect longest(cloth_from(["#.", ".#", "#.", "#."])) == 3
}

test "the longest span is the longest walk from any crossing" (
  before: List<Bool>,
  after: List<Bool>,
) {
  yarn = before + [true, false] + after
  walks = List.filled_by(yarn.size, from => {
    var length = 1
    while yarn[(from + length) % yarn.size] == yarn[from] { length += 1 }
    length
  })

  expect longest_in(yarn) == walks.max()
}
