fn picture_of(weave: Weave) -> List<Text> {
  List.filled_by(weave.repeat, pick => {
    List
      .filled_by(weave.repeat, thread => if weave.is_raised(thread, pick) { "#" } else { "." })
      .join("")
  })
}

test "each tie is a step along from its neighbor's" {
  expect picture_of(Weave { face: :warp, repeat: 5, step: 2 })
    == [".####", "###.#", "#.###", "####.", "##.##"]
}

test "a weft face rises only at its ties, which start at the first tie" {
  expect picture_of(Weave { face: :weft, repeat: 5, step: 2, first_tie: 1 })
    == ["..#..", "#....", "...#.", ".#...", "....#"]
}
