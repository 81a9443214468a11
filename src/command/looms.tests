// The lift plan, the tie-up and the treadling.
import server/scenarios { CommandResult, run_command }
import ../main { rejection, with_tool }

// Checks that the options leave the draft as it was, but for this ending in place of its last line.
fn check_ending(command: Str, options: Str, ending: Str) {
  (sections, _) = run_command(command).stdout.cut_text("Uses ")
  expect run_command("{options} {command}") == CommandResult { stdout: sections + ending }
}

test "a lift plan follows the shafts" with scenarios {
  ending = """
    Lift plan
    pick  shafts up
       1  2 3 4 5 10
       2  1 2 3 5 7
       3  1 3 4 5 9
       4  1 2 3 4 6
       5  1 2 4 5 8

    Uses 10 of 12 shafts. The longest loose span is 4, and the limit is 5.

    """
  with_tool(() => {
    check_ending("--shafts 12 --max-span 5 satin:5:10 sateen:5:5", "--lift-plan", ending)
  })
}

test "one foot presses the treadles if the loom has enough" with scenarios {
  ending = """
    Tie-up
    treadle  foot    shafts up
          1  either  2 3 4 5 7
          2  either  1 2 3 5 6
          3  either  1 3 4 5 7
          4  either  1 2 3 4 6
          5  either  1 2 4 5 7
          6  either  2 3 4 5 6
          7  either  1 2 3 5 7
          8  either  1 3 4 5 6
          9  either  1 2 3 4 7
         10  either  1 2 4 5 6

    Treadling
    pick  treadles
       1  1
       2  2
       3  3
       4  4
       5  5
       6  6
       7  7
       8  8
       9  9
      10  10

    Uses 7 of 8 shafts and 10 of 10 treadles. The longest loose span is 5, and the limit is 5.

    """
  with_tool(() => {
    check_ending("--shafts 8 --max-span 5 satin:5:10 plain:4", "--treadles 10", ending)
  })
}

test "with a treadle too few for one foot, both are used" with scenarios {
  ending = """
    Tie-up
    treadle  foot   shafts up
          1  left   2 3 4 5
          2  left   1 2 3 5
          3  left   1 3 4 5
          4  left   1 2 3 4
          5  left   1 2 4 5
          6  right  7
          7  right  6

    Treadling
    pick  treadles
       1  1 6
       2  2 7
       3  3 6
       4  4 7
       5  5 6
       6  1 7
       7  2 6
       8  3 7
       9  4 6
      10  5 7

    Uses 7 of 8 shafts and 7 of 9 treadles. The longest loose span is 5, and the limit is 5.

    """
  with_tool(() => {
    check_ending("--shafts 8 --max-span 5 satin:5:10 plain:4", "--treadles 9", ending)
  })
}

test "the split with the fewest treadles is taken" with scenarios {
  ending = """
    Tie-up
    treadle  foot   shafts up
          1  left   2 3 4 5 15
          2  left   1 2 3 5 13
          3  left   1 3 4 5 11
          4  left   1 2 3 4 14
          5  left   1 2 4 5 12
          6  right  7 9 10
          7  right  6 8 10
          8  right  7 8 9
          9  right  6 9 10
         10  right  7 8 10
         11  right  6 8 9

    Treadling
    pick  treadles
       1  1 6
       2  2 7
       3  3 8
       4  4 9
       5  5 10
       6  1 11
       7  2 6
       8  3 7
       9  4 8
      10  5 9
      11  1 10
      12  2 11
      13  3 6
      14  4 7
      15  5 8
      16  1 9
      17  2 10
      18  3 11
      19  4 6
      20  5 7
      21  1 8
      22  2 9
      23  3 10
      24  4 11
      25  5 6
      26  1 7
      27  2 8
      28  3 9
      29  4 10
      30  5 11

    Uses 15 of 16 shafts and 11 of 14 treadles. The longest loose span is 5, and the limit is 7.

    """
  with_tool(() => {
    check_ending(
      "--shafts 16 --max-span 7 satin:5:5 plain:2 twill:3:3 sateen:5:5",
      "--treadles 14",
      ending,
    )
  })
}

test "stripes that share shafts share a foot, and a tie goes to the left" with scenarios {
  ending = """
    Tie-up
    treadle  foot   shafts up
          1  left   2 3 4 9
          2  left   1 3 4 8
          3  left   1 2 4 9
          4  left   1 2 3 8
          5  right  6 7 11 12 13 14 15
          6  right  5 7 10 12 13 14 15
          7  right  5 6 10 11 13 14 15
          8  right  6 7 10 11 12 14 15
          9  right  5 7 10 11 12 13 15
         10  right  5 6 10 11 12 13 14

    Treadling
    pick  treadles
       1  1 5
       2  2 6
       3  3 7
       4  4 8
       5  1 9
       6  2 10
       7  3 5
       8  4 6
       9  1 7
      10  2 8
      11  3 9
      12  4 10

    Uses 15 of 16 shafts and 10 of 11 treadles. The longest loose span is 7, and the limit is 8.

    """
  with_tool(() => {
    check_ending(
      "--shafts 16 --max-span 8 twill:4:4 twill:3:3 plain:2 twill:6:6 twill:4:4",
      "--treadles 11",
      ending,
    )
  })
}

test "a rejection for treadles gives the fewest that would do" with scenarios {
  with_tool(() => {
    expect run_command("--shafts 12 --max-span 8 --treadles 7 satin:8:16 plain:4")
      == rejection("these stripes need 8 treadles, and the loom has 7")
    expect run_command("--shafts 16 --max-span 7 --treadles 12 satin:5:10 satin:8:16")
      == rejection("these stripes need 13 treadles, and the loom has 12")
  })
}
