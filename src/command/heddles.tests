// Fresh shafts, and drafts that are realigned to need fewer of them.
import server/scenarios { CommandResult, read_file, run_command }
import ../main { rejection, with_tool }

test "a full shaft's next thread starts a fresh one" with scenarios {
  expected = """
    Stripes
    stripe  threads  weave  repeat  step  rank  first tie
         1  1-10     plain       2     1     -  pick 1

    Cloth, 10 threads by 2 picks (# thread up, . thread down, | stripe border)
    |. # . # . # . # . #|
    |# . # . # . # . # .|

    Shafts
    shaft  threads
        1  1 3
        2  2 4
        3  5 7
        4  6 8
        5  9
        6  10

    Uses 6 of 8 shafts. The longest loose span is 1, and the limit is 1.

    """
  command = "--shafts 8 --max-span 1 --heddles 2 plain:10"
  with_tool(() => {
    expect run_command(command) == CommandResult { stdout: expected }
  })
}

test "a shaft may use every heddle" with scenarios {
  expected = """
    Steps, best scatter first
    repeat  rank  nearest ties  steps
         5     1          2.24  2 3

    Stripes
    stripe  threads  weave   repeat  step  rank  first tie
         1  1-10     satin        5     2     1  pick 1
         2  11-15    sateen       5     3     1  pick 4

    Cloth, 15 threads by 5 picks (# thread up, . thread down, | stripe border)
    |. # # # # . # # # #|. . . . #|
    |# # # . # # # # . #|. # . . .|
    |# . # # # # . # # #|. . . # .|
    |# # # # . # # # # .|# . . . .|
    |# # . # # # # . # #|. . # . .|

    Shafts
    shaft  threads
        1  1 6
        2  2 7
        3  3 8
        4  4 9
        5  5 10
        6  11
        7  12
        8  13
        9  14
       10  15

    Uses 10 of 12 shafts. The longest loose span is 4, and the limit is 5.

    """
  command = "--shafts 12 --max-span 5 --heddles 2 satin:5:10 sateen:5:5"
  with_tool(() => {
    expect run_command(command) == CommandResult { stdout: expected }
  })
}

test "a shaft fills across the stripes, and the lift plan has the fresh ones" with scenarios {
  expected = """
    Steps, best scatter first
    repeat  rank  nearest ties  steps
         5     1          2.24  2 3

    Stripes
    stripe  threads  weave  repeat  step  rank  first tie
         1  1-4      plain       2     1     -  pick 1
         2  5-14     satin       5     2     1  pick 1
         3  15-18    plain       2     1     -  pick 1

    Cloth, 18 threads by 10 picks (# thread up, . thread down, | stripe border)
    |. # . #|. # # # # . # # # #|. # . #|
    |# . # .|# # # . # # # # . #|# . # .|
    |. # . #|# . # # # # . # # #|. # . #|
    |# . # .|# # # # . # # # # .|# . # .|
    |. # . #|# # . # # # # . # #|. # . #|
    |# . # .|. # # # # . # # # #|# . # .|
    |. # . #|# # # . # # # # . #|. # . #|
    |# . # .|# . # # # # . # # #|# . # .|
    |. # . #|# # # # . # # # # .|. # . #|
    |# . # .|# # . # # # # . # #|# . # .|

    Shafts
    shaft  threads
        1  1 3 15
        2  2 4 16
        3  5 10
        4  6 11
        5  7 12
        6  8 13
        7  9 14
        8  17
        9  18

    Lift plan
    pick  shafts up
       1  2 4 5 6 7 9
       2  1 3 4 5 7 8
       3  2 3 5 6 7 9
       4  1 3 4 5 6 8
       5  2 3 4 6 7 9
       6  1 4 5 6 7 8
       7  2 3 4 5 7 9
       8  1 3 5 6 7 8
       9  2 3 4 5 6 9
      10  1 3 4 6 7 8

    Uses 9 of 12 shafts. The longest loose span is 5, and the limit is 5.

    """
  command = "--shafts 12 --max-span 5 --heddles 3 --lift-plan plain:4 satin:5:10 plain:4"
  with_tool(() => {
    expect run_command(command) == CommandResult { stdout: expected }
  })
}

test "a fresh shaft is tied to its stripe's foot, on the screen and in the file" with scenarios {
  expected = """
    Steps, best scatter first
    repeat  rank  nearest ties  steps
         5     1          2.24  2 3

    Stripes
    stripe  threads  weave  repeat  step  rank  first tie
         1  1-12     satin       5     2     1  pick 1
         2  13-18    plain       2     1     -  pick 1

    Cloth, 18 threads by 10 picks (# thread up, . thread down, | stripe border)
    |. # # # # . # # # # . #|. # . # . #|
    |# # # . # # # # . # # #|# . # . # .|
    |# . # # # # . # # # # .|. # . # . #|
    |# # # # . # # # # . # #|# . # . # .|
    |# # . # # # # . # # # #|. # . # . #|
    |. # # # # . # # # # . #|# . # . # .|
    |# # # . # # # # . # # #|. # . # . #|
    |# . # # # # . # # # # .|# . # . # .|
    |# # # # . # # # # . # #|. # . # . #|
    |# # . # # # # . # # # #|# . # . # .|

    Shafts
    shaft  threads
        1  1 6
        2  2 7
        3  3 8
        4  4 9
        5  5 10
        6  11
        7  12
        8  13 15
        9  14 16
       10  17
       11  18

    Tie-up
    treadle  foot   shafts up
          1  left   2 3 4 5 7
          2  left   1 2 3 5 6 7
          3  left   1 3 4 5 6
          4  left   1 2 3 4 6 7
          5  left   1 2 4 5 6 7
          6  right  9 11
          7  right  8 10

    Treadling
    pick  treadles
       1  1 6
       2  2 7
       3  3 6
       4  4 7
       5  5 6
       6  1 7
       7  2 6
       8  3 7
       9  4 6
      10  5 7

    Uses 11 of 16 shafts and 7 of 9 treadles. The longest loose span is 5, and the limit is 6.

    """
  command = "--shafts 16 --max-span 6 --heddles 2 --treadles 9 --wif floor.wif satin:5:12 plain:6"
  with_tool(() => {
    expect run_command(command) == CommandResult { stdout: expected }
    saved = read_file("floor.wif") else panic("the draft wasn't saved")
    expect saved.contains("Shafts=11\nTreadles=7\n")
    expect saved.contains("10=5\n11=6\n12=7\n13=8\n14=9\n15=8\n16=9\n17=10\n18=11\n[TIEUP]\n")
    expect saved.contains("5=1,2,4,5,6,7\n6=9,11\n7=8,10\n[TREADLING]\n")
  })
}

test "with one heddle, each thread has its own shaft" with scenarios {
  expected = """
    Stripes
    stripe  threads  weave  repeat  step  rank  first tie
         1  1-6      twill       3     1     -  pick 1

    Cloth, 6 threads by 3 picks (# thread up, . thread down, | stripe border)
    |. # # . # #|
    |# . # # . #|
    |# # . # # .|

    Shafts
    shaft  threads
        1  1
        2  2
        3  3
        4  4
        5  5
        6  6

    Tie-up
    treadle  foot    shafts up
          1  either  2 3 5 6
          2  either  1 3 4 6
          3  either  1 2 4 5

    Treadling
    pick  treadles
       1  1
       2  2
       3  3

    Uses 6 of 8 shafts and 3 of 6 treadles. The longest loose span is 2, and the limit is 2.

    """
  command = "--shafts 8 --max-span 2 --heddles 1 --treadles 6 twill:3:6"
  with_tool(() => {
    expect run_command(command) == CommandResult { stdout: expected }
  })
}

test "a draft says so if the heddles gave it a worse step" with scenarios {
  expected = """
    Steps, best scatter first
    repeat  rank  nearest ties  steps
        13     1          3.61  5 8
        13     2          3.16  3 4 9 10
        13     3          2.24  2 6 7 11

    Stripes
    stripe  threads  weave   repeat  step  rank  first tie
         1  1-22     sateen      13     5     1  pick 1
         2  23-38    sateen      13    10     2  pick 2

    Cloth, 38 threads by 13 picks (# thread up, . thread down, | stripe border)
    |# . . . . . . . . . . . . # . . . . . . . .|. . . . . . . . . # . . . . . .|
    |. . . . . . . . # . . . . . . . . . . . . #|# . . . . . . . . . . . . # . .|
    |. . . # . . . . . . . . . . . . # . . . . .|. . . . # . . . . . . . . . . .|
    |. . . . . . . . . . . # . . . . . . . . . .|. . . . . . . . # . . . . . . .|
    |. . . . . . # . . . . . . . . . . . . # . .|. . . . . . . . . . . . # . . .|
    |. # . . . . . . . . . . . . # . . . . . . .|. . . # . . . . . . . . . . . .|
    |. . . . . . . . . # . . . . . . . . . . . .|. . . . . . . # . . . . . . . .|
    |. . . . # . . . . . . . . . . . . # . . . .|. . . . . . . . . . . # . . . .|
    |. . . . . . . . . . . . # . . . . . . . . .|. . # . . . . . . . . . . . . #|
    |. . . . . . . # . . . . . . . . . . . . # .|. . . . . . # . . . . . . . . .|
    |. . # . . . . . . . . . . . . # . . . . . .|. . . . . . . . . . # . . . . .|
    |. . . . . . . . . . # . . . . . . . . . . .|. # . . . . . . . . . . . . # .|
    |. . . . . # . . . . . . . . . . . . # . . .|. . . . . # . . . . . . . . . .|

    Shafts
    shaft  threads
        1  1 14 32
        2  2 15 26
        3  3 16 33
        4  4 17 27
        5  5 18 34
        6  6 19 28
        7  7 20 35
        8  8 21 29
        9  9 22 23
       10  10 30
       11  11 24 37
       12  12 31
       13  13 25 38
       14  36

    Uses 14 of 14 shafts. The longest loose span is 19, and the limit is 19.

    """
  notice = "satin: realigned to fit the heddles: the usual design needs 16 shafts\n"
  command = "--shafts 14 --max-span 19 --heddles 3 sateen:13:22 sateen:13:16"
  with_tool(() => {
    expect run_command(command) == CommandResult { stdout: expected, stderr: notice }
  })
}

test "a draft says so if the heddles only slid a stripe" with scenarios {
  expected = """
    Steps, best scatter first
    repeat  rank  nearest ties  steps
         5     1          2.24  2 3

    Stripes
    stripe  threads  weave  repeat  step  rank  first tie
         1  1-6      satin       5     2     1  pick 1
         2  7-12     satin       5     2     1  pick 3

    Cloth, 12 threads by 5 picks (# thread up, . thread down, | stripe border)
    |. # # # # .|# # # # . #|
    |# # # . # #|# # . # # #|
    |# . # # # #|. # # # # .|
    |# # # # . #|# # # . # #|
    |# # . # # #|# . # # # #|

    Shafts
    shaft  threads
        1  1 6 11
        2  2 7 12
        3  3 8
        4  4 9
        5  5 10

    Uses 5 of 5 shafts. The longest loose span is 6, and the limit is 6.

    """
  notice = "satin: realigned to fit the heddles: the usual design needs 6 shafts\n"
  command = "--shafts 5 --max-span 6 --heddles 3 satin:5:6 satin:5:6"
  with_tool(() => {
    expect run_command(command) == CommandResult { stdout: expected, stderr: notice }
  })
}

test "a realigned draft's tie-up starts at pick 1" with scenarios {
  expected = """
    Steps, best scatter first
    repeat  rank  nearest ties  steps
         5     1          2.24  2 3

    Stripes
    stripe  threads  weave  repeat  step  rank  first tie
         1  1-3      plain       2     1     -  pick 1
         2  4-8      satin       5     2     1  pick 1
         3  9-11     plain       2     1     -  pick 2
         4  12-16    satin       5     2     1  pick 1

    Cloth, 16 threads by 10 picks (# thread up, . thread down, | stripe border)
    |. # .|. # # # #|# . #|. # # # #|
    |# . #|# # # . #|. # .|# # # . #|
    |. # .|# . # # #|# . #|# . # # #|
    |# . #|# # # # .|. # .|# # # # .|
    |. # .|# # . # #|# . #|# # . # #|
    |# . #|. # # # #|. # .|. # # # #|
    |. # .|# # # . #|# . #|# # # . #|
    |# . #|# . # # #|. # .|# . # # #|
    |. # .|# # # # .|# . #|# # # # .|
    |# . #|# # . # #|. # .|# # . # #|

    Shafts
    shaft  threads
        1  1 3 10
        2  2 9 11
        3  4 12
        4  5 13
        5  6 14
        6  7 15
        7  8 16

    Tie-up
    treadle  foot   shafts up
          1  left   2
          2  left   1
          3  right  4 5 6 7
          4  right  3 4 5 7
          5  right  3 5 6 7
          6  right  3 4 5 6
          7  right  3 4 6 7

    Treadling
    pick  treadles
       1  1 3
       2  2 4
       3  1 5
       4  2 6
       5  1 7
       6  2 3
       7  1 4
       8  2 5
       9  1 6
      10  2 7

    Uses 7 of 7 shafts and 7 of 7 treadles. The longest loose span is 5, and the limit is 5.

    """
  notice = "satin: realigned to fit the heddles: the usual design needs 8 shafts\n"
  command = "--shafts 7 --max-span 5 --heddles 3 --treadles 7 plain:3 satin:5:5 plain:3 satin:5:5"
  with_tool(() => {
    expect run_command(command) == CommandResult { stdout: expected, stderr: notice }
  })
}

test "a realigned draft's lift plan starts at pick 1" with scenarios {
  expected = """
    Stripes
    stripe  threads  weave  repeat  step  rank  first tie
         1  1-6      twill       4     1     -  pick 1
         2  7-9      plain       2     1     -  pick 1
         3  10-15    twill       4     1     -  pick 3
         4  16-18    plain       2     1     -  pick 2

    Cloth, 18 threads by 4 picks (# thread up, . thread down, | stripe border)
    |. # # # . #|. # .|# # . # # #|# . #|
    |# . # # # .|# . #|# # # . # #|. # .|
    |# # . # # #|. # .|. # # # . #|# . #|
    |# # # . # #|# . #|# . # # # .|. # .|

    Shafts
    shaft  threads
        1  1 5 12
        2  2 6 13
        3  3 10 14
        4  4 11 15
        5  7 9 17
        6  8 16 18

    Lift plan
    pick  shafts up
       1  2 3 4 6
       2  1 3 4 5
       3  1 2 4 6
       4  1 2 3 5

    Uses 6 of 6 shafts. The longest loose span is 4, and the limit is 4.

    """
  notice = "satin: realigned to fit the heddles: the usual design needs 7 shafts\n"
  command = "--shafts 6 --max-span 4 --heddles 3 --lift-plan twill:4:6 plain:3 twill:4:6 plain:3"
  with_tool(() => {
    expect run_command(command) == CommandResult { stdout: expected, stderr: notice }
  })
}

test "a realigned draft that's saved starts at pick 1" with scenarios {
  expected = """
    Steps, best scatter first
    repeat  rank  nearest ties  steps
         5     1          2.24  2 3

    Stripes
    stripe  threads  weave   repeat  step  rank  first tie
         1  1-4      twill        3     1     -  pick 1
         2  5-9      sateen       5     2     1  pick 1
         3  10-13    twill        3     1     -  pick 2
         4  14-18    sateen       5     2     1  pick 1

    Cloth, 18 threads by 15 picks (# thread up, . thread down, | stripe border)
    |. # # .|# . . . .|# # . #|# . . . .|
    |# . # #|. . . # .|. # # .|. . . # .|
    |# # . #|. # . . .|# . # #|. # . . .|
    |. # # .|. . . . #|# # . #|. . . . #|
    |# . # #|. . # . .|. # # .|. . # . .|
    |# # . #|# . . . .|# . # #|# . . . .|
    |. # # .|. . . # .|# # . #|. . . # .|
    |# . # #|. # . . .|. # # .|. # . . .|
    |# # . #|. . . . #|# . # #|. . . . #|
    |. # # .|. . # . .|# # . #|. . # . .|
    |# . # #|# . . . .|. # # .|# . . . .|
    |# # . #|. . . # .|# . # #|. . . # .|
    |. # # .|. # . . .|# # . #|. # . . .|
    |# . # #|. . . . #|. # # .|. . . . #|
    |# # . #|. . # . .|# . # #|. . # . .|

    Shafts
    shaft  threads
        1  1 4 12
        2  2 10 13
        3  3 11
        4  5 14
        5  6 15
        6  7 16
        7  8 17
        8  9 18

    Tie-up
    treadle  foot   shafts up
          1  left   2 3
          2  left   1 3
          3  left   1 2
          4  right  4
          5  right  7
          6  right  5
          7  right  8
          8  right  6

    Treadling
    pick  treadles
       1  1 4
       2  2 5
       3  3 6
       4  1 7
       5  2 8
       6  3 4
       7  1 5
       8  2 6
       9  3 7
      10  1 8
      11  2 4
      12  3 5
      13  1 6
      14  2 7
      15  3 8

    Uses 8 of 8 shafts and 8 of 8 treadles. The longest loose span is 5, and the limit is 5.

    """
  notice = "satin: realigned to fit the heddles: the usual design needs 9 shafts\n"
  command = "--shafts 8 --max-span 5 --heddles 3 --treadles 8 --wif cloth.wif "
    + "twill:3:4 sateen:5:5 twill:3:4 sateen:5:5"
  with_tool(() => {
    expect run_command(command) == CommandResult { stdout: expected, stderr: notice }
  })
}

test "a realigned draft with leftovers in every stripe starts at pick 1" with scenarios {
  expected = """
    Steps, best scatter first
    repeat  rank  nearest ties  steps
         5     1          2.24  2 3

    Stripes
    stripe  threads  weave  repeat  step  rank  first tie
         1  1-6      satin       5     2     1  pick 1
         2  7-9      plain       2     1     -  pick 2
         3  10-15    satin       5     2     1  pick 5
         4  16-18    plain       2     1     -  pick 1

    Cloth, 18 threads by 10 picks (# thread up, . thread down, | stripe border)
    |. # # # # .|# . #|# # # . # #|. # .|
    |# # # . # #|. # .|# . # # # #|# . #|
    |# . # # # #|# . #|# # # # . #|. # .|
    |# # # # . #|. # .|# # . # # #|# . #|
    |# # . # # #|# . #|. # # # # .|. # .|
    |. # # # # .|. # .|# # # . # #|# . #|
    |# # # . # #|# . #|# . # # # #|. # .|
    |# . # # # #|. # .|# # # # . #|# . #|
    |# # # # . #|# . #|# # . # # #|. # .|
    |# # . # # #|. # .|. # # # # .|# . #|

    Shafts
    shaft  threads
        1  1 6 13
        2  2 14
        3  3 10 15
        4  4 11
        5  5 12
        6  7 9 17
        7  8 16 18

    Uses 7 of 7 shafts. The longest loose span is 5, and the limit is 5.

    """
  notice = "satin: realigned to fit the heddles: the usual design needs 9 shafts\n"
  command = "--shafts 7 --max-span 5 --heddles 3 satin:5:6 plain:3 satin:5:6 plain:3"
  with_tool(() => {
    expect run_command(command) == CommandResult { stdout: expected, stderr: notice }
  })
}

test "a rejection for shafts counts the fresh ones" with scenarios {
  with_tool(() => {
    expect run_command("--shafts 5 --max-span 1 --heddles 2 plain:10")
      == rejection("these stripes need 6 shafts, and the loom has 5")
    expect run_command("--shafts 2 --max-span 1 --heddles 2 plain:3 plain:3")
      == rejection("within the span limit, these stripes need 4 shafts, and the loom has 2")
    expect run_command("--shafts 2 --max-span 1 --heddles 4 plain:3 plain:3 plain:3")
      == rejection("these stripes need 3 shafts or more, and the loom has 2")
    expect run_command("--shafts 3 --max-span 1 --heddles 2 plain:3 plain:3")
      == rejection("within the span limit, these stripes need 4 shafts, and the loom has 3")
  })
}
