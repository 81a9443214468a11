Steps, best scatter first
repeat  rank  nearest ties  steps
     5     1          2.24  2 3

Stripes
stripe  threads  weave   repeat  step  rank  first tie
     1  1-4      twill        3     1     -  pick 1
     2  5-9      sateen       5     2     1  pick 1
     3  10-13    twill        3     1     -  pick 2
     4  14-18    sateen       5     2     1  pick 1

Cloth, 18 threads by 15 picks (# thread up, . thread down, | stripe border)
|. # # .|# . . . .|# # . #|# . . . .|
|# . # #|. . . # .|. # # .|. . . # .|
|# # . #|. # . . .|# . # #|. # . . .|
|. # # .|. . . . #|# # . #|. . . . #|
|# . # #|. . # . .|. # # .|. . # . .|
|# # . #|# . . . .|# . # #|# . . . .|
|. # # .|. . . # .|# # . #|. . . # .|
|# . # #|. # . . .|. # # .|. # . . .|
|# # . #|. . . . #|# . # #|. . . . #|
|. # # .|. . # . .|# # . #|. . # . .|
|# . # #|# . . . .|. # # .|# . . . .|
|# # . #|. . . # .|# . # #|. . . # .|
|. # # .|. # . . .|# # . #|. # . . .|
|# . # #|. . . . #|. # # .|. . . . #|
|# # . #|. . # . .|# . # #|. . # . .|

Shafts
shaft  threads
    1  1 4 12
    2  2 10 13
    3  3 11
    4  5 14
    5  6 15
    6  7 16
    7  8 17
    8  9 18

Tie-up
treadle  foot   shafts up
      1  left   2 3
      2  left   1 3
      3  left   1 2
      4  right  4
      5  right  7
      6  right  5
      7  right  8
      8  right  6

Treadling
pick  treadles
   1  1 4
   2  2 5
   3  3 6
   4  1 7
   5  2 8
   6  3 4
   7  1 5
   8  2 6
   9  3 7
  10  1 8
  11  2 4
  12  3 5
  13  1 6
  14  2 7
  15  3 8

Uses 8 of 8 shafts and 8 of 8 treadles. The longest loose span is 5, and the limit is 5.
