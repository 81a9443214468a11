Steps, best scatter first
repeat  rank  nearest ties  steps
     5     1          2.24  2 3

Stripes
stripe  threads  weave  repeat  step  rank  first tie
     1  1-12     satin       5     2     1  pick 1
     2  13-18    plain       2     1     -  pick 1

Cloth, 18 threads by 10 picks (# thread up, . thread down, | stripe border)
|. # # # # . # # # # . #|. # . # . #|
|# # # . # # # # . # # #|# . # . # .|
|# . # # # # . # # # # .|. # . # . #|
|# # # # . # # # # . # #|# . # . # .|
|# # . # # # # . # # # #|. # . # . #|
|. # # # # . # # # # . #|# . # . # .|
|# # # . # # # # . # # #|. # . # . #|
|# . # # # # . # # # # .|# . # . # .|
|# # # # . # # # # . # #|. # . # . #|
|# # . # # # # . # # # #|# . # . # .|

Shafts
shaft  threads
    1  1 6
    2  2 7
    3  3 8
    4  4 9
    5  5 10
    6  11
    7  12
    8  13 15
    9  14 16
   10  17
   11  18

Tie-up
treadle  foot   shafts up
      1  left   2 3 4 5 7
      2  left   1 2 3 5 6 7
      3  left   1 3 4 5 6
      4  left   1 2 3 4 6 7
      5  left   1 2 4 5 6 7
      6  right  9 11
      7  right  8 10

Treadling
pick  treadles
   1  1 6
   2  2 7
   3  3 6
   4  4 7
   5  5 6
   6  1 7
   7  2 6
   8  3 7
   9  4 6
  10  5 7

Uses 11 of 16 shafts and 7 of 9 treadles. The longest loose span is 5, and the limit is 6.
