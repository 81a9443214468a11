Steps, best scatter first
repeat  rank  nearest ties  steps
     5     1          2.24  2 3

Stripes
stripe  threads  weave  repeat  step  rank  first tie
     1  1-3      plain       2     1     -  pick 1
     2  4-8      satin       5     2     1  pick 1
     3  9-11     plain       2     1     -  pick 2
     4  12-16    satin       5     2     1  pick 1

Cloth, 16 threads by 10 picks (# thread up, . thread down, | stripe border)
|. # .|. # # # #|# . #|. # # # #|
|# . #|# # # . #|. # .|# # # . #|
|. # .|# . # # #|# . #|# . # # #|
|# . #|# # # # .|. # .|# # # # .|
|. # .|# # . # #|# . #|# # . # #|
|# . #|. # # # #|. # .|. # # # #|
|. # .|# # # . #|# . #|# # # . #|
|# . #|# . # # #|. # .|# . # # #|
|. # .|# # # # .|# . #|# # # # .|
|# . #|# # . # #|. # .|# # . # #|

Shafts
shaft  threads
    1  1 3 10
    2  2 9 11
    3  4 12
    4  5 13
    5  6 14
    6  7 15
    7  8 16

Tie-up
treadle  foot   shafts up
      1  left   2
      2  left   1
      3  right  4 5 6 7
      4  right  3 4 5 7
      5  right  3 5 6 7
      6  right  3 4 5 6
      7  right  3 4 6 7

Treadling
pick  treadles
   1  1 3
   2  2 4
   3  1 5
   4  2 6
   5  1 7
   6  2 3
   7  1 4
   8  2 5
   9  1 6
  10  2 7

Uses 7 of 7 shafts and 7 of 7 treadles. The longest loose span is 5, and the limit is 5.
