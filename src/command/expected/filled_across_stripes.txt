Steps, best scatter first
repeat  rank  nearest ties  steps
     5     1          2.24  2 3

Stripes
stripe  threads  weave  repeat  step  rank  first tie
     1  1-4      plain       2     1     -  pick 1
     2  5-14     satin       5     2     1  pick 1
     3  15-18    plain       2     1     -  pick 1

Cloth, 18 threads by 10 picks (# thread up, . thread down, | stripe border)
|. # . #|. # # # # . # # # #|. # . #|
|# . # .|# # # . # # # # . #|# . # .|
|. # . #|# . # # # # . # # #|. # . #|
|# . # .|# # # # . # # # # .|# . # .|
|. # . #|# # . # # # # . # #|. # . #|
|# . # .|. # # # # . # # # #|# . # .|
|. # . #|# # # . # # # # . #|. # . #|
|# . # .|# . # # # # . # # #|# . # .|
|. # . #|# # # # . # # # # .|. # . #|
|# . # .|# # . # # # # . # #|# . # .|

Shafts
shaft  threads
    1  1 3 15
    2  2 4 16
    3  5 10
    4  6 11
    5  7 12
    6  8 13
    7  9 14
    8  17
    9  18

Lift plan
pick  shafts up
   1  2 4 5 6 7 9
   2  1 3 4 5 7 8
   3  2 3 5 6 7 9
   4  1 3 4 5 6 8
   5  2 3 4 6 7 9
   6  1 4 5 6 7 8
   7  2 3 4 5 7 9
   8  1 3 5 6 7 8
   9  2 3 4 5 6 9
  10  1 3 4 6 7 8

Uses 9 of 12 shafts. The longest loose span is 5, and the limit is 5.
