Stripes
stripe  threads  weave  repeat  step  rank  first tie
     1  1-6      twill       4     1     -  pick 1
     2  7-9      plain       2     1     -  pick 1
     3  10-15    twill       4     1     -  pick 3
     4  16-18    plain       2     1     -  pick 2

Cloth, 18 threads by 4 picks (# thread up, . thread down, | stripe border)
|. # # # . #|. # .|# # . # # #|# . #|
|# . # # # .|# . #|# # # . # #|. # .|
|# # . # # #|. # .|. # # # . #|# . #|
|# # # . # #|# . #|# . # # # .|. # .|

Shafts
shaft  threads
    1  1 5 12
    2  2 6 13
    3  3 10 14
    4  4 11 15
    5  7 9 17
    6  8 16 18

Lift plan
pick  shafts up
   1  2 3 4 6
   2  1 3 4 5
   3  1 2 4 6
   4  1 2 3 5

Uses 6 of 6 shafts. The longest loose span is 4, and the limit is 4.
