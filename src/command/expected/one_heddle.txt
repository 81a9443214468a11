Stripes
stripe  threads  weave  repeat  step  rank  first tie
     1  1-6      twill       3     1     -  pick 1

Cloth, 6 threads by 3 picks (# thread up, . thread down, | stripe border)
|. # # . # #|
|# . # # . #|
|# # . # # .|

Shafts
shaft  threads
    1  1
    2  2
    3  3
    4  4
    5  5
    6  6

Tie-up
treadle  foot    shafts up
      1  either  2 3 5 6
      2  either  1 3 4 6
      3  either  1 2 4 5

Treadling
pick  treadles
   1  1
   2  2
   3  3

Uses 6 of 8 shafts and 3 of 6 treadles. The longest loose span is 2, and the limit is 2.
