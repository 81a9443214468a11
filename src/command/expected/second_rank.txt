Steps, best scatter first
repeat  rank  nearest ties  steps
    11     1          3.16  3 4 7 8
    11     2          2.24  2 5 6 9

Stripes
stripe  threads  weave  repeat  step  rank  first tie
     1  1-11     satin      11     2     2  pick 1
     2  12-22    twill      11     1     -  pick 1

Cloth, 22 threads by 11 picks (# thread up, . thread down, | stripe border)
|. # # # # # # # # # #|. # # # # # # # # # #|
|# # # # # # . # # # #|# . # # # # # # # # #|
|# . # # # # # # # # #|# # . # # # # # # # #|
|# # # # # # # . # # #|# # # . # # # # # # #|
|# # . # # # # # # # #|# # # # . # # # # # #|
|# # # # # # # # . # #|# # # # # . # # # # #|
|# # # . # # # # # # #|# # # # # # . # # # #|
|# # # # # # # # # . #|# # # # # # # . # # #|
|# # # # . # # # # # #|# # # # # # # # . # #|
|# # # # # # # # # # .|# # # # # # # # # . #|
|# # # # # . # # # # #|# # # # # # # # # # .|

Shafts
shaft  threads
    1  1 12
    2  2 14
    3  3 16
    4  4 18
    5  5 20
    6  6 22
    7  7 13
    8  8 15
    9  9 17
   10  10 19
   11  11 21

Uses 11 of 11 shafts. The longest loose span is 15, and the limit is 15.
