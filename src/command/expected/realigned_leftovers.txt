Steps, best scatter first
repeat  rank  nearest ties  steps
     5     1          2.24  2 3

Stripes
stripe  threads  weave  repeat  step  rank  first tie
     1  1-6      satin       5     2     1  pick 1
     2  7-9      plain       2     1     -  pick 2
     3  10-15    satin       5     2     1  pick 5
     4  16-18    plain       2     1     -  pick 1

Cloth, 18 threads by 10 picks (# thread up, . thread down, | stripe border)
|. # # # # .|# . #|# # # . # #|. # .|
|# # # . # #|. # .|# . # # # #|# . #|
|# . # # # #|# . #|# # # # . #|. # .|
|# # # # . #|. # .|# # . # # #|# . #|
|# # . # # #|# . #|. # # # # .|. # .|
|. # # # # .|. # .|# # # . # #|# . #|
|# # # . # #|# . #|# . # # # #|. # .|
|# . # # # #|. # .|# # # # . #|# . #|
|# # # # . #|# . #|# # . # # #|. # .|
|# # . # # #|. # .|. # # # # .|# . #|

Shafts
shaft  threads
    1  1 6 13
    2  2 14
    3  3 10 15
    4  4 11
    5  5 12
    6  7 9 17
    7  8 16 18

Uses 7 of 7 shafts. The longest loose span is 5, and the limit is 5.
