Steps, best scatter first
repeat  rank  nearest ties  steps
     5     1          2.24  2 3

Stripes
stripe  threads  weave  repeat  step  rank  first tie
     1  1-6      satin       5     2     1  pick 1
     2  7-12     satin       5     2     1  pick 3

Cloth, 12 threads by 5 picks (# thread up, . thread down, | stripe border)
|. # # # # .|# # # # . #|
|# # # . # #|# # . # # #|
|# . # # # #|. # # # # .|
|# # # # . #|# # # . # #|
|# # . # # #|# . # # # #|

Shafts
shaft  threads
    1  1 6 11
    2  2 7 12
    3  3 8
    4  4 9
    5  5 10

Uses 5 of 5 shafts. The longest loose span is 6, and the limit is 6.
