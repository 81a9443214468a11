Steps, best scatter first
repeat  rank  nearest ties  steps
     5     1          2.24  2 3

Stripes
stripe  threads  weave   repeat  step  rank  first tie
     1  1-10     satin        5     2     1  pick 1
     2  11-15    sateen       5     3     1  pick 4

Cloth, 15 threads by 5 picks (# thread up, . thread down, | stripe border)
|. # # # # . # # # #|. . . . #|
|# # # . # # # # . #|. # . . .|
|# . # # # # . # # #|. . . # .|
|# # # # . # # # # .|# . . . .|
|# # . # # # # . # #|. . # . .|

Shafts
shaft  threads
    1  1 6
    2  2 7
    3  3 8
    4  4 9
    5  5 10
    6  11
    7  12
    8  13
    9  14
   10  15

Uses 10 of 12 shafts. The longest loose span is 4, and the limit is 5.
