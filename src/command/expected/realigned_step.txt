Steps, best scatter first
repeat  rank  nearest ties  steps
    13     1          3.61  5 8
    13     2          3.16  3 4 9 10
    13     3          2.24  2 6 7 11

Stripes
stripe  threads  weave   repeat  step  rank  first tie
     1  1-22     sateen      13     5     1  pick 1
     2  23-38    sateen      13    10     2  pick 2

Cloth, 38 threads by 13 picks (# thread up, . thread down, | stripe border)
|# . . . . . . . . . . . . # . . . . . . . .|. . . . . . . . . # . . . . . .|
|. . . . . . . . # . . . . . . . . . . . . #|# . . . . . . . . . . . . # . .|
|. . . # . . . . . . . . . . . . # . . . . .|. . . . # . . . . . . . . . . .|
|. . . . . . . . . . . # . . . . . . . . . .|. . . . . . . . # . . . . . . .|
|. . . . . . # . . . . . . . . . . . . # . .|. . . . . . . . . . . . # . . .|
|. # . . . . . . . . . . . . # . . . . . . .|. . . # . . . . . . . . . . . .|
|. . . . . . . . . # . . . . . . . . . . . .|. . . . . . . # . . . . . . . .|
|. . . . # . . . . . . . . . . . . # . . . .|. . . . . . . . . . . # . . . .|
|. . . . . . . . . . . . # . . . . . . . . .|. . # . . . . . . . . . . . . #|
|. . . . . . . # . . . . . . . . . . . . # .|. . . . . . # . . . . . . . . .|
|. . # . . . . . . . . . . . . # . . . . . .|. . . . . . . . . . # . . . . .|
|. . . . . . . . . . # . . . . . . . . . . .|. # . . . . . . . . . . . . # .|
|. . . . . # . . . . . . . . . . . . # . . .|. . . . . # . . . . . . . . . .|

Shafts
shaft  threads
    1  1 14 32
    2  2 15 26
    3  3 16 33
    4  4 17 27
    5  5 18 34
    6  6 19 28
    7  7 20 35
    8  8 21 29
    9  9 22 23
   10  10 30
   11  11 24 37
   12  12 31
   13  13 25 38
   14  36

Uses 14 of 14 shafts. The longest loose span is 19, and the limit is 19.
