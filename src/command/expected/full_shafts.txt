Stripes
stripe  threads  weave  repeat  step  rank  first tie
     1  1-10     plain       2     1     -  pick 1

Cloth, 10 threads by 2 picks (# thread up, . thread down, | stripe border)
|. # . # . # . # . #|
|# . # . # . # . # .|

Shafts
shaft  threads
    1  1 3
    2  2 4
    3  5 7
    4  6 8
    5  9
    6  10

Uses 6 of 8 shafts. The longest loose span is 1, and the limit is 1.
