Product 1
-80
-78
-72
-62
-48
-30
-8
18
48
82
120
162
208
258
312
370
432
498
568
642
720
802
888
978
1072
1170
1272
1378
1488
1602
1720
1842
1968
2098
2232
2370
2512

59 workers, 37 blocks

                             Combined  Duplicated
Round 1                        4.0 ms      9.0 ms
Total wait                     4.0 ms      9.0 ms

New answers                        37          37
Repeated answers                    0           0
Redundant answers                   1           2
Answers from earlier rounds         0           0
Departures suspected                0           0
Replacements placed                 0           0

Duplication waited 2.25 times as long.
