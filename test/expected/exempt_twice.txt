Product 1
-1
17
3
-37
27
12

Product 2
9 10
-13 -20
29 30
25 40
9 0
-10 -15

Product 3
-1
17
3
-37
27
12

5 workers, 5 blocks

                              Combined  Duplicated
Round 1                       435.0 ms    435.0 ms
Round 2                       450.0 ms    450.0 ms
Round 3                       180.0 ms    180.0 ms
Total wait                   1065.0 ms   1065.0 ms

New answers                         15          15
Repeated answers                     0           0
Redundant answers                    0           0
Answers from earlier rounds          0           0
Departures suspected                 2           2
Replacements placed                  2           2

Duplication waited 1.00 times as long.
