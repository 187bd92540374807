Product 1
-3
11
-7
-23
-11

Product 2
100000000000000000002 6
299999999999999999996 -12
500000000000000000006 18
-699999999999999999992 24
900000000000000000010 30

Product 3
-3
11
-7
-23
-11

4 workers, 2 blocks

                             Combined  Duplicated
Round 1                       33.0 ms    240.0 ms
Round 2                       42.0 ms     42.0 ms
Round 3                       39.0 ms    120.0 ms
Total wait                   114.0 ms    402.0 ms

New answers                         6           6
Repeated answers                    0           0
Redundant answers                   0           2
Answers from earlier rounds         0           0
Departures suspected                0           0
Replacements placed                 0           0

Duplication waited 3.53 times as long.
