Product 1
-1
17
3
-37
27
12

4 workers, 3 blocks

                             Combined  Duplicated
Round 1                        8.0 ms      8.0 ms
Total wait                     8.0 ms      8.0 ms

New answers                         3           3
Repeated answers                    0           0
Redundant answers                   0           0
Answers from earlier rounds         0           0
Departures suspected                0           0
Replacements placed                 0           0

Duplication waited 1.00 times as long.
