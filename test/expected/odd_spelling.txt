Product 1
17
8
3

3 workers, 2 blocks

                             Combined  Duplicated
Round 1                        6.0 ms      6.0 ms
Total wait                     6.0 ms      6.0 ms

New answers                         2           2
Repeated answers                    0           0
Redundant answers                   0           0
Answers from earlier rounds         0           0
Departures suspected                0           0
Replacements placed                 0           0

Duplication waited 1.00 times as long.
