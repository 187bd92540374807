Product 1
-1
17

1 worker, 1 block

                             Combined  Duplicated
Round 1                       10.0 ms     10.0 ms
Round 2                       gave up     gave up
Round 3                       gave up     gave up
Total wait                    gave up     gave up

New answers                         1           1
Repeated answers                    0           0
Redundant answers                   0           0
Answers from earlier rounds         0           0
Departures suspected                1           1
Replacements placed                 0           0
