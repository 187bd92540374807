4 workers, 3 blocks

                             Combined  Duplicated
Round 1                      100.0 ms    100.0 ms
Round 2                      100.0 ms    100.0 ms
Round 3                      100.0 ms    100.0 ms
Round 4                       90.0 ms     90.0 ms
Round 5                       40.0 ms     40.0 ms
Round 6                       40.0 ms     40.0 ms
Total wait                   470.0 ms    470.0 ms

New answers                        18          18
Repeated answers                    0           0
Redundant answers                   0           0
Answers from earlier rounds         0           0
Departures suspected                1           1
Replacements placed                 1           1

Duplication waited 1.00 times as long.
