6 workers, 3 blocks

                             Combined  Duplicated
Round 1                       48.0 ms     48.0 ms
Round 2                       56.4 ms     60.8 ms
Round 3                       48.0 ms     48.0 ms
Round 4                       48.0 ms     48.0 ms
Round 5                       52.0 ms     60.8 ms
Total wait                   252.4 ms    265.6 ms

New answers                        15          15
Repeated answers                    0           0
Redundant answers                   0           3
Answers from earlier rounds         0           0
Departures suspected                0           0
Replacements placed                 0           0

Duplication waited 1.05 times as long.
