12 workers, 6 blocks

                              Combined  Duplicated
Round 1                       849.8 ms    849.8 ms
Round 2                       684.7 ms    684.7 ms
Round 3                       523.7 ms    523.7 ms
Total wait                   2058.2 ms   2058.2 ms

New answers                         18          18
Repeated answers                     0           0
Redundant answers                    0           0
Answers from earlier rounds          0           0
Departures suspected                11          11
Replacements placed                 11          11

Duplication waited 1.00 times as long.
