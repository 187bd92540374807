9 workers, 6 blocks

                              Combined  Duplicated
Round 1                      1997.8 ms   1997.8 ms
Round 2                       331.4 ms    331.4 ms
Round 3                      2225.8 ms   2225.8 ms
Total wait                   4555.0 ms   4555.0 ms

New answers                         18          18
Repeated answers                     0           0
Redundant answers                    0           0
Answers from earlier rounds          0           0
Departures suspected                 7           7
Replacements placed                  7           7

Duplication waited 1.00 times as long.
