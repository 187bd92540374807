8 workers, 6 blocks

                              Combined  Duplicated
Round 1                       497.8 ms    497.8 ms
Round 2                       232.5 ms    232.5 ms
Round 3                       889.4 ms   1778.7 ms
Total wait                   1619.7 ms   2509.0 ms

New answers                         18          18
Repeated answers                    15          15
Redundant answers                    0           0
Answers from earlier rounds          2           2
Departures suspected                 5           5
Replacements placed                  5           5

Duplication waited 1.55 times as long.
