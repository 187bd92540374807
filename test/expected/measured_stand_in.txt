3 workers, 3 blocks

                               Combined  Duplicated
Round 1                      40000.0 ms  40000.0 ms
Round 2                        374.0 ms    374.0 ms
Round 3                      40000.0 ms  40000.0 ms
Round 4                         80.0 ms     80.0 ms
Total wait                   80454.0 ms  80454.0 ms

New answers                          12          12
Repeated answers                      0           0
Redundant answers                     0           0
Answers from earlier rounds           0           0
Departures suspected                  1           1
Replacements placed                   1           1

Duplication waited 1.00 times as long.
