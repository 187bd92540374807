4 workers, 4 blocks

                              Combined  Duplicated
Round 1                       100.0 ms    100.0 ms
Round 2                       374.0 ms    374.0 ms
Round 3                       441.0 ms    441.0 ms
Round 4                       100.0 ms    100.0 ms
Total wait                   1015.0 ms   1015.0 ms

New answers                         16          16
Repeated answers                     0           0
Redundant answers                    0           0
Answers from earlier rounds          0           0
Departures suspected                 2           2
Replacements placed                  3           3

Duplication waited 1.00 times as long.
