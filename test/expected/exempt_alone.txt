3 workers, 3 blocks

                              Combined  Duplicated
Round 1                       465.0 ms    465.0 ms
Round 2                      1105.0 ms   1105.0 ms
Round 3                      1080.0 ms   1080.0 ms
Round 4                      1080.0 ms   1080.0 ms
Total wait                   3730.0 ms   3730.0 ms

New answers                         12          12
Repeated answers                     0           0
Redundant answers                    0           0
Answers from earlier rounds          0           0
Departures suspected                 2           2
Replacements placed                  3           3

Duplication waited 1.00 times as long.
