6 workers, 4 blocks

                             Combined  Duplicated
Round 1                       86.8 ms    118.8 ms
Round 2                      108.4 ms    108.4 ms
Round 3                      112.0 ms    112.0 ms
Round 4                      109.2 ms   1114.9 ms
Total wait                   416.5 ms   1454.1 ms

New answers                        16          16
Repeated answers                    0           0
Redundant answers                   0           4
Answers from earlier rounds         0           0
Departures suspected                0           0
Replacements placed                 0           0

Duplication waited 3.49 times as long.
