12 workers, 6 blocks

                             Combined  Duplicated
Round 1                       95.7 ms    112.3 ms
Round 2                      103.4 ms    108.9 ms
Round 3                      104.0 ms    104.0 ms
Round 4                      112.9 ms   1012.1 ms
Round 5                      109.3 ms    118.0 ms
Total wait                   525.2 ms   1455.4 ms

New answers                        30          30
Repeated answers                    0           0
Redundant answers                   0          14
Answers from earlier rounds         0           0
Departures suspected                0           0
Replacements placed                 0           0

Duplication waited 2.77 times as long.
