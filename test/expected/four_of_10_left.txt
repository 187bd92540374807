10 workers, 6 blocks

                             Combined  Duplicated
Round 1                      471.8 ms    473.5 ms
Round 2                      193.0 ms    221.6 ms
Round 3                      194.1 ms    286.1 ms
Total wait                   859.0 ms    981.2 ms

New answers                        18          18
Repeated answers                    0           0
Redundant answers                   0           5
Answers from earlier rounds         0           0
Departures suspected                6           6
Replacements placed                 6           6

Duplication waited 1.14 times as long.
