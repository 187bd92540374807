80 workers, 50 blocks

                             Combined  Duplicated
Round 1                      471.8 ms    488.2 ms
Round 2                       90.3 ms    107.5 ms
Total wait                   562.1 ms    595.7 ms

New answers                       100         100
Repeated answers                    0           0
Redundant answers                   0           1
Answers from earlier rounds         0           0
Departures suspected               78          78
Replacements placed                78          78

Duplication waited 1.06 times as long.
