3 workers, 2 blocks

                             Combined  Duplicated
Round 1                      300.0 ms    300.0 ms
Round 2                      300.0 ms    300.0 ms
Round 3                      300.0 ms    300.0 ms
Total wait                   900.0 ms    900.0 ms

New answers                         6           6
Repeated answers                    3           3
Redundant answers                   0           0
Answers from earlier rounds         2           2
Departures suspected                1           1
Replacements placed                 1           1

Duplication waited 1.00 times as long.
