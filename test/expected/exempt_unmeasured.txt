6 workers, 4 blocks

                             Combined  Duplicated
Round 1                       86.8 ms    118.8 ms
Round 2                      110.8 ms    458.4 ms
Round 3                      361.1 ms    466.1 ms
Round 4                      327.6 ms    983.9 ms
Total wait                   886.3 ms   2027.2 ms

New answers                        16          16
Repeated answers                    0           0
Redundant answers                   0           4
Answers from earlier rounds         0           0
Departures suspected                3           3
Replacements placed                 3           3

Duplication waited 2.29 times as long.
