Product 1
2
4
6
8
10
12

2,000 workers, 1 block

                              Combined  Duplicated
Round 1                      5994.0 ms   5994.0 ms
Total wait                   5994.0 ms   5994.0 ms

New answers                          1           1
Repeated answers                     0           0
Redundant answers                    0           0
Answers from earlier rounds          0           0
Departures suspected                 0           0
Replacements placed                  0           0

Duplication waited 1.00 times as long.
