Product 1
-1
-1
-1

Product 2
12 2
34 4
56 6

Product 3
-1
-1
-1

4 workers, 2 blocks

                             Combined  Duplicated
Round 1                       96.9 ms     96.9 ms
Round 2                      171.8 ms    617.7 ms
Round 3                      120.3 ms    207.7 ms
Total wait                   389.0 ms    922.3 ms

New answers                         6           6
Repeated answers                    0           1
Redundant answers                   0           2
Answers from earlier rounds         1           1
Departures suspected                0           2
Replacements placed                 0           2

Duplication waited 2.37 times as long.
