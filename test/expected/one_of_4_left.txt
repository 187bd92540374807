Product 1
-3
11
-7
-23
-11
11

Product 2
-3
11
-7
-23
-11
11

Product 3
-3
11
-7
-23
-11
11

4 workers, 2 blocks

                             Combined  Duplicated
Round 1                      496.1 ms    496.1 ms
Round 2                      214.9 ms    214.9 ms
Round 3                      168.1 ms    168.1 ms
Total wait                   879.1 ms    879.1 ms

New answers                         6           6
Repeated answers                    0           0
Redundant answers                   0           0
Answers from earlier rounds         0           0
Departures suspected                3           3
Replacements placed                 3           3

Duplication waited 1.00 times as long.
