Product 1
-4000000019
-4000000026
-4000000009
-4000000028
-3999999999
-4000000030
-3999999989
-4000000032
-3999999979

Product 2
999999999999999999999999999999999999999999999999999999999999999999999999999999999999999999999999999999999999997999999996
-2000000000000000000000000000000000000000000000000000000000000000000000000000000000000000000000000000000000000002000000024
2999999999999999999999999999999999999999999999999999999999999999999999999999999999999999999999999999999999999998000000012
-4000000000000000000000000000000000000000000000000000000000000000000000000000000000000000000000000000000000000002000000036
4999999999999999999999999999999999999999999999999999999999999999999999999999999999999999999999999999999999999998000000028
-6000000000000000000000000000000000000000000000000000000000000000000000000000000000000000000000000000000000000002000000048
6999999999999999999999999999999999999999999999999999999999999999999999999999999999999999999999999999999999999998000000044
-8000000000000000000000000000000000000000000000000000000000000000000000000000000000000000000000000000000000000002000000060
8999999999999999999999999999999999999999999999999999999999999999999999999999999999999999999999999999999999999998000000060

18 workers, 9 blocks

                             Combined  Duplicated
Round 1                       21.0 ms     21.0 ms
Round 2                       21.0 ms     21.0 ms
Total wait                    42.0 ms     42.0 ms

New answers                        18          18
Repeated answers                    0           0
Redundant answers                   0           0
Answers from earlier rounds         0           0
Departures suspected                0           0
Replacements placed                 0           0

Duplication waited 1.00 times as long.
