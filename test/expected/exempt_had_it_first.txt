 550.0 ms  worker 2 seems to have left
 550.0 ms  worker 3 seems to have left
 550.0 ms  piece 2 goes to worker 1
 550.0 ms  piece 3 goes to worker 1
 712.7 ms  worker 2 is back
 808.0 ms  worker 2 answers for piece 2 of round 1: new
 950.0 ms  worker 1 seems to have left
 950.0 ms  piece 1 goes to worker 2
 950.0 ms  piece 3 goes to worker 2
1009.1 ms  worker 1 is back
1009.8 ms  worker 1 answers for piece 1 of round 1: new
1241.7 ms  worker 2 answers for piece 3 of round 1: new
1241.7 ms  round 1 is finished
1348.5 ms  worker 2 answers for piece 2 of round 2: new
1500.6 ms  worker 2 answers for piece 3 of round 2: new
1952.4 ms  worker 1 answers for piece 1 of round 2: new
1952.4 ms  round 2 is finished

3 workers, 3 blocks

                              Combined  Duplicated
Round 1                      1241.7 ms   1241.7 ms
Round 2                       710.8 ms    710.8 ms
Total wait                   1952.4 ms   1952.4 ms

New answers                          6           6
Repeated answers                     0           0
Redundant answers                    0           0
Answers from earlier rounds          0           0
Departures suspected                 3           3
Replacements placed                  4           4

Duplication waited 1.00 times as long.
