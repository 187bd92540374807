 95.8 ms  worker 1 answers for piece 1 of round 1: new
118.3 ms  worker 2 answers for piece 2 of round 1: new
118.3 ms  round 1 is finished
125.1 ms  worker 3 answers for piece 3 of round 1: stale
235.4 ms  worker 2 answers for piece 2 of round 2: new
237.1 ms  worker 2 answers for piece 2 of round 2: repeated
618.3 ms  worker 1 seems to have left
618.3 ms  piece 1 goes to worker 2
668.3 ms  worker 3 seems to have left
668.3 ms  piece 3 goes to worker 2
734.5 ms  worker 2 answers for piece 1 of round 2: new
734.5 ms  round 2 is finished

3 workers, 2 blocks

                             Combined  Duplicated
Round 1                      118.3 ms    118.3 ms
Round 2                      616.2 ms    616.2 ms
Total wait                   734.5 ms    734.5 ms

New answers                         4           4
Repeated answers                    1           1
Redundant answers                   0           0
Answers from earlier rounds         1           1
Departures suspected                2           2
Replacements placed                 2           2

Duplication waited 1.00 times as long.
