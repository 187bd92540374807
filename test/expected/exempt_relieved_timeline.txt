 546.3 ms  worker 1 answers for piece 1 of round 1: new
 550.0 ms  worker 2 seems to have left
 550.0 ms  worker 3 seems to have left
 550.0 ms  piece 2 goes to worker 1
 550.0 ms  piece 3 goes to worker 1
 559.8 ms  worker 2 is back
 578.7 ms  worker 1 answers for piece 1 of round 1: repeated
 696.5 ms  worker 2 answers for piece 2 of round 1: new
 730.3 ms  worker 2 answers for piece 2 of round 1: repeated
 748.1 ms  worker 1 answers for piece 1 of round 1: repeated
 788.8 ms  worker 1 answers for piece 1 of round 1: repeated
 790.3 ms  worker 2 answers for piece 2 of round 1: repeated
 834.8 ms  worker 1 answers for piece 1 of round 1: repeated
 869.2 ms  worker 1 answers for piece 1 of round 1: repeated
 871.8 ms  worker 2 answers for piece 2 of round 1: repeated
 884.5 ms  worker 2 answers for piece 2 of round 1: repeated
 942.5 ms  worker 1 answers for piece 1 of round 1: repeated
1063.1 ms  worker 2 answers for piece 2 of round 1: repeated
1101.6 ms  worker 2 answers for piece 2 of round 1: repeated
1102.9 ms  worker 2 answers for piece 2 of round 1: repeated
1111.5 ms  worker 2 answers for piece 2 of round 1: repeated
1112.6 ms  worker 1 answers for piece 1 of round 1: repeated
1116.4 ms  worker 2 answers for piece 2 of round 1: repeated
1143.2 ms  worker 2 answers for piece 2 of round 1: repeated
1267.6 ms  worker 2 answers for piece 2 of round 1: repeated
1275.3 ms  worker 1 answers for piece 1 of round 1: repeated
1300.9 ms  worker 1 answers for piece 2 of round 1: repeated
1370.3 ms  worker 2 answers for piece 2 of round 1: repeated
1569.1 ms  worker 1 answers for piece 3 of round 1: new
1569.1 ms  round 1 is finished
1569.1 ms  piece 3 goes to worker 2
1706.0 ms  worker 1 answers for piece 3 of round 1: stale
1741.0 ms  worker 1 answers for piece 3 of round 1: stale
1795.9 ms  worker 1 answers for piece 3 of round 1: stale
1824.0 ms  worker 1 answers for piece 3 of round 1: stale
1909.0 ms  worker 1 answers for piece 3 of round 1: stale
2140.2 ms  worker 2 answers for piece 2 of round 2: new
2220.2 ms  worker 1 answers for piece 1 of round 2: new
2232.5 ms  worker 2 answers for piece 2 of round 2: repeated
2278.1 ms  worker 1 answers for piece 1 of round 2: repeated
2289.6 ms  worker 2 answers for piece 2 of round 2: repeated
2337.7 ms  worker 2 answers for piece 3 of round 2: new
2337.7 ms  round 2 is finished

3 workers, 3 blocks

                              Combined  Duplicated
Round 1                      1569.1 ms   1569.1 ms
Round 2                       768.6 ms    768.6 ms
Total wait                   2337.7 ms   2337.7 ms

New answers                          6           6
Repeated answers                    24          24
Redundant answers                    0           0
Answers from earlier rounds          5           5
Departures suspected                 2           2
Replacements placed                  3           3

Duplication waited 1.00 times as long.
