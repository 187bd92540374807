3 workers, 3 blocks

                               Combined  Duplicated
Round 1                       1569.1 ms   1569.1 ms
Round 2                        768.6 ms    768.6 ms
Round 3                        591.3 ms    591.3 ms
Round 4                        652.7 ms    652.7 ms
Round 5                        816.9 ms    816.9 ms
Round 6                        559.9 ms    559.9 ms
Round 7                        618.8 ms    618.8 ms
Round 8                        698.6 ms    698.6 ms
Round 9                        625.4 ms    625.4 ms
Round 10                       804.3 ms    804.3 ms
Round 11                       704.9 ms    704.9 ms
Round 12                       741.0 ms    741.0 ms
Round 13                       725.6 ms    725.6 ms
Round 14                       788.8 ms    788.8 ms
Round 15                       805.3 ms    805.3 ms
Round 16                       675.4 ms    675.4 ms
Round 17                       536.2 ms    536.2 ms
Round 18                       655.5 ms    655.5 ms
Round 19                       583.0 ms    583.0 ms
Round 20                       609.2 ms    609.2 ms
Total wait                   14530.3 ms  14530.3 ms

New answers                          60          60
Repeated answers                     85          85
Redundant answers                     0           0
Answers from earlier rounds         295         295
Departures suspected                  2           2
Replacements placed                   3           3

Duplication waited 1.00 times as long.
