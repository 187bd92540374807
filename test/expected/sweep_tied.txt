5 workers, 1 round

Blocks  Scheme      Total wait    Median      95th     Worst
     2  Combined       36.0 ms   36.0 ms   36.0 ms   36.0 ms
     2  Duplicated     36.0 ms   36.0 ms   36.0 ms   36.0 ms
     4  Combined       36.0 ms   36.0 ms   36.0 ms   36.0 ms
     4  Duplicated     36.0 ms   36.0 ms   36.0 ms   36.0 ms
     5  Combined      120.0 ms  120.0 ms  120.0 ms  120.0 ms
     5  Duplicated    120.0 ms  120.0 ms  120.0 ms  120.0 ms

Best combined: 4 blocks
Best duplicated: 4 blocks
With each at its best, duplication waited 1.00 times as long.
