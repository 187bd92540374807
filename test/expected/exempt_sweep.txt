5 workers, 20 rounds

Blocks  Scheme      Total wait    Median      95th     Worst
     1  Combined     2460.0 ms  120.0 ms  126.0 ms  126.0 ms
     1  Duplicated   2460.0 ms  120.0 ms  126.0 ms  126.0 ms
     2  Combined     1461.0 ms   72.0 ms   75.0 ms   75.0 ms
     2  Duplicated   1461.0 ms   72.0 ms   75.0 ms   75.0 ms
     3  Combined     1816.0 ms   84.0 ms  180.0 ms  190.0 ms
     3  Duplicated   1934.0 ms   96.0 ms  180.0 ms  190.0 ms
     4  Combined     2222.0 ms   96.0 ms  100.0 ms  398.0 ms
     4  Duplicated   2251.0 ms   96.0 ms  100.0 ms  427.0 ms
     5  Combined     3908.0 ms  180.0 ms  190.0 ms  398.0 ms
     5  Duplicated   3908.0 ms  180.0 ms  190.0 ms  398.0 ms

Best combined: 2 blocks
Best duplicated: 2 blocks
With each at its best, duplication waited 1.00 times as long.
