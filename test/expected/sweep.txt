6 workers, 22 rounds

Blocks  Scheme      Total wait    Median      95th     Worst
     1  Combined     2301.6 ms  100.8 ms  118.8 ms  123.6 ms
     1  Duplicated   2301.6 ms  100.8 ms  118.8 ms  123.6 ms
     2  Combined     1255.8 ms   57.0 ms   66.0 ms   66.0 ms
     2  Duplicated   1318.2 ms   58.8 ms   67.8 ms   69.0 ms
     3  Combined      897.2 ms   40.4 ms   45.2 ms   46.0 ms
     3  Duplicated   1642.0 ms   46.0 ms  142.8 ms  216.0 ms
     4  Combined      836.1 ms   33.6 ms   81.0 ms   98.1 ms
     4  Duplicated   1699.8 ms   35.1 ms  180.0 ms  233.1 ms
     5  Combined     1647.9 ms   80.1 ms  129.6 ms  162.0 ms
     5  Duplicated   2217.3 ms   82.8 ms  201.6 ms  233.1 ms
     6  Combined     3194.0 ms  108.0 ms  437.4 ms  566.4 ms
     6  Duplicated   3194.0 ms  108.0 ms  437.4 ms  566.4 ms

Best combined: 4 blocks
Best duplicated: 2 blocks
With each at its best, duplication waited 1.58 times as long.
