3 workers, 2 rounds

Blocks  Scheme      Total wait   Median     95th    Worst
     1  Combined       gave up  gave up  gave up  gave up
     1  Duplicated     gave up  gave up  gave up  gave up
     2  Combined       gave up  gave up  gave up  gave up
     2  Duplicated     gave up  gave up  gave up  gave up

Best combined: none
Best duplicated: none
