Product 1
-3
11
-7
-23
-11
11

Product 2
100000000000000000002 6
299999999999999999996 -12
500000000000000000006 18
-699999999999999999992 24
900000000000000000010 30
1100000000000000000000 0

Product 3
-3
11
-7
-23
-11
11

Product 4
100000000000000000002 6
299999999999999999996 -12
500000000000000000006 18
-699999999999999999992 24
900000000000000000010 30
1100000000000000000000 0

Product 5
-3
11
-7
-23
-11
11

