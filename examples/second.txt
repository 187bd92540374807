100000000000000000000
-7
0
1
