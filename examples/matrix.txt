2 -1 0 3
1 4 -2 0
0 5 1 -1
7 0 3 2
-3 2 6 1
4 4 -5 8
