1 0
2 -1
3 5
4 2
