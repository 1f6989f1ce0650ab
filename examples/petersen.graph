# The Petersen graph. Each line has a node, and then some of its neighbors.
0 1 4 5
1 2 6
2 3 7
3 4 8
4 9
5 7 8
6 8 9
7 9
