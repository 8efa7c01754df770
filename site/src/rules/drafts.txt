0 0 1 3 8 1 0 1 0 10 3 1 2 4 2 0 4 0 1 0 0 3 7 0 2 2 1 2 0 0 0 0 0 0 0 0 0 0 0 4 10 0 0 0 0 3 15 0 0 8
0 4 4 1 0 0 0 4 1 0 4 4 1 0 1 0 1 10 1 3 6 0 3 3 0 1 0 0 0 0 0 0 4 1 0 8 1 2 0 3 0 0 0 2 3 0 0 1 0 0
1 0 1 4 0 0 1 0 0 0 0 0 2 0 0 13 0 0 3 0 0 12 1 0 0 0 0 0 0 0 2 1 1 9 0 0 1 0 0 0 0 0 1 2 1 0 1 0 5 0
0 1 0 0 1 1 1 0 0 0 7 0 0 0 1 1 6 0 3 1 1 1 0 0 1 4 0 0 9 0 0 0 0 0 12 0 1 5 0 1 1 0 0 9 0 1 2 0 2 8
0 2 2 0 3 4 0 0 10 1 3 0 0 0 0 0 1 0 0 1 14 1 0 4 0 3 3 0 3 4 1 2 2 0 2 4 0 1 15 1 4 2 0 0 4 0 1 2 0 1
20 0 3 8 0 1 7 1 1 3 0 0 0 0 3 2 4 0 3 0 1 6 1 0 1 0 1 7 4 1 4 0 1 4 0 0 0 0 1 2 1 0 5 1 2 5 0 1 1 0
0 3 0 0 0 1 0 11 0 0 14 0 2 11 0 0 7 0 2 1 0 0 0 0 2 0 0 8 9 0 2 3 0 1 1 0 0 0 0 0 0 0 2 2 1 0 1 1 0 4
1 2 2 0 0 11 0 4 8 0 3 8 0 1 2 0 0 0 1 0 12 1 0 13 0 1 3 0 1 0 0 0 3 1 1 0 1 7 1 1 0 3 0 0 1 0 2 0 0 6
1 0 0 3 0 0 14 2 7 1 0 0 1 0 1 0 0 4 2 0 0 8 0 0 7 0 0 4 0 2 6 0 0 0 0 1 4 0 0 0 0 2 20 1 0 8 0 0 1 0
0 2 2 1 2 0 0 1 0 0 4 1 0 2 0 0 5 0 0 10 0 1 16 0 0 1 0 1 1 0 0 3 1 0 1 0 0 0 1 4 9 1 3 8 0 3 4 1 1 1
1 1 11 0 0 3 0 1 4 1 3 1 0 0 4 1 1 7 0 1 1 0 0 2 0 3 7 0 0 4 0 1 4 0 2 1 1 0 0 0 0 0 1 0 9 0 0 0 2 2
6 2 0 8 2 2 0 2 2 1 0 2 8 2 1 0 1 0 0 0 0 1 0 0 0 1 8 0 1 1 1 1 5 4 1 1 11 0 0 7 0 1 7 0 1 6 0 1 5 0
0 0 0 0 0 0 1 9 0 2 1 0 1 4 0 0 4 0 3 3 0 2 15 0 3 2 1 2 0 0 4 4 1 3 3 0 2 1 0 2 6 0 1 0 0 1 0 0 2 0
0 0 0 0 5 0 0 0 1 0 4 8 0 0 0 0 3 6 1 0 1 0 6 5 0 0 0 2 7 1 2 3 2 0 0 6 1 0 5 0 2 1 0 0 2 1 3 19 2 1
0 0 1 1 0 2 2 0 0 3 0 0 5 0 0 3 0 0 5 0 1 2 0 0 1 0 1 5 1 1 1 0 0 1 0 1 0 0 1 4 0 0 1 0 1 0 0 3 15 0
1 2 0 0 1 0 0 3 1 0 4 0 1 7 0 5 3 1 1 4 0 2 3 1 0 3 0 0 8 0 0 2 1 0 0 0 1 5 0 2 1 0 1 3 0 4 4 0 0 4
1 0 0 0 0 3 0 1 12 0 0 3 2 0 11 2 0 4 1 0 4 0 3 3 0 0 1 0 0 8 2 4 10 2 3 0 1 3 2 0 0 3 0 2 2 0 1 10 1 2
6 1 3 2 0 0 20 0 0 4 0 0 5 0 6 5 0 1 1 0 1 1 0 0 3 0 0 1 4 1 3 2 0 0 0 0 6 0 1 5 0 4 0 0 0 0 2 2 3 0
0 0 0 3 8 0 1 6 0 1 9 0 0 10 1 0 4 0 2 6 2 1 1 1 0 3 0 2 2 1 0 6 0 3 1 0 4 0 1 0 6 0 0 4 1 0 2 0 0 1
0 3 3 1 5 0 0 0 4 0 6 3 0 1 2 0 0 11 0 2 0 0 0 10 0 1 2 0 0 14 0 1 0 1 2 1 0 0 0 0 4 3 0 0 5 0 1 1 1 0
0 0 5 0 3 1 21 0 4 4 1 1 0 0 0 0 1 1 10 2 2 2 0 0 2 1 0 0 0 1 13 0 2 5 0 0 13 0 3 7 0 0 1 0 0 4 0 3 4 1
0 10 0 3 0 0 0 9 0 0 3 0 0 1 1 3 0 0 0 5 0 0 2 0 1 0 0 2 1 0 0 1 2 4 2 0 0 1 0 2 4 0 2 5 0 1 0 0 0 0
0 1 3 2 0 0 0 0 2 0 4 10 0 0 7 0 1 1 0 0 6 0 0 1 0 0 1 0 1 2 0 0 3 0 0 8 0 5 7 0 0 2 1 0 1 0 1 12 0 5
2 2 0 6 0 2 3 0 0 0 1 1 2 2 0 2 0 0 2 0 4 0 0 0 3 0 0 2 1 0 2 1 0 4 0 0 5 0 0 2 0 0 6 0 0 4 0 0 1 0
1 10 2 1 2 2 0 4 0 2 7 0 3 8 0 2 8 0 7 1 0 2 5 0 1 2 2 2 3 0 2 5 4 0 6 0 2 6 1 0 3 0 2 6 0 4 4 0 0 0
0 0 0 0 3 5 1 0 10 0 4 0 0 0 1 0 0 15 0 0 7 0 2 5 1 1 1 1 0 2 0 1 1 0 4 2 0 3 0 0 0 2 0 0 1 0 0 0 0 4
3 0 3 16 1 1 1 0 0 0 0 1 6 0 3 1 0 0 3 0 0 3 0 1 3 0 3 0 0 1 2 4 0 10 1 0 7 0 3 0 0 2 7 0 0 4 1 5 7 0
1 0 1 0 2 1 3 5 1 0 2 1 3 1 0 0 0 0 1 7 0 0 5 1 3 4 0 0 0 0 0 3 0 0 0 0 0 0 0 4 19 1 2 0 0 0 0 0 1 0
0 1 11 1 3 9 0 0 3 0 0 1 1 5 12 0 0 1 1 4 7 1 0 8 2 0 3 1 0 3 0 3 5 0 2 3 0 2 1 1 5 1 0 1 0 0 0 3 1 0
1 0 1 0 3 0 5 2 1 2 0 4 4 1 1 4 0 2 1 0 0 5 1 0 16 2 2 9 2 0 1 2 0 9 0 2 1 0 2 8 0 0 9 2 2 3 2 2 0 0
4 3 0 0 6 2 0 0 0 1 2 0 0 4 0 0 0 1 1 10 0 0 0 0 4 4 1 0 5 0 0 9 0 0 2 1 0 1 0 0 6 2 0 3 1 3 0 1 3 8
0 0 6 0 0 5 1 1 4 1 4 1 0 1 0 2 4 1 0 1 1 0 6 1 0 5 0 1 1 0 0 0 1 1 0 3 0 1 2 1 0 0 1 2 0 0 2 1 0 9
4 0 0 2 0 0 7 0 0 0 0 2 5 0 2 2 0 0 1 0 4 1 0 1 0 0 0 0 0 0 2 0 0 9 0 0 6 0 1 0 0 1 15 0 0 11 0 2 5 0
0 0 1 0 2 0 0 3 0 0 7 1 0 8 0 0 1 1 1 6 0 0 0 0 1 4 1 4 6 0 2 10 0 0 1 1 1 11 1 0 0 0 3 6 0 1 0 1 0 3
0 2 3 1 0 5 0 3 9 0 0 6 0 3 0 0 3 0 0 1 9 0 1 1 0 0 1 0 0 7 0 1 13 0 1 1 0 2 11 0 0 1 0 0 0 0 0 0 0 1
6 0 1 0 2 1 12 0 1 0 0 0 9 0 4 5 0 4 2 0 0 10 0 0 2 0 0 0 0 4 1 0 0 1 0 0 7 0 1 3 0 0 1 1 0 1 0 0 1 0
0 0 0 3 0 1 0 1 0 1 1 5 0 8 0 0 11 0 0 0 0 2 3 0 1 0 0 0 2 0 0 10 1 0 0 2 3 2 0 0 1 0 0 0 0 0 10 0 2 6
0 1 3 0 0 2 0 0 1 0 0 2 1 0 3 2 3 0 0 2 1 0 0 1 0 1 11 0 1 4 0 1 2 0 0 1 2 0 1 0 0 0 1 0 1 0 2 8 0 1
1 2 1 4 0 1 4 0 0 1 1 0 0 0 1 6 1 0 6 0 0 0 0 2 5 0 3 0 1 2 1 1 0 0 1 6 9 0 1 4 0 0 5 0 0 1 1 0 2 0
2 3 0 0 3 0 1 8 2 3 5 0 1 4 0 0 4 0 3 0 0 0 4 1 0 2 1 3 7 0 4 13 0 1 1 0 0 7 0 0 1 0 0 1 0 3 14 0 1 0
1 0 5 0 0 5 0 7 1 0 0 0 0 2 2 1 0 11 1 0 1 0 2 2 0 3 0 0 5 1 0 0 7 0 1 5 0 1 7 1 1 6 0 0 1 0 0 0 0 0
5 1 0 4 1 1 1 0 3 4 0 0 5 1 0 0 0 0 8 0 0 4 0 0 12 1 0 5 0 0 2 1 0 1 1 1 1 0 0 8 0 2 4 1 0 0 0 0 0 0
4 11 0 0 2 0 4 10 0 0 1 0 0 14 0 4 2 1 3 4 0 1 6 0 0 1 0 0 4 0 2 0 0 0 0 1 2 1 0 0 5 1 1 2 0 1 3 0 2 3
1 0 10 0 0 1 2 1 2 2 0 1 0 4 9 0 0 5 1 1 3 0 0 4 0 0 6 0 0 8 0 1 9 1 0 4 0 3 1 0 2 0 0 0 4 0 1 0 1 1
1 0 0 0 1 4 1 2 1 9 3 0 1 0 0 9 0 2 1 0 3 0 1 0 7 0 0 1 0 0 1 0 3 9 0 0 4 2 0 1 0 3 3 1 3 0 0 0 1 0
2 5 0 1 2 0 0 8 2 0 0 0 1 1 1 2 3 0 0 0 1 0 4 0 0 3 0 1 2 1 1 0 0 0 7 0 2 0 0 0 2 0 2 6 0 1 0 0 1 1
0 2 1 1 3 10 2 1 0 0 0 3 0 0 0 0 0 1 0 2 9 3 1 0 1 0 1 0 1 1 0 10 2 0 1 1 0 1 1 0 0 2 0 4 8 0 0 4 3 1
20 0 0 3 1 0 7 0 1 6 1 2 1 0 0 4 0 7 3 1 4 0 1 2 3 0 2 1 0 0 5 0 4 0 0 0 15 0 0 0 0 4 2 0 0 0 1 0 4 0
2 12 0 1 5 0 4 3 0 0 0 1 0 2 2 4 1 0 0 2 0 1 1 1 1 2 0 0 0 0 2 7 2 4 1 0 0 8 0 0 1 1 1 1 0 2 0 2 2 6
0 1 5 0 1 13 0 2 2 0 1 1 0 0 2 0 2 5 0 3 2 1 0 0 0 0 3 1 4 6 1 1 3 0 4 0 0 2 7 0 0 2 0 0 3 2 0 14 0 2
1 0 2 4 0 0 0 0 0 2 1 0 6 1 1 3 0 2 9 0 0 1 1 2 4 0 2 0 0 4 4 0 0 2 0 0 1 0 1 4 0 3 0 0 0 0 0 0 7 1
0 13 0 0 5 0 0 1 0 0 6 0 3 19 0 0 3 1 2 2 4 0 0 0 2 4 0 1 11 0 1 13 1 2 0 1 1 1 1 0 4 0 0 4 1 4 2 0 3 4
0 1 5 0 6 2 1 0 0 2 0 3 0 1 1 0 1 11 0 0 2 0 1 0 0 0 0 1 0 6 2 0 0 0 1 2 0 1 1 0 0 1 0 0 19 0 2 9 1 0
6 1 1 9 0 0 0 0 0 0 1 0 0 0 2 5 0 0 3 0 0 13 0 1 3 0 0 7 1 1 0 2 1 11 0 0 2 0 2 16 0 0 4 1 1 4 1 1 5 1
3 3 2 1 9 2 0 0 1 1 0 1 0 1 0 2 5 0 0 1 0 3 1 0 2 8 0 1 0 0 1 4 0 1 13 0 0 4 1 2 1 0 2 3 0 0 8 0 5 5
2 2 11 0 0 0 1 2 6 0 2 1 0 2 2 0 0 0 0 1 3 1 0 7 0 3 0 0 0 1 0 1 1 1 3 2 0 0 15 0 5 0 0 0 1 0 0 2 0 0
2 0 1 3 0 1 7 0 0 1 1 3 1 0 0 2 0 2 4 1 0 0 1 0 0 0 0 0 1 1 7 1 1 2 1 1 3 0 0 0 0 1 9 0 1 2 0 2 0 0
0 2 0 1 8 0 0 1 0 0 0 1 2 2 0 1 1 0 1 3 0 0 0 1 2 7 0 2 0 0 1 7 0 1 7 1 0 9 0 0 5 0 1 7 0 0 2 0 1 1
1 1 6 0 1 4 1 0 9 3 1 1 0 0 1 2 6 5 0 0 15 0 1 2 0 1 2 1 4 3 0 2 5 1 3 4 0 0 7 0 0 2 0 1 0 0 2 8 0 0
7 2 0 7 0 4 3 2 1 0 0 0 5 0 0 3 0 0 2 2 0 1 2 1 12 0 2 8 0 1 1 0 2 2 0 0 8 0 1 1 0 0 4 0 0 1 2 0 1 1
1 1 1 1 5 0 2 1 0 0 3 0 1 0 0 0 8 0 1 5 0 2 0 0 2 0 0 0 0 0 0 2 1 6 2 0 3 1 0 0 4 0 0 7 0 0 8 2 1 2
1 1 13 0 1 2 0 0 1 0 1 2 0 0 2 0 0 0 0 0 14 2 0 9 1 0 0 0 2 1 0 0 0 0 0 5 1 0 2 0 1 2 1 0 3 0 1 7 0 1
2 0 0 1 0 1 4 1 1 19 1 0 4 0 3 2 0 0 4 0 0 1 0 0 3 0 0 1 0 0 1 0 2 3 0 1 0 0 0 3 0 0 10 0 0 18 0 0 0 0
0 0 2 0 1 1 2 2 0 5 4 0 2 2 0 3 2 0 2 2 1 1 2 0 2 0 0 4 8 0 4 2 0 0 2 2 0 1 2 1 2 0 1 9 0 2 10 0 3 0
0 1 4 1 0 0 0 1 10 0 1 4 0 3 2 0 0 5 0 1 0 1 2 1 0 1 0 0 2 1 0 4 3 0 0 6 0 0 0 0 0 0 0 1 9 1 0 2 1 2
0 0 2 3 0 2 1 0 4 1 1 0 9 1 2 10 0 2 0 0 3 4 0 1 9 0 1 0 0 2 0 1 0 1 0 2 1 0 3 3 0 1 2 0 0 4 0 4 1 1
0 9 0 6 5 0 3 11 1 0 9 0 1 0 0 3 5 1 1 2 1 1 1 1 1 0 0 0 4 0 1 0 0 6 1 2 1 4 0 0 2 0 0 0 0 2 1 0 0 17
0 2 6 0 0 3 3 1 0 1 0 10 1 2 0 0 0 8 0 0 0 1 2 3 1 5 2 0 2 19 2 0 1 1 3 8 1 2 0 1 0 2 0 0 2 0 1 4 0 3
1 0 0 4 1 3 9 0 0 2 1 0 0 0 2 0 0 0 13 0 1 1 0 2 3 0 1 2 0 1 7 0 1 4 0 2 17 1 0 0 3 0 2 3 1 1 0 1 1 1
1 4 2 0 1 0 1 8 1 4 0 0 0 3 0 3 4 2 1 0 0 0 2 0 4 16 0 0 4 0 0 0 0 9 3 0 4 1 0 0 11 1 0 6 1 0 0 0 0 0
1 1 1 2 0 7 1 2 15 1 1 2 1 0 2 0 1 11 1 2 3 0 0 1 0 1 3 0 0 0 2 4 4 1 0 4 0 0 1 0 0 9 0 0 5 0 0 4 0 1
1 0 0 5 0 1 0 0 0 4 1 4 3 0 3 1 0 6 0 0 6 2 0 5 1 0 0 2 0 3 1 0 1 13 0 2 9 0 0 0 1 0 1 0 1 1 0 1 0 0
2 4 0 1 1 0 1 3 0 1 1 0 4 6 0 0 0 1 3 12 0 1 4 1 1 1 0 0 5 0 2 6 0 0 1 0 0 1 0 2 0 1 1 4 0 4 3 0 0 0
1 1 1 0 3 1 0 1 1 0 2 0 0 0 3 1 3 5 0 1 0 0 3 1 0 5 11 0 2 6 0 0 8 0 0 3 0 0 6 1 1 1 3 1 1 1 0 5 0 0
2 0 2 9 1 0 0 0 0 2 1 2 4 0 2 8 0 1 4 0 3 0 0 0 2 0 1 2 1 0 0 0 3 20 1 0 0 0 2 2 0 1 4 0 0 1 0 2 1 0
3 6 1 0 2 0 1 6 0 1 0 2 1 14 3 0 2 0 1 1 1 1 1 2 1 2 0 2 6 0 1 4 0 0 6 2 1 2 0 0 8 0 1 9 0 1 6 1 0 5
1 3 4 0 0 2 0 1 2 0 2 17 1 0 1 1 2 2 0 3 2 0 0 4 0 4 7 0 3 0 0 0 9 0 3 3 1 2 3 0 1 8 0 0 0 0 2 6 1 0
1 1 0 6 1 0 0 0 1 17 0 0 5 0 0 4 0 0 4 0 2 5 1 0 8 1 0 3 0 2 5 2 1 8 0 0 0 0 0 1 0 2 4 2 5 5 1 7 0 0
0 3 0 0 0 1 1 1 0 0 1 0 0 10 1 6 0 2 0 1 5 0 2 0 1 1 1 2 8 1 1 0 0 3 16 0 0 0 0 1 0 0 0 14 1 0 6 0 1 0
0 0 0 0 0 0 0 1 3 0 3 0 0 0 0 1 1 2 1 0 2 0 1 2 0 4 0 0 0 5 0 4 6 1 0 5 0 0 0 0 0 0 0 0 4 0 0 1 0 0
8 0 1 0 0 1 2 0 1 1 0 1 1 1 0 5 0 1 2 1 1 5 0 0 1 0 1 0 0 1 10 1 4 1 0 1 3 0 1 3 0 1 0 0 0 5 0 0 2 1
0 1 0 0 0 0 1 4 0 3 3 0 1 7 0 1 0 0 3 4 0 3 2 2 1 2 0 2 3 0 0 3 1 0 4 0 0 0 0 3 1 2 8 13 0 1 17 0 1 14
0 0 0 0 1 4 0 0 8 0 0 1 0 0 2 2 1 1 0 0 0 1 0 0 1 5 8 0 0 0 1 7 1 0 1 1 0 1 11 0 8 2 0 0 11 0 0 3 0 1
0 1 0 0 1 0 1 0 0 3 1 1 2 1 0 12 0 1 6 2 1 12 0 2 7 0 0 0 0 1 10 0 0 2 1 0 9 2 0 12 3 1 0 0 2 3 0 1 9 0
4 1 0 3 0 1 1 17 0 0 5 1 1 2 0 0 4 0 0 3 0 0 8 0 2 0 0 1 9 0 0 3 1 0 0 0 1 0 0 3 0 0 0 5 0 0 3 0 1 8
0 0 2 0 0 0 1 2 4 0 0 4 1 0 6 1 1 5 0 2 0 0 2 1 0 0 7 0 0 7 0 4 2 0 2 1 0 5 1 0 4 1 0 0 5 0 1 0 1 3
7 1 1 6 0 2 0 0 0 4 0 0 5 0 0 16 0 1 0 0 0 0 1 0 6 0 1 9 0 1 0 1 2 4 0 3 5 1 4 0 0 2 0 0 0 0 0 3 3 0
2 7 0 1 2 0 3 1 0 1 15 0 0 4 0 0 18 0 3 4 0 0 16 0 0 2 1 0 3 0 3 3 0 2 5 0 0 0 0 2 9 0 2 9 0 0 2 1 1 0
0 0 18 1 0 0 0 1 1 1 0 0 0 0 0 0 0 2 0 2 9 0 4 7 1 1 2 0 1 6 0 1 0 0 1 0 1 0 0 2 3 1 0 2 5 0 1 10 1 0
2 0 1 1 2 2 1 0 1 2 0 1 0 0 0 0 0 1 0 1 0 1 0 0 4 2 1 5 0 0 6 0 11 10 0 0 4 0 0 6 0 1 3 2 1 2 0 3 2 0
3 5 0 0 0 0 0 10 0 2 5 0 1 3 0 0 1 1 0 8 0 1 24 1 0 7 0 5 4 1 0 4 2 2 8 0 1 9 1 0 5 2 2 3 0 1 2 0 0 1
1 0 2 3 8 6 0 0 4 0 0 0 1 0 1 0 0 7 0 0 1 0 0 5 0 2 6 0 1 11 0 0 1 0 1 0 0 1 4 0 1 3 0 2 1 0 0 4 0 2
1 0 6 3 1 0 0 1 3 4 0 0 1 0 0 1 1 0 1 0 1 4 1 0 4 0 0 4 0 0 1 0 2 2 0 1 1 0 3 5 0 3 1 2 0 2 0 0 0 0
3 6 0 3 10 0 1 1 0 1 4 1 3 0 0 0 6 0 2 3 0 0 4 0 4 6 0 1 6 0 1 5 1 0 2 0 0 6 1 1 1 3 0 1 0 1 0 2 0 4
1 0 5 0 0 14 0 0 11 1 0 0 0 0 9 0 1 5 0 3 0 0 2 3 1 3 0 3 2 4 0 1 0 0 8 8 0 6 7 2 0 1 0 9 3 0 2 2 0 0
0 1 0 1 1 0 7 0 1 4 0 0 9 0 2 18 0 2 3 1 3 4 1 0 0 0 0 7 0 0 2 0 1 0 3 1 0 0 0 1 0 0 5 0 5 5 0 1 1 1
1 7 0 0 2 0 2 8 1 0 4 2 0 0 0 0 5 0 0 3 0 1 19 0 1 3 1 0 1 0 0 1 0 1 10 0 1 1 0 2 1 0 1 5 1 0 4 2 1 3
0 0 3 0 1 0 0 4 4 0 2 2 0 2 1 0 1 1 0 5 1 0 0 0 1 1 0 0 1 0 0 1 7 0 6 0 0 6 10 2 0 7 0 2 0 2 0 4 0 1
0 0 0 4 0 4 1 0 1 1 3 3 2 3 1 4 0 0 2 0 1 1 0 1 0 0 0 9 0 0 11 0 1 1 0 0 5 0 2 5 0 3 1 0 2 0 0 2 18 1
0 4 0 1 1 1 0 1 0 1 5 0 2 7 0 1 0 0 2 4 5 0 1 1 3 9 1 0 10 0 3 0 0 0 2 1 0 3 0 0 2 0 1 0 0 0 7 0 1 0
0 0 0 1 0 3 0 0 3 1 2 3 1 3 11 0 0 5 0 0 7 0 0 0 0 1 3 0 1 20 0 0 4 0 0 10 1 0 8 0 4 9 0 2 2 2 0 8 1 1
2 1 1 15 1 4 0 1 0 14 1 0 3 0 0 2 0 2 0 0 5 0 0 0 5 0 0 3 0 0 1 1 0 1 0 0 2 0 5 1 0 6 2 1 0 6 0 3 0 0
0 6 1 0 4 0 2 1 0 0 8 0 2 8 2 1 1 1 0 11 0 2 1 0 3 2 0 0 0 0 1 1 0 0 14 1 3 3 0 0 5 0 0 2 0 0 9 0 2 8
1 0 4 0 0 0 1 4 1 0 0 1 1 2 2 0 0 0 1 1 2 0 1 5 0 1 2 0 0 1 1 3 11 1 0 3 0 0 10 0 1 9 1 2 6 0 0 5 0 1
9 0 1 5 0 1 12 1 0 0 0 1 5 0 0 0 0 0 0 0 0 10 1 0 9 0 2 0 0 1 1 0 0 0 0 1 18 0 2 2 1 0 2 0 2 1 1 0 2 0
0 1 0 0 15 0 0 2 0 10 18 0 1 4 0 2 1 0 0 0 1 0 4 1 1 1 0 0 4 2 0 2 0 2 2 0 0 0 0 0 6 0 1 6 0 0 2 1 4 2
0 2 0 0 1 1 0 0 1 0 2 6 0 3 0 0 4 4 1 3 0 1 2 0 4 0 6 1 0 0 3 3 2 0 1 4 1 1 7 3 0 5 0 3 0 0 4 2 0 2
7 0 3 3 0 2 0 0 1 21 0 0 7 0 0 1 1 0 5 0 2 1 0 2 3 1 0 6 0 0 1 0 1 5 0 0 4 0 0 0 0 0 0 0 0 2 0 2 1 2
0 1 1 2 1 2 0 6 0 0 12 0 0 3 0 7 0 0 0 24 0 0 1 0 2 3 0 2 5 0 2 1 4 0 1 0 0 3 1 1 4 0 0 5 0 0 5 0 2 22
0 0 1 1 0 0 0 1 3 0 1 4 1 0 1 0 0 3 0 1 0 1 0 11 0 0 5 0 0 1 0 0 5 2 5 4 0 0 6 2 1 15 1 4 6 1 1 3 0 0
5 1 0 1 0 1 0 0 0 0 0 1 5 2 0 0 1 0 4 0 1 1 0 0 1 0 0 0 0 0 1 0 0 0 0 1 11 0 1 3 0 4 10 0 0 3 0 0 0 0
1 5 0 0 0 0 2 8 0 0 0 0 1 3 0 0 1 1 9 6 0 2 11 1 2 1 2 1 2 0 0 12 0 2 3 0 0 4 1 1 3 0 0 19 0 1 14 1 0 7
2 2 9 0 0 4 0 0 1 1 0 2 2 0 10 0 0 2 1 6 14 0 2 6 2 0 5 0 0 4 0 2 5 3 0 1 0 0 7 0 2 0 0 0 1 0 0 7 0 0
3 2 8 2 1 0 6 0 2 25 0 1 0 0 0 10 0 4 1 0 0 1 0 0 3 0 3 0 0 3 13 0 0 0 0 1 10 1 4 0 0 1 1 1 0 1 0 0 7 1
1 7 0 0 0 0 0 1 1 0 4 0 3 10 1 1 3 0 1 8 1 0 0 0 3 0 0 0 0 1 0 0 0 2 2 0 1 2 0 0 5 0 0 0 0 0 0 0 0 0
1 1 13 0 4 1 1 0 3 2 0 1 0 0 2 0 0 6 0 0 8 3 2 10 0 0 1 0 0 0 0 4 8 0 2 1 0 2 1 0 2 4 0 1 5 0 0 8 1 1
6 0 0 6 0 0 22 0 0 0 0 0 2 0 0 1 1 1 3 0 1 6 0 1 6 0 2 0 0 2 8 0 0 0 0 0 0 0 2 2 2 0 7 0 0 27 0 6 1 0
1 11 0 6 1 1 1 6 1 2 0 0 1 2 0 0 5 0 1 17 1 1 5 3 0 1 0 5 1 0 0 0 0 1 3 0 1 1 0 1 20 0 1 4 0 0 3 2 2 2
0 0 3 0 1 2 1 0 2 0 1 6 1 0 3 0 1 4 0 2 6 2 0 2 1 1 0 0 2 6 1 3 9 0 7 1 0 0 10 0 0 2 0 2 4 1 2 0 0 1
3 0 3 4 0 4 1 0 0 0 0 1 8 0 0 5 0 5 1 1 0 1 0 2 9 1 2 1 0 0 5 0 11 0 0 0 0 0 0 1 0 2 1 0 0 9 0 0 22 0
0 0 1 3 4 1 2 3 0 1 10 0 5 13 0 0 10 1 1 4 0 0 12 0 4 2 1 0 0 0 0 8 0 4 0 2 4 1 1 0 12 0 1 8 0 0 2 0 0 2
0 1 7 0 1 1 1 0 8 0 0 4 0 1 7 0 0 1 0 0 1 2 0 7 0 2 4 0 3 1 0 0 7 0 0 0 0 0 0 1 1 1 0 1 3 0 2 8 0 0
0 1 1 2 0 1 1 0 0 1 0 2 0 0 1 1 0 0 2 0 0 1 2 0 2 0 0 5 0 1 2 0 0 1 0 1 4 2 0 0 0 1 4 1 2 6 0 1 3 0
0 0 4 0 1 0 2 0 0 0 3 0 0 2 0 0 2 0 2 1 0 3 1 0 2 2 0 0 1 0 0 2 2 0 1 2 2 0 0 0 3 0 0 1 1 0 1 1 0 0
1 3 0 1 2 2 0 1 7 0 2 3 1 3 1 0 1 0 0 0 7 0 0 0 1 0 5 0 0 0 0 0 0 0 0 4 0 0 7 0 1 7 0 1 2 0 0 2 0 1
1 0 1 0 0 0 12 0 10 0 1 0 5 0 1 0 0 0 1 1 2 4 0 0 7 0 0 0 0 0 12 1 1 1 2 0 1 0 1 8 1 0 0 2 1 9 0 4 3 1
0 1 0 2 8 1 0 3 2 0 0 1 5 3 0 0 1 1 1 22 0 1 12 0 4 3 0 0 4 1 0 5 0 0 0 1 0 2 0 0 12 0 6 0 0 0 1 0 5 3
0 1 17 0 2 2 0 5 2 0 0 3 0 3 17 0 1 1 0 0 0 0 0 1 0 2 3 0 0 0 0 1 1 3 0 9 0 0 13 0 3 0 1 0 2 0 0 0 0 6
3 0 1 2 0 2 4 0 0 9 0 2 0 0 0 1 0 2 5 0 0 0 0 0 9 0 0 7 0 0 4 0 1 7 1 0 0 0 3 1 0 2 2 0 1 2 0 0 4 0
0 8 0 1 10 0 4 5 0 3 0 1 0 5 2 3 0 0 0 0 0 3 4 0 0 2 0 1 3 0 3 4 0 0 3 0 4 1 0 0 1 0 0 0 0 0 0 0 1 2
0 2 7 1 1 3 0 0 1 0 2 14 0 5 4 0 2 4 0 1 2 0 2 3 0 5 0 0 1 2 0 1 12 1 0 1 0 1 7 0 3 0 0 0 1 1 6 2 0 1
0 0 1 3 0 1 5 0 0 10 0 1 5 0 1 3 2 0 2 1 1 0 0 1 5 0 2 4 0 1 0 0 0 3 0 0 4 1 10 1 0 0 3 0 0 3 0 0 4 0
0 13 0 0 9 0 4 0 0 1 7 0 0 1 0 0 2 0 0 3 0 0 6 0 0 2 0 0 3 2 0 5 0 0 4 0 8 0 0 1 1 0 1 1 1 0 10 0 1 4
1 0 1 1 0 1 3 2 3 0 0 7 0 4 0 0 3 20 0 0 5 2 0 0 1 1 5 0 0 1 0 3 4 0 0 2 0 2 5 0 0 0 0 0 4 0 0 5 0 0
1 0 0 2 0 1 2 0 0 20 0 0 0 0 0 0 0 0 2 0 0 3 0 1 3 0 0 0 0 0 4 0 0 5 0 0 2 0 2 0 0 3 3 1 1 8 1 0 6 0
0 2 0 2 0 0 0 0 0 0 4 0 2 4 0 0 0 0 0 2 0 2 0 0 2 0 3 0 5 4 0 10 0 1 6 1 5 5 0 2 0 0 0 9 0 1 4 0 0 1
0 0 5 1 2 9 0 3 3 0 0 0 1 0 2 0 3 4 0 2 5 0 0 7 0 2 0 0 0 3 1 1 4 0 1 5 1 0 6 0 2 2 0 0 0 0 0 5 0 1
14 0 0 4 0 0 4 0 0 2 0 2 1 0 0 3 0 1 6 0 4 7 0 0 1 0 0 4 2 0 1 0 0 5 0 6 0 0 1 0 0 1 1 0 0 4 1 0 0 0
1 8 0 0 2 0 1 1 0 2 3 0 4 0 0 1 0 0 0 7 1 0 6 0 0 1 0 3 2 1 0 2 1 2 1 0 0 2 0 0 3 0 1 4 0 3 0 0 3 0
0 0 1 0 0 10 0 0 0 0 0 0 0 0 8 0 0 3 0 0 1 0 0 3 1 0 3 0 5 6 0 1 0 0 0 1 0 1 2 0 1 2 0 0 4 2 0 8 0 1
3 0 2 3 0 0 0 0 2 5 1 0 0 0 3 2 0 3 0 0 3 2 1 1 0 0 1 1 1 0 0 0 2 4 0 1 3 1 1 3 0 3 1 0 0 1 0 8 0 0
2 11 0 0 7 0 0 0 1 0 4 1 1 1 0 1 12 0 1 1 0 0 9 1 1 3 0 1 14 1 5 0 2 2 0 0 4 1 0 1 0 0 7 0 0 0 3 0 5 4
0 1 2 0 6 9 1 1 7 0 1 0 0 0 6 0 1 1 0 2 0 0 0 2 0 0 0 0 3 0 2 2 10 1 3 3 1 1 0 4 1 2 0 0 7 1 0 7 0 2
4 0 0 9 0 0 1 0 0 0 0 1 0 2 2 4 0 1 2 0 0 1 0 0 3 1 2 15 0 0 1 0 0 5 0 3 13 1 2 7 0 1 10 1 3 0 2 0 1 1
3 1 0 1 4 0 1 9 1 0 1 0 1 11 0 6 4 1 2 1 0 2 0 3 0 3 0 0 1 0 1 11 0 2 12 0 1 2 0 0 28 0 0 0 0 1 0 1 0 2
0 0 2 0 0 4 0 2 10 0 1 0 0 2 5 0 0 1 1 2 0 0 0 5 0 0 3 0 10 0 0 3 5 0 2 12 0 0 1 0 0 0 0 3 2 0 0 1 0 2
7 0 1 5 0 4 4 0 0 3 1 1 0 2 0 3 4 1 7 0 1 2 0 4 3 3 0 8 1 1 1 1 0 1 2 2 0 0 1 4 0 3 2 0 3 1 0 3 6 1
3 0 0 1 2 0 5 0 0 1 0 0 0 6 0 0 0 0 1 10 0 1 1 0 0 0 1 0 6 0 0 2 0 1 12 0 2 0 0 0 15 1 0 4 0 0 3 1 0 2
1 0 4 1 0 2 0 1 5 2 0 7 1 2 1 0 1 1 0 0 2 0 7 0 0 0 3 0 0 1 0 0 9 0 0 7 0 5 0 1 0 3 0 0 8 1 1 2 0 1
4 0 2 4 1 0 1 0 0 1 0 0 1 1 1 3 0 3 1 0 1 1 3 0 9 0 0 10 0 0 1 0 1 2 1 3 2 0 0 9 1 0 4 0 0 1 0 0 6 1
0 2 0 2 10 0 0 2 2 3 2 0 3 0 0 1 0 2 3 1 0 1 10 1 0 5 0 0 9 0 2 7 0 0 1 0 0 10 0 1 1 0 1 5 1 2 2 0 0 2
0 3 0 3 1 0 4 3 6 0 1 3 0 0 1 1 3 0 0 1 3 0 3 6 0 5 9 0 0 3 1 1 1 0 2 2 0 0 4 0 0 1 0 3 7 1 3 4 0 5
8 0 0 2 0 1 9 0 0 0 0 2 8 2 1 1 0 1 0 1 1 1 0 5 5 0 0 1 2 2 5 0 2 3 0 0 6 0 1 0 0 1 0 1 2 6 0 2 5 1
1 5 0 3 3 2 1 1 0 1 5 1 1 1 0 3 2 0 0 0 1 0 3 0 2 0 1 1 0 0 0 1 0 1 0 0 0 4 0 4 2 1 0 11 2 4 9 0 1 3
0 0 0 0 0 2 1 1 1 2 5 2 2 0 1 0 1 5 0 0 2 0 0 4 0 4 1 1 0 1 0 0 2 0 0 1 1 0 7 0 0 5 0 3 0 0 0 2 1 1
4 0 3 3 0 4 10 0 0 2 1 0 2 0 0 0 0 5 1 0 2 0 0 0 0 2 1 0 0 1 0 0 1 1 0 4 14 0 4 2 1 8 28 1 1 5 1 6 9 0
0 12 1 1 2 0 0 12 1 1 0 0 2 2 0 0 15 1 0 5 0 1 3 0 5 4 0 1 1 0 0 0 1 0 0 0 1 1 1 0 2 0 0 1 0 1 0 0 0 2
1 0 1 0 0 1 3 0 3 0 0 0 0 0 1 1 1 5 0 1 0 0 1 0 0 0 0 0 1 4 0 3 5 0 1 2 0 5 5 0 0 1 0 0 5 0 0 1 0 0
1 0 1 0 0 3 8 0 4 8 1 0 6 0 2 10 0 2 1 0 3 0 0 0 8 0 1 1 0 0 4 1 3 3 0 0 5 0 0 6 0 1 1 0 1 3 0 1 1 1
1 2 0 0 0 0 3 0 0 11 4 0 0 1 0 1 3 1 0 0 0 2 1 0 3 5 0 0 2 0 0 1 1 0 1 1 0 0 0 1 5 1 1 0 0 1 6 1 1 5
2 0 9 0 4 3 0 0 10 0 1 17 0 0 17 1 1 7 1 3 0 0 0 0 0 0 2 0 0 0 0 2 7 0 0 0 0 2 8 1 2 4 0 0 5 1 0 1 0 0
3 0 0 0 0 1 8 0 0 1 0 0 0 0 1 0 1 0 6 0 0 4 0 0 1 0 0 6 0 0 3 0 0 0 0 2 4 0 0 2 1 5 4 0 2 2 0 1 1 0
3 0 1 1 11 1 0 5 3 1 3 2 1 2 1 3 1 0 0 2 0 2 0 0 1 7 0 0 11 0 1 2 0 0 1 0 0 3 0 3 1 0 0 4 0 0 13 1 4 0
0 1 0 0 0 4 0 0 11 0 3 3 0 1 10 0 1 3 3 1 0 0 0 3 0 1 0 1 1 12 0 0 6 0 1 2 0 0 5 0 1 0 0 2 4 4 3 0 0 0
0 1 5 4 0 0 8 0 0 1 0 7 18 0 2 11 1 2 12 0 0 4 0 0 4 0 0 2 0 0 1 1 2 14 0 1 11 0 0 2 1 1 1 0 2 7 0 0 3 0
0 1 0 2 4 0 0 3 0 4 2 0 2 1 0 1 2 0 1 1 0 0 1 2 0 3 0 0 11 0 0 8 0 2 1 0 1 3 2 6 1 0 1 1 0 1 0 1 2 5
0 0 0 0 0 0 1 0 5 1 0 0 0 0 9 0 2 7 0 1 4 0 1 2 0 0 2 0 0 3 0 0 4 1 0 3 0 1 5 1 0 12 0 1 2 0 0 8 0 1
5 0 0 2 0 0 6 0 3 0 2 4 3 0 1 2 0 1 0 0 0 4 0 0 0 1 1 3 0 3 3 0 0 3 3 2 1 0 2 9 4 2 11 0 0 1 0 0 4 1
6 0 0 3 8 0 2 1 0 0 13 0 0 6 0 2 0 0 0 1 0 2 9 0 5 5 1 0 4 1 1 7 0 1 1 0 1 4 3 0 2 0 0 1 1 2 3 1 1 12
0 1 1 0 0 8 0 0 2 0 1 1 1 0 8 0 1 5 0 0 1 0 2 1 0 0 1 0 0 7 2 0 1 1 0 0 2 1 5 0 2 3 0 0 4 0 0 3 0 2
2 1 0 6 0 0 3 0 3 5 1 0 6 0 0 6 4 2 0 1 0 1 0 0 1 0 0 0 1 0 2 0 2 4 0 0 5 0 1 0 2 0 5 0 0 2 0 1 21 0
1 3 0 4 10 0 0 0 0 2 0 0 1 5 0 2 8 1 2 13 0 0 0 2 0 0 1 0 0 0 1 12 0 1 11 0 1 0 0 1 2 2 2 8 1 0 5 0 0 2
0 5 5 0 0 7 2 3 5 0 3 5 0 0 9 0 4 5 0 1 2 0 1 1 0 0 4 0 0 0 0 0 6 0 0 3 0 1 0 0 0 0 0 0 3 0 2 2 0 0
4 0 0 0 0 1 4 0 4 1 1 3 0 0 1 6 0 2 1 1 1 1 0 1 0 0 0 0 0 0 0 0 0 2 0 0 1 0 0 6 0 0 1 0 0 1 1 1 1 0
0 11 0 0 2 0 1 2 0 4 2 0 0 4 0 2 3 1 0 2 1 7 3 0 1 0 1 1 6 0 0 13 1 0 4 0 1 4 1 1 0 0 0 12 0 4 4 0 1 0
0 0 6 1 0 5 0 10 16 1 2 3 0 0 5 1 1 2 1 1 0 1 1 0 0 0 6 0 1 0 0 0 7 0 2 2 1 14 1 0 0 2 1 1 5 0 1 12 1 0
7 0 1 17 0 0 1 3 6 6 0 0 0 0 1 12 0 1 3 0 2 6 0 1 5 0 1 3 0 0 3 0 0 4 0 4 6 0 0 3 0 0 17 0 0 1 0 0 16 0
3 8 0 2 5 0 1 3 0 0 22 2 2 1 0 1 1 2 4 1 0 1 1 1 1 8 0 2 2 1 1 0 0 0 5 0 1 0 1 1 8 0 0 4 2 0 2 0 0 2
0 0 8 0 0 37 0 1 8 0 0 2 0 0 2 0 2 1 0 1 7 0 0 3 0 1 11 0 2 7 0 0 7 0 0 2 1 1 2 1 0 3 0 0 6 0 4 4 0 5
3 0 3 15 0 0 4 0 2 1 0 5 10 0 1 4 2 2 2 1 0 5 0 1 5 0 0 8 0 2 0 0 0 8 0 4 3 1 3 0 1 1 2 0 1 4 0 0 1 0
0 9 0 1 3 5 1 4 0 2 1 1 0 3 1 0 3 1 4 7 0 1 5 0 0 3 0 1 2 0 0 9 0 4 2 0 1 8 0 1 3 0 0 0 0 0 3 1 0 0
1 0 0 2 2 5 0 1 1 0 4 6 0 1 4 0 0 7 0 2 0 0 0 0 1 0 0 1 0 1 0 1 8 0 7 0 1 0 1 0 0 0 0 1 0 0 1 2 0 5
13 0 1 0 0 0 4 0 3 3 0 3 3 0 1 2 0 0 0 1 2 0 0 2 0 0 0 1 0 0 4 0 2 1 0 0 2 0 1 5 0 1 0 3 2 0 0 1 1 0
1 0 0 3 10 0 1 14 0 2 1 0 2 8 1 4 1 1 0 21 1 0 0 0 0 5 0 2 1 0 1 0 0 1 13 0 1 5 0 0 1 0 2 2 0 1 0 0 6 2
0 0 1 0 0 4 0 0 0 0 0 1 0 0 1 0 3 0 0 0 0 1 3 12 0 0 2 0 3 0 0 3 0 0 0 2 0 0 0 2 0 3 2 1 4 0 0 4 0 1
0 0 1 4 0 0 3 0 0 1 0 4 3 0 1 2 1 0 1 1 0 3 0 1 1 0 1 12 0 2 1 0 0 1 1 0 4 0 0 0 0 7 4 0 1 0 0 1 0 1
0 0 0 2 2 1 0 6 0 2 4 0 0 0 1 1 4 2 1 1 0 0 1 1 3 3 0 1 4 0 0 10 0 0 8 0 2 4 0 1 2 0 0 0 1 1 1 0 0 2
0 1 0 1 1 2 0 3 2 6 1 16 0 0 5 0 2 1 0 0 3 0 1 4 0 2 23 1 2 7 3 1 7 0 0 9 0 3 1 0 0 4 0 0 6 1 0 7 1 1
0 0 1 4 0 2 1 0 0 3 0 0 7 0 1 6 0 0 5 0 1 14 0 3 14 0 1 11 1 0 1 0 0 6 0 0 1 0 1 2 1 0 2 2 1 0 1 0 0 0
0 0 0 1 13 0 0 2 1 0 1 0 2 4 0 1 1 0 3 1 0 2 1 0 0 6 0 1 2 1 0 5 0 0 7 1 0 5 0 4 2 2 1 6 0 0 2 0 0 2
0 2 1 1 10 0 0 0 11 0 0 0 1 2 2 0 0 4 0 0 10 0 1 0 0 0 0 2 0 2 0 0 11 1 0 2 0 1 1 0 8 2 0 0 5 0 1 4 1 0
4 0 3 2 0 1 3 1 2 2 0 0 4 2 2 0 1 1 0 2 0 11 0 3 3 0 1 0 3 0 2 0 0 0 0 0 2 1 0 0 1 0 2 0 3 1 0 0 2 1
2 1 0 0 0 1 0 0 2 1 15 0 2 1 0 1 1 1 1 10 1 1 0 0 1 2 0 0 14 0 2 0 0 1 7 0 1 1 0 0 5 1 1 6 0 4 6 2 1 4
1 0 2 0 0 7 0 0 0 0 1 2 0 0 7 0 0 2 0 1 6 0 0 3 0 7 6 0 0 1 0 1 3 1 1 0 1 1 3 0 2 7 1 1 5 0 1 4 1 0
0 0 3 4 0 2 0 0 1 0 0 1 4 1 1 2 0 2 14 2 1 2 1 1 1 0 5 0 1 2 9 1 2 11 0 0 2 0 1 12 0 0 15 0 1 2 2 0 2 0
0 2 0 0 2 0 4 5 0 0 1 3 5 1 0 0 3 2 2 3 1 0 4 1 0 2 0 0 0 0 0 0 0 0 10 2 0 0 0 0 1 0 3 11 0 0 3 0 5 0
0 0 8 0 3 1 0 0 6 1 2 8 0 0 14 0 0 2 0 1 8 0 0 6 0 0 5 2 0 4 0 0 5 0 1 3 1 4 8 0 1 0 1 9 0 0 0 3 0 0
7 1 0 3 0 1 1 0 1 9 0 1 0 0 8 0 1 1 11 3 0 1 0 0 2 0 0 0 0 1 2 1 0 6 0 0 4 0 4 3 0 2 4 0 1 0 0 2 3 0
0 1 0 0 2 0 1 6 0 3 3 0 0 11 0 1 1 0 0 2 1 0 3 0 0 1 0 2 8 1 0 2 1 0 4 0 0 1 1 0 12 0 0 9 0 0 0 0 0 9
0 1 4 0 1 0 0 2 0 0 0 1 0 1 3 1 1 1 3 7 0 0 0 1 2 2 12 5 0 1 2 1 4 0 0 2 0 2 0 0 0 1 0 1 2 0 1 0 1
