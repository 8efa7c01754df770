1 2 1 3 8 1 0 5 0 10 3 1 2 4 2 0 31 0 1 2 0 3 15 0 2 19 1 2 0 0 0 1 0 0 2 0 0 9 0 4 17 1 0 0 0 3 23 2 0 8
0 4 4 1 0 9 0 4 21 0 4 0 1 0 1 0 6 13 1 3 16 1 3 19 0 1 0 2 0 0 0 0 4 1 1 6 2 2 0 3 2 27 0 2 0 0 0 8 0 0
2 0 1 4 0 0 4 0 0 0 0 1 2 1 0 14 0 0 11 0 0 12 1 0 0 0 1 0 0 0 2 1 1 10 0 3 17 0 0 0 0 0 1 2 5 0 1 3 6 0
0 1 0 0 4 1 0 0 0 0 7 0 0 0 1 1 8 0 3 2 1 1 2 0 2 4 0 0 9 0 0 16 0 2 5 0 1 5 0 1 2 0 0 39 0 1 3 0 2 15
0 5 2 0 5 5 0 0 28 1 3 5 0 0 0 0 1 3 0 1 13 1 0 23 0 0 3 0 5 34 1 2 3 0 2 4 0 3 8 1 6 19 0 2 11 0 1 2 0 1
20 0 3 15 0 3 7 1 1 3 0 0 0 0 3 2 4 3 26 0 1 8 1 0 4 0 4 19 4 1 4 0 2 10 0 0 0 0 2 2 1 2 18 1 2 14 0 1 6 0
1 3 0 0 20 1 0 11 0 0 14 0 2 14 0 0 11 0 2 7 0 0 0 0 1 0 0 8 12 0 2 4 0 1 1 0 1 0 0 0 5 0 3 12 1 0 6 1 0 19
1 3 6 0 0 12 0 4 8 0 3 8 0 2 4 0 3 15 1 0 19 1 0 48 0 1 3 1 5 0 0 0 3 1 1 5 1 8 5 1 0 3 0 0 1 3 6 21 0 6
1 0 2 3 0 0 14 2 7 3 0 0 1 0 1 0 0 6 5 0 4 14 0 1 10 0 0 12 0 2 7 0 0 0 0 1 4 0 0 17 0 2 20 1 0 8 0 0 29 0
0 7 2 1 2 0 0 5 0 0 9 1 2 11 0 0 5 0 0 10 0 1 18 0 0 1 0 2 4 0 0 16 1 0 1 0 0 5 1 4 17 1 3 10 0 3 4 1 1 1
1 1 14 0 0 3 1 1 22 1 3 1 0 2 3 2 11 47 0 1 24 0 1 2 0 3 31 0 0 10 0 4 16 0 2 19 1 0 0 0 0 0 1 3 9 0 0 0 3 2
15 2 0 18 2 2 22 2 2 1 0 2 17 2 1 0 1 2 30 0 0 12 0 0 0 5 1 3 1 1 11 1 5 4 1 1 20 0 0 7 0 1 46 0 8 13 0 1 5 0
4 0 0 0 2 0 1 9 0 2 1 0 3 3 0 6 9 0 3 42 0 2 26 0 3 2 1 4 0 1 4 10 1 3 11 0 3 1 0 2 6 0 3 28 0 1 0 0 2 6
0 0 11 0 5 0 0 0 1 0 4 8 0 0 12 0 3 45 1 0 1 1 6 5 1 0 0 2 7 1 1 3 6 0 0 6 1 0 7 1 2 12 0 2 2 1 3 19 2 0
0 0 3 3 0 2 4 0 5 23 0 0 5 0 0 3 0 0 20 0 1 4 0 0 1 0 1 29 1 1 1 0 1 6 0 1 0 0 7 4 0 0 4 0 1 0 0 3 17 0
1 3 0 0 20 0 0 15 1 0 4 0 1 10 0 5 4 1 1 4 0 2 3 1 0 1 0 0 12 0 0 5 1 0 0 0 1 5 0 3 19 0 1 7 0 4 4 0 0 15
1 0 13 0 0 3 0 1 12 0 0 4 2 0 13 2 0 24 1 0 12 0 4 3 0 3 1 0 5 8 2 7 20 2 4 19 3 3 9 0 0 3 0 2 26 0 1 10 1 2
11 1 3 2 0 0 21 0 3 4 0 0 2 0 6 5 0 1 13 0 1 3 0 0 30 0 0 3 4 1 3 2 0 16 0 2 19 0 1 5 0 4 0 0 2 8 2 2 3 0
0 6 0 3 19 0 1 6 0 1 9 0 0 10 2 0 11 0 2 18 0 1 1 1 0 6 0 2 3 1 0 6 0 3 1 0 4 0 1 1 6 0 1 4 1 0 6 0 0 1
2 3 3 1 5 0 0 0 4 0 10 4 0 1 2 0 2 11 1 4 0 0 0 10 0 1 2 0 0 20 0 1 0 1 0 1 0 0 0 0 4 3 0 3 5 0 2 1 1 0
30 0 5 0 3 1 23 0 4 4 1 1 20 0 0 4 1 1 10 2 2 2 0 0 22 1 0 0 0 1 13 0 2 14 0 0 13 0 4 7 0 0 1 0 0 16 0 3 4 1
1 12 0 3 36 0 2 17 0 0 3 0 0 1 1 3 0 0 0 12 0 1 5 0 1 33 0 2 1 0 0 9 2 4 2 0 0 1 0 2 4 0 4 15 0 1 2 0 0 0
0 3 9 2 0 0 0 3 4 0 4 16 0 0 7 0 2 1 0 0 7 0 0 1 0 0 1 0 2 3 0 4 3 0 0 8 0 5 12 0 0 2 1 0 2 2 1 18 0 5
2 2 0 6 0 2 9 0 1 2 3 1 31 2 1 6 0 0 5 0 4 0 1 2 13 0 2 2 1 0 6 1 4 4 0 0 7 0 0 3 0 0 6 0 0 4 0 0 1 0
1 13 2 1 2 2 0 4 0 2 60 0 3 9 0 2 10 0 7 1 0 2 5 1 1 17 2 3 3 0 2 5 4 0 6 0 2 6 1 0 3 0 2 6 0 0 6 0 0 2
0 0 0 0 3 0 1 0 10 0 4 0 0 0 1 0 0 18 0 2 7 0 2 5 1 8 1 1 0 2 0 1 6 0 6 2 0 3 16 0 0 2 0 0 6 0 0 10 0 4
12 0 1 27 1 1 32 0 0 0 0 1 6 0 3 7 0 0 6 0 0 3 0 1 8 0 3 0 0 1 2 4 0 1 1 0 43 0 4 16 0 2 26 0 1 4 1 11 13 0
1 2 1 0 2 1 3 18 1 0 26 1 3 19 0 0 0 0 6 7 0 0 20 2 6 11 0 0 0 0 0 4 0 0 0 0 1 5 0 4 30 1 2 12 0 0 0 0 1 0
0 0 21 1 3 9 0 0 3 0 1 1 3 5 12 0 0 1 3 4 7 1 0 23 2 0 6 1 0 3 0 3 5 0 3 3 0 2 7 1 4 3 0 1 0 0 0 3 1 0
1 0 2 19 4 0 5 2 1 5 0 4 4 1 2 4 0 2 8 0 1 15 1 0 16 2 2 7 2 0 29 2 0 32 0 2 14 1 2 8 0 0 9 2 2 3 2 7 2 0
8 4 0 0 6 2 0 35 0 2 2 0 0 4 0 0 0 1 1 23 0 0 0 0 4 4 1 0 9 0 0 9 0 0 2 1 0 1 0 0 6 2 0 3 1 3 0 1 3 12
0 0 6 0 0 23 1 1 15 1 7 2 0 1 0 2 4 14 0 1 7 0 4 4 0 3 5 1 1 0 0 0 1 1 0 3 0 3 2 1 1 10 1 3 12 0 9 1 0 2
4 0 5 2 0 0 13 0 0 0 0 2 5 0 2 2 0 0 3 0 4 1 0 1 0 0 0 16 0 0 2 0 0 10 0 0 6 0 1 0 0 3 36 0 0 13 0 2 5 0
5 6 1 0 6 0 0 20 0 0 7 1 0 14 0 0 3 1 1 6 0 6 31 0 2 2 1 4 6 0 6 24 0 0 1 1 1 11 1 0 81 0 3 9 0 1 3 1 0 3
0 2 4 1 7 12 0 9 13 0 0 6 0 3 0 0 2 0 0 2 16 0 1 7 0 1 5 0 0 28 0 1 7 0 1 9 0 2 13 0 0 1 0 0 0 0 0 0 0 1
6 0 1 0 2 1 27 0 1 1 0 0 9 0 4 5 0 4 35 0 0 15 0 0 2 0 0 0 0 4 1 0 0 2 0 1 7 1 2 8 0 0 2 1 1 1 0 1 1 0
0 9 0 3 0 1 0 6 0 8 11 5 0 56 0 1 14 0 0 0 0 2 11 0 1 2 0 0 17 0 0 25 1 0 1 2 3 11 0 0 1 0 0 0 0 0 15 0 2 7
0 1 9 1 0 2 0 0 1 0 0 2 1 0 3 2 5 0 0 2 1 0 3 1 0 1 14 0 1 4 0 1 0 0 0 1 2 0 7 0 0 3 1 0 11 0 2 8 0 3
1 2 1 4 0 1 9 0 0 32 1 0 4 0 1 17 1 0 6 0 4 0 0 2 5 0 3 5 1 2 8 1 0 2 1 6 22 0 1 4 0 0 9 0 0 1 1 0 2 0
3 22 0 0 3 0 1 12 2 3 5 0 1 26 0 4 4 0 2 1 0 0 20 1 0 2 1 3 41 0 4 13 0 1 1 0 1 7 0 0 1 0 0 18 0 1 14 0 10 0
1 0 11 0 0 13 0 7 9 0 0 10 0 2 2 1 1 6 1 0 1 0 2 2 0 3 6 0 6 4 0 0 13 0 1 10 0 6 7 1 1 7 0 0 11 0 0 0 0 6
5 1 7 5 1 1 1 0 3 7 0 0 5 1 0 21 0 0 21 0 0 34 0 4 12 1 0 5 0 0 2 1 3 29 1 8 1 1 2 8 0 2 4 1 0 0 0 0 0 0
4 12 0 1 2 0 4 10 0 2 1 0 0 14 0 4 2 1 3 16 0 1 6 0 2 2 0 0 31 0 2 0 0 0 5 1 2 1 0 7 6 0 1 17 0 2 3 0 2 3
2 0 10 0 0 3 2 1 14 2 3 6 0 4 11 0 0 5 1 1 6 0 0 4 0 0 38 0 0 8 0 6 4 1 0 4 0 3 23 0 2 0 0 0 4 0 1 10 1 1
4 0 0 28 1 4 1 2 1 13 3 3 1 0 0 9 0 2 16 0 3 0 1 0 22 0 0 1 0 0 1 0 6 9 0 0 7 2 3 1 0 3 3 1 3 0 0 0 80 0
2 5 0 1 2 0 0 16 2 0 4 0 1 1 1 5 29 0 0 2 2 0 4 0 0 3 0 1 7 1 1 0 0 0 34 0 2 0 0 2 2 0 2 6 0 1 0 0 1 1
1 2 1 1 3 10 3 1 0 0 0 5 0 0 3 0 4 9 0 8 9 3 9 13 1 0 1 0 1 1 0 10 2 0 3 1 0 1 1 0 0 22 0 4 10 0 0 5 3 1
21 0 0 25 1 0 7 0 1 10 1 4 1 0 0 23 0 18 47 1 4 6 1 2 24 0 2 7 0 2 5 0 4 23 0 0 12 0 0 3 0 4 2 2 0 0 1 0 11 0
3 33 0 1 11 0 4 3 0 0 0 1 0 7 2 4 2 0 0 6 1 3 1 1 2 13 0 3 0 0 2 14 2 5 11 0 0 11 0 1 1 1 2 1 0 2 0 2 5 28
0 1 25 0 1 21 1 2 3 0 1 9 0 0 2 0 2 14 0 3 21 1 6 0 0 0 3 1 4 6 1 1 3 0 4 0 0 2 7 0 0 2 0 0 3 2 0 24 0 2
1 0 2 5 0 0 1 0 0 6 1 0 15 1 3 12 0 2 10 1 0 1 1 3 13 0 0 0 0 4 4 0 1 2 0 1 1 0 1 4 0 4 12 0 2 0 0 0 9 1
0 13 0 0 5 1 1 2 0 0 7 0 3 28 0 0 3 1 2 2 4 0 10 0 2 4 0 1 12 0 2 7 1 2 0 1 6 6 1 1 4 0 0 4 1 4 2 0 10 14
0 1 5 0 6 3 1 0 0 3 0 3 0 1 1 0 1 16 0 0 3 0 1 4 0 0 0 1 3 6 2 0 0 0 1 4 0 6 1 0 0 1 0 0 38 1 2 23 1 0
18 1 1 17 2 0 3 0 0 0 1 0 13 0 12 17 0 3 5 0 0 13 0 1 5 5 0 7 1 1 24 2 1 11 0 0 26 0 20 18 0 0 4 1 1 9 1 1 6 1
3 4 2 1 9 2 0 0 1 1 0 1 0 1 0 2 5 0 7 1 0 3 1 0 2 8 1 1 0 0 1 4 0 1 14 0 0 14 1 2 8 0 2 5 0 0 23 0 7 5
2 2 11 0 0 0 1 3 36 0 2 1 0 4 2 0 2 5 0 1 3 1 0 7 0 3 0 0 0 1 0 1 1 1 3 4 1 1 20 0 5 1 0 0 1 0 0 2 0 0
9 0 6 5 0 1 7 0 0 3 1 3 35 0 0 21 0 2 14 1 0 0 1 0 2 0 0 0 1 1 10 1 1 2 1 1 3 0 2 15 0 1 19 0 1 2 0 3 0 0
0 2 0 1 19 0 0 5 0 1 0 1 2 10 0 1 1 0 1 10 0 1 0 1 2 15 0 2 5 0 1 13 0 1 10 1 3 9 0 0 13 0 1 8 0 0 3 0 1 3
1 1 6 0 1 9 1 0 9 3 1 1 0 0 2 2 3 5 0 13 21 0 1 16 0 1 31 1 4 33 0 2 21 1 3 4 0 0 10 0 5 6 0 1 0 0 2 8 0 0
9 2 0 7 0 4 3 2 1 0 0 0 6 0 0 10 1 0 2 2 2 29 0 1 32 0 2 9 0 1 1 0 3 3 0 0 9 0 1 2 0 0 25 0 0 28 2 0 12 1
1 1 1 1 5 0 2 5 0 1 3 0 1 1 0 0 8 0 2 11 0 2 27 0 2 6 0 0 1 0 0 15 1 6 2 0 3 1 0 0 4 0 0 7 0 2 8 2 1 28
1 1 16 0 7 4 0 0 43 0 1 4 0 0 5 0 2 18 0 0 14 2 0 9 1 0 0 0 4 4 0 0 0 0 0 17 1 0 2 0 1 4 1 0 3 0 1 9 0 1
2 0 0 1 0 1 4 1 1 43 1 0 5 0 3 4 0 0 5 0 0 8 0 0 6 0 3 9 0 0 9 0 2 3 0 1 2 0 0 6 0 4 10 0 0 7 0 0 4 0
0 6 2 0 1 1 2 2 0 5 22 0 2 2 0 3 3 0 2 11 1 1 2 1 2 0 0 5 8 0 4 2 0 1 2 2 0 1 2 1 2 0 2 15 0 2 12 0 3 5
0 1 6 1 0 3 0 1 10 0 1 13 0 3 2 0 0 57 0 1 9 1 2 7 1 1 0 0 2 15 0 4 3 0 0 6 0 0 0 0 0 1 0 2 9 2 0 7 2 2
0 0 2 16 0 0 3 0 4 17 1 0 9 1 2 33 0 2 16 0 3 24 0 1 10 0 1 17 0 2 0 1 0 1 0 2 1 0 3 3 0 7 9 0 0 14 0 4 1 1
0 9 0 12 5 0 3 11 1 0 21 0 1 5 0 3 9 1 1 3 1 1 13 1 1 14 0 3 4 0 6 8 0 6 1 2 1 12 0 0 2 0 0 0 0 2 3 0 0 17
0 2 8 0 0 3 3 4 2 1 0 10 1 2 0 0 1 8 0 6 5 1 2 12 1 9 2 0 2 35 2 0 4 1 4 0 1 2 0 1 0 2 0 1 2 0 1 5 0 3
11 0 0 7 1 3 9 0 0 2 1 0 9 0 2 7 0 0 16 0 1 1 0 2 3 0 1 18 0 1 7 0 1 5 0 2 18 1 0 37 3 0 2 3 1 1 0 1 3 1
1 33 3 0 14 0 2 9 1 4 0 0 0 3 0 3 16 2 1 0 0 0 2 0 4 3 1 0 4 0 0 0 0 9 21 0 9 7 0 0 11 1 2 15 0 0 10 2 0 4
1 5 8 2 2 21 1 2 16 1 3 2 1 0 13 0 2 3 1 2 3 0 0 14 0 1 13 0 0 7 3 6 4 1 0 4 0 0 1 0 0 3 0 0 5 0 1 5 0 0
17 0 0 5 0 1 1 0 1 4 2 4 3 0 3 1 0 6 4 0 6 2 0 5 7 0 0 2 0 3 7 0 1 15 0 2 13 1 0 3 1 2 14 0 1 1 0 1 0 0
3 4 1 1 5 0 1 3 0 1 15 0 4 6 0 0 7 1 3 12 0 5 12 1 1 1 0 0 8 0 2 1 0 0 1 0 0 4 0 2 0 1 1 4 0 4 13 0 0 4
2 1 15 0 4 8 0 1 2 0 2 4 0 0 7 1 3 5 0 1 0 0 3 1 0 5 14 0 4 8 0 5 21 0 0 3 0 0 6 1 1 7 3 1 1 1 0 51 0 0
2 0 2 9 1 0 10 0 0 2 1 2 23 0 2 14 2 1 10 0 3 0 0 0 8 0 2 19 1 0 11 0 4 21 1 1 17 0 2 10 0 1 4 0 0 1 0 5 1 0
4 6 1 0 24 0 1 13 0 5 0 2 1 14 3 0 2 0 1 1 1 1 1 2 1 34 0 2 6 0 1 12 2 3 6 2 1 2 0 0 10 0 1 9 0 1 10 1 0 8
1 3 28 0 0 2 2 1 22 0 2 18 0 0 8 1 2 2 0 12 21 0 1 4 0 4 18 0 3 0 0 0 9 0 3 15 1 2 4 0 3 1 0 1 14 0 2 5 1 0
1 1 0 34 1 0 0 0 1 17 0 6 20 0 0 22 0 1 4 0 2 5 1 0 8 1 0 13 0 2 12 2 3 8 0 0 13 0 0 6 0 2 15 2 7 9 1 6 0 0
0 8 0 0 0 1 1 1 0 0 11 0 6 33 1 6 0 2 0 1 5 0 35 0 1 2 1 3 5 1 8 16 2 2 23 0 0 2 0 1 15 0 0 19 1 0 18 0 2 0
0 0 0 0 0 11 0 1 3 0 3 12 0 0 0 1 1 2 1 0 2 0 1 2 0 12 10 0 0 23 0 2 6 1 0 14 0 0 0 0 0 0 0 0 8 0 0 1 0 0
24 1 1 0 0 1 2 0 1 1 0 1 3 1 0 8 0 4 10 1 1 3 0 0 10 0 1 0 0 1 13 1 4 20 0 1 3 0 1 23 0 1 10 1 0 7 0 0 2 1
0 12 1 2 2 0 1 4 0 12 3 1 1 41 0 1 11 2 3 36 0 4 2 2 1 2 0 2 3 0 0 3 1 0 0 0 3 0 1 3 2 2 8 20 0 1 25 0 1 21
0 0 9 0 1 4 0 0 9 0 0 1 0 0 5 2 1 1 0 0 0 1 0 14 1 6 8 1 0 0 1 7 3 0 1 1 0 1 17 0 8 2 0 0 12 0 2 3 0 1
2 1 0 36 1 0 18 0 1 11 1 2 12 1 0 12 0 1 6 2 3 27 0 0 7 0 0 18 0 1 10 0 1 16 1 0 1 2 3 12 3 1 0 0 2 5 0 1 9 0
4 1 0 6 0 1 1 17 0 0 8 1 5 15 0 0 4 0 0 26 0 6 8 0 2 14 0 1 9 0 0 9 1 6 0 0 3 0 0 6 3 0 0 5 0 0 3 0 6 8
0 2 39 0 0 1 1 2 13 0 0 4 1 0 2 2 1 22 0 2 0 0 2 1 0 0 7 0 3 13 0 4 2 0 4 1 0 5 1 0 4 1 0 0 8 0 1 6 1 3
7 1 5 12 0 2 16 0 1 10 0 0 20 0 0 16 0 1 7 0 3 7 1 1 1 0 1 9 0 1 14 1 2 4 0 3 12 1 4 0 0 8 0 0 0 0 0 4 3 0
2 7 0 1 6 0 9 8 0 1 59 0 0 7 0 0 22 0 3 4 0 0 16 0 0 17 1 0 3 0 7 3 0 2 5 0 0 0 0 5 9 0 2 14 0 0 2 1 1 0
0 0 31 1 0 1 1 1 6 1 0 0 0 0 27 1 0 4 0 1 19 0 6 14 1 1 0 0 2 6 0 1 25 0 5 3 2 0 18 2 3 1 0 3 12 0 1 10 1 0
9 0 1 10 2 2 7 0 3 15 0 2 0 0 0 0 0 1 12 1 0 11 0 3 17 2 1 5 0 0 11 0 12 10 0 0 4 0 0 6 0 1 5 2 1 2 0 3 0 0
3 5 0 0 24 0 0 13 0 2 7 0 6 11 0 0 12 1 0 8 0 1 24 1 0 25 0 5 4 1 0 4 2 2 8 0 1 24 1 0 14 2 4 3 0 1 12 0 0 7
1 0 2 3 8 6 0 0 4 0 1 8 1 0 9 0 0 2 0 0 7 0 0 27 0 2 6 0 3 5 1 0 1 0 6 11 0 3 4 0 1 5 0 4 4 0 0 9 1 2
2 0 6 3 3 0 8 2 3 4 0 0 1 0 1 5 1 0 1 0 1 4 1 2 4 0 0 4 0 0 1 0 2 14 0 1 6 0 3 5 0 3 14 2 4 9 0 0 12 0
3 11 0 3 1 0 1 1 0 1 4 1 3 12 0 0 6 0 2 8 0 0 4 0 4 6 1 1 6 0 1 5 1 0 2 0 6 6 1 1 8 3 3 2 0 0 3 2 0 6
1 3 5 1 0 21 0 2 11 1 0 0 0 0 9 0 1 7 0 4 3 0 3 28 0 3 0 3 2 0 0 2 0 0 9 8 0 6 12 2 5 13 0 10 7 0 2 2 0 0
0 1 0 2 1 0 7 0 2 4 0 0 21 0 2 18 0 2 3 1 3 4 1 0 0 0 0 7 0 4 2 0 1 0 3 1 5 0 1 33 0 0 0 0 5 5 0 3 13 1
1 7 0 0 24 0 2 18 1 2 4 0 0 0 0 0 11 0 0 3 0 1 19 0 3 3 2 0 1 0 0 14 0 1 10 0 1 3 0 2 30 0 0 5 1 0 20 2 1 11
0 0 5 0 1 6 0 4 22 0 2 2 0 2 1 0 1 12 0 5 1 0 0 0 1 1 4 0 1 6 0 1 12 0 10 0 0 6 10 2 2 11 0 2 0 2 2 4 0 1
0 0 5 4 0 4 24 0 1 23 3 3 2 3 1 4 0 0 15 0 1 4 0 1 0 0 0 11 0 0 11 0 1 1 0 0 5 2 2 17 0 3 1 0 2 0 0 2 18 1
0 19 0 1 2 1 0 1 0 1 6 0 2 13 0 1 6 0 2 4 5 0 13 1 3 21 1 0 25 0 3 0 0 0 20 1 0 3 0 0 13 0 3 0 0 0 7 0 2 0
0 0 3 1 0 3 0 9 3 1 2 21 1 3 11 0 0 6 0 0 26 0 0 1 0 2 3 0 1 20 0 7 4 0 0 10 1 0 8 0 4 14 0 4 15 2 0 16 1 1
2 1 1 15 1 13 0 1 0 22 1 0 4 3 0 2 0 2 28 0 5 0 0 2 5 0 0 4 0 0 5 1 0 19 0 2 2 0 6 22 0 9 3 1 0 18 0 3 0 0
0 7 1 0 5 0 2 22 0 0 39 0 10 8 2 1 1 1 0 11 0 2 9 0 3 3 0 0 4 0 1 8 0 0 22 3 3 5 0 0 5 0 0 2 0 0 9 0 2 9
1 0 7 0 0 0 2 4 5 0 0 1 1 2 2 0 3 0 1 1 5 0 1 34 1 5 2 0 4 15 1 3 12 1 0 17 0 4 10 0 1 14 1 2 6 0 0 5 0 1
16 0 1 9 2 1 12 1 0 5 0 1 6 0 3 0 0 0 0 0 0 10 1 1 28 0 2 7 0 1 1 0 0 1 0 1 23 0 2 2 1 3 2 0 2 9 1 0 2 0
0 1 0 0 28 0 5 2 0 11 20 0 1 23 0 2 1 1 0 0 1 0 15 1 6 1 0 1 4 2 2 10 0 2 2 0 0 13 0 0 23 0 1 12 0 0 12 1 1 2
1 2 0 0 1 1 0 0 1 0 2 2 0 0 3 0 4 30 4 4 0 1 2 0 4 0 18 1 0 2 3 3 8 0 1 10 2 3 7 3 0 19 0 6 2 0 4 12 0 2
24 0 4 3 0 5 0 0 5 24 0 1 1 0 1 4 1 0 5 0 2 7 0 2 4 1 0 27 0 0 1 0 1 20 0 0 6 0 0 0 0 0 1 1 0 0 0 2 1 2
2 2 1 2 1 2 0 6 0 0 6 0 0 3 0 9 0 0 3 24 0 0 1 0 2 8 0 4 5 0 2 1 4 0 2 0 0 3 1 2 12 0 1 15 0 0 6 0 2 12
0 0 1 1 1 0 0 1 3 0 1 14 1 0 1 0 2 3 0 1 0 1 0 12 0 0 29 0 0 21 0 0 11 2 5 4 0 1 10 2 1 15 1 4 9 1 1 9 0 0
5 0 0 4 0 1 7 0 0 2 0 4 5 2 0 6 1 1 11 0 2 8 0 4 1 0 0 1 1 0 8 0 0 1 0 1 29 0 1 7 0 4 10 1 0 8 0 0 0 0
4 5 0 6 0 0 2 8 0 0 0 0 1 22 0 0 18 1 9 6 0 0 12 1 3 15 2 1 2 0 2 3 0 6 3 0 0 13 1 1 17 0 0 22 0 1 14 1 0 7
2 3 9 0 0 4 0 0 1 1 0 28 2 0 10 0 0 10 1 6 16 0 2 6 2 0 9 0 7 4 0 2 5 3 0 1 0 0 13 0 2 16 0 0 1 0 0 13 0 1
6 2 9 2 1 0 6 0 2 25 0 1 10 0 0 12 0 4 3 0 0 1 1 0 3 0 3 0 1 5 18 0 0 0 0 1 21 1 4 2 0 7 11 1 0 1 0 0 7 1
1 22 0 0 0 0 0 2 1 0 1 0 3 10 1 1 3 0 1 13 1 0 4 0 3 0 0 5 5 1 0 0 0 3 42 0 1 2 0 0 17 0 0 7 0 1 19 0 0 3
1 1 25 0 4 1 1 0 3 2 1 1 0 0 2 0 1 6 0 0 8 3 2 25 0 0 1 0 0 15 0 4 30 0 2 7 0 2 1 0 2 37 0 1 2 0 0 8 2 1
7 0 0 6 0 1 28 0 1 0 0 0 2 0 0 1 1 1 14 0 2 15 0 1 31 0 2 0 0 13 28 0 0 0 0 1 1 0 15 6 0 0 20 0 0 27 0 7 1 0
2 11 0 6 5 1 1 22 1 2 17 0 1 18 0 0 5 0 1 23 1 1 5 3 0 7 0 5 12 0 0 0 0 4 19 0 1 1 0 1 20 0 9 5 0 0 3 2 2 17
0 0 3 0 1 2 1 1 9 0 1 6 1 1 3 0 1 6 0 2 9 2 0 3 1 1 0 0 2 13 1 4 9 0 7 3 0 0 13 0 0 2 0 2 4 1 2 7 0 1
3 0 3 4 0 4 1 0 0 20 0 1 8 0 2 6 0 5 8 1 1 1 0 2 9 1 1 22 0 1 2 0 11 31 0 0 2 0 0 4 0 4 1 1 0 9 0 0 28 0
0 13 1 7 4 1 2 6 0 1 10 0 5 13 0 0 26 1 10 4 0 0 18 0 4 2 1 0 1 0 0 24 0 4 9 2 5 1 1 0 13 0 1 8 0 0 16 0 0 4
0 1 3 0 3 18 1 0 18 0 3 18 0 3 50 0 2 5 0 0 19 2 5 13 0 2 4 0 4 7 0 4 9 0 0 0 0 3 2 1 1 1 0 1 19 0 2 10 0 0
3 1 4 8 0 1 6 0 0 22 0 6 12 1 1 1 0 3 25 0 0 8 2 0 2 0 0 15 0 1 2 0 0 1 0 1 4 2 0 6 0 1 12 1 2 6 0 1 3 0
2 34 4 0 10 0 2 0 0 0 5 0 0 13 0 0 2 0 2 1 0 8 1 0 2 2 0 0 3 0 0 13 2 6 1 2 2 26 0 0 3 0 0 3 2 0 1 1 0 0
1 3 0 1 2 2 0 1 7 0 2 6 1 3 1 0 1 0 0 0 7 1 0 0 2 0 5 0 0 0 0 0 22 0 0 4 0 0 10 0 1 11 0 7 4 0 3 2 0 1
1 0 0 17 0 0 14 0 10 9 1 1 5 0 4 0 0 0 1 1 2 8 0 0 3 0 1 0 0 0 12 1 3 1 2 0 4 0 1 8 1 0 0 2 1 14 0 4 8 1
0 9 0 2 8 1 0 3 2 0 6 1 5 3 0 1 1 1 2 34 0 1 12 0 6 9 0 0 9 1 0 5 0 2 0 1 3 5 0 0 42 0 6 0 0 0 3 0 5 4
0 1 44 1 1 17 0 4 3 0 0 3 0 3 38 0 1 1 1 6 1 0 4 4 0 2 3 0 0 0 0 1 11 3 2 11 0 0 30 0 3 0 1 0 3 0 0 7 0 6
3 0 1 2 0 5 22 0 0 0 0 2 0 0 0 1 0 2 5 0 0 0 0 0 56 0 2 7 0 0 4 0 2 7 1 2 12 0 3 1 0 2 2 0 1 3 2 0 4 0
0 8 0 1 12 0 4 5 1 3 0 1 0 5 2 4 0 0 0 20 0 3 4 0 0 2 0 2 3 0 3 5 0 0 4 0 4 21 0 0 1 0 0 1 0 4 0 0 8 2
0 2 28 1 7 5 0 1 1 0 2 14 0 5 10 0 13 4 0 1 9 0 2 3 0 5 0 0 1 2 0 1 7 1 0 1 0 1 7 0 3 1 0 0 1 1 6 2 0 2
0 0 3 3 0 4 6 0 0 10 0 1 15 0 7 3 2 0 2 1 1 0 0 1 23 0 2 4 0 8 5 0 0 17 0 2 4 1 2 1 0 0 4 0 0 4 0 0 4 0
0 19 0 2 22 0 6 0 0 1 29 0 0 13 0 3 2 0 0 3 1 0 19 0 0 9 0 1 7 2 0 9 0 1 4 0 8 0 0 1 4 0 1 1 1 0 17 0 2 9
1 2 1 1 0 1 3 2 10 1 1 23 0 4 4 0 3 16 0 0 5 0 0 0 1 2 5 0 0 7 0 3 5 0 0 2 0 2 5 0 0 8 0 0 21 0 1 5 0 0
8 0 0 3 0 1 3 0 1 48 1 2 0 0 2 2 0 0 4 0 0 3 2 1 3 0 0 0 0 0 4 0 0 5 0 0 2 0 2 0 0 3 15 1 1 8 0 0 29 0
0 8 0 3 0 0 0 0 0 0 25 0 3 5 0 0 0 0 0 7 0 2 8 0 2 0 3 0 37 4 0 13 0 1 6 1 5 24 0 2 3 0 0 9 0 3 19 0 0 8
0 0 0 1 4 15 0 3 3 0 0 0 1 2 2 0 3 7 0 3 5 0 0 1 0 4 2 0 0 9 1 1 4 0 1 5 1 0 6 0 2 2 0 0 14 0 0 18 0 1
14 0 0 4 0 0 5 0 6 2 0 2 1 0 0 10 0 1 6 0 4 30 0 0 12 0 0 4 2 0 1 0 0 11 0 8 26 0 1 19 0 1 2 0 0 9 1 7 0 0
1 8 0 0 2 0 1 1 0 2 3 1 4 4 0 2 4 0 0 7 1 0 43 0 0 1 0 3 2 1 0 2 1 2 4 0 1 2 0 0 9 0 1 4 0 3 28 0 3 0
0 8 1 0 0 23 0 0 3 0 1 23 0 0 8 0 0 3 0 0 13 0 2 3 1 0 21 0 5 9 0 1 2 0 1 1 0 1 15 0 1 7 0 0 7 2 0 15 0 1
8 0 2 3 0 0 8 0 2 5 1 0 0 0 3 21 0 4 0 0 3 3 3 2 0 0 1 1 1 7 29 0 2 7 0 1 3 1 2 6 0 3 1 0 1 5 0 14 0 0
2 11 0 0 7 0 0 1 1 0 8 1 0 1 0 1 19 0 1 1 0 0 13 1 1 3 0 1 15 0 5 6 2 2 0 0 4 1 0 3 0 0 7 0 0 0 3 0 5 4
0 1 2 0 7 9 1 2 31 0 1 5 0 0 9 0 1 4 0 2 9 0 1 9 0 0 0 0 0 0 2 2 10 1 3 9 1 1 33 4 1 2 1 0 11 2 0 7 0 2
4 0 0 4 0 0 1 0 0 25 0 1 0 2 2 1 0 1 14 0 0 20 0 0 3 1 2 32 0 0 1 0 3 6 0 5 13 1 2 1 0 1 10 1 3 0 2 1 1 1
7 1 0 21 7 0 1 11 1 0 5 0 3 11 0 7 9 1 2 1 0 2 12 3 0 8 0 0 5 0 2 17 0 2 17 0 1 26 0 0 43 0 0 31 0 1 1 1 0 17
0 0 2 0 0 8 0 2 14 0 3 0 0 2 9 0 12 1 1 6 0 0 0 5 0 0 3 0 11 8 0 3 9 0 2 22 0 0 14 0 0 0 0 3 2 0 0 1 0 3
7 0 1 13 0 4 14 0 0 20 1 1 0 2 0 3 4 1 7 0 1 4 1 4 3 3 0 23 1 1 1 2 0 3 2 2 0 0 1 4 0 3 2 0 5 13 0 6 10 1
3 0 1 1 2 0 5 0 0 1 8 0 0 13 0 3 0 0 3 10 0 4 1 0 0 0 1 3 14 0 0 7 2 1 6 0 6 0 0 1 16 1 0 11 0 0 11 1 0 25
1 0 24 1 0 14 0 1 5 2 1 11 1 2 2 0 1 22 0 0 2 0 7 6 0 0 3 0 1 1 0 5 10 0 4 7 0 5 1 1 0 6 1 0 13 1 1 14 0 1
4 0 4 4 1 1 1 0 0 1 0 0 1 1 1 23 0 3 5 0 1 5 3 0 27 0 0 7 0 0 1 0 1 6 1 3 3 0 3 17 1 0 4 0 3 18 0 0 6 2
0 2 0 7 19 0 0 2 0 7 9 0 3 9 0 1 7 2 3 31 0 1 10 1 0 20 0 0 9 0 2 7 0 0 11 0 0 21 0 1 10 0 1 11 1 2 21 0 1 16
0 3 3 3 1 0 4 3 5 0 1 3 0 0 1 1 3 8 0 0 3 0 3 26 0 5 23 0 4 10 1 1 12 0 2 2 0 0 5 0 0 1 0 3 21 1 3 12 0 7
18 0 0 2 0 1 13 0 6 16 0 2 8 3 1 1 0 8 11 1 1 1 0 5 5 0 0 5 2 2 5 0 3 3 1 0 6 0 1 1 0 1 20 1 2 7 0 6 10 1
2 5 0 6 27 2 4 10 0 1 5 1 1 2 0 3 2 0 0 7 1 0 9 0 2 0 1 1 9 0 0 1 0 1 12 0 0 6 0 4 2 1 4 6 2 4 9 0 1 3
0 0 2 0 0 24 1 3 1 2 8 2 2 0 2 0 1 5 0 1 2 0 0 6 0 5 1 1 0 1 0 0 3 0 1 37 1 1 7 0 0 5 0 3 0 0 0 2 1 1
17 0 4 3 0 4 5 0 0 2 2 0 2 0 0 1 0 8 1 0 2 0 0 0 0 2 3 0 0 1 4 0 1 17 1 4 13 0 4 5 0 2 28 2 3 14 1 6 22 0
0 12 1 1 2 0 0 12 1 1 32 0 3 2 0 0 16 1 7 15 0 1 15 0 5 4 0 1 8 0 0 19 1 0 0 0 1 1 1 0 2 0 9 1 0 1 2 0 0 2
1 0 1 0 0 13 3 0 3 0 4 15 0 2 1 1 1 5 0 1 2 0 1 0 0 0 0 0 1 5 0 2 5 0 3 2 0 5 5 0 0 1 0 0 5 0 0 1 0 2
10 0 2 0 0 3 9 0 6 13 1 0 13 0 5 10 0 2 1 0 3 35 0 5 8 0 1 8 0 0 6 1 3 6 0 0 5 0 0 12 0 1 1 0 1 3 0 1 21 1
1 2 0 1 0 0 4 8 0 10 11 0 0 3 0 1 6 1 0 7 0 0 2 0 3 5 0 0 9 0 0 9 1 0 1 1 0 0 0 1 9 3 1 0 0 1 9 1 1 5
2 0 28 0 4 3 0 0 10 0 7 47 1 0 2 1 1 7 1 3 9 0 0 0 0 0 4 0 0 0 0 2 7 0 0 2 0 2 25 2 2 4 0 0 5 2 0 5 0 0
3 0 0 0 0 1 22 0 0 1 0 4 19 0 1 36 1 0 6 0 2 4 0 0 1 0 0 9 0 0 3 0 0 0 0 2 7 0 0 3 1 5 4 0 2 16 0 1 1 0
3 3 3 1 19 1 0 5 3 1 11 2 1 2 1 7 1 0 4 4 0 2 0 0 1 2 0 1 19 0 1 7 0 1 3 0 1 9 0 9 1 0 0 4 0 0 13 1 4 0
0 1 0 0 0 9 0 0 11 0 4 3 0 1 10 0 1 3 3 3 7 0 0 3 0 1 0 1 3 12 0 0 13 0 6 2 0 0 5 0 3 0 0 2 4 3 3 0 0 0
0 1 5 4 0 0 13 0 0 4 0 3 18 0 2 11 1 2 6 0 0 4 0 0 9 0 0 3 0 0 11 1 2 3 0 1 14 0 0 2 1 2 18 0 2 14 0 0 14 0
0 3 0 3 4 0 0 3 0 12 11 0 2 7 0 2 5 0 1 1 0 0 27 2 0 7 0 0 11 0 0 9 0 2 23 0 1 3 2 6 2 0 3 2 0 4 6 1 2 47
0 0 0 0 1 0 1 0 19 1 0 13 0 0 9 0 2 34 0 1 4 0 1 9 0 0 4 0 8 3 0 1 13 1 3 4 0 1 5 2 3 16 0 1 2 0 0 2 0 2
6 0 1 4 0 0 24 0 3 0 2 4 3 0 1 15 0 0 15 0 1 7 0 0 3 2 1 3 0 3 3 0 0 14 3 2 1 1 2 27 4 2 18 0 0 3 0 0 8 1
6 2 0 3 11 0 2 21 0 0 13 0 0 7 0 5 0 0 0 5 0 2 25 0 5 5 1 10 20 1 1 9 0 1 1 0 1 4 3 0 2 1 0 11 1 2 5 1 1 12
0 1 8 0 1 8 0 0 2 0 1 16 1 0 11 0 1 11 0 0 1 0 2 2 0 1 5 0 0 7 0 0 5 1 0 0 2 1 8 0 2 3 0 9 4 0 0 3 0 2
10 1 0 8 0 1 3 0 3 10 1 0 10 0 0 6 4 2 0 2 0 1 0 4 47 0 0 17 1 0 13 0 2 4 0 0 10 0 1 5 2 0 5 0 0 5 0 1 54 0
1 3 0 4 10 0 4 0 1 2 0 0 7 6 1 2 11 1 2 13 0 0 9 2 0 0 1 0 0 0 1 12 0 0 11 0 2 2 0 5 6 2 2 25 1 0 7 0 0 2
0 5 5 0 0 7 2 2 5 0 3 5 0 1 12 0 7 6 0 1 17 0 1 5 0 0 4 0 0 0 0 0 9 0 0 6 0 1 0 0 0 0 0 0 22 0 2 13 0 0
4 0 5 10 0 2 17 0 4 1 1 2 9 0 1 6 0 2 1 1 1 1 0 1 25 0 0 61 0 5 3 0 0 2 1 0 6 0 0 6 0 0 4 0 0 1 1 1 11 0
0 23 0 0 2 0 1 2 1 4 2 0 0 10 0 2 3 1 2 2 1 7 9 0 1 11 1 1 6 0 3 13 1 0 4 1 1 5 1 1 0 1 0 12 0 4 4 0 1 0
0 0 13 1 0 5 0 12 17 1 2 28 0 0 6 3 1 2 1 1 0 1 2 0 0 0 6 0 1 2 0 1 25 0 2 20 1 14 1 0 0 2 1 1 16 0 4 18 1 0
10 0 3 29 0 0 17 3 6 6 0 0 4 0 7 27 2 1 3 0 2 9 0 1 0 0 1 14 0 0 34 0 0 4 2 4 6 0 0 3 0 0 17 0 0 1 0 3 16 0
3 8 0 2 5 0 1 3 0 0 22 2 16 7 0 1 1 2 4 3 0 2 1 1 1 8 0 2 2 1 1 0 0 0 5 1 1 0 1 1 14 0 0 4 2 5 18 1 0 16
0 0 8 0 0 37 1 1 8 0 0 2 0 0 2 0 2 1 0 1 7 0 1 3 0 4 16 0 2 8 0 0 8 0 1 3 1 3 2 1 0 3 0 0 33 0 4 4 0 5
6 0 3 15 0 0 4 0 2 26 0 5 10 0 5 4 2 3 3 1 0 11 0 7 5 0 0 20 0 2 7 0 0 26 0 4 31 1 9 4 1 1 26 1 3 4 0 4 13 0
2 24 0 1 5 5 1 9 0 4 1 1 0 4 1 0 7 1 4 12 0 1 1 0 0 3 0 1 22 0 0 11 0 4 2 0 4 8 0 1 3 0 0 12 0 3 3 1 4 0
1 0 4 2 2 5 0 1 14 0 6 9 0 1 4 0 0 22 0 2 1 0 0 4 1 3 8 1 0 1 0 1 8 0 8 3 1 2 1 0 0 0 0 1 1 0 2 2 0 5
13 0 1 1 0 0 4 0 3 9 0 5 8 0 1 13 0 2 0 2 2 4 0 2 7 0 0 1 0 0 20 0 2 1 1 0 3 0 1 6 0 1 4 3 5 9 0 1 14 0
1 6 0 3 12 0 5 18 0 5 6 0 2 8 1 4 3 1 1 46 1 0 5 0 0 43 0 8 22 0 8 18 0 1 21 0 1 8 0 0 1 0 2 2 0 1 14 1 7 3
1 0 1 0 1 31 0 0 4 0 0 6 0 0 1 0 9 2 0 0 0 1 3 12 0 0 3 0 3 0 0 4 0 0 0 4 0 0 4 2 2 3 2 1 24 0 0 6 0 1
7 0 1 4 0 1 3 0 0 1 0 5 3 0 1 2 1 0 20 1 6 4 0 1 5 0 1 12 0 2 18 0 0 25 1 3 4 0 0 0 0 7 19 0 1 11 0 1 2 1
2 0 0 2 14 1 0 6 0 2 4 3 3 0 1 1 4 2 1 3 0 0 3 1 3 4 0 1 42 0 0 10 0 0 40 0 2 4 0 1 9 0 0 0 1 1 1 0 0 2
0 1 4 1 1 2 0 3 2 6 1 8 0 0 7 0 2 1 2 0 3 0 1 4 0 5 23 1 2 8 3 4 7 0 0 9 0 3 1 0 0 23 0 0 6 1 0 12 2 1
0 0 1 8 0 3 24 1 3 3 0 0 10 0 1 9 0 0 6 0 1 19 0 3 17 0 2 11 1 0 1 0 0 6 0 0 14 0 3 2 1 0 11 2 3 0 1 1 6 0
0 4 0 1 31 0 0 2 1 0 3 0 1 26 0 1 1 0 3 1 0 2 27 0 0 11 0 1 4 1 0 16 1 0 0 1 2 14 0 7 12 2 1 21 0 0 2 0 0 2
0 3 16 1 10 16 1 2 11 0 3 0 1 2 2 0 0 4 0 0 10 0 1 4 0 9 10 2 0 25 0 0 11 1 3 10 0 1 8 0 12 2 0 0 5 0 7 4 1 0
17 0 5 5 0 2 27 1 2 9 0 0 4 2 2 7 1 1 6 2 0 18 0 3 5 0 1 5 3 0 2 0 0 0 0 0 2 1 0 0 2 0 2 0 3 6 0 0 2 1
2 1 0 0 3 1 0 1 2 1 15 0 2 1 0 1 1 1 1 10 1 1 0 0 1 2 0 0 27 0 2 0 0 1 18 0 3 1 0 0 5 1 1 26 0 4 6 2 1 7
1 1 11 5 0 27 0 3 11 0 6 2 0 0 13 0 4 2 0 3 6 0 1 5 0 7 5 0 0 17 0 1 3 1 2 0 1 1 19 0 2 7 1 1 20 0 1 4 1 0
0 0 3 4 0 2 0 0 1 0 0 1 9 1 1 18 0 2 19 2 1 2 1 7 1 0 5 0 1 2 16 1 2 22 0 0 12 0 2 19 0 0 17 0 1 2 2 4 19 0
0 10 0 0 6 0 4 5 0 0 1 3 5 1 0 2 6 2 2 3 1 0 10 1 0 22 0 0 7 0 2 0 0 0 16 4 0 8 0 0 6 0 3 12 0 0 3 0 5 0
0 0 13 0 3 7 0 2 11 1 3 9 0 0 28 0 1 11 0 1 33 0 0 24 0 0 5 2 1 8 1 0 5 0 1 11 1 4 8 0 2 0 1 0 0 0 1 3 0 0
8 1 1 3 0 1 8 0 1 9 0 2 8 0 5 5 1 1 11 3 0 1 0 0 2 0 0 2 0 1 2 1 0 14 0 0 8 0 4 3 0 5 4 0 1 0 0 2 8 0
0 14 0 4 10 0 1 22 0 3 3 0 0 11 0 1 1 0 0 2 1 0 8 0 0 3 0 2 10 1 0 5 1 0 4 0 0 1 1 0 13 0 0 9 0 0 4 0 0 9
0 1 4 0 1 0 0 2 5 0 0 14 0 1 19 1 1 16 3 7 3 0 0 1 2 4 18 5 0 7 2 1 18 0 0 3 0 2 0 0 0 1 0 1 3 0 3 7 1
