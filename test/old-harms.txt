0 0 0
0 0 0
0 0 0
0 3 38
7 5 390
0 1 39
5 2 3
2 1 17
0 1 730144439685
2 1 0
1 0 0
6 1 0
2 2 55834575044
0 0 0
8 8 426
1 0 0
3 2 42949672890
1 1 43
3 3 0
1 2 0
0 0 18
0 0 0
1 1 4
1 1 0
0 0 0
0 0 0
0 0 5
0 0 5
0 1 0
0 0 0
0 0 0
0 0 0
2 0 0
0 0 0
0 0 0
3 0 0
0 0 0
0 1 0
0 0 0
0 0 0
0 0 0
0 1 19
0 0 0
6 1 9
0 0 124554051555
0 0 0
1 2 184
0 0 0
1 8 6
1 0 0
0 0 0
5 3 237
1 5 0
4 2 0
0 2 0
0 0 0
0 1 0
0 2 0
4 2 16
0 0 0
1 0 0
2 1 0
0 0 0
0 0 0
5 5 52
2 3 0
1 0 0
0 0 0
6 2 0
0 1 0
1 3 155
2 1 0
0 0 360777252780
3 0 0
0 0 0
1 2 0
0 0 0
3 1 0
4 3 13
0 0 0
0 0 0
1 6 411
7 7 295
0 2 0
1 2 0
0 0 0
0 0 0
0 5 6
4 2 89
3 2 52
0 0 0
0 1 0
0 0 0
1 0 0
3 2 0
0 0 10
6 0 392
1 0 0
1 1 37
2 1 0
3 0 363
2 0 0
0 3 0
0 2 0
3 3 0
1 3 246
0 0 0
0 1 1
0 3 757
7 5 104
3 1 0
0 2 12
0 3 184683593599
1 1 115
1 2 0
0 0 0
1 4 26
1 2 0
1 1 0
3 5 135
5 10 574
0 0 0
3 1 0
0 0 0
3 2 47
5 5 152
0 2 0
0 0 0
6 3 330712481439
0 2 0
0 0 0
0 1 0
10 6 0
0 0 0
1 0 0
0 1 46
0 0 0
4 2 0
4 1 0
1 1 0
1 0 3
0 0 0
0 1 18
1 1 0
0 0 0
0 0 0
0 0 0
0 0 0
0 0 0
0 0 0
0 1 0
1 1 93
3 6 0
0 0 0
2 0 0
3 3 0
1 1 69
0 7 0
0 1 0
1 0 0
1 1 0
3 1 0
1 1 0
4 1 0
5 4 0
0 0 0
1 3 0
0 1 0
0 0 0
0 0 18
1 2 34
0 2 0
0 0 0
6 3 0
2 0 0
1 1 0
5 5 9
0 0 0
0 4 133
4 0 0
1 2 188978561415
1 0 0
0 0 0
0 0 0
0 0 0
4 4 16
2 1 0
3 4 8
0 0 38654705655
3 3 0
1 2 21
6 6 174
0 2 13
4 3 16
0 1 18
0 0 0
1 6 569
1 5 211
0 9 457
0 0 0
0 0 0
0 0 0
0 0 0
0 3 18
7 5 390
0 1 111
5 2 3
2 1 18
1 1 730144439908
2 1 0
1 0 0
7 1 0
2 2 55834575045
0 0 0
8 8 426
1 2 0
3 2 42949672890
1 1 61
3 3 0
1 2 0
0 0 25
0 0 0
1 1 4
1 1 0
0 0 0
0 0 0
0 0 5
0 0 17
0 1 0
0 0 8
0 1 0
0 0 0
2 0 12
0 0 6
0 0 0
3 0 0
0 0 0
0 1 0
0 0 0
0 1 0
0 0 0
0 1 11
0 0 0
6 1 9
0 0 124554051555
7 0 0
3 2 196
0 0 0
1 8 6
1 0 0
0 0 0
5 3 237
1 5 0
4 2 0
0 0 0
0 0 0
0 1 0
0 2 0
4 2 16
0 0 0
1 0 0
2 1 0
0 0 0
0 0 0
5 6 52
2 3 0
1 0 0
0 0 0
6 3 0
0 1 4
1 4 168
2 1 0
0 0 360777252780
3 0 0
0 0 0
1 2 0
0 0 0
3 1 0
4 3 13
0 0 0
0 0 0
2 5 825
7 7 295
0 2 0
1 2 0
0 0 0
0 0 0
0 5 6
4 2 89
3 2 52
0 0 0
0 1 0
0 0 0
1 0 0
3 2 0
0 0 11
6 0 392
1 0 0
1 1 37
2 1 0
3 0 363
2 0 0
0 3 0
0 2 0
3 3 0
1 3 225
0 0 0
1 1 1
0 3 755
7 5 104
3 1 0
0 2 12
0 3 184683593599
1 1 115
1 2 0
0 0 0
1 4 26
1 2 0
1 1 0
3 5 135
6 10 574
0 0 0
6 1 0
0 0 0
3 2 47
5 5 152
0 2 0
0 0 11
6 3 330712481439
0 2 2
0 0 0
1 4 0
10 6 0
0 0 0
1 0 0
0 2 73
0 0 0
4 2 0
4 1 0
1 1 0
7 0 2
0 0 14
0 0 13
1 1 0
0 0 0
0 0 0
0 1 0
0 0 0
0 0 0
0 0 0
0 2 0
1 1 93
3 6 0
0 0 0
2 0 0
3 3 0
1 1 71
0 7 0
0 2 0
1 0 0
8 1 0
3 2 0
1 1 0
4 1 0
8 5 0
0 0 0
1 3 0
0 1 0
0 0 0
0 0 47
1 2 34
0 2 0
0 0 0
6 3 0
2 0 0
1 1 0
5 5 9
0 0 8
0 5 116
4 0 0
1 2 188978561415
1 0 0
0 0 0
0 0 0
0 0 0
4 4 16
2 1 0
3 4 8
0 0 38654705655
3 3 0
1 2 28
6 6 217
0 3 13
4 3 16
0 1 79
0 0 0
2 6 709
1 5 208
1 7 463
0 0 0
0 0 0
0 0 0
0 0 0
0 3 18
7 5 390
0 1 111
5 2 3
2 1 18
1 1 730144439908
2 1 0
1 0 0
7 1 0
2 2 55834575045
0 0 0
8 8 426
1 2 0
3 2 42949672890
1 1 66
3 3 0
1 2 0
0 0 25
0 0 0
1 1 4
1 1 0
0 0 0
0 0 0
0 0 5
0 0 17
0 1 0
0 0 8
0 1 0
0 0 0
2 0 12
0 0 6
0 0 0
3 0 0
0 0 0
0 1 0
0 0 0
0 1 0
0 0 0
0 1 11
0 0 0
6 1 9
0 0 124554051555
7 0 0
3 2 196
0 0 0
1 8 6
1 0 0
0 0 0
5 3 237
1 5 0
4 2 0
0 0 0
0 0 0
0 1 0
0 2 0
4 2 16
0 0 0
1 0 0
2 1 0
0 0 0
0 0 0
5 6 52
2 3 0
1 0 0
0 0 0
6 3 0
0 1 4
1 4 168
2 1 0
0 0 360777252780
3 0 0
0 0 0
1 2 0
0 0 0
3 1 0
4 3 13
0 0 0
0 0 0
2 5 827
7 7 295
0 2 0
1 2 0
0 0 0
0 0 0
0 5 6
4 2 89
3 2 52
0 0 0
0 1 0
0 0 0
1 0 0
3 2 0
0 0 11
6 0 392
1 0 0
1 1 37
2 1 0
3 0 363
2 0 0
0 3 0
0 2 0
3 3 0
1 3 225
0 0 0
1 1 1
0 3 755
7 5 104
3 1 0
0 2 12
0 3 184683593599
1 1 115
1 2 0
0 0 0
1 4 104
1 2 0
1 1 0
3 5 135
6 10 574
0 0 0
6 1 0
0 0 0
3 2 47
5 5 152
0 2 0
0 0 11
6 3 330712481439
0 2 2
0 0 0
1 4 0
10 6 0
0 0 0
1 0 0
0 2 73
0 0 0
4 2 0
4 1 0
1 1 0
7 0 2
0 0 14
0 0 13
1 1 0
0 0 0
0 0 0
0 1 0
0 0 0
0 0 0
0 0 0
0 2 0
1 1 93
3 6 0
0 0 0
2 0 0
3 3 0
1 1 71
0 7 0
0 2 0
1 0 0
8 1 0
3 2 0
1 1 0
4 1 0
8 5 0
0 0 0
1 3 0
0 1 0
0 0 0
0 0 47
1 2 34
0 2 0
0 0 0
6 3 0
2 0 0
1 1 0
5 5 9
0 0 8
0 5 125
4 0 0
1 2 188978561415
1 0 0
0 0 0
0 0 0
0 0 0
4 4 16
2 1 0
3 4 8
0 0 38654705655
3 3 0
1 2 28
6 6 217
0 3 13
4 3 16
0 1 79
0 0 0
2 6 709
1 5 208
1 7 463
0 0 0
