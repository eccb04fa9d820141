3.73
6.17
3.1
5.04
3.29
3.21
1.93
3.03
3.03
2.77
2.64
2.29
1.93
2.64
2.72
3.2
2.16
3.71
1.95
2.4
3.17
2.88
3.91
1.39
1.68
2.99
4.23
3.24
2.41
1.8
5.95
4.27
1.28
3.23
3.13
2.05
2.05
1.89
1.75
2.41
2.12
1.95
2.44
3.49
1.86
2.54
4.2
1.3
1.4
1.97
1.57
1.52
0.75
2.9
1.16
1.32
1.93
1.72
1.92
2.72
2.92
1.53
1.76
1.96
1.84
2.52
2.74
1.26
0.86
1.6
2.03
1.08
