2.08
2.7
3.99
3.01
2.55
2.99
2.57
4.03
2.46
2.81
4.01
2.88
4.67
2.26
2.39
3.82
4.88
4.02
2.15
3.5
6.63
3.33
1.32
2.8
2.99
3.05
3.1
2.46
3.51
2.41
2.26
1.6
3.01
2.31
1.89
3.29
6.59
2.31
1.57
2.0
1.48
1.67
1.17
2.67
1.4
1.76
1.83
1.86
2.3
2.48
3.73
1.93
2.86
1.66
2.01
2.66
2.2
1.52
0.91
2.08
1.24
1.28
1.76
1.08
1.2
1.0
1.13
1.24
1.48
1.92
1.56
1.8
1.35
1.63
1.05
1.51
1.37
2.01
1.74
1.39
