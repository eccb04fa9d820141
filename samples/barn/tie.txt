5.37
3.37
2.97
8.79
4.96
2.18
3.2
2.63
3.47
3.37
5.71
3.6
3.05
3.11
2.99
2.11
3.25
2.36
3.28
6.95
1.46
2.0
2.09
2.51
2.42
2.2
2.94
2.0
2.06
2.98
3.08
1.99
3.83
3.93
2.33
2.46
2.49
2.71
3.23
3.93
1.6
0.87
1.94
1.63
1.32
1.96
1.44
2.07
1.12
1.4
1.08
2.79
1.9
2.0
2.05
1.62
1.5
2.46
2.09
1.36
2.47
1.69
2.05
1.78
2.35
1.27
1.05
1.14
0.98
1.83
1.47
1.64
1.74
4.73
2.79
1.9
1.96
1.04
1.5
2.03
