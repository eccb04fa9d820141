# A made-up beam whose outermost ring grew in 1487. Millimeters, innermost first.
2.70
3.68
4.16
5.26
3.58
3.08
3.10
2.75
3.09
3.44
4.37
4.52
4.25
2.25
3.06
2.06
2.60
4.65
2.33
2.59
2.28
2.46
2.29
2.73
3.42
3.66
2.36
2.14
2.75
3.28
2.81
3.13
2.23
2.39
2.09
3.57
3.04
2.36
1.72
2.44
3.51
3.18
2.12
1.82
1.40
1.34
1.40
1.69
2.33
2.67
2.86
2.81
1.93
1.38
1.28
3.15
2.03
1.51
1.56
2.17
1.40
1.71
1.15
1.57
2.49
1.92
2.25
1.60
1.24
3.42
1.60
2.18
1.60
0.84
1.38
1.84
1.75
1.46
1.59
0.81
1.06
1.19
1.64
1.37
