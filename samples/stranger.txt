# A made-up beam from another forest. Millimeters, innermost first.
4.01
3.32
3.05
4.17
2.86
3.49
3.43
2.57
3.53
4.33
3.34
3.28
3.15
2.99
3.30
3.40
4.51
3.15
2.59
2.00
3.35
2.83
2.85
2.46
3.18
4.11
2.91
3.55
1.64
1.70
4.12
2.15
2.31
2.63
3.66
3.34
2.27
2.12
2.30
1.78
1.68
2.14
2.35
2.39
1.37
1.57
1.85
1.76
1.84
2.05
2.29
2.35
1.51
1.52
1.27
2.36
2.17
2.36
2.96
1.67
