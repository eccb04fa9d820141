expect correlation([1, 2, 3, 4], [1, 3, 2, 4]) == 0.8
expect correlation([1, 2, 3], [6, 4, 2]) == -1.0
expect correlation([1, 2, 3], [5, 5, 5]) is none and correlation([5, 5, 5], [1, 2, 3]) is none

expect ranks([900, 5000, 800, 900]) == [4, 7, 1, 4]

expect t_value(0.6, 66).is_near(6.0, 1e-12) and t_value(-0.6, 66).is_near(-6.0, 1e-12)
expect t_value(1.0, 50) == max_t and t_value(-1.0, 50) == -max_t
expect t_value(0.999999999, 50) == max_t
