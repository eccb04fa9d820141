// A series' spread is a sum of squares, so it's 0 only if all the values are equal.
part of statistics

// The sum of the squared distances from `center` to each of the first `count` values.
spec fn squares_from(xs: [Int], count: Int, center: Int) -> Int {
  require 0 <= count <= xs.size
  claim result >= 0
  claim (result == 0) == every at in 0..count { xs[at] == center }
  claim result == products(xs, xs, count) - 2 * center * xs[..count].sum() + count * center * center

  if count == 0 { return 0 }
  squares_from(xs, count - 1, center) + (xs[count - 1] - center) * (xs[count - 1] - center)
}

// The sum of the squared distances between every two of the first `count` values.
spec fn squared_gaps(xs: [Int], count: Int) -> Int {
  require 0 <= count <= xs.size
  claim result >= 0
  claim (result == 0) == every at in 0..count { xs[at] == xs[0] }
  claim result == count * products(xs, xs, count) - xs[..count].sum() * xs[..count].sum()

  if count == 0 { return 0 }
  squared_gaps(xs, count - 1) + squares_from(xs, count - 1, xs[count - 1])
}

proof fn spread_is_zero_if_flat(xs: [Int]) {
  claim (spread(xs, xs) != 0) == varies(xs)
  prove spread(xs, xs) == squared_gaps(xs, xs.size)
}

proof fn products_of_prefix(xs: [Int], ys: [Int], size: Int, count: Int) {
  require 0 <= count <= size, size <= xs.size, size <= ys.size
  claim products(xs[..size], ys[..size], count) == products(xs, ys, count)
}
