// Ranks, Pearson's correlation and Student's t, for lists of whole numbers. It knows nothing of
// rings.
part proofs/statistics

// A perfect correlation has an infinite t-value, which is scored as this.
const max_t = 999.0

pub spec fn places(values: [Int]) -> [Int] {
  values.map(value => values.count(other => other < value) + values.count(other => other <= value))
}

// Each value's place in sorted order. Places are doubled, so that ties can share the middle one.
pub fn ranks(values: [Int]) -> List<Int> {
  claim result == places(values)

  sorted = values.sorted()
  values.map(value => doubled_place(sorted, value))
}

fn doubled_place(sorted: [Int], value: Int) -> Int {
  proved require sorted.is_sorted()
  claim result == sorted.count(other => other < value) + sorted.count(other => other <= value)

  below = sorted.partition_point(other => other < value)
  up_to = sorted.partition_point(other => other <= value)
  prove sorted[..below].count(other => other < value) == below
  prove sorted[below..].count(other => other < value) == 0
  prove sorted[..up_to].count(other => other <= value) == up_to
  prove sorted[up_to..].count(other => other <= value) == 0
  below + up_to
}

pub spec fn varies(values: [Int]) -> Bool {
  any value in values { value != values[0] }
}

// The sum of the products of the first `count` pairs.
spec fn products(xs: [Int], ys: [Int], count: Int) -> Int {
  require count <= xs.size, count <= ys.size

  if count <= 0 { 0 } else { products(xs, ys, count - 1) + xs[count - 1] * ys[count - 1] }
}

// The covariance, times the square of the number of pairs.
spec fn spread(xs: [Int], ys: [Int]) -> Int {
  require xs.size == ys.size

  xs.size * products(xs, ys, xs.size) - xs.sum() * ys.sum()
}

// Only a number that fits in 128 bits can be converted, and `correlation` panics on any other.
spec fn as_float(number: Int) -> F64 {
  if -(1 << 127) <= number < 1 << 127 { F64(number) } else { 0.0 }
}

pub spec fn pearson(xs: [Int], ys: [Int]) -> F64 {
  require xs.size == ys.size

  as_float(spread(xs, ys)) / (as_float(spread(xs, xs)) * as_float(spread(ys, ys))).sqrt()
}

pub spec fn pearson_if_any(xs: [Int], ys: [Int]) -> F64? {
  require xs.size == ys.size

  if varies(xs) and varies(ys) { pearson(xs, ys) } else { none }
}

// Pearson's r, or none if either side doesn't vary. The sums are exact.
pub fn correlation(xs: [Int], ys: [Int]) -> F64? {
  require xs.size == ys.size

  claim (result is not none) == (varies(xs) and varies(ys))
  claim if result is some(r) { identical(r, pearson(xs, ys)) }

  proof spread_is_zero_if_flat(xs)
  proof spread_is_zero_if_flat(ys)
  var sums = Sums {}
  for at, x in xs {
    invariant are_sums_of(sums, xs, ys, at)

    sums.add(x, ys[at])
  }

  sums.correlation(xs.size)
}

// For each n up to their size, the correlation of the first n pairs.
pub fn running_correlations(xs: [Int], ys: [Int]) -> List<F64?> {
  require xs.size == ys.size

  claim result.size == xs.size + 1
  claim every n in 0..result.size { identical(result[n], pearson_if_any(xs[..n], ys[..n])) }

  var sums = Sums {}, correlations: List<F64?> = [none]
  for at, x in xs {
    invariant are_sums_of(sums, xs, ys, at) and correlations.size == at + 1
    invariant every n in 0..at + 1 { identical(correlations[n], pearson_if_any(xs[..n], ys[..n])) }

    sums.add(x, ys[at])
    proof products_of_prefix(xs, xs, at + 1, at + 1)
    proof products_of_prefix(ys, ys, at + 1, at + 1)
    proof products_of_prefix(xs, ys, at + 1, at + 1)
    proof spread_is_zero_if_flat(xs[..at + 1])
    proof spread_is_zero_if_flat(ys[..at + 1])
    correlations.push(sums.correlation(at + 1))
  }

  correlations
}

type Sums { x: Int = 0, y: Int = 0, xx: Int = 0, yy: Int = 0, xy: Int = 0 }

spec fn are_sums_of(sums: Sums, xs: [Int], ys: [Int], count: Int) -> Bool {
  require 0 <= count <= xs.size, xs.size == ys.size

  sums.x == xs[..count].sum()
    and sums.y == ys[..count].sum()
    and sums.xx == products(xs, xs, count)
    and sums.yy == products(ys, ys, count)
    and sums.xy == products(xs, ys, count)
}

// Sliding takes a tenth longer if this isn't inline.
inline fn Sums.add(edit self, x: Int, y: Int) {
  @x += x
  @y += y
  @xx += x * x
  @yy += y * y
  @xy += x * y
}

fn Sums.correlation(self, pairs: Size) -> F64? {
  count = i128(pairs)
  spread_x = count * @xx - i128(@x) * @x
  spread_y = count * @yy - i128(@y) * @y
  if spread_x == 0 or spread_y == 0 { return none }
  F64(count * @xy - i128(@x) * @y) / (F64(spread_x) * F64(spread_y)).sqrt()
}

pub fn t_value(r: F64, overlap: Int) -> F64 {
  if r.abs() >= 1.0 { return max_t.copysign(r) }
  (r * (F64(overlap - 2) / (1.0 - r * r)).sqrt()).clamp(-max_t, max_t)
}
