test "a range includes both its ends, and an end that's left out sets no limit" {
  (range, expected) = each<(YearRange, List<Int>)>(
    (YearRange { from: -1, to: 1 }, [-1, 0, 1]),
    (YearRange { from: 0, to: 0 }, [0]),
    (YearRange { from: 1 }, [1, 2]),
    (YearRange { to: -1 }, [-2, -1]),
  )
  expect [-2, -1, 0, 1, 2].filter(year => range.has(year)) == expected
}

// A timber can run past a reference that ends in the last year that fits in 32 bits.
expect YearRange { from: 0 }.has(1 << 31)

test "with neither end, every year is in the range" (year: Int) { expect all_years.has(year) }
