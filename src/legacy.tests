import ./made_up { reference_first_year, reference_widths, timber_widths }

fn old_year(timber: [F64]) -> Int? {
  Legacy.date(timber, reference_widths(1), reference_first_year)?.year
}

test "an index is a ring's width in thousandths of the mean around it" {
  // The means are 6/3, 8/4, 10/5, 9/4 and 7/3.
  expect Legacy.detrend([1.0, 2.0, 3.0, 2.0, 2.0]) == [500, 1000, 1500, 889, 857]
}

test "detrending removes a steady decline" {
  expect Legacy.detrend([0.9, 0.8, 0.7, 0.6, 0.5, 0.4, 0.3])[2..5] == [1000, 1000, 1000]
}

test "detrending copes with no rings, absent rings and huge units" {
  expect Legacy.detrend([]).is_empty()
  expect Legacy.detrend([0.0, 0.0, 0.0, 0.0, 7.0]) == [1000, 1000, 0, 0, 3000]
  expect Legacy.detrend([1e308, 1e308]) == [1000, 1000]
}

test "the old module dates a timber inside the reference, or past either end" {
  last_year = each(1260, 1299, 1450, 1599, 1600, 1640)
  expect old_year(timber_widths(1, last_year, 100)) == last_year
}

test "the old module needs 50 rings that vary" {
  expect old_year(timber_widths(1, 1450, 50)) == 1450
  expect old_year(timber_widths(1, 1450, 49)) is none
  expect old_year(List.filled(80, 0.1)) is none
}

test "the old module names a year even for a timber from another forest" {
  expect old_year(timber_widths(2, 1450, 100)) is not none
}
