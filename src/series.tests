import ./made_up { timber_widths }

test "what the old module really returns is accepted" (widths: List<Width>) {
  expect Series.detrend(widths).indices == Legacy.detrend(widths)
}

test "absent rings and extreme units are accepted" {
  extremes = [0.0, 5e-324, 1.0, F64.max_value()]
  for a in extremes {
    for b in extremes {
      for c in extremes { expect Series.detrend([a, a, b, c, a, b]) succeeds }
    }
  }
}

test "a series that has lost or gained a ring is refused" {
  size = each(2, 4)
  Legacy.detrend.answer_next(List.filled(size, 1000))
  expect Series.detrend([1.0, 1.0, 1.0]) fails BadSeries.wrong_size(3, size)
}

test "an index that no mean could give is refused" {
  index = each(-1, 1000, 3002, Int.max_value())
  Legacy.detrend.answer_next([0, index, 0])
  expect Series.detrend([0.0, 1.0, 0.0]) fails BadSeries.wrong_index(2, index)
}

type Fault = slipped_in | slipped_out | reversed | inverted | flattened

fn spoiled(indices: [Int], fault: Fault) -> List<Int> {
  last = indices.size - 1
  List.filled_by(indices.size, ring => match fault {
    :slipped_in => indices[min(ring + 1, last)]
    :slipped_out => indices[max(ring - 1, 0)]
    :reversed => indices[last - ring]
    :inverted => 2000 - indices[ring]
    :flattened => 1000
  })
}

test "a series of the right size and range that isn't this timber's is refused" {
  widths = timber_widths(each(0..10), 1450, 50)
  Legacy.detrend.answer_next(spoiled(Legacy.detrend(widths), each(Fault.all)))
  expect Series.detrend(widths) fails :wrong_index(_, _)
}

test "one index that's off by 1 is refused" {
  widths: List<Width> = [1.0, 2.0, 3.0, 2.0, 2.0, 0.0, 5.0]
  var indices: List<Int> = [500, 1000, 1500, 1111, 833, 0, 2143]
  expect Series.detrend(widths).indices == indices

  ring = each(0..widths.size)
  index = indices[ring] + each(-1, 1)
  indices[ring] = index
  Legacy.detrend.answer_next(indices)
  expect Series.detrend(widths) fails BadSeries.wrong_index(number, given)
    and number == ring + 1
    and given == index
}

test "only the nearest index passes, as worked out in whole numbers" (hundredths: List<u16>) {
  widths = hundredths.map(width => Width(F64(width) / 100.0))
  for ring, width in hundredths {
    var total = 0, count = 0
    for near in ring - 2..=ring + 2 {
      total += hundredths.get(near) else continue
      count += 1
    }

    // The exact index is `scaled / total`, and among absent rings it's 1000.
    (scaled, divisor) = if total == 0 { (1000, 1) } else { (1000 * count * width, total) }
    for index in scaled / divisor - 2..=scaled / divisor + 2 {
      expect index_fits(widths, ring, index) == (2 * (index * divisor - scaled).abs() <= divisor)
    }
  }
}

test "an index that's exactly halfway may be rounded either way" {
  // 2 × 1 / 32 is 62.5 thousandths.
  expect [61, 62, 63, 64].filter(index => index_fits([1.0, 31.0], 0, index)) == [62, 63]
}
