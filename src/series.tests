import ./made_up { timber_widths }

test "what the old module really returns is accepted" (widths: List<Width>) {
  expect Series.detrend(widths).indices == Legacy.detrend(widths)
}

test "absent rings and extreme units are accepted" {
  extremes = [0.0, 5e-324, 1.0, F64.max_value()]
  for a in extremes {
    for b in extremes {
      for c in extremes { expect Series.detrend([a, a, b, c, a, b]) succeeds }
    }
  }
}

test "a series that has lost or gained a ring is refused" {
  size = each(2, 4)
  Legacy.detrend.answer_next(List.filled(size, 1000))
  expect Series.detrend([1.0, 1.0, 1.0]) fails BadSeries.wrong_size(3, size)
}

test "an index that no mean could give is refused" {
  index = each(-1, 1000, 3002, Int.max_value())
  Legacy.detrend.answer_next([0, index, 0])
  expect Series.detrend([0.0, 1.0, 0.0]) fails BadSeries.wrong_index(2, index)
}

type Fault = slipped_in | slipped_out | reversed | inverted | flattened

fn spoiled(indices: [Int], fault: Fault) -> List<Int> {
  last = indices.size - 1
  List.filled_by(indices.size, ring => match fault {
    :slipped_in => indices[min(ring + 1, last)]
    :slipped_out => indices[max(ring - 1, 0)]
    :reversed => indices[last - ring]
    :inverted => 2000 - indices[ring]
    :flattened => 1000
  })
}

test "a series of the right size and range that isn't this timber's is refused" {
  widths = timber_widths(each(0..10), 1450, 50)
  Legacy.detrend.answer_next(spoiled(Legacy.detrend(widths), each(Fault.all)))
  expect Series.detrend(widths) fails :wrong_index(_, _)
}
