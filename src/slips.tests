import ./made_up { chronology, reference_first_year, reference_widths, timber_widths }
import ./plain
import ./series { Width }

// README.md's rule, with its own figures.
fn plain_slip(timber: Series, reference: Chronology, year: Int) -> Slip? {
  values = plain.floats(timber.indices)
  last_year = reference_first_year + reference.series.indices.size - 1
  years = plain.rings_ending(last_year, plain.floats(reference.series.indices))
  in_place = plain.pairs(plain.rings_ending(year, values), years)

  var slips = List<(F64, Slip)>()
  for other in year - 10..=year + 10 {
    lead = if (other - year).abs() >= 3 { 4.0 } else { 0.0 }
    shifted = plain.pairs(plain.rings_ending(other, values), years)
    for rings in 15..=min(in_place.size, shifted.size) by 5 {
      t = plain.t(shifted.last_items(rings)) else continue
      t_in_place = plain.t(in_place.last_items(rings)) else -F64.infinity()
      if t >= 3.5 and t > t_in_place + lead { slips.push((t, Slip { rings, year: other })) }
    }
  }

  slips.max_by(((t, _)) => t)?.1
}

test "the slip that's found is the plain version's, in timbers on both sides of each threshold" {
  var slipped = 0
  for forest in 0..300 {
    // Some run past an end of the reference, which is from 1200 to 1299.
    last_year = 1260 + forest % 60
    reference = chronology(reference_widths(forest)[..100])
    widths = timber_widths(forest, last_year + 10, 90, noise: 0.2)

    // From 11 rings counted twice to 11 missed, with 8 to 44 rings beyond them. Half are small.
    missed = if forest % 2 == 0 { forest % 5 - 2 } else { forest % 23 - 11 }
    at = 72 - forest % 37
    timber = Series.detrend(widths[..at - missed] + widths[at..80])

    slip = find_slip(timber, reference, last_year - missed)
    expect slip == plain_slip(timber, reference, last_year - missed)
    if slip is not none { slipped += 1 }
  }

  expect 100 <= slipped <= 200
}

test "rings that fit two years well are a slip once the other year is far enough ahead" {
  widths = reference_widths(1)[..100]
  reference = chronology(widths)
  shift = each(-3, -2, 1, 2, 3, 10)
  var slipped = 0
  for percent in 30..=80 {
    weight = F64(percent) / 100.0
    timber = Series.detrend(
      List.filled_by(
        60,
        at => Width(widths[20 + at] * (1.0 - weight) + widths[20 + at + shift] * weight),
      )
    )
    slip = find_slip(timber, reference, 1279)
    expect slip == plain_slip(timber, reference, 1279)
    if slip is not none { slipped += 1 }
  }

  expect 5 <= slipped <= 45
}

// A timber that is the reference up to 1399, but for its last `rings`, which are from a year later.
fn slipped_copy(reference: Chronology, rings: Size) -> Series {
  widths = reference.series.widths
  Series.detrend(widths[100..200 - rings] + widths[201 - rings..201])
}

test "outer stretches of 15, 20, 25… rings are tried" {
  reference = chronology(reference_widths(1))
  rings = each(15, 20, 25, 30)

  // Detrending blurs the two rings next to the slip.
  slip = find_slip(slipped_copy(reference, rings + 2), reference, 1399)
  expect slip == Slip { rings, year: 1400 }
}

test "outer rings that don't vary aren't a slip" {
  reference = chronology(reference_widths(1))
  timber = Series.detrend(reference_widths(1)[100..170] + List.filled(30, 1.0))
  expect find_slip(timber, reference, 1399) is none
}

test "outer rings that don't vary in place, but fit the year before, are a slip" {
  widths = reference_widths(1)[..100] + List.filled(60, 1.0)
  timber = Series.detrend(widths[..116])
  expect find_slip(timber, chronology(widths), 1316) is some(Slip { year: 1315, .. })
}
