// Looks for rings that were missed, or counted twice, in the outer part of a timber. The rings
// inside them can still give a convincing match, whose year is then wrong for the outermost ring.
import ./series { Series }
import ./sliding { Chronology, years_in_common }
import ./stretches { outer_t, outer_t_values }

// This is lower than a date needs, since few years are tried, and a slip only withholds a date.
const min_slip_t = 3.5
const min_stretch = 15
const stretch_step = 5
const max_shift = 10

// How far another year's t-value has to be ahead. Many more years lie beyond the nearest, and
// without a lead, chance fits among them would cost a tenth of sound but noisy timbers their dates.
fn lead_needed(shift: Int) -> F64 {
  if -2 <= shift <= 2 { 0.0 } else { 4.0 }
}

// The outer `rings` of the overlap fit best if the outermost ring's year is `year`.
pub data Slip { rings: Int, year: Int }

// README.md's rule, with its own figures: the outer `rings` fit the year `other` well, and better
// than they fit `year`.
pub spec fn is_slip(
  timber: Series,
  reference: Chronology,
  year: Int,
  other: Int,
  rings: Int,
) -> Bool {
  distance = (other - year).abs()
  lead = if distance <= 2 { 0.0 } else { 4.0 }
  1 <= distance <= 10
    and rings >= 15
    and rings % 5 == 0
    and rings
      <= min(years_in_common(timber, reference, year), years_in_common(timber, reference, other))
    and outer_t(timber, reference, other, rings) is some(t)
    and t >= 3.5
    and not (outer_t(timber, reference, year, rings) is some(t_in_place) and t_in_place + lead >= t)
}

pub spec fn has_slip(timber: Series, reference: Chronology, year: Int) -> Bool {
  any other in year - 10..=year + 10 { slips_to(timber, reference, year, other) }
}

spec fn slips_to(timber: Series, reference: Chronology, year: Int, other: Int) -> Bool {
  any rings in 0..=timber.widths.size { is_slip(timber, reference, year, other, rings) }
}

// Finds the outer stretch that best fits a year close to `year`, of those that fit it well, and
// better than they fit `year`.
pub fn find_slip(timber: Series, reference: Chronology, year: Int) -> Slip? {
  claim if result is some(slip) { is_slip(timber, reference, year, slip.year, slip.rings) }
  claim if result is none { not has_slip(timber, reference, year) }

  in_place = outer_t_values(timber, reference, year)
  var slip: Slip? = none, highest = min_slip_t
  for shift in -max_shift..=max_shift {
    invariant if slip is some(found) { is_slip(timber, reference, year, found.year, found.rings) }
    invariant if slip is none {
      every other in year - 10..year + shift { not slips_to(timber, reference, year, other) }
    }

    if shift == 0 { continue }
    shifted = outer_t_values(timber, reference, year + shift)
    for rings in min_stretch..min(in_place.size, shifted.size) by stretch_step {
      invariant highest >= 3.5 and (slip is not none or highest == 3.5)
      invariant if slip is some(found) { is_slip(timber, reference, year, found.year, found.rings) }
      invariant if slip is none {
        every fewer in 0..rings { not is_slip(timber, reference, year, year + shift, fewer) }
      }

      t = shifted[rings] else continue
      if in_place[rings] is some(t_in_place) and t_in_place + lead_needed(shift) >= t { continue }
      if t >= highest {
        slip = Slip { rings, year: year + shift }
        highest = t
      }
    }
  }

  slip
}
