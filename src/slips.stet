// Looks for rings that were missed, or counted twice, in the outer part of a timber. The rings
// inside them can still give a convincing match, whose year is then wrong for the outermost ring.
import ./series { Series }
import ./sliding { Chronology, outer_t_values }

// This is lower than a date needs, since few years are tried, and a slip only withholds a date.
const min_t = 3.5
const min_stretch = 15
const stretch_step = 5
const max_shift = 10

// How far another year's t-value has to be ahead. Many more years lie beyond the nearest, and
// without a lead, chance fits among them would cost a tenth of sound but noisy timbers their dates.
fn lead_needed(shift: Int) -> F64 {
  if -2 <= shift <= 2 { 0.0 } else { 4.0 }
}

// The outer `rings` of the overlap fit best if the outermost ring's year is `year`.
pub data Slip { rings: Int, year: Int }

// Finds the outer stretch that best fits a year close to `year`, of those that fit it well, and
// better than they fit `year`.
pub fn find_slip(timber: Series, reference: Chronology, year: Int) -> Slip? {
  in_place = outer_t_values(timber, reference, year)
  var slip: Slip? = none, highest = min_t
  for shift in -max_shift..=max_shift {
    if shift == 0 { continue }
    shifted = outer_t_values(timber, reference, year + shift)
    for rings in min_stretch..min(in_place.size, shifted.size) by stretch_step {
      t = shifted[rings] else continue
      if in_place[rings] is some(t_in_place) and t_in_place + lead_needed(shift) >= t { continue }
      if t >= highest {
        slip = Slip { rings, year: year + shift }
        highest = t
      }
    }
  }

  slip
}
