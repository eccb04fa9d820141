// Looks for a ring that was missed, or counted twice, in the outer part of a timber. The rings
// inside it can still give a convincing match, whose year is then wrong for the outermost ring.
import ./series { Series }
import ./sliding { Chronology, Overlap, overlap_at, t_value }

// This is lower than a date needs, since few years are tried, and a slip only withholds a date.
const min_t = 3.5
const min_stretch = 15
const stretch_step = 5
const shifts = [1, -1, 2, -2]

// The outer `rings` of the overlap fit best if the outermost ring's year is `year`.
pub data Slip { rings: Int, year: Int }

// Finds the outer stretch that best fits a year close to `year`, of those that fit it well, and
// better than they fit `year`.
pub fn find_slip(timber: Series, reference: Chronology, year: Int) -> Slip? {
  in_place = overlap_at(timber, reference, year)
  var slip: Slip? = none, highest = min_t
  for shift in shifts {
    shifted = overlap_at(timber, reference, year + shift)
    for rings in min_stretch..=min(in_place.size, shifted.size) by stretch_step {
      t = outer_t(timber, reference, shifted, rings) else continue
      if t < highest { continue }
      if outer_t(timber, reference, in_place, rings) is some(t_in_place) and t_in_place >= t {
        continue
      }

      slip = Slip { rings, year: year + shift }
      highest = t
    }
  }

  slip
}

fn outer_t(timber: Series, reference: Chronology, overlap: Overlap, rings: Int) -> F64? {
  inner = overlap.size - rings
  stretch = Overlap {
    in_timber: overlap.in_timber + inner,
    in_reference: overlap.in_reference + inner,
    size: rings,
  }

  t_value(try stretch.correlate(timber.indices, reference.series.indices), rings)
}
