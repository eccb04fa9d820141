// Looks for a second core in a timber's file, which only adds years to the first one's match. The
// overlap's outermost rings have to follow the reference by themselves, if only loosely.
import ./series { Series }
import ./sliding { Chronology }
import ./stretches { outer_correlation, outer_r }

pub const outer_rings = 40
const min_outer_r = 0.1

// README.md's rule, with its own figures: the last 40 rings compared follow the reference.
pub spec fn outer_rings_fit(timber: Series, reference: Chronology, year: Int) -> Bool {
  outer_r(timber, reference, year, 40) is some(r) and r >= 0.1
}

pub fn is_ill_fitting(timber: Series, reference: Chronology, year: Int) -> Bool {
  claim result == not outer_rings_fit(timber, reference, year)

  not (outer_correlation(timber, reference, year, outer_rings) is some(r) and r >= min_outer_r)
}
