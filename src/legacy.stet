// The lab's old Rust module, which is in legacy.rs. Widths run from the oldest ring to the newest.

// The year that the old module gives the outermost ring, and the t-value of that match.
pub data OldDate { year: Int, t: F64 }

pub port Legacy {
  // Gives each ring's width in thousandths of the mean of the five rings around it. The result has
  // a loose type on purpose, so that a wrong series can be reported and doesn't cause a panic.
  detrend(widths: [F64]) readonly -> List<Int>

  // The part that's being retired. It names the year with the highest t-value, however poor that
  // is, and returns none only if no position can be scored.
  date(timber: [F64], reference: [F64], first_year: Int) readonly -> OldDate?
}
