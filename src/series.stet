// Detrended ring series. The detrending is still the old Rust module's, and nothing can be proved
// about that, so the only way to get a Series is through a check of what it returned.
import ./legacy { Legacy }

// In any unit. A ring that's known to be absent has a width of 0.
pub type Width = F64 where it >= 0.0 and it.is_finite()

// A ring's index compares it with a mean of itself and this many rings on each side.
const reach = 2
const average_index = 1000

// A ring gets the highest index when all its neighbors are absent.
const max_index = average_index * (2 * reach + 1)

// An index is rounded to the nearest whole number. The little extra lets a half go either way,
// since that depends on how the floats were rounded.
const max_error = 0.500001

pub type Series { pub readonly widths: List<Width>, pub readonly indices: List<Int> }
  claim @indices.size == @widths.size
  claim every ring in 0..@widths.size { index_fits(@widths, ring, @indices[ring]) }

// What was wrong with the old module's series. Rings are numbered from 1.
pub type BadSeries = wrong_size(rings: Int, indices: Int) | wrong_index(ring: Int, index: Int)

pub BadSeries is Shown {
  fn text(self) -> LogLine {
    match self {
      :wrong_size(rings, indices) => "the old detrending gave {indices} indices for {rings} rings"
      :wrong_index(ring, index) =>
        "the old detrending gave ring {ring} the impossible index {index}"
    }
  }
}

pub fn Series.detrend(widths: [Width]) -> Series {
  claim if succeeds { identical(result.widths[..], widths) }

  // The old module's series for these widths is used as it is, or refused for a reason that's true.
  claim before Legacy.detrend(given) { identical(given, widths) }
  claim any Legacy.detrend(_) returned returned_indices {
    if succeeds {
      result.indices == returned_indices
    } else {
      not all_fit(widths, returned_indices)
    }
  }

  indices = Legacy.detrend(widths)
  if indices.size != widths.size { fail BadSeries.wrong_size(widths.size, indices.size) }
  for ring, index in indices {
    if not index_fits(widths, ring, index) { fail BadSeries.wrong_index(ring + 1, index) }
  }

  Series { widths, indices }
}

pub fn Series.size(self) -> Size { @widths.size }

spec fn all_fit(widths: [Width], indices: [Int]) -> Bool {
  indices.size == widths.size
    and every ring in 0..widths.size { index_fits(widths, ring, indices[ring]) }
}

// This allows for nothing but rounding, since the old dating would share a wrong series, and so
// agree with the date that it led to.
fn index_fits(widths: [Width], ring: Size, index: Int) -> Bool {
  require ring < widths.size
  claim if result { (F64(index) - exact_index(widths, ring)).abs() <= 0.50001 }

  rounds_to(exact_index(widths, ring), index)
}

fn rounds_to(exact: F64, index: Int) -> Bool {
  0 <= index <= max_index and F64(index) - max_error <= exact <= F64(index) + max_error
}

// A ring's width in thousandths of the mean around it.
fn exact_index(widths: [Width], ring: Size) -> F64 {
  require ring < widths.size

  window = widths[max(ring - reach, 0)..min(ring + reach + 1, widths.size)]
  widest = window.max() else panic("a window holds its own ring")
  if widest == 0.0 { return F64(average_index) }

  // These are fractions of the widest ring, so that no unit can overflow.
  share = (widths[ring] / widest) / window.sum(width => width / widest)
  F64(average_index * window.size) * share
}
