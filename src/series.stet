// Detrended ring series. The detrending is still the old Rust module's, and nothing can be proved
// about that, so the only way to get a Series is through a check of what it returned.
import ./legacy { Legacy }

// In any unit. A ring that's known to be absent has a width of 0.
pub type Width = F64 where it >= 0.0 and it.is_finite()

// A ring's index compares it with a mean of itself and this many rings on each side.
const reach = 2
const average_index = 1000

// A ring gets the highest index when all its neighbors are absent.
const max_index = average_index * (2 * reach + 1)

pub type Series { pub readonly widths: List<Width>, pub readonly indices: List<Int> }
  claim @indices.size == @widths.size
  claim every ring in 0..@widths.size { index_fits(@widths, ring, @indices[ring]) }

// What was wrong with the old module's series. Rings are numbered from 1.
pub type BadSeries = wrong_size(rings: Int, indices: Int) | wrong_index(ring: Int, index: Int)

pub BadSeries is Shown {
  fn text(self) -> LogLine {
    match self {
      :wrong_size(rings, indices) => "the old detrending gave {indices} indices for {rings} rings"
      :wrong_index(ring, index) =>
        "the old detrending gave ring {ring} the impossible index {index}"
    }
  }
}

pub fn Series.detrend(widths: [Width]) -> Series {
  claim if succeeds { identical(result.widths[..], widths) }

  indices = Legacy.detrend(widths)
  if indices.size != widths.size { fail BadSeries.wrong_size(widths.size, indices.size) }
  for ring, index in indices {
    if not index_fits(widths, ring, index) { fail BadSeries.wrong_index(ring + 1, index) }
  }

  Series { widths, indices }
}

pub fn Series.size(self) -> Size { @widths.size }

// The narrowest and the widest ring of a window bound its mean, and so the index. This catches a
// series that has slipped by a ring, which the old dating would share and so agree with.
fn index_fits(widths: [Width], ring: Size, index: Int) -> Bool {
  require ring < widths.size

  window = widths[max(ring - reach, 0)..min(ring + reach + 1, widths.size)]
  narrowest = window.min() else panic("a window holds its own ring")
  widest = window.max() else panic("a window holds its own ring")
  if narrowest == widest { return index == average_index }

  // These are fractions of the widest ring, so that no unit can overflow.
  one_ring = (1.0 - narrowest / widest) / F64(window.size)
  least_mean = narrowest / widest + one_ring
  greatest_mean = 1.0 - one_ring
  scaled = F64(average_index) * (widths[ring] / widest)

  // The index was rounded, so it may be off by less than 1.
  0 <= index <= max_index and scaled / greatest_mean - 1.0 < F64(index) < scaled / least_mean + 1.0
}
