//! The lab's old module: simple detrending and a sliding correlation, after Baillie and Pilcher.
//! The lab's published dates came from this code, so its answers must not change.

mod stet;
use stet::OldDate;

/// The index of a ring that's exactly as wide as the mean of those around it.
const AVERAGE_INDEX: f64 = 1000.0;
/// How many rings on each side of a ring go into that mean.
const REACH: usize = 2;
const MIN_OVERLAP: usize = 50;

/// Gives one index for each ring. Near an end, the mean is of the rings that there are.
pub fn detrend(widths: &[f64]) -> Vec<i64> {
    (0..widths.len())
        .map(|ring| {
            let end = widths.len().min(ring + REACH + 1);
            ring_index(widths[ring], &widths[ring.saturating_sub(REACH)..end])
        })
        .collect()
}

fn ring_index(width: f64, window: &[f64]) -> i64 {
    let widest = window.iter().copied().fold(0.0, f64::max);
    if widest == 0.0 {
        return AVERAGE_INDEX as i64;
    }

    // Working in fractions of the widest ring keeps the sum finite in any unit.
    let mean = window.iter().map(|w| w / widest).sum::<f64>() / window.len() as f64;
    (AVERAGE_INDEX * (width / widest) / mean).round() as i64
}

/// Finds the year of the outermost ring that gives the highest t-value. A tie goes to the earliest.
pub fn date(timber: &[f64], reference: &[f64], first_year: i64) -> Option<OldDate> {
    let (timber, reference) = (detrend(timber), detrend(reference));
    let mut best: Option<OldDate> = None;

    // `shift` is where the innermost ring lies, counted from the start of the reference.
    for shift in -(timber.len() as i64)..reference.len() as i64 {
        let rings = &timber[(-shift).max(0) as usize..];
        let years = &reference[shift.max(0) as usize..];
        let overlap = rings.len().min(years.len());
        if overlap < MIN_OVERLAP {
            continue;
        }

        let Some(r) = correlation(&rings[..overlap], &years[..overlap]) else {
            continue;
        };
        let t = r * ((overlap - 2) as f64 / (1.0 - r * r).max(0.0)).sqrt();
        if best.as_ref().is_none_or(|best| t > best.t) {
            let year = first_year + shift + timber.len() as i64 - 1;
            best = Some(OldDate { year, t });
        }
    }

    best
}

/// Pearson's r, or None if either side doesn't vary.
fn correlation(xs: &[i64], ys: &[i64]) -> Option<f64> {
    let mean = |values: &[i64]| values.iter().sum::<i64>() as f64 / values.len() as f64;
    let (mean_x, mean_y) = (mean(xs), mean(ys));
    let (mut xx, mut yy, mut xy) = (0.0, 0.0, 0.0);
    for (&x, &y) in xs.iter().zip(ys) {
        let (dx, dy) = (x as f64 - mean_x, y as f64 - mean_y);
        xx += dx * dx;
        yy += dy * dy;
        xy += dx * dy;
    }

    (xx > 0.0 && yy > 0.0).then(|| xy / (xx * yy).sqrt())
}
