// Made-up timbers whose years are known, and a reference chronology for the forest they grew in.
import random
import ./series { Series, Width }
import ./sliding { Chronology }

pub const reference_first_year = 1200
pub const reference_last_year = 1599

// How good a year was for growth. It's the same for every tree in one forest.
fn weather(forest: Int, year: Int) -> F64 {
  var rng = random.stream(forest, year)
  rng.normal()
}

// A tree also lives off what it stored the year before.
fn growth(forest: Int, year: Int) -> F64 {
  0.2 * weather(forest, year) + 0.08 * weather(forest, year - 1)
}

pub fn reference_widths(forest: Int) -> List<Width> {
  years = reference_last_year - reference_first_year + 1
  List.filled_by(years, at => growth(forest, reference_first_year + at).exp().round_to(3))
}

// Widths in millimeters, which narrow as the tree ages. `noise` is how much the tree goes its own
// way: at 0.2, that counts for about as much as the weather does.
pub fn timber_widths(forest: Int, last_year: Int, rings: Size, noise: F64 = 0.1) -> List<Width> {
  var rng = random.stream(-1 - forest, last_year), widths = List<Width>()
  for age in 0..rings {
    year = last_year - (rings - 1 - age)
    trend = 1.0 + 3.0 * (F64(-age) / 40.0).exp()
    widths.push((trend * (growth(forest, year) + noise * rng.normal()).exp()).round_to(2))
  }

  widths
}

// One of a building's timbers, which all come from one stand of the forest. They share ups and
// downs that the reference lacks, so they match each other better than they match it.
pub fn stand_widths(
  forest: Int,
  tree: Int,
  last_year: Int,
  rings: Size,
  noise: F64 = 0.1,
) -> List<Width> {
  var rng = random.stream(-1 - forest, -1 - tree), widths = List<Width>()
  for age in 0..rings {
    year = last_year - (rings - 1 - age)
    trend = 1.0 + 3.0 * (F64(-age) / 40.0).exp()
    local = 0.25 * weather(forest + 1_000_000, year)
    widths.push((trend * (growth(forest, year) + local + noise * rng.normal()).exp()).round_to(2))
  }

  widths
}

pub fn chronology(widths: [Width]) -> Chronology {
  Chronology { first_year: reference_first_year, series: Series.detrend(widths) }
}
