// Made-up timbers whose years are known, and a reference chronology for the forest they grew in.
import random
import ./series { Series, Width }
import ./sliding { Chronology }

pub const reference_first_year = 1200
pub const reference_last_year = 1599

// How good a year was for growth. It's the same for every tree in one forest.
fn weather(forest: Int, year: Int) -> F64 {
  var rng = random.stream(forest, year)
  rng.normal()
}

// A tree also lives off what it stored the year before.
fn growth(forest: Int, year: Int) -> F64 {
  0.2 * weather(forest, year) + 0.08 * weather(forest, year - 1)
}

pub fn reference_widths(forest: Int) -> List<Width> {
  years = reference_last_year - reference_first_year + 1
  List.filled_by(years, at => growth(forest, reference_first_year + at).exp().round_to(3))
}

// Widths in millimeters, which narrow as the tree ages. `growth_in` gives the part of a year's
// growth that it shares with other trees. `noise` is how much it goes its own way: at 0.2, that
// counts for about as much as the weather does.
fn tree_widths(
  take rng: random.Rng,
  last_year: Int,
  rings: Size,
  noise: F64,
  growth_in: fn(Int) -> F64,
) -> List<Width> {
  var widths = List<Width>()
  for age in 0..rings {
    year = last_year - (rings - 1 - age)
    trend = 1.0 + 3.0 * (F64(-age) / 40.0).exp()
    widths.push((trend * (growth_in(year) + noise * rng.normal()).exp()).round_to(2))
  }

  widths
}

// A timber that follows only the forest's weather, apart from its own noise.
pub fn timber_widths(forest: Int, last_year: Int, rings: Size, noise: F64 = 0.1) -> List<Width> {
  rng = random.stream(-1 - forest, last_year)
  tree_widths(rng, last_year, rings, noise, year => growth(forest, year))
}

// One of a building's timbers, which all come from one stand of the forest. They share ups and
// downs that the reference lacks, so they match each other better than they match it.
pub fn stand_widths(
  forest: Int,
  tree: Int,
  last_year: Int,
  rings: Size,
  noise: F64 = 0.1,
) -> List<Width> {
  rng = random.stream(-1 - forest, -1 - tree)
  tree_widths(rng, last_year, rings, noise, year => {
    growth(forest, year) + 0.25 * weather(forest + 1_000_000, year)
  })
}

pub fn chronology(widths: [Width]) -> Chronology {
  Chronology { first_year: reference_first_year, series: Series.detrend(widths) }
}
