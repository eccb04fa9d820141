// The years in which the dater knows that a timber's outermost measured ring grew.

// Both ends are included. An end that wasn't given sets no limit.
pub data YearRange { from: i32? = none, to: i32? = none }

pub const all_years = YearRange {}

pub fn YearRange.has(self, year: Int) -> Bool {
  claim result == is_within(year, self)

  if @from is some(earliest) and year < earliest { return false }
  if @to is some(latest) and year > latest { return false }
  true
}

pub spec fn is_within(year: Int, range: YearRange) -> Bool {
  (if range.from is some(earliest) { earliest <= year } else { true })
    and (if range.to is some(latest) { year <= latest } else { true })
}
