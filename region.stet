// The habits that differ from one English-speaking region to another.

pub type DateOrder = month_first | day_first
pub type Spelling = american | british

pub table DecimalMark | written: Str | group_separator: Str {
  point               | "."          | ","
  comma               | ","          | "."
}

pub data Region {
  date_order: DateOrder,  // Whether 3/4/2024 is in March or in April.
  says_and: Bool,         // Whether 105 is "one hundred and five".
  spelling: Spelling,     // Whether "m" is "meter" or "metre".
  decimal_mark: DecimalMark = :point,
}

pub const american = Region { date_order: :month_first, says_and: false, spelling: :american }
pub const british = Region { date_order: :day_first, says_and: true, spelling: :british }
