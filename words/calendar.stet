// Days that are on the calendar, and the words for them.

import time
import ./numbers { BelowHundred }
import ../region { Region }

pub table Month | title: Str  | short: Str {
  january       | "January"   | "Jan"
  february      | "February"  | "Feb"
  march         | "March"     | "Mar"
  april         | "April"     | "Apr"
  may           | "May"       | "May"
  june          | "June"      | "Jun"
  july          | "July"      | "Jul"
  august        | "August"    | "Aug"
  september     | "September" | "Sep"
  october       | "October"   | "Oct"
  november      | "November"  | "Nov"
  december      | "December"  | "Dec"
}

pub type Year = full(numbers.Year) | short(BelowHundred) | unstated

// Only a Day has words for a date, and there's no way to make an impossible one.
pub type Day { year: Year, month: Int, day: Int }
  claim is_on_calendar(@year, @month, @day)

pub fn Day.of(year: Year, month: Int, day: Int) -> Day? {
  claim (result is not none) == is_on_calendar(year, month, day)
  claim if result is some(found) { found.falls_on(year, month, day) }

  // 2000 was a leap year, so February 29 needs no year.
  number = match year {
    :full(n) => n
    :short(n) => 2000 + n
    :unstated => 2000
  }

  if 1 <= month <= 12 and 1 <= day <= time.days_in_month(number, month) {
    Day { year, month, day }
  } else {
    none
  }
}

pub spec fn is_on_calendar(year: Year, month: Int, day: Int) -> Bool {
  may_be_leap = match year {
    :full(n) => n % 400 == 0 or (n % 4 == 0 and n % 100 != 0)
    :short(n) => n % 4 == 0
    :unstated => true
  }

  day >= 1 and match month {
    4 | 6 | 9 | 11 => day <= 30
    1 | 3 | 5 | 7 | 8 | 10 | 12 => day <= 31
    2 => day <= 28 or (day == 29 and may_be_leap)
    else => false
  }
}

pub spec fn Day.falls_on(self, year: Year, month: Int, day: Int) -> Bool {
  @year == year and @month == month and @day == day
}

pub fn Day.month_name(self) -> Text { Month.all[@month - 1].title }

pub fn Day.ordinal(self) -> Text { numbers.to_ordinal(numbers.below_hundred(@day)) }

// Returns ", twenty twenty-four", or nothing if the year wasn't written.
pub fn Day.year_ending(self, region: Region) -> Text {
  match @year {
    :full(n) => ", {numbers.year(n, region)}"
    :short(n) => ", {numbers.digit_pair(n)}"
    :unstated => ""
  }
}
