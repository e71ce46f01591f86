// Chooses among the classes.

import ./dates
import ./numbers
import ./reading { Reading }
import ./years
import ../region { Region }
import ../text/cursor { Cursor }

// Asks every class, and returns the longest reading that doesn't stop in the middle of a token. A
// tie goes to the class that's asked first.
pub fn best_reading(start: Cursor, region: Region) -> Reading? {
  var best: Reading? = none
  offer(edit best, start, dates.read(start, region))
  offer(edit best, start, dates.read_month_and_year(start, region))
  offer(edit best, start, dates.read_weekday(start, region))
  offer(edit best, start, years.read(start, region))
  offer(edit best, start, years.read_decade(start, region))
  offer(edit best, start, numbers.read_ordinal(start, region))
  offer(edit best, start, numbers.read_ratio(start, region))
  offer(edit best, start, numbers.read(start, region))
  best
}

fn offer(edit best: Reading?, start: Cursor, take candidate: Reading?) {
  reading = candidate else return
  if reading.end > (best?.end else start.index) and start.at(reading.end).is_at_break() {
    best = reading
  }
}
