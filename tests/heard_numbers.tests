// The number that's heard is the number that was written, going by a listener who knows only
// English.

import aloud { DecimalMark, Reader, Region }
import random
import ./helpers { pick, with_suffix }
import ./listener { Fraction }

// Zeros are common, since they're where the words of a number are left out.
fn draw_digits(edit rng: random.Rng, count: Int) -> Text {
  List.filled_by(count, _ => "{if rng.below(2) == 0 { 0 } else { rng.below(10) }}").join("")
}

fn draw_whole(edit rng: random.Rng) -> Text {
  size = if rng.below(2) == 0 { rng.below(4) } else { rng.below(36) }
  "{1 + rng.below(9)}{draw_digits(edit rng, size)}"
}

// Draws a number in the form that the listener writes, such as "1200.50".
fn draw_decimal(edit rng: random.Rng, place_count: Int) -> Text {
  if place_count == 0 { return draw_whole(edit rng) }
  whole = if rng.below(4) == 0 { pick(edit rng, ["", "0"]) } else { draw_whole(edit rng) }
  "{whole}.{draw_digits(edit rng, place_count)}"
}

// Writes such a number with a region's marks, and with its digits in groups.
fn grouped(number: Str, mark: DecimalMark) -> Text {
  (point, separator) = if mark is :point { (".", ",") } else { (",", ".") }
  (whole, places) = number.cut('.')
  var written = ""
  for i in 0..whole.size {
    if i > 0 and (whole.size - i) % 3 == 0 { written.add(separator) }
    written.push(whole[i])
  }

  if places is some(digits) { "{written}{point}{digits}" } else { written }
}

// Returns the words for `amount`, having checked those before and after them.
fn words_for(reader: Reader, amount: Str, frame: (Str, Str)) -> Text {
  spoken = reader.read(frame.0.replace("_", amount)).text
  (before, some(after)) = frame.1.cut('_') else panic("a frame has a blank")
  expect spoken.starts_with(before) and spoken.ends_with(after)
  spoken[before.size..spoken.size - after.size]
}

const unit_frames: [(Str, Str)] = [
  ("_ kg", "_ kilograms"),
  ("_kg", "_ kilograms"),
  ("a _ kg load", "a _ kilogram load"),
  ("the _-ft wall", "the _ foot wall"),
  ("_ °C", "_ degrees Celsius"),
  ("_ mi/h", "_ miles per hour"),
  ("_ sq ft", "_ square feet"),
  ("_ million kg", "_ million kilograms"),
]

const price_frames: [(Str, Str)] = [
  ("$_", "_ dollars"),
  ("_ €", "_ euros"),
  ("EUR _", "_ euros"),
  ("the £_ fee", "the _ pound fee"),
  ("$_/hr", "_ dollars per hour"),
]

test "a measurement or a price is heard as its number" (region: Region, seed: u64) {
  reader = Reader.new(region)
  var rng = random.new(seed)
  for frame in unit_frames + price_frames + [("¥_", "_ yen"), ("$_bn", "_ billion dollars")] {
    for place_count in 0..=4 {
      // Cents and a singular "one" have tests of their own.
      number = draw_decimal(edit rng, place_count)
      if number == "1" or (place_count == 2 and price_frames.has(frame)) { continue }
      words = words_for(reader, grouped(number, region.decimal_mark), frame)
      expect listener.decimal(words) == number
    }
  }
}

test "a sign and both ends of a range are heard" (region: Region, seed: u64) {
  reader = Reader.new(region)
  var rng = random.new(seed)
  for frame in unit_frames + price_frames {
    (sign, dash) = (pick(edit rng, ["", "-"]), pick(edit rng, ["-", "–"]))
    (low, high) = (draw_decimal(edit rng, 1), draw_decimal(edit rng, 3))
    range = "{sign}{grouped(low, region.decimal_mark)}{dash}{grouped(high, region.decimal_mark)}"
    heard = words_for(reader, range, frame).split_text(" to ").map(end => listener.decimal(end))
    expect heard == ["{sign}{low}", high]
  }
}

// Hears a sum of dollars and cents as a count of cents.
fn heard_cents(spoken: Str) -> i128? {
  words = spoken.replace("dollars", "dollar").replace("cents", "cent")
  if words.strip_suffix(" dollar") is some(dollars) { return 100 * (try listener.whole(dollars)) }
  (first, second) = (try words.strip_suffix(" cent")).cut_text(" dollar and ")
  cents = second else return listener.whole(first)
  100 * (try listener.whole(first)) + (try listener.whole(cents))
}

test "every count of cents is heard as itself" {
  reader = Reader.new(each(aloud.american, aloud.british))
  frame = each(("$_", "_"), ("a $_ fee", "a _ fee"))
  for dollars in [0, 1, 2, 10, 20, 100, 101, 1000, 1_234_567] {
    for cents in 0..100 {
      words = words_for(reader, "{dollars.with_commas()}.{cents.zero_pad(2)}", frame)
      expect heard_cents(words) == 100 * dollars + cents
    }
  }
}

test "each letter for a scale is heard as its word" {
  (letters, word) =
    each(("k K", "thousand"), ("m M mn MM", "million"), ("b B bn", "billion"), ("T tn", "trillion"))

  for scale in letters.words() {
    expect Reader.new().read("$1.25{scale}").text == "one point two five {word} dollars"
  }
}

test "ordinals, years and ratios are heard as their numbers" {
  reader = Reader.new(each(aloud.american, aloud.british))
  for n in 1..=2100 {
    expect listener.ordinal(reader.read(with_suffix(n)).text) == n
    expect reader.read("{n}:{n + 100}").text.split_text(" to ").map(side => listener.whole(side))
      == [n, n + 100]
  }

  for n in 1000..=9999 {
    expect listener.year(words_for(reader, "{n}", ("_ BC", "_ BC"))) == n
  }
}

test "every minute of the day is heard as itself" {
  reader = Reader.new()
  for hour in 0..24 {
    for minute in 0..60 {
      spoken = reader.read("{hour}:{minute.zero_pad(2)}").text
      (first, some(rest)) = spoken.cut(' ') else panic("a time has two parts")
      expect listener.whole(first) == hour
      expect if rest is "o'clock" | "hundred" { minute == 0 } else { listener.pair(rest) == minute }
    }
  }
}

test "seconds are heard apart from their hour and minute, and only on a real time" {
  reader = Reader.new()
  for hour in 0..=25 {
    for minute in ["00", "01", "20", "59"] {
      for second in 1..60 {
        speech = reader.read("{hour}:{minute}:{second.zero_pad(2)}")
        expect (speech.phrases[0].kind is :time) == (hour < 24)
        if hour >= 24 { continue }

        // "And" after "hundred" carries the number on.
        (clock, some(seconds)) = speech.text.cut_text(" and ") else panic("it has seconds")
        expect not clock.ends_with("hundred")
        expect clock.starts_with(reader.read("{hour}:{minute}").text)
        expect listener.whole(seconds.cut(' ').0) == second
      }
    }
  }
}

test "a telephone number is heard digit for digit" (seed: u64) {
  var rng = random.new(seed)
  groups = [3, 3, 4].map(size => draw_digits(edit rng, size))
  spoken = Reader.new().read(groups.join("-")).text
  expect spoken.split_text(", ").filter_map(group => listener.digits(group)) == groups
}

// The numbers at which a term's words change their form.
const terms = [
  1, 2, 3, 4, 5, 8, 9, 10, 11, 12, 20, 21, 22, 32, 99, 100, 101, 105, 110, 120, 128, 200, 375, 999,
  1000, 1001, 1005, 1100, 2000, 5000, 10_000, 20_000, 100_000, 200_000, 1_000_000, 1_000_000_000,
]

test "a fraction can be heard only as itself" {
  reader = Reader.new(each(aloud.american, aloud.british))
  for denominator in terms {
    for numerator in terms {
      // These are a month and a year.
      if numerator <= 12 and denominator == 2000 { continue }
      spoken = reader.read("{numerator}/{denominator}").text
      expect listener.fractions(spoken) == [Fraction { numerator, denominator }]
    }
  }
}

test "a whole number and its fraction can be heard only as themselves" {
  reader = Reader.new(each(aloud.american, aloud.british))
  whole = each(1, 20, 100, 105, 900)
  for denominator in terms {
    for numerator in terms.filter(term => term < denominator) {
      spoken = words_for(reader, "{whole} {numerator}/{denominator}", ("_ lb", "_ pounds"))
      expect listener.fractions(spoken) == [Fraction { whole, numerator, denominator }]
    }
  }
}

test "a range with a currency or a unit at each end is heard as its ends are alone" (
  region: Region,
  seed: u64,
) {
  reader = Reader.new(region)
  var rng = random.new(seed)
  forms = ["_€", "_ €", "_$", "_ £", "_¢", "_ EUR", "_m€", "_ million €", "_ kg", "_%", "_ °C"]
  for form in forms {
    ends = List.filled_by(2, _ => {
      number = draw_decimal(edit rng, rng.below(4))
      form.replace("_", grouped(number, region.decimal_mark))
    })

    expect reader.read(ends.join(pick(edit rng, ["-", "–"]))).text
      == ends.map(end => reader.read(end).text).join(" to ")
  }
}

test "whatever is an amount alone is said whole before its currency or its unit" {
  reader = Reader.new(each(aloud.american, aloud.british))
  scales: List<Text> = ["hundred", "thousand", "million", "billion", "lakh", "crore"]
  endings = scales.map(word => " {word}") + scales.flat_map(a => scales.map(b => " {a} {b}"))
  for number in ["7", "1,200", "2.5", "1/2", "¾", "3 1/2", "3-1/2", "3½", "3 ½", "2-3", "1½-2½"] {
    for ending in endings + [""] {
      // These are "of a dollar", and have a test of their own.
      if ending == "" and number is "1/2" | "¾" { continue }
      amount = "{number}{ending}"
      for frame in price_frames + [("_ kg", "_ kilograms")] {
        // A price that has its currency ends before such a fraction, which has a test of its own.
        if amount == "3 1/2" and not frame.0.starts_with("_") { continue }
        expect words_for(reader, amount, frame) == reader.read(amount).text
      }
    }
  }
}

test "what's before a number neither hides its sign nor gives it one" (region: Region, seed: u64) {
  reader = Reader.new(region)
  var rng = random.new(seed)
  point = region.decimal_mark.written
  (form, said) = each(("_", "_"), ("_ kg", "_ kilograms"), ("$_", "_ dollars"))
  number = "{2 + rng.below(999)}"
  openers = "/at /at\t/at\n/(/[/\{/“/‘/\"/at '/(\"/*/at **/`/|/x:/x;/x = /at—".split('/')
  for before in openers {
    spoken = "{reader.read(before).text}{said}"
    for sign in ["-", "−", "–"] {
      words = words_for(reader, number, ("{before}{sign}{form}", spoken))
      expect listener.decimal(words) == "-{number}"
    }

    words = words_for(reader, "{point}{number}000", ("{before}{form}", spoken))
    expect listener.decimal(words) == ".{number}000"
  }

  for before in [
    "no", "(no)", "[no]", "“no”", "‘no’", "\"no\"", "\"no!\"", "'no'", "no?", "up 5%",
  ] {
    for mark in ["-", "–", point] {
      spoken = reader.read("{before}{mark}{form.replace("_", number)}").text
      expect not spoken.contains("minus") and not spoken.contains("point")
    }
  }
}
