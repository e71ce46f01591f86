import aloud { Hint, Kind, Reader, Region, Span, Speech, Way }
import random

pub fn us(text: Str) -> Text { Reader.new().read(text).text }

pub fn uk(text: Str) -> Text { Reader.new(aloud.british).read(text).text }

// The kinds of the phrases that aren't words or punctuation.
pub fn classes(text: Str) -> List<Kind> {
  kinds = Reader.new().read(text).phrases.map(phrase => phrase.kind)
  kinds.filter(kind => kind is not :word | :punctuation)
}

// Each hint is a span of `marked` that's written «like this», and has the next of `ways`.
pub fn read_marked(reader: Reader, marked: Str, ways: [Way]) -> Speech {
  var source = "", hints = List<Hint>(), start = 0
  for c in marked.chars {
    match c {
      '«' => start = source.size
      '»' => hints.push(Hint { span: Span { start, end: source.size }, way: ways[hints.size] })
      else => source.push_char(c)
    }
  }

  expect hints.size == ways.size
  reader.read_with_hints(source, hints)
}

pub fn us_with(marked: Str, ways: [Way]) -> Text { read_marked(Reader.new(), marked, ways).text }

pub fn uk_with(marked: Str, ways: [Way]) -> Text {
  read_marked(Reader.new(aloud.british), marked, ways).text
}

pub fn fits(written: Str, way: Way) -> Bool {
  _ = us_with("«{written}»", [way]) catch e {
    expect e.reason is :does_not_fit
    return false
  }

  true
}

pub fn hinted_kinds(marked: Str, ways: [Way]) -> List<Kind> {
  phrases = read_marked(Reader.new(), marked, ways).phrases
  phrases.filter(phrase => phrase.is_hinted).map(phrase => phrase.kind)
}

// Writes a Roman numeral by subtraction, which isn't how the package reads one.
pub fn roman(n: Int) -> Text {
  signs = [
    (1000, "M"),
    (900, "CM"),
    (500, "D"),
    (400, "CD"),
    (100, "C"),
    (90, "XC"),
    (50, "L"),
    (40, "XL"),
    (10, "X"),
    (9, "IX"),
    (5, "V"),
    (4, "IV"),
    (1, "I"),
  ]

  var left = n, written = ""
  for (value, sign) in signs {
    written.add(sign.repeat(left / value))
    left %= value
  }

  written
}

// This calendar is written apart from the package's.
pub fn exists(year: Int, month: Int, day: Int) -> Bool {
  is_leap = if year % 100 == 0 { year % 400 == 0 } else { year % 4 == 0 }
  lengths = [0, 31, if is_leap { 29 } else { 28 }, 31, 30, 31, 30, 31, 31, 30, 31, 30, 31, 0]
  1 <= day <= lengths[month]
}

pub const months: List<Text> =
  "January February March April May June July August September October November December".words()
    .map(word => copy word)

// Each way to write a weekday, with its full name.
pub const weekday_forms: List<(Text, Text)> = [
  ("Mon", "Monday"),
  ("Tue", "Tuesday"),
  ("Tues", "Tuesday"),
  ("Wed", "Wednesday"),
  ("Thu", "Thursday"),
  ("Thur", "Thursday"),
  ("Thurs", "Thursday"),
  ("Fri", "Friday"),
  ("Sat", "Saturday"),
  ("Sun", "Sunday"),
  ("Monday", "Monday"),
  ("Tuesday", "Tuesday"),
  ("Wednesday", "Wednesday"),
  ("Thursday", "Thursday"),
  ("Friday", "Friday"),
  ("Saturday", "Saturday"),
  ("Sunday", "Sunday"),
]

pub const ordinals: List<Text> = """
  first second third fourth fifth sixth seventh eighth ninth tenth eleventh twelfth thirteenth
  fourteenth fifteenth sixteenth seventeenth eighteenth nineteenth twentieth twenty-first
  twenty-second twenty-third twenty-fourth twenty-fifth twenty-sixth twenty-seventh twenty-eighth
  twenty-ninth thirtieth thirty-first
  """.words()
  .map(word => copy word)

// Writes an ordinal in digits, as in "21st".
pub fn with_suffix(n: Int) -> Text {
  suffix = if n / 10 % 10 == 1 { "th" } else { ["th", "st", "nd", "rd"].get(n % 10) else "th" }
  "{n}{suffix}"
}

pub type Cents = Int where 1 <= it <= 99

// The words that call for a Roman numeral.
pub const labels: List<Text> = (
  "Act|Article|Book|Chapter|Class|Part|Phase|Scene|Section|Stage|Title|Type|Volume|World War|"
    + "Super Bowl"
).split('|').map(label => copy label)

pub const rulers: List<Text> = """
  Alexander Benedict Catherine Charles Edward Elizabeth George Henry James John Leo Louis Mary
  Napoleon Paul Philip Pius Richard William
  """.words()
  .map(word => copy word)

// Common words, those that the classes look for, and those that start like a unit or a month.
pub const vocabulary: List<Text> = """
  a about after again ago all also an and any are as at away back be because been before between
  both but by can circa come could cup cups date day days did do does down due during each early
  ends every first for from go had half has have he her here him his how I if in inch into
  is it it's its last late later left less let long lost me mid might mile miles
  more most much must my near new next no noon nor not now of off old on once one only or other our
  out over paid past people per please plus point pound same second she since so some spent than
  that the their then there these they third this those though through till time times to
  today too two under until up us was we week were what when where which while who why wide will
  with would x year years yes yet you your
  amber apples armies augurs calories cents courts cubes decks dollars drive figs gallant generals
  gram hats hours juniors kings lbw marred mayor metres minors mister moss novels octaves ounces
  pages pence pmf rdx rest road saints secret separate squares stars street thin yards
  café naïve don't isn’t o'clock Привет
  """.words()
  .map(word => copy word)

// Writes a short date with one day, or with the two ends of a range.
pub fn short_date(region: Region, month: Int, days: [Int]) -> Text {
  range = days.map(day => "{day}").join("-")
  if region.date_order is :month_first { "{month}/{range}" } else { "{range}/{month}" }
}

pub fn short_date_words(region: Region, month: Int, days: [Int]) -> Text {
  names = days.map(day => copy ordinals[day - 1])
  match region.date_order {
    :month_first => "{months[month - 1]} {names.join(" to ")}"
    :day_first => "the {names.join(" to the ")} of {months[month - 1]}"
  }
}

// How a short date sounds when it's read character by character.
pub fn spelled(written: Str) -> Text {
  names = "zero one two three four five six seven eight nine slash dash".words().list()
  written.bytes
    .map(c => copy names["0123456789/-".find(c) else panic("it's a short date")])
    .join(" ")
}

pub fn pick(edit rng: random.Rng, choices: [Str]) -> Text { choices[rng.below(choices.size)] }

// Draws short spans anywhere, and keeps those that the reader accepts in some way.
pub fn draw_hints(edit rng: random.Rng, reader: Reader, source: Str) -> List<Hint> {
  fussy: List<Way> = [
    :number,
    :ordinal,
    :year,
    :date(none),
    :date(:day_first),
    :date(:month_first),
    :fraction,
    :measurement,
    :duration,
  ]

  var hints = List<Hint>()
  for _ in 0..16 {
    start = rng.below(source.size + 1)
    span = Span { start, end: min(start + 1 + rng.below(1 + rng.below(12)), source.size) }
    if hints.any(other => other.span.start < span.end and span.start < other.span.end) { continue }

    var ways = copy fussy
    rng.shuffle(edit ways)
    if rng.below(4) == 0 {
      ways.insert(0, if rng.below(3) > 0 { :characters } else { :words("so") })
    }

    for way in ways {
      _ = reader.read_with_hints(source, [Hint { span, way }]) catch e {
        if e.reason is :does_not_fit { continue }
        break
      }

      hints.push(Hint { span, way })
      break
    }
  }

  hints
}

// Draws what joins each item of a run to the one before it. The first item has nothing before it.
pub fn draw_links(edit rng: random.Rng, item_count: Int) -> List<Text> {
  var links: List<Text> = [""]
  while links.size < item_count {
    if links.size + 1 < item_count and rng.below(3) == 0 {
      for _ in 0..=rng.below(item_count - links.size - 1) { links.push(", ") }
      links.push(pick(edit rng, [" and ", " or ", " & ", ", and ", ", or "]))
    } else {
      links.push(pick(edit rng, [
        "-", "–", " - ", " – ", " to ", " through ", " until ", " and ", " or ", " & ", " To ",
        "\nAND  ",
      ]))
    }
  }

  links
}

pub fn is_dash(link: Str) -> Bool { link.trim() is "-" | "–" }
