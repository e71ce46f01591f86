// The rules in NOTES.md, tried on generated text and on whole ranges of input.

import aloud { Abbreviation, Hint, Phrase, Place, Reader, Region, Span, Speech, Unit }
import random
import unicode
import ./helpers { Cents, draw_hints, exists, months, ordinals, pick, roman }

// Random text seldom holds a date or a price, so it's built from these as well.
const fragments: List<Text> = (
  "0|1|2|5|12|29|30|31|00|007|100|1990|2023|9999|1234567| | | |\n|\t|.|,|:|/|-|–|'|\"|(|)|+|#|%|°|$|£|"
    + "€|½|²|٣|Ⅳ|\u{301}|St|Dr|No|e|g|a|p|m|pm|s|st|th|in|on|of|the|to|and|Feb|February|May|Mon|kg|sq|USD|"
    + "million|Paul|cats|www|://|on 2/28|2/30| and |, | - |&|April 30th|31st|28 and 29|9 W|Main St|"
    + "on 4/29-31|on 2-3/4|Sat.|Mon-Fri|Jan.-Mar|June, |29th| a.m.|Henry |Act |I|V|XXXI|'s"
).split('|').map(fragment => copy fragment)

type Part = known(u8) | pair(u8, u8) | other(Text)

fn text_of(parts: [Part]) -> Text {
  parts
    .map(part => match part {
      :known(n) => copy fragments[n % fragments.size]
      :pair(a, b) => "{fragments[a % fragments.size]} {fragments[b % fragments.size]}"
      :other(text) => copy text
    })
    .join("")
}

fn is_space(text: Str) -> Bool { unicode.trim(text).is_empty() }

// Each letter and digit of a spelled phrase has to be said, in order.
fn check_spelling(written: Str, words: Str) {
  names = "zero one two three four five six seven eight nine".words().list()
  var rest = words.lower_ascii()
  for byte in written.lower_ascii().bytes {
    if not byte.is_digit() and not byte.is_letter() { continue }
    said: Text = if byte.is_digit() { names[byte - '0'] } else { "{Char(byte)}" }
    expect rest.contains(said)
    rest = rest.cut_text(said).1 else ""
  }
}

fn check_rules(reader: Reader, source: Str) {
  speech = reader.read(source)
  expect not speech.phrases.any(phrase => phrase.is_hinted)
  check_speech(source, speech)
}

fn check_speech(source: Str, speech: Speech) {
  for c in speech.text.chars { expect not unicode.category(c).label.starts_with("N") }

  var source_at = 0, spoken_at = 0
  for phrase in speech.phrases {
    expect source_at <= phrase.source.start < phrase.source.end
    (written, words) = (source[phrase.source.start..phrase.source.end], speech.words(phrase))
    expect not is_space(words)
    if phrase.kind is :word | :punctuation { expect words == written }
    if phrase.kind is :spelled { check_spelling(written, words) }

    // White space is kept, and a space may be added where there was none.
    gap = source[source_at..phrase.source.start]
    spoken_gap = speech.text[spoken_at..phrase.spoken.start]
    expect is_space(gap) and (spoken_gap == gap or (gap == "" and spoken_gap == " "))
    source_at = phrase.source.end
    spoken_at = phrase.spoken.end
  }

  expect is_space(source[source_at..]) and source[source_at..] == speech.text[spoken_at..]
}

test "no digit is left, and the spans cover the text in order" (parts: List<Part>, region: Region) {
  check_rules(Reader.new(region), text_of(parts))
}

test "no digit is left, and the spans are in order, whatever a caller adds" (
  form: List<Part>,
  words: Text,
  place: Place,
  parts: List<Part>,
) {
  var reader = Reader.new()
  written = text_of(form.first_items(2))

  // An entry that's refused has to leave the reader sound too.
  reader.add_abbreviation(Abbreviation { written, spoken: "x{words}", place }) catch _ {}
  reader.add_unit(Unit { written, singular: "x{words}", plural: "xs" }) catch _ {}
  rest = text_of(parts)
  check_rules(reader, "{written}{rest} Elm {written} 1/2 {written}{rest}{written}")
}

test "no digit is left, and the spans are in order, in many dense mixtures" {
  reader = Reader.new(each(aloud.american, aloud.british))
  var rng = random.new(1)
  for _ in 0..10_000 {
    check_rules(reader, List.filled_by(8, _ => copy fragments[rng.below(fragments.size)]).join(""))
  }
}

test "no digit is left, and the spans are in order, for every numeral and space in Unicode" {
  reader = Reader.new()
  for code in 0..0x20000 {
    c = Char.of(u32(code)) else continue
    if unicode.category(c).label[0] is 'N' | 'Z' or code < 256 {
      check_rules(reader, "{c} a{c}b 1{c} kg")
    }
  }
}

test "prose with no digits or abbreviations is unchanged, even with months and units in it" (
  picks: List<u8>,
) {
  words =
    "May march Sun sat in m kg no No fig Gen cats don't USD million the A I café".words().list()
  endings = [" ", ", ", "; ", "? ", "—", "\n", "\" ", ") ("]
  prose = picks.map(n => "{words[n % words.size]}{endings[n / 32]}").join("")

  // Two weekdays with a comma between them are a run, so there "Sun" is an abbreviation.
  is_sun = picks.map(n => words[n % words.size] == "Sun")
  joins_next = List.filled_by(
    picks.size,
    i => is_sun[i] and endings[picks[i] / 32] == ", " and is_sun.get(i + 1) == true,
  )
  var expected = ""
  for i, n in picks {
    is_in_run = joins_next[i] or joins_next.get(i - 1) == true
    expected.add("{words[n % words.size]}{if is_in_run { "day" } else { "" }}{endings[n / 32]}")
  }

  expect Reader.new().read(prose).text == expected
}

test "in every format, a date is read as one exactly when it's on the calendar" {
  (us, uk) = (Reader.new(aloud.american), Reader.new(aloud.british))
  year = each(1900, 2000, 2023, 2024)
  for month in 0..=13 {
    for day in 0..=32 {
      (mm, dd) = (month.zero_pad(2), day.zero_pad(2))
      var speeches: List<aloud.Speech> = [
        us.read("{month}/{day}/{year}"),
        us.read("{mm}-{dd}-{year}"),
        uk.read("{day}/{month}/{year}"),
        uk.read("{dd}.{mm}.{year}"),
        uk.read("{year}-{mm}-{dd}"),
      ]

      name = months.get(month - 1) else "-"
      if name != "-" {
        short = name[..3]
        for text in [
          "{name} {day}, {year}",
          "{short} {day}th {year}",
          "{day} {name} {year}",
          "{dd}-{short}-{year}",
        ] {
          speeches.push(us.read(text))
        }
      }

      for speech in speeches {
        kinds = speech.phrases.map(phrase => phrase.kind)
        expect kinds == if exists(year, month, day) { [:date] } else { [:spelled] }
        if exists(year, month, day) {
          expect speech.text.contains(name) and speech.text.contains(ordinals[day - 1])
        }
      }
    }
  }
}

test "a price has the same numbers as its dollars and cents have alone" (
  dollars: u32,
  cents: Cents,
) {
  reader = Reader.new()
  grouped = (Int(dollars) + 2).with_commas()
  noun = if cents == 1 { "cent" } else { "cents" }
  expect reader.read("${grouped}.{cents.zero_pad(2)}").text
    == "{reader.read(grouped).text} dollars and {reader.read("{cents}").text} {noun}"
}

test "a code is spelled with every character in order" (picks: List<u8>) {
  written = ["q", "Z", "0", "7", "_9", ".3", "@x"]
  spoken = ["Q", "Z", "zero", "seven", "underscore nine", "dot three", "at X"]
  code = "x1" + picks.map(n => written[n % 7]).join("")
  expect Reader.new().read(code).text == "X one" + picks.map(n => " {spoken[n % 7]}").join("")
}

test "no character of a web address is left out" {
  reader = Reader.new()
  for code in 33..0x3000 {
    c = Char.of(u32(code)) else continue
    if c.is_space() { continue }

    // An accent is said with the letter that it's on, and anything else is a word of its own.
    spoken = reader.read("www.q{c}q").text
    expect spoken.starts_with("W W W dot Q") and spoken.ends_with("Q")
    expect not is_space(spoken["W W W dot Q".size..spoken.size - 1])
  }
}

// A model of the text outside the hints, worked out byte by byte. A phrase that no hint overlaps is
// as it is without hints, and each part that's left of any other is read as a text by itself.
fn unhinted_phrases(reader: Reader, source: Str, hints: [Hint]) -> List<(Phrase, Text)> {
  plain = reader.read(source)
  var expected = List<(Phrase, Text)>()
  for phrase in plain.phrases {
    var start = phrase.source.start
    for at in phrase.source.start..=phrase.source.end {
      is_hinted = hints.any(hint => hint.span.start <= at < hint.span.end)
      if at < phrase.source.end and not is_hinted { continue }
      if phrase.source == (Span { start, end: at }) {
        expected.push((phrase, plain.words(phrase)))
      } else if start < at {
        alone = reader.read(source[start..at])
        for part in alone.phrases {
          span = Span { start: start + part.source.start, end: start + part.source.end }
          var words = alone.words(part)
          if part.kind is :date and not gives_date_a_the(reader, source[..span.start]) {
            words = words.trim_prefix("the ")
          }

          expected.push((Phrase { ..part, source: span }, words))
        }
      }

      start = at + 1
    }
  }

  for hint in hints { drop_period(edit expected, source, hint) }
  expected
}

// A short month takes in its period before a hinted day, and is then said in full.
fn drop_period(edit phrases: List<(Phrase, Text)>, source: Str, hint: Hint) {
  written = source[hint.span.start..hint.span.end].upper_ascii()
  is_day = List.filled_by(31, i => i + 1).any(day => {
    written == roman(day) or written.trim_end_chars(ordinal_letters).to_int() == day
  })

  (before, some(gap)) = source[..hint.span.start].cut_last('.') else return
  if not is_space(gap) { return }
  if hint.way is not :ordinal or not is_day or gap.has('\t') or gap.count("\n") > 1 { return }
  at = phrases.find_where(((phrase, words)) => phrase.source.start == before.size and words == ".")
    else return
  (month, words) = copy (phrases.get(at - 1) else return)
  if month.source.end != before.size { return }

  // A lower-case "mar" is a month only if the text without hints has it in a date.
  text = source[month.source.start..month.source.end]
  word = text[(text.bytes.find_last_where(byte => not byte.is_letter()) else -1) + 1..]
  name = months.first_where(name => {
    name != "May" and (name[..3].equals_no_case_ascii(word) or (name[0] == 'S' and word == "Sept"))
  }) else return

  if word == "mar" and Reader.new().read(source).phrases.any(p => p.source == month.source) {
    return
  }

  span = Span { ..month.source, end: before.size + 1 }
  phrases.remove_range(at, at + 1)
  phrases[at - 1] = if month.kind is :word {
    (Phrase { ..month, kind: :abbreviation, source: span }, name)
  } else {
    (Phrase { ..month, source: span }, words)
  }
}

const ordinal_letters = ascii_set("STNDRH")

// Whether a whole date would get a "the" after this text.
fn gives_date_a_the(reader: Reader, before: Str) -> Bool {
  hint = Hint { span: Span { start: before.size, end: before.size + 6 }, way: :date(none) }
  speech = reader.read_with_hints("{before}4 July", [hint])
  speech.phrases.any(phrase => phrase.is_hinted and speech.words(phrase).starts_with("the "))
}

fn check_hinted(reader: Reader, source: Str, hints: [Hint]) {
  speech = reader.read_with_hints(source, hints)
  check_speech(source, speech)
  expect reader.read_with_hints(source, hints.reversed()) == speech
  expect speech.phrases.filter(phrase => phrase.is_hinted).map(phrase => phrase.source)
    == hints.map(hint => hint.span).sorted_by(span => span.start)

  others = speech.phrases.filter(phrase => not phrase.is_hinted)
  expected = unhinted_phrases(reader, source, hints)
  expect others.map(phrase => phrase.source) == expected.map(((phrase, _)) => phrase.source)
  for i, (phrase, words) in expected {
    // Only a comma and the calendar reach across an edge.
    written = source[phrase.source.start..phrase.source.end]
    expect match (phrase.kind, others[i].kind) {
      (was, now) if was == now => [copy words, "{words},"].has(speech.words(others[i]))
      (:date | :ordinal | :number | :fraction, :spelled) => true
      (:spelled, :date | :ordinal) => written.contains("29")
      else => false
    }
  }
}

test "each hint is one phrase, and the rest of the text matches the model" (
  parts: List<Part>,
  region: Region,
  seed: u64,
) {
  (reader, source) = (Reader.new(region), text_of(parts))
  var rng = random.new(seed)
  check_hinted(reader, source, draw_hints(edit rng, reader, source))
}

test "each hint is one phrase, and the rest matches the model, in many dense mixtures" {
  reader = Reader.new(each(aloud.american, aloud.british))
  var rng = random.new(2)
  for _ in 0..5_000 {
    source = List.filled_by(8, _ => copy fragments[rng.below(fragments.size)]).join("")
    check_hinted(reader, source, draw_hints(edit rng, reader, source))
  }
}

test "hints on dates and Roman numerals match the model, and no \"the\" is doubled" {
  reader = Reader.new(each(aloud.american, aloud.british))
  tokens = (
    "the 4th of July|the 4 Feb.|a 03/04/2024|Jan. 5|Feb. 28|Mar.|Sept.|mar.|2023|5|31|V|XX|XXXI|"
      + "Henry VIII's|Louis XXX|Part II|Part XX|Part I|June"
  ).split('|').list()

  var rng = random.new(4)
  for _ in 0..3_000 {
    var source = pick(edit rng, tokens)
    for _ in 0..=rng.below(3) {
      source.add(pick(edit rng, [" ", " ", " ", ", ", "-", "\t", "\n", " and ", " of "]))
      source.add(pick(edit rng, tokens))
    }

    hints = draw_hints(edit rng, reader, source)
    check_hinted(reader, source, hints)
    expect not reader.read_with_hints(source, hints).text.contains("the the")
  }
}

test "any hints at all are either read or refused for one of them" (
  parts: List<Part>,
  hints: List<Hint>,
) {
  source = text_of(parts)
  speech = Reader.new().read_with_hints(source, hints) catch e {
    expect e.index < hints.size
    return
  }

  check_speech(source, speech)
}
