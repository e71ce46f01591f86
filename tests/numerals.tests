// Roman numerals that are read without a hint. Whether a lone I is one is in lone_i.tests.

import aloud { Abbreviation, Reader, Span }
import ./helpers { classes, exists, labels, months, read_marked, roman, rulers, uk, us, us_with }
import ./listener

test "after a label, a numeral is a number" {
  text = "Act III, Scene II opens after World War II, at Super Bowl LVIII."
  expect us(text) == "Act three, Scene two opens after World War two, at Super Bowl fifty-eight."
  expect classes(text) == [:number, :number, :number, :number]
  expect us("CHAPTER XIV") == "CHAPTER fourteen"
  expect us("A phase III trial in stage IV cancer cost $5 million.")
    == "A phase three trial in stage four cancer cost five million dollars."
  expect us("post-World\nWar\u{a0}II") == "post-World\nWar\u{a0}two"
}

test "after every label, each numeral below XC but L is heard as its number" {
  reader = Reader.new(each(aloud.american, aloud.british))
  for form in labels {
    for label in [copy form, form.lower_ascii(), form.upper_ascii()] {
      for n in 1..=120 {
        (before, said) = reader.read("{label} {roman(n)}").text.cut_last(' ')
        words = said else panic("there's a space")
        expect before == label
        expect if n < 90 and n != 50 { listener.whole(words) == n } else { words == roman(n) }
      }
    }
  }
}

test "a row of up to five Roman letters is read only if it's a standard numeral below XC" {
  (reader, standard) = (Reader.new(), Set.of(List.filled_by(89, i => roman(i + 1))))
  var rows: List<Text> = [""]
  for _ in 0..5 {
    rows = rows.flat_map(row => "IVXLCDM".char_list().map(letter => "{row}{letter}"))
    for row in rows {
      if not standard.has(row) { expect reader.read("Part {row}").text == "Part {row}" }
    }
  }
}

test "a numeral stays unless it's standard, in capitals and straight after a label or a ruler" {
  text = each(
    "Rocky II",
    "Acts II and III",
    "Part ii",
    "Part Ii",
    "Chapter IIII",
    "Chapter XC",
    "Part, II",
    "Part\tII",
    "Part\n\nII",
    "Part-II",
    "Cold War II",
    "Rose Bowl II",
    "subsection II",
    "II",
  )

  expect us(text) == text
}

expect us("x_type II") == "X underscore T Y P E II"

test "a numeral that's joined to another by a dash or a slash stays" {
  link = each("-", "–", "—", "--", "/", " - ", " – ", " / ")
  (first, second) = each(("II", "III"), ("XLIX", "L"), ("LXXXIX", "XC"), ("II", "IIIb"))
  text = "{each("Phase", "Stage")} {first}{link}{second}"
  expect us(text) == text
}

test "a numeral is read before a dash or a slash that joins it to no other numeral" {
  expect us("World War II-era, Title IV-D, Act II/Scene V")
    == "World War two-era, Title four-D, Act two/Scene five"
  expect us("Class II-C, Class III-Lab") == "Class two-C, Class three-Lab"
  expect us("World War II—I was there") == "World War two—I was there"
  expect us("Part II\n- III") == "Part two\n- III"
  expect us("Type II/I") == "Type II/I"
}

test "a letter that starts a word or a code stays" {
  expect us("a type X-ray, a Class V-neck, a type V-8")
    == "a type X-ray, a Class V-neck, a type V-eight"
}

test "a caller's abbreviation comes before a numeral" {
  var reader = Reader.new()
  reader.add_abbreviation(Abbreviation { written: "IV", spoken: "intravenous" })
  expect reader.read("this type IV line").text == "this type intravenous line"
}

test "after a ruler, a numeral is an ordinal" {
  speech = Reader.new().read("Henry VIII died in 1547, and Louis XIV in 1715.")
  expect speech.text
    == "Henry the eighth died in fifteen forty-seven, and Louis the fourteenth in seventeen fifteen."
  numeral = speech.phrases[1]
  expect numeral.kind is :ordinal and not numeral.is_hinted
  expect numeral.source == Span { start: 6, end: 10 }

  expect uk("Pope John XXIII met King Olav V on 3/4.")
    == "Pope John the twenty-third met King Olav the fifth on the third of April."
  expect us("Pope John Paul II, HENRY IV") == "Pope John Paul the second, HENRY the fourth"
}

test "after every ruler, each numeral below XC but L is heard as its ordinal" {
  reader = Reader.new(each(aloud.american, aloud.british))
  titled: List<Text> = ["King Olav", "Queen Margrethe", "Pope Urban", "Emperor Éric"]
  for ruler in rulers + titled {
    for n in 1..=120 {
      text = "{ruler} {roman(n)}"
      spoken = reader.read(text).text
      if n < 90 and n != 50 {
        expect spoken.strip_prefix("{ruler} the ") is some(words) and listener.ordinal(words) == n
      } else {
        expect spoken == text
      }
    }
  }
}

test "a word that's both a label and a ruler's name is taken for a label" {
  expect us("Stephen King Part II, Queen Act V") == "Stephen King Part two, Queen Act five"
}

test "what isn't straight after a ruler stays" {
  text = each(
    "Henry, VIII",
    "henry VIII",
    "Henry viii",
    "Henry the VIII",
    "Olav V",
    "king Olav V",
    "King olav V",
    "King Juan Carlos II",
    "Luther King III",
    "King Of X",
    "Queen Mary's XI",
    "Malcolm X",
    "Henry VII-VIII",
    "Henry L",
  )

  expect us(text) == text
}

test "a letter and a period between two names is an initial, unless there's a title" {
  text = each("George V. Higgins", "John X. A. Smith", "Mary X-rayed it")
  expect us(text) == text
  expect us("It was Henry V. He won. So did Henry V.")
    == "It was Henry the fifth. He won. So did Henry the fifth."
  expect us("King George V. Britain, George VI. Britain, Chapter V. Britain")
    == "King George the fifth. Britain, George the sixth. Britain, Chapter five. Britain"
}

test "a hint decides how its own span is read, and no more" {
  expect us_with("«Louis» XIV read Chapter «IV».", [:words("Lewis"), :characters])
    == "Lewis the fourteenth read Chapter I V."
  expect us_with("Henry «VIII», Act «II»", [:number, :ordinal]) == "Henry eight, Act the second"

  phrases = read_marked(Reader.new(), "«Act» II", [:characters]).phrases
  expect phrases.map(phrase => (phrase.kind, phrase.is_hinted))
    == [(:spelled, true), (:number, false)]
}

test "a possessive is kept, outside the numeral's phrase" {
  expect us("Henry VIII's ship was no World War II-era boat.")
    == "Henry the eighth's ship was no World War two-era boat."

  ending = each("'s", "’s", "'S", "’S")
  speech = Reader.new().read("Henry VIII{ending}")
  expect speech.text == "Henry the eighth{ending}"
  expect speech.phrases.map(phrase => phrase.kind) == [:word, :ordinal, :punctuation, :word]
  expect speech.phrases[1].source == Span { start: 6, end: 10 }
}

test "a numeral's possessive counts as a name's, and has no numeral read that wouldn't be" {
  expect us("Henry VIII's 1536 reforms") == "Henry the eighth's fifteen thirty-six reforms"
  expect us("Chapter XX's 5 parts") == "Chapter twenty's five parts"
  expect us("Elizabeth I's reign") == "Elizabeth the first's reign"
  expect us_with("Henry «VIII»'s ship", [:characters]) == "Henry V I I I's ship"

  text = each("Henry VII/VIII's", "Henry VIII'd", "the book I'm on", "Henry L's", "Rocky II's")
  expect us(text) == text
}

test "a comma parts a numeral from what would be heard as more of it" {
  (written, spoken) = each(
    ("Chapter XX 5 times", "Chapter twenty, five times"),
    ("Chapter XX one day", "Chapter twenty, one day"),
    ("Chapter XX $5 bills", "Chapter twenty, five dollars bills"),
    ("Section XX-5", "Section twenty,-five"),
    ("Section XX-one", "Section twenty,-one"),
    ("Volume XX second edition", "Volume twenty, second edition"),
    ("Volume II million-seller", "Volume two, million-seller"),
    ("Part II Hundred Years", "Part two, Hundred Years"),
    ("Section IV point 5", "Section four, point five"),
    ("Section IV .5", "Section four, point five"),
  )

  expect us(written) == spoken
  expect us_with("{written} «x»", [:characters]) == "{spoken} X"
}

test "there's no comma where a listener needs none" {
  expect us("Section IV-2, Chapter XXI 5 times, Act II point of view, Louis XX one day")
    == "Section four-two, Chapter twenty-one five times, Act two point of view, "
      + "Louis the twentieth one day"
}

test "a listener who hears as long a number as they can still hears the numeral's" {
  reader = Reader.new(each(aloud.american, aloud.british))
  link = each(" ", "\n", "-")
  for n in 2..90 {
    if n == 50 { continue }
    for next in ["1", "5", "9", "12", "3rd", "5 kg", "seven", "second", "hundred", "billion"] {
      // "V-1" and "X-1" are codes.
      if n is 5 | 10 and link == "-" and next[0].is_digit() { continue }

      text = "Part {roman(n)}{link}{next}"
      words = reader.read(text).text.trim_prefix("Part ").replace("-", " ").words().map(w => copy w)

      var heard: i128? = none
      for size in 1..=words.size {
        for joint in [" ", "-"] {
          start = words[..size].join(joint).trim_suffix(",")
          heard = listener.whole(start) else listener.ordinal(start) else heard
        }
      }

      expect (text, heard) == (text, i128.of(n))
    }
  }
}

test "a numeral is spelled where it would be heard as a day that doesn't exist" {
  expect us("Louis XXXI of June, Louis XXX of June")
    == "Louis X X X I of June, Louis the thirtieth of June"
  expect us("Queen June XXXI's ship") == "Queen June X X X I's ship"
  expect classes("Chapter XXXI June") == [:spelled]
}

test "a numeral that's no day of the month near it is read" {
  expect us("Super Bowl XXXVIII, February 1, 2004")
    == "Super Bowl thirty-eight, February first, two thousand four"
  expect us("Super Bowl XXXI in February") == "Super Bowl thirty-one in February"
  expect us("In June, Louis XXXI left") == "In June, Louis the thirty-first left"
  expect us("Louis XXXI's June wedding") == "Louis the thirty-first's June wedding"
}

test "beside a month, a numeral is heard exactly when that day exists" {
  reader = Reader.new(each(aloud.american, aloud.british))
  frames = [
    "Louis # of _, %",
    "Louis # _ %",
    "Louis #, _ %",
    "Louis # in _ %",
    "Louis # day of _ in %",
    "Queen _ #, %",
    "Chapter # _ %",
    "Chapter # of _, %",
    "Chapter #-_-%",
  ]

  for frame in frames {
    for month in 1..=12 {
      for day in 28..=31 {
        for year in [1900, 2023, 2024] {
          text = frame.replace("#", roman(day)).replace("_", months[month - 1])
          plain = reader.read(text.replace("%", "{year}"))
          hinted = read_marked(reader, text.replace("%", "«{roman(year)}»"), [:year])
          for speech in [plain, hinted] {
            at = frame.replace("_", months[month - 1]).find('#')
            is_heard =
              speech.phrases.any(p => p.source.start == at and p.kind is :number | :ordinal)
            expect (text, year, is_heard) == (text, year, exists(year, month, day))
          }
        }
      }
    }
  }
}

test "a numeral is checked against a month that a hint makes" {
  expect us_with("Louis XXXI of «6/2024»", [:date(none)])
    == "Louis X X X I of June twenty twenty-four"
  expect us_with("Louis XXXI of «Juni»", [:words("June")]) == "Louis X X X I of June"
}
