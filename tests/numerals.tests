// Roman numerals that are read without a hint.

import aloud { Abbreviation, Reader }
import ./helpers { classes, roman, us }
import ./listener

const labels: List<Text> = (
  "Act|Article|Book|Chapter|Class|Part|Phase|Scene|Section|Stage|Title|Type|Volume|World War|"
    + "Super Bowl"
).split('|').map(label => copy label)

test "after a label, a numeral is a number" {
  text = "Act III, Scene II opens after World War II, at Super Bowl LVIII."
  expect us(text) == "Act three, Scene two opens after World War two, at Super Bowl fifty-eight."
  expect classes(text) == [:number, :number, :number, :number]
  expect us("CHAPTER XIV") == "CHAPTER fourteen"
  expect us("A phase III trial in stage IV cancer cost $5 million.")
    == "A phase three trial in stage four cancer cost five million dollars."
  expect us("post-World\nWar\u{a0}II") == "post-World\nWar\u{a0}two"
}

test "after every label, each numeral below XC but L is heard as its number" {
  reader = Reader.new(each(aloud.american, aloud.british))
  for form in labels {
    for label in [copy form, form.lower_ascii(), form.upper_ascii()] {
      for n in 2..=120 {
        (before, said) = reader.read("{label} {roman(n)}").text.cut_last(' ')
        words = said else panic("there's a space")
        expect before == label
        expect if n < 90 and n != 50 { listener.whole(words) == n } else { words == roman(n) }
      }
    }
  }
}

test "no other row of up to five Roman letters is read" {
  (reader, standard) = (Reader.new(), Set.of(List.filled_by(89, i => roman(i + 1))))
  var rows: List<Text> = [""]
  for _ in 0..5 {
    rows = rows.flat_map(row => "IVXLCDM".char_list().map(letter => "{row}{letter}"))
    for row in rows {
      if not standard.has(row) { expect reader.read("Part {row}").text == "Part {row}" }
    }
  }
}

test "anywhere else, a numeral stays" {
  text = each(
    "Rocky II",
    "Acts II and III",
    "Part ii",
    "Part Ii",
    "Chapter IIII",
    "Chapter XC",
    "Part, II",
    "Part\tII",
    "Part\n\nII",
    "Part-II",
    "Cold War II",
    "Rose Bowl II",
    "subsection II",
    "II",
  )

  expect us(text) == text
}

expect us("x_type II") == "X underscore T Y P E II"

test "one that's joined to another by a dash or a slash stays" {
  link = each("-", "–", "—", "--", "/", " - ", " – ", " / ")
  (first, second) = each(("II", "III"), ("XLIX", "L"), ("LXXXIX", "XC"), ("II", "IIIb"))
  text = "{each("Phase", "Stage")} {first}{link}{second}"
  expect us(text) == text
}

test "a hyphen and a word are kept, and so is any other dash" {
  expect us("World War II-era, Title IV-D, Act II/Scene V")
    == "World War two-era, Title four-D, Act two/Scene five"
  expect us("Class II-C, Class III-Lab") == "Class two-C, Class three-Lab"
  expect us("World War II—I was there") == "World War two—I was there"
  expect us("Part II\n- III") == "Part two\n- III"
  expect us("Type II/I") == "Type II/I"
}

test "a letter that starts a word or a code stays" {
  expect us("a type X-ray, a Class V-neck, a type V-8")
    == "a type X-ray, a Class V-neck, a type V-eight"
}

test "a caller's abbreviation comes first" {
  var reader = Reader.new()
  reader.add_abbreviation(Abbreviation { written: "IV", spoken: "intravenous" })
  expect reader.read("this type IV line").text == "this type intravenous line"
}
