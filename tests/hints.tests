// Where hints may lie, and what becomes of the text around them.

import aloud { Hint, HintFault, InvalidHint, Reader, Span, Way }
import ./helpers { read_marked, us_with }

fn characters(start: Size, end: Size) -> Hint {
  Hint { span: Span { start, end }, way: :characters }
}

test "characters are read one by one, whatever order the hints come in" {
  source = "Your code is 482913. Call 911 or the WHO about card 4417 0032."
  hints: List<Hint> = [
    characters(13, 19),
    characters(26, 29),
    characters(37, 40),
    characters(52, 61),
  ]
  speech = Reader.new().read_with_hints(source, each(hints, hints.reversed()))
  expect speech.text
    == "Your code is four eight two nine one three. Call nine one one or the W H O about card "
      + "four four one seven, zero zero three two."

  hinted = speech.phrases.filter(phrase => phrase.is_hinted)
  expect hinted.map(phrase => phrase.source) == hints.map(hint => hint.span)
  expect hinted.all(phrase => phrase.kind is :spelled)
}

expect us_with("«a-1 \t\n\nb\u{a0}½»", [:characters]) == "A dash one, B, one slash two"

test "the caller's words are said as given, as an abbreviation" {
  speech = read_marked(Reader.new(), "Mix it «1:10».", [:words("one to ten")])
  expect speech.text == "Mix it one to ten."
  expect speech.phrases.map(phrase => phrase.kind) == [:word, :word, :abbreviation, :punctuation]
  expect us_with("«x»", [:words("Dr.  Mon-Fri & co")]) == "Dr.  Mon-Fri & co"
}

test "a phrase that no hint overlaps is as it is without hints" {
  expect us_with("«on» 3/4 at «Elm» St.", [:words("by"), :characters])
    == "by March fourth at E L M Street."
}

test "each part that's left of a phrase is read as a text by itself" {
  expect us_with("Pay $«5» million", [:characters]) == "Pay dollar sign five million"
  expect us_with("the «WHO»'s", [:characters]) == "the W H O's"
  expect us_with("«1»-10 or «3» kg", [:characters, :characters]) == "one minus ten or three kg"
  expect us_with("«A»«12»b", [:words("Gate"), :characters]) == "Gate one two b"
}

test "an empty list of hints gives what read does" (source: Text) {
  expect Reader.new().read_with_hints(source, []) == Reader.new().read(source)
}

fn expect_refused(source: Str, hints: [Hint], index: Size, reason: HintFault) {
  _ = Reader.new().read_with_hints(source, hints) catch e {
    expect e == InvalidHint { index, reason }
    return
  }

  panic("the hints were accepted")
}

test "a faulty span is refused, with the reason and its place in the list" {
  expect Reader.new().read_with_hints("Café 12", [characters(6, 8)]).text == "Café one two"
  expect_refused("Café 12", [characters(6, 6)], 0, :empty)
  expect_refused("Café 12", [characters(8, 6)], 0, :backward)
  expect_refused("Café 12", [characters(6, 9)], 0, :outside_text)
  expect_refused("Café 12", [characters(5, 8)], 0, :white_space)
  expect_refused("Café 12", [characters(0, 6)], 0, :white_space)
  expect_refused("Café 12", [characters(0, 4)], 0, :cuts_character)
  expect_refused("Café 12", [characters(6, 8), characters(0, 2)], 1, :between_letters)
  expect_refused("Café 12", [characters(6, 7), characters(0, 5)], 0, :between_digits)
  expect_refused("Café 12", [characters(7, 8)], 0, :between_digits)
  expect_refused("Café 12", [characters(6, 8), characters(6, 8)], 1, :overlap)
  expect_refused("a b c", [characters(2, 3), characters(0, 5)], 0, :overlap)
}

test "a hint's edge can't cut an accent, an emoji, or a word or number of another script" {
  expect_refused("e\u{301}t", [characters(0, 1)], 0, :cuts_character)
  expect_refused("e\u{301}t", [characters(3, 4)], 0, :between_letters)
  expect_refused("🇬🇧🇫🇷", [characters(0, 8), characters(8, 12)], 1, :cuts_character)
  expect_refused("да", [characters(0, 2)], 0, :between_letters)
  expect_refused("1٣", [characters(0, 1)], 0, :between_digits)
  expect_refused("1\u{a0}", [characters(0, 3)], 0, :white_space)
}

test "words that are blank or hold a digit are refused" {
  expect us_with("«9/11»", [:words(each("9 eleven", "m²", "٣"))]) fails InvalidHint {
    index: 0,
    reason: :digit_in_words,
  }

  expect us_with("«9/11»", [:words(each("", " \u{a0}"))]) fails InvalidHint {
    index: 0,
    reason: :no_words,
  }
}

expect "{InvalidHint { index: 2, reason: :overlap }}"
  == "hint 2 was refused, because it overlaps another hint"

// If each hint searched the text or the other hints, this would take far longer than a test may.
test "a hundred thousand hints in a megabyte are read in a few passes" {
  set_time_limit(120s)
  (before, written, way, spoken) = each(
    ("Code: ", "911", Way.characters, "Code: nine one one"),
    ("June - ", "31", Way.ordinal, "June - three one"),
    ("", "🇬🇧", Way.words("flag"), "flag"),
  )

  // The flags touch, so that the edge of each has a long row of others before it.
  item = if before.is_empty() { copy written } else { "{before}{written} " }
  hints = List.filled_by(100_000, i => {
    start = i * item.size + before.size
    Hint { span: Span { start, end: start + written.size }, way }
  })

  speech = Reader.new().read_with_hints(item.repeat(100_000), hints.reversed())
  expect speech.text.trim() == "{spoken} ".repeat(100_000).trim()
}
