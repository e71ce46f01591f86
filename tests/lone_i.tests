// A lone I after a label or a ruler, which may be a numeral or the pronoun.

import aloud { Reader }
import ./helpers { ordinals, us, us_with, vocabulary, with_suffix }

test "a lone I stays the pronoun unless it's plainly a numeral" {
  text = each(
    "In King County I saw a bear.",
    "After class I and Tom left.",
    "Mary I loved the gift!",
    "On stage I, too, was nervous.",
    "In class I of course tried.",
    "In class I... well.",
    "Charles I was tried.",
    "Mary\nI wanted to thank you.",
  )

  expect us(text) == text
}

test "so it does after a world war that has an ordinal" {
  expect us("In the 2nd World War I served in France.")
    == "In the second World War I served in France."
}

test "a plain numeral is still read" {
  expect us("Act I, Scene II opens after World War I ended.")
    == "Act one, Scene two opens after World War one ended."
  expect us("A phase I trial is in Chapter I.") == "A phase one trial is in Chapter one."
  expect us("Elizabeth I's reign") == "Elizabeth the first's reign"
  expect us("Chapter I\nIt was dark.") == "Chapter one\nIt was dark."
}

// Each kind of label and ruler, with what a numeral sounds like after it.
const leads: List<(Text, Text)> = [
  ("class", "one"),
  ("Chapter", "one"),
  ("Super Bowl", "one"),
  ("Mary", "the first"),
  ("King County", "the first"),
]

test "the pronoun is kept after any lead, however its sentence goes on" {
  reader = Reader.new()
  (lead, _) = each(leads)
  for before in ["", "In ", "After ", "So it was. ", "\"", "Notes:\n"] {
    for link in [" ", ", ", "... ", "… ", " . . . ", " (", " *", " - ", "—", "--", "\n", "\t"] {
      // A line that has only the two is a heading.
      if link == "\n" and (before == "" or before.ends_with("\n")) { continue }

      for word in vocabulary.filter(word => word is not "is" | "has" | "I") {
        text = "{before}{lead} I{link}{word}"
        expect reader.read(text).text == text
      }
    }
  }
}

// What shows that the I before it is a numeral.
const endings: List<Text> = [
  "", " \n", "\n\nIt began", "\r\n\r\nIt began", ".", ". It began", ": Dawn", "; so", "?", "!", ")",
  "]", "'s end", "’s end", "-era", " is", " has", " cancer", " clinical", " diabetes", " error",
  " trial", " trials", ", Scene II", ", part iv", ",\nWorld War II",
]

test "before each ending, an I is a numeral exactly when it's on its lead's line" {
  reader = Reader.new()
  (lead, words) = each(leads)
  for ending in endings {
    rest = reader.read(ending).text
    for space in [" ", "  ", "\u{a0}"] {
      expect reader.read("See {lead}{space}I{ending}").text == "See {lead}{space}{words}{rest}"
    }

    for space in ["\n", " \n ", "\r\n", "\r", "\u{2028}"] {
      expect reader.read("See {lead}{space}I{ending}").text == "See {lead}{space}I{rest}"
    }
  }
}

test "World War I is a numeral before a verb exactly when no ordinal comes before it" {
  reader = Reader.new()
  for n in 1..=31 {
    word = ordinals[n - 1]
    for ordinal in [copy word, word.upper_ascii(), with_suffix(n)] {
      expect reader.read("the {ordinal} World War I served").text.ends_with("War I served")
    }
  }

  for word in ["In", "a", "north", "worst", "1918"] {
    expect reader.read("{word} World War I ended").text.ends_with("War one ended")
  }
}

test "a heading has only its lead and its numeral on its line" {
  (lead, words) = each(leads)
  (before, after) = (each("", "  ", "So.\n", "So.\r\n\t"), each("\nIt was", " \r\n\tIt was"))
  expect us("{before}{lead} I{after}") == "{before}{lead} {words}{after}"
  expect us("{before}In {lead} I{after}") == "{before}In {lead} I{after}"
  expect us("{before}{lead} I\tIt was") == "{before}{lead} I\tIt was"
}

test "a comma needs both a label and its numeral after it" {
  next = each("Scene", "Scene Two", "Scene, II", "Rocky II", "Henry II", "the Scene II", "Scene 2")
  expect us("Act I, {next}") == "Act I, {us(next)}"
}

test "a setting isn't enough where the words before it suggest a clause" {
  text = each("the book I; no, we", "I told Mary I: no", "the world war I fought in")
  expect us(text) == text
}

test "in a setting, a lone I is a numeral if no verb can follow, or if it's in a title" {
  (before, after, words) = each(
    ("the world war", " veterans", "one"),
    ("the world war", " trial", "one"),
    ("after world war", " and since", "one"),
    ("after world war", " - so", "one"),
    ("the Third World War", " Trials", "one"),
    ("Type", " Diabetes", "one"),
    ("see Part", " :go", "one"),
    ("Henry", "\nwas born", "the first"),
  )

  expect us("{before} I{after}") == "{before} {words}{after}"
}

test "in a setting, a lone I stays if a verb may follow and it's in no title" {
  text = each(
    "after world war I always wept",
    "after world war I *really* wept",
    "the world war I and Tom saw",
    "the last book I; no, we",
    "the Second World War I Trials",
    "type I Diabetes",
    "Mary I\nlove you",
    "Mary I\nneed you",
  )

  expect us(text) == text
}

test "before a colon or a semicolon, a lone I is a numeral unless a clause has begun" {
  expect us("They read Part I: no more.") == "They read Part one: no more."
  expect us("They crowned Mary I; she left.") == "They crowned Mary the first; she left."

  text = each("It is the part I: no more.", "I told Mary I; she left.")
  expect us(text) == text
}

expect us("Act I, Scene ii") == "Act one, Scene ii"

expect us_with("Charles «I» was tried.", [:ordinal]) == "Charles the first was tried."
