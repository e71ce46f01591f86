// A lone I after a label or a ruler. It's a numeral only in a setting: a heading, "World War I", or
// before an ending that shows it. Even there it stays if it may have a verb and is in no title.

import aloud { Reader }
import ./helpers { labels, ordinals, rulers, us, us_with, vocabulary, with_suffix }

// Each kind of label and ruler, with what a numeral sounds like after it.
const leads: List<(Text, Text)> = [
  ("class", "one"),
  ("Chapter", "one"),
  ("Super Bowl", "one"),
  ("Mary", "the first"),
  ("King County", "the first"),
]

test "a lone I is a numeral in a heading, in World War I, or before an ending that shows it" {
  expect us("Act I, Scene II opens after World War I ended.")
    == "Act one, Scene two opens after World War one ended."
  expect us("A phase I trial is in Chapter I.") == "A phase one trial is in Chapter one."
  expect us("Elizabeth I's reign") == "Elizabeth the first's reign"
  expect us("Chapter I\nIt was dark.") == "Chapter one\nIt was dark."
}

test "a lone I is a numeral before an ending, whichever label or ruler it follows" {
  (before, after, words) = each(
    ("Act", ", Scene i", "one"),
    ("They crowned Elizabeth", ".", "the first"),
    ("a phase", " trial", "one"),
    ("with type", " diabetes", "one"),
    ("so part", " is short", "one"),
    ("a world war", "-era boat", "one"),
    ("CHAPTER", "\n\nIt began", "one"),
  )

  expect us("{before} I{after}") == "{before} {words}{after}"
}

// What shows that the I before it is a numeral.
const endings: List<Text> = [
  "", " \n", "\n\nIt began", "\r\n\r\nIt began", ".", ". It began", ": Dawn", "; so", "?", "!", ")",
  "]", "'s end", "’s end", "-era", " is", " has", " cancer", " clinical", " diabetes", " error",
  " trial", " trials", ", Scene II", ", part iv", ",\nWorld War II",
]

test "before each ending, an I is a numeral exactly when it's on its lead's line" {
  reader = Reader.new()
  (lead, words) = each(leads)
  for ending in endings {
    rest = reader.read(ending).text
    for space in [" ", "  ", "\u{a0}"] {
      expect reader.read("See {lead}{space}I{ending}").text == "See {lead}{space}{words}{rest}"
    }

    for space in ["\n", " \n ", "\r\n", "\r", "\u{2028}"] {
      expect reader.read("See {lead}{space}I{ending}").text == "See {lead}{space}I{rest}"
    }
  }
}

test "a comma makes a lone I a numeral only with both a label and a Roman numeral after it" {
  next = each("Scene", "Scene Two", "Scene, II", "Rocky II", "Henry II", "the Scene II", "Scene 2")
  expect us("Act I, {next}") == "Act I, {us(next)}"
}

expect us("Act I, Scene ii") == "Act one, Scene ii"

test "a heading has only its lead and its numeral on its line" {
  (lead, words) = each(leads)
  (before, after) = (each("", "  ", "So.\n", "So.\r\n\t"), each("\nIt was", " \r\n\tIt was"))
  expect us("{before}{lead} I{after}") == "{before}{lead} {words}{after}"
  expect us("{before}In {lead} I{after}") == "{before}In {lead} I{after}"
  expect us("{before}{lead} I\tIt was") == "{before}{lead} I\tIt was"
}

test "the I of World War I is a numeral before a verb or a noun" {
  expect us("World War I ended") == "World War one ended"
  expect us("a World War I veteran") == "a World War one veteran"
}

test "a lone I stays the pronoun after a world war that has an ordinal" {
  expect us("In the 2nd World War I served in France.")
    == "In the second World War I served in France."
}

test "World War I is a numeral before a verb exactly when no ordinal comes before it" {
  reader = Reader.new()
  for n in 1..=31 {
    word = ordinals[n - 1]
    for ordinal in [copy word, word.upper_ascii(), with_suffix(n)] {
      expect reader.read("the {ordinal} World War I served").text.ends_with("War I served")
    }
  }

  for word in ["In", "a", "north", "worst", "1918"] {
    expect reader.read("{word} World War I ended").text.ends_with("War one ended")
  }
}

test "a lone I stays the pronoun unless it's plainly a numeral" {
  text = each(
    "In King County I saw a bear.",
    "After class I and Tom left.",
    "Mary I loved the gift!",
    "On stage I, too, was nervous.",
    "In class I of course tried.",
    "In class I... well.",
    "Charles I was tried.",
    "Mary\nI wanted to thank you.",
  )

  expect us(text) == text
}

test "outside its settings, a lone I stays even in a title" {
  text = each(
    "They crowned Charles I of England",
    "They crowned Charles I and his queen",
    "They crowned Mary I (a Tudor)",
    "This is part I of it",
    "Part I was short",
    "In Chapter I men fight",
    "Queen Elizabeth I never married",
    "Under King Olav I trade grew",
    "Charles I was tried",
    "So it was. Elizabeth I died",
  )

  expect us(text) == text
}

expect us_with("Charles «I» was tried.", [:ordinal]) == "Charles the first was tried."

test "the pronoun is kept before its verb, after every label and ruler" {
  reader = Reader.new()
  verb = each(
    "read",
    "liked",
    "am on",
    "was in",
    "always liked",
    "miss",
    "*really* liked",
    "re-read",
    "(finally) read",
    "never saw",
    "READ",
  )

  var starts = labels.flat_map(label => {
    lower = label.lower_ascii()
    ["the {lower}", "In this {lower}", "the last {lower}", "After {lower}", "the Second {label}"]
  })

  starts.extend([
    "THE BOOK", "The Jungle Book", "In this Chapter", "the 2020 Act", "I told King Olav",
  ])
  for ruler in rulers {
    starts.extend(["I told {ruler}", "With {ruler}", "Yes, {ruler}"])
  }

  for start in starts {
    expect reader.read("{start} I {verb}").text == "{reader.read(start).text} I {verb}"
  }
}

test "the pronoun is kept if its verb is further on, and an initial I is kept too" {
  text = each(
    "the book I, for one, liked",
    "the part I and my wife liked",
    "the class I in fact took",
    "the book I of course liked",
    "the book I... forget it",
    "I told Mary I, too, would",
    "For the most part I, like you, agree",
    "One book I and Bob wrote",
    "Mary I love you",
    "John I need you",
    "Mary I. Jones",
  )

  expect us(text) == text
}

test "the pronoun is kept after any lead, however its sentence goes on" {
  reader = Reader.new()
  (lead, _) = each(leads)
  for before in ["", "In ", "After ", "So it was. ", "\"", "Notes:\n"] {
    for link in [" ", ", ", "... ", "… ", " . . . ", " (", " *", " - ", "—", "--", "\n", "\t"] {
      // A line that has only the two is a heading.
      if link == "\n" and (before == "" or before.ends_with("\n")) { continue }

      for word in vocabulary.filter(word => word is not "is" | "has" | "I") {
        text = "{before}{lead} I{link}{word}"
        expect reader.read(text).text == text
      }
    }
  }
}

test "a lone I stays in a setting if the words before it suggest a clause" {
  text = each("the book I; no, we", "I told Mary I: no", "the world war I fought in")
  expect us(text) == text
}

test "before a colon or a semicolon, a lone I is a numeral unless a clause has begun" {
  expect us("They read Part I: no more.") == "They read Part one: no more."
  expect us("They crowned Mary I; she left.") == "They crowned Mary the first; she left."

  text = each("It is the part I: no more.", "I told Mary I; she left.")
  expect us(text) == text
}

test "in a setting, a lone I is a numeral if no verb can follow, or if it's in a title" {
  (before, after, words) = each(
    ("the world war", " veterans", "one"),
    ("the world war", " trial", "one"),
    ("after world war", " and since", "one"),
    ("after world war", " - so", "one"),
    ("the Third World War", " Trials", "one"),
    ("Type", " Diabetes", "one"),
    ("see Part", " :go", "one"),
    ("Henry", "\nwas born", "the first"),
  )

  expect us("{before} I{after}") == "{before} {words}{after}"
}

test "in a setting, a lone I stays if a verb may follow and it's in no title" {
  text = each(
    "after world war I always wept",
    "after world war I *really* wept",
    "the world war I and Tom saw",
    "the last book I; no, we",
    "the Second World War I Trials",
    "type I Diabetes",
    "Mary I\nlove you",
    "Mary I\nneed you",
  )

  expect us(text) == text
}
