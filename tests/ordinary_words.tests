// Ordinary words beside each class of token. These look at the speech, and not at which phrases the
// package calls words, so they notice a word that's swallowed by its neighbor.

import aloud { Reader, Region, Speech }
import random
import ./helpers { draw_hints, pick, us, vocabulary }

const tokens = [
  "5", "1", "1,234.5", "-5", "5-10", "#5", "16:9", "5bn", "3rd", "31st", "1984", "1990-95", "1990s",
  "'90s", "3/4", "1 1/2", "½", "$5", "$3.50", "$5m", "5 €", "50p", "$5/hr", "5 kg", "5%", "60 km/h",
  "5 sq ft", "5'11\"", "3:05", "5 pm", "5 p.m.", "555-0142", "+44 20 7946 0958", "3/4/2024",
  "2024-03-04", "03/04", "on 3/4", "on 12/24-26", "2/30/2024", "June 5", "June 5th", "5 June",
  "5th of June", "June 5, 2024", "June 5 and 6", "June 2024", "June 31", "Feb 29", "Mon-Fri",
  "Jan-Mar", "Dr. Lee", "Elm St.", "e.g.", "No. 5", "U.S.", "100 W. Main St.", "XJ9", "www.a.b",
  "&", "²", "٣", "Henry VIII", "King Olav V's", "Act XX", "Part I",
]

fn in_each_case(word: Str) -> List<Text> {
  first = word.first_chars(1)
  [word, first.upper_ascii() + word[first.size..], word.upper_ascii()]
}

fn expect_kept_beside(reader: Reader, word: Str, token: Str) {
  for link in [" ", ", "] {
    expect reader.read("{word}{link}{token}").text.starts_with("{word}{link}")
    expect reader.read("{token}{link}{word}").text.ends_with("{link}{word}")
  }
}

test "an ordinary word is unchanged before and after any token" {
  reader = Reader.new()
  case = each(0..3)
  for word in vocabulary {
    for token in tokens { expect_kept_beside(reader, in_each_case(word)[case], token) }
  }
}

test "a lower-case weekday or month that's also a word is unchanged, unless before an ordinal" {
  reader = Reader.new()
  word = each("sat", "sun", "wed", "may", "march", "mar")
  for token in tokens {
    if word.starts_with("ma") and token is "3rd" | "31st" | "5th of June" {
      expect reader.read("{word} {token}").text.starts_with("Ma")
    } else {
      expect_kept_beside(reader, word, token)
    }
  }
}

test "in is a word after any token, if it starts a phrase with a noun" {
  reader = Reader.new()
  adjective = each("long", "wide", "tall", "high", "deep", "thick", "small", "the")
  for token in tokens {
    for noun in ["school", "grass", "Arctic snow", "well-lit rooms"] {
      phrase = "in {adjective} {noun}"
      expect reader.read("{token} {phrase}").text.ends_with(" {phrase}")
    }
  }
}

test "in is a word after any token, before any hyphenated word" {
  reader = Reader.new()
  hyphen = each("-", "\u{2010}", "\u{2011}")
  for token in tokens {
    for word in vocabulary + ["tall", "high", "deep", "thick", "Long", "X"] {
      phrase = "in {word}{hyphen}term care"
      expect reader.read("{token} {phrase}").text.ends_with(" {phrase}")
    }
  }
}

test "a capital and what a hyphen joins to it are read after any token as they are alone" {
  reader = Reader.new()
  rest = each("shaped desks", "Class", "2", "2.", "2 forms", "2s", "02", "2 in May", "2 W-4 forms")
  for token in tokens[..] + ["2023", "90°", "5 sq"] {
    for letter in "ABCDEFGHIJKLMNOPQRSTUVWXYZ".chars {
      name = "{letter}-{rest}"
      expect reader.read("{token} {name}").text.ends_with(" {reader.read(name).text}")
    }
  }
}

test "a scale's word is unchanged, though it moves before a currency" {
  for word in in_each_case(each("hundred", "thousand", "million", "billion", "lakh")) {
    expect us("$5 {word}") == "five {word} dollars"
    expect us("5 {word} kg") == "five {word} kilograms"
    expect us("5 {word}") == "five {word}"
  }
}

// These are the words that a phrase is likeliest to take in.
const joining_words: [Str] = [
  "the", "of", "day", "in", "and", "or", "to", "through", "until", "AND", "To", "million",
]

// Whether the "in" between two texts is like that of "5 in long" or "5 ft 1 in".
fn may_be_inches(before: Str, after: Str) -> Bool {
  (after.words().first() else "").trim_suffix(",") is "long" | "wide" | "x" | "²"
    or before.words().list().last_items(3).has("ft")
}

expect us("5 ft 1 in, 5 ft 1 in all") == "five feet one inch, five feet one in all"

test "each ordinary word of any sentence is said by the phrase that holds it" (
  region: Region,
  seed: u64,
) {
  reader = Reader.new(region)
  var rng = random.new(seed)
  for _ in 0..50 {
    var source = "", placed = List<(Int, Text)>()
    for _ in 0..4 {
      source.add(
        if rng.below(3) == 0 {
          pick(edit rng, ["June", "Feb", "29th", "31st", "5", "2023"])
        } else {
          pick(edit rng, tokens)
        }
      )

      for _ in 0..rng.below(3) {
        source.add(pick(edit rng, [" ", " ", ", ", "\n"]))
        word = if rng.below(2) == 0 {
          pick(edit rng, joining_words)
        } else {
          copy vocabulary[rng.below(vocabulary.size)]
        }

        placed.push((source.size, copy word))
        source.add(word)
      }

      source.add(" ")
    }

    expect_words_said(source, reader.read(source), placed)

    hints = draw_hints(edit rng, reader, source)
    outside = placed.filter(((at, word)) => {
      hints.all(hint => hint.span.end <= at or at + word.size <= hint.span.start)
    })

    expect_words_said(source, reader.read_with_hints(source, hints), outside)
  }
}

// `placed` has each word with its offset in the source.
fn expect_words_said(source: Str, speech: Speech, placed: [(Int, Text)]) {
  for (at, word) in placed {
    said = speech.phrases
      .filter(phrase => phrase.source.start <= at < phrase.source.end)
      .flat_map(phrase => speech.words(phrase).words().map(part => copy part.trim_suffix(",")))

    is_unit = word == "in" and may_be_inches(source[..at], source[at + 2..])
    expect said.has(word) or (is_unit and said.any(part => part is "inch" | "inches"))
  }
}
