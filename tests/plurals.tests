// A number's plural, such as "80s" or "747s", which looks like a count of seconds.

import aloud { Reader }
import ./helpers { us }

test "a decade isn't seconds" {
  expect us("Highs in the upper 80s. Lows in the lower 60s.")
    == "Highs in the upper eighties. Lows in the lower sixties."
  expect us("I love 80s music.") == "I love eighties music."
}

test "an age group or a model isn't seconds" {
  expect us("The under-18s flew in two 747s, and the Boeing 737s waited 30s.")
    == "The under-eighteens flew in two seven hundred forty-sevens, and the Boeing seven hundred thirty-sevens waited thirty seconds."
}

test "what follows a plural doesn't make it seconds" {
  expect us("Lows in the 60s. NW winds") == "Lows in the sixties. NW winds"
  expect us("the late 60s/early 70s") == "the late sixties/early seventies"
  expect us("80s/90s music") == "eighties/nineties music"
}

// Each has a "_" for the number and its s, with the numbers that are plurals there.
const frames: List<(Text, Text)> = [
  ("_", "none"),
  ("we waited _", "none"),
  ("slow _", "none"),
  ("under _", "none"),
  ("thunder-_", "decades"),
  ("a sub-_", "decades"),
  ("first _", "none"),
  ("Boeing, _", "none"),
  ("upper _", "decades"),
  ("in the lower _", "decades"),
  ("low _", "decades"),
  ("high _", "decades"),
  ("with lows _", "decades"),
  ("with highs\n_", "decades"),
  ("Highs _", "decades and models"),
  ("UPPER _", "decades and models"),
  ("the _", "decades and models"),
  ("Boeing _", "models"),
  ("two _", "models"),
  ("forty-two _", "models"),
  ("a hundred _", "models"),
  ("a dozen _", "models"),
  ("under-_", "all"),
  ("the over-_", "all"),
  ("OVER-_", "all"),
]

test "an s makes a plural exactly where the rules say so, and is seconds anywhere else" {
  reader = Reader.new(each(aloud.american, aloud.british))
  for n in 2..1000 {
    singular = reader.read("{n}").text
    plural = if singular.strip_suffix("ty") is some(stem) {
      "{stem}ties"
    } else {
      "{singular}{if singular.ends_with("six") { "es" } else { "s" }}"
    }

    (is_round, is_short) = (n % 10 == 0, n < 100)
    for (frame, plurals) in frames {
      is_plural = n is 70 | 80 | 90
        or plurals == "all"
        or (is_round and is_short and (plurals.contains("decades")))
        or (not is_round and not is_short and plurals.contains("models"))
      expect reader.read(frame.replace("_", "{n}s")).text
        == frame.replace("_", if is_plural { copy plural } else { "{singular} seconds" })
    }
  }
}

test "a plural sounds the same whatever follows it" {
  plural = each("80s", "-70s", "upper 60s", "mid-50s", "under-18s", "two 747s", "F-16s")
  for after in [".", ". NW winds", ". then", "., so", "/early", "/day", "-style", "²", " music"] {
    expect us("{plural}{after}").starts_with(us(plural))
    expect not us("{plural}{after}").contains("second")
  }
}

test "70s, 80s and 90s are decades at either end of a range too" {
  (decade, words) = each(("70s", "seventies"), ("80s", "eighties"), ("90s", "nineties"))
  for other in ["30s", "45s", "120s", "2min"] {
    expect us("{other}-{decade}") == "{us(other)} to {words}"
    expect us("{decade}-{other}").starts_with("{words} to ")
  }
}

test "a longer amount, a space or a rate after a small word still has seconds" {
  expect us("1.80s, 1,080s, 60-90s, 90 s")
    == "one point eight zero seconds, one thousand eighty seconds, sixty to ninety seconds, ninety seconds"
  expect us("or 30s/lap") == "or thirty seconds per lap"
  expect us("wait 30s. then go") == "wait thirty seconds then go"
  expect us("the 007s") == "the zero zero seven S"
}

test "a model's plural after a name and a hyphen isn't seconds" {
  expect us("two F-16s and some MiG-21s") == "two F-sixteens and some MiG-twenty-ones"
}

test "a model's plural is its singular with an ending" {
  reader = Reader.new()
  name = each("F", "MiG", "AK", "Boeing")
  for n in 1..1000 {
    singular = reader.read("{name}-{n}").text
    plural = reader.read("the {name}-{n}s flew").text
    expect ["{singular}s", "{singular}es", "{singular.trim_suffix("y")}ies"].any(
      words => plural == "the {words} flew"
    )
  }
}

expect us("100s of people, 10s of thousands, 10s of silence")
  == "hundreds of people, tens of thousands, ten seconds of silence"
