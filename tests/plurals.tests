// A number's plural, such as "80s" or "747s", which looks like a count of seconds.

import ./helpers { us }

test "a decade isn't seconds" {
  expect us("Highs in the upper 80s. Lows in the lower 60s.")
    == "Highs in the upper eighties. Lows in the lower sixties."
  expect us("I love 80s music.") == "I love eighties music."
}

test "nor is an age group or a model" {
  expect us("The under-18s flew in two 747s, and the Boeing 737s waited 30s.")
    == "The under-eighteens flew in two seven hundred forty-sevens, and the Boeing seven hundred thirty-sevens waited thirty seconds."
}

test "what follows a plural doesn't make it seconds" {
  expect us("Lows in the 60s. NW winds") == "Lows in the sixties. NW winds"
  expect us("the late 60s/early 70s") == "the late sixties/early seventies"
}
