// A lone I after a label or a ruler, which may be a numeral or the pronoun.

import ./helpers { us }

test "a lone I stays the pronoun unless it's plainly a numeral" {
  text = each(
    "In King County I saw a bear.",
    "After class I and Tom left.",
    "Mary I loved the gift!",
    "On stage I, too, was nervous.",
    "In class I of course tried.",
    "In class I... well.",
    "Charles I was tried.",
    "Mary\nI wanted to thank you.",
  )

  expect us(text) == text
}

test "so it does after a world war that has an ordinal" {
  expect us("In the 2nd World War I served in France.")
    == "In the second World War I served in France."
}

test "a plain numeral is still read" {
  expect us("Act I, Scene II opens after World War I ended.")
    == "Act one, Scene two opens after World War one ended."
  expect us("A phase I trial is in Chapter I.") == "A phase one trial is in Chapter one."
  expect us("Elizabeth I's reign") == "Elizabeth the first's reign"
  expect us("Chapter I\nIt was dark.") == "Chapter one\nIt was dark."
}
