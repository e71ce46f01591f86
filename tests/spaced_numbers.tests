// Numbers whose thousands are set off by spaces.

import aloud { Reader, Region }
import random
import ./helpers { classes, pick, us }

test "groups of digits with spaces between them are one number" {
  expect us("It holds 10 000 kg and cost €1 250 000.")
    == "It holds ten thousand kilograms and cost one million two hundred fifty thousand euros."
  expect us("12\u{202f}500 people") == "twelve thousand five hundred people"
}

test "groups with ordinary spaces between them stay apart unless the last is 000" {
  expect us("Add 2 400 g cans.") == "Add two four hundred gram cans."
}

const fixed_spaces: [Str] = ["\u{a0}", "\u{202f}", "\u{2009}"]

// Draws a number's groups. The first is often small enough to be a day, an hour or a year.
fn draw_groups(edit rng: random.Rng) -> List<Text> {
  var groups: List<Text> = ["{1 + rng.below([9, 31, 999][rng.below(3)])}"]
  for _ in 0..=rng.below(if rng.below(4) == 0 { 14 } else { 2 }) {
    groups.push([0, rng.below(100), rng.below(1000)][rng.below(3)].zero_pad(3))
  }

  groups
}

// Each has a "_" for a number, and a "." for the decimal mark.
const frames: List<Text> = (
  "_|-_|(_)|#_|_ people|in _ cases|the _ riots|_ BC|_.5|_.25 kg|_kg|a _-ft wall|_%|_ million|_bn|"
    + "$_|€ _|EUR_|_ €|£_.50|the $_ fee|$_/hr|5-_|_-_|$_–$_|_ to _|_ and _ kg|_ 1/2|$5, _|"
    + "In May _ people came|By May _ were hurt|_ May|June 5, _ people|June 5 and _ were hurt|"
    + "5 June _ left|2024 June _|on 3/4 and _|at 9 pm _ left|In 2020 _ left|Call 555-0142 _ times"
).split('|').map(frame => copy frame)

test "a number sounds the same whether spaces or marks group its digits" (
  region: Region,
  seed: u64,
) {
  reader = Reader.new(region)
  var rng = random.new(seed)
  (point, separator) = if region.decimal_mark is :point { (".", ",") } else { (",", ".") }
  for frame in frames {
    groups = draw_groups(edit rng)
    var spaced = copy groups[0]
    for group in groups[1..] {
      may_be_ordinary = groups.last() == "000" and rng.below(3) > 0
      spaced.add(if may_be_ordinary { " " } else { pick(edit rng, fixed_spaces) })
      spaced.add(group)
    }

    text = frame.replace(".", point)
    marked = reader.read(text.replace("_", groups.join(separator))).text

    // "2024 June 95,000" is spelled, and a space has no name there.
    expect reader.read(text.replace("_", spaced)).text
      == marked.replace(" comma", "").replace(" dot", "")
  }
}

test "an ordinal, a ratio or a spelled token sounds the same whether spaces or commas group it" {
  gap = each(" ", "\u{a0}")
  for text in ["the 10_000th", "1:25_000", "1:12_500_000", "1/10_000", "10_000x", "1_250_000x"] {
    expect us(text.replace("_", gap)) == us(text.replace("_", ",")).replace(" comma", "")
  }
}

// No number's groups are ever joined across two spaces.
fn expect_apart(text: Str, gap: Str) {
  expect us(text.replace("_", gap)) == us(text.replace("_", gap + gap)).replace(gap + gap, gap)
}

test "digits that aren't groups of thousands stay apart" {
  for text in ["2_400", "1_250_500", "1_000_500", "10_000_250 g"] { expect_apart(text, " ") }
  for gap in ["\n", "\t", "\u{2003}"] { expect_apart("10_000", gap) }
  for text in [
    "0_000", "05_000", "1234_000", "10_00", "10_0000", "3.141_592", "0.5_000", ".5_000",
  ] {
    for gap in [" ", "\u{a0}", "\u{202f}"] { expect_apart(text, gap) }
  }
}

test "the last digits of another token don't start a number" {
  before = each("10:30", "1.5", "1,500", "3/4", "on 3/15", "2024-03-15", "12/24/24", "Q1", "CO2")
  for gap in [" ", "\u{a0}"] {
    expect us("{before}{gap}250{gap}000").replace(",", "")
      == "{us(before)}{gap}two hundred fifty thousand".replace(",", "")
  }
}

test "a telephone number stays as it is" {
  expect us("+34 912 345 000") == "plus three four, nine one two, three four five, zero zero zero"
  expect classes("1\u{a0}800-555-0142") == [:number, :telephone]
  expect_apart("0800_100_000", " ")
  for text in [
    "+34_912_345_678",
    "+44_7700_900_123",
    "+1_212_555_0142",
    "+1_212-555-0142",
    "212_555_0142",
    "1_800_555_0142",
    "212_555-0142",
    "07700_900_123",
  ] {
    for gap in fixed_spaces { expect_apart(text, gap) }
  }
}

// If each group searched the rest of the text, this would take far longer than a test may.
test "a long row of groups is read in one pass" {
  expect classes("123 ".repeat(50_000)).size == 50_000
  expect classes("1" + "\u{a0}123".repeat(50_000) + "x") == [:spelled]
}
