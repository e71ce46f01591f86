import aloud { Reader, Unit }
import random
import ./helpers { classes, draw_links, is_dash, pick, uk, us }

test "the neighbors tell a year from a count" {
  expect us("1984 was cold") == "nineteen eighty-four was cold"
  expect us("1984 people") == "one thousand nine hundred eighty-four people"
  expect us("In 1968 students marched") == "In nineteen sixty-eight students marched"
  expect us("in 1066") == "in ten sixty-six"
  expect us("1200 BC") == "twelve hundred BC"
  expect uk("since 2005") == "since two thousand and five"
  expect classes(each("1066", "in 4500", "1,984", "1984.5")) == [:number]
}

test "a range of years is said with to" {
  expect us("1914–1918") == "nineteen fourteen to nineteen eighteen"
  expect us("1990-95") == "nineteen ninety to ninety-five"
  expect us("2019/20") == "twenty nineteen to twenty"
  expect classes("1995-90") == [:spelled]
}

test "a decade is said as a plural" {
  expect us("the 1990s, 1800's and 2000s")
    == "the nineteen nineties, eighteen hundreds and two thousands"
  expect us("'80s music in her mid-30s") == "eighties music in her mid-thirties"
  expect us("1000s of bees") == "thousands of bees"
}

expect us("the year 2525") == "the year twenty-five twenty-five"

test "a year may come before a plural, after the or a possessive" {
  expect us("The 1968 riots hurt Ford's 1969 sales.")
    == "The nineteen sixty-eight riots hurt Ford's nineteen sixty-nine sales."
  expect us("their 1990-95 seasons") == "their nineteen ninety to ninety-five seasons"
}

test "before a plural, a number that's no year after the or a possessive is an amount" {
  expect us("It's 1750 miles, and 1984 people came.")
    == "It's one thousand seven hundred fifty miles, and one thousand nine hundred eighty-four people came."
  expect classes(each("the 1,968 riots", "the 1499 riots", "the 2200 riots", "the 1500 miles"))
    == [:number]
  expect classes("the 1500 lbs") == [:measurement]
  expect classes("the 1500 USD") == [:money]
}

const owners: List<Text> = [
  "the", "The", "my", "your", "his", "her", "its", "Our", "their", "Ford's", "Ford’s", "IBM's",
  "WHO's", "O'Neil's", "the Beatles'", "the U.S.'s",
]

const others: List<Text> = [
  "It's", "That’s", "There's", "Here's", "He's", "What's", "Who's", "Let's", "IT'S", "it's",
  "the firm's", "Ford", "about", "these", "'Ford'",
]

test "before a plural, a number sounds as it does alone exactly when it has an owner" {
  reader = Reader.new(each(aloud.american, aloud.british))
  for n in 1490..2210 {
    (alone, count) = (reader.read("{n}").text, reader.read(n.with_commas()).text)
    noun = ["riots", "people", "sales"][n % 3]
    (owner, other) = (owners[n % owners.size], others[n % others.size])
    expect reader.read("{owner} {n} {noun}").text.ends_with(" {alone} {noun}")
    expect reader.read("{other} {n} {noun}").text == "{other} {count} {noun}"
  }
}

test "with a unit or a currency in words, a number is an amount whatever its owner" {
  var reader = Reader.new(each(aloud.american, aloud.british))
  reader.add_unit(Unit { written: "kn", singular: "knot", plural: "knots" })
  count = reader.read("1,750").text
  for noun in "miles feet meters metres litres years degrees dollars euros francs cents knots".words() {
    for owner in owners {
      expect reader.read("{owner} 1750 {noun}").text.ends_with(" {count} {noun}")
    }
  }
}

test "a decade in a run is no count of seconds" {
  expect us("1990s-2000s") == "nineteen nineties to two thousands"
  expect us("the 60s, 70s and 80s") == "the sixties, seventies and eighties"
  expect us("from the 60s to 80s") == "from the sixties to eighties"
  expect us("in their 20s–30s") == "in their twenties to thirties"
}

test "a run that starts with seconds is still seconds" {
  expect us("wait 30s-60s") == "wait thirty seconds to sixty seconds"
  expect us("a sub-5s lap") == "a sub-five seconds lap"
}

test "each decade of any run sounds as it does alone, and the links are kept" (seed: u64) {
  reader = Reader.new(each(aloud.american, aloud.british))
  var rng = random.new(seed)
  for _ in 0..20 {
    var written = "the ", spoken = "the "
    for link in draw_links(edit rng, 2 + rng.below(4)) {
      decade = "{pick(edit rng, ["", "", "'", "’", "19", "20"])}{1 + rng.below(9)}0s"
      written.add(link + decade)
      spoken.add(if is_dash(link) { " to " } else { link.replace("&", "and") })
      spoken.add(reader.read("the {decade}").text.trim_prefix("the "))
    }

    expect reader.read(written).text == spoken
  }
}
