// Amounts that describe a noun, and so have a singular unit.

import aloud { Reader, Unit }
import ./helpers { Cents, us }

test "an amount between the or a possessive and a noun is singular" {
  expect us("The $2 billion deal closed.") == "The two billion dollar deal closed."
  expect us("Ford's $3.50 fee covers its 5 kg battery.")
    == "Ford's three dollar and fifty cent fee covers its five kilogram battery."
  expect us("our 2 lb. children's pack") == "our two pound children's pack"
}

test "an amount that describes no noun stays plural" {
  expect us("The $2 billion raised in May and the $500 she owed are gone.")
    == "The two billion dollars raised in May and the five hundred dollars she owed are gone."
  expect us("He paid her $5 yesterday.") == "He paid her five dollars yesterday."
  expect us("It's 5 kg heavier") == "It's five kilograms heavier"
  expect us("the $5 Ann owes") == "the five dollars Ann owes"
}

const owners: List<Text> = [
  "the", "The", "my", "your", "his", "its", "Our", "their", "Ford's", "Ford’s", "IBM's",
  "the Beatles'", "the U.S.'s",
]

const others: List<Text> = [
  "her", "It's", "That’s", "Let's", "the firm's", "Ford", "paid", "the,", "the extra",
]

const nouns: List<Text> = ["deal", "bags", "annual fee", "iPhone", "children's menu"]

const not_nouns: List<Text> = [
  "in May", "she owed", "a year", "will go", "must go", "between us", "without tax", "been",
  "they'd lost", "it’s worth", "isn't ours", "won’t last", "raised", "owed", "spent", "paid",
  "lost", "left", "due", "Ann owes", "(net)", "",
]

test "any amount sounds as it does after a, exactly when it has an owner and a noun" {
  var reader = Reader.new(each(aloud.american, aloud.british))
  reader.add_unit(Unit { written: "kn", singular: "knot", plural: "knots" })
  amounts = [
    "$5", "$3.50", "$0.99", "£2bn", "$5-10 million", "$1.50-$2", "40 €", "US$7", "$15/hr", "5 kg",
    "2.5GB", "6 ft", "3/4 lb", "1 1/2 oz", "10-20 mi", "-5 °C", "60 km/h", "9 sq ft", "12 kn",
  ]

  for amount in amounts {
    plural = reader.read(amount).text
    singular = reader.read("a {amount} deal").text.trim_prefix("a ").trim_suffix(" deal")
    expect singular != plural

    for before in owners + others {
      for after in nouns + not_nouns {
        words = if owners.has(before) and nouns.has(after) { singular } else { plural }
        expect reader.read("{before} {amount} {after}").text
          == "{reader.read(before).text} {words} {after}"
      }
    }
  }
}

test "an amount has the same numbers whether its unit is singular or plural" (
  n: u32,
  cents: Cents,
) {
  reader = Reader.new(each(aloud.american, aloud.british))
  whole = (Int(n) + 2).with_commas()
  (pair, small) = (cents.zero_pad(2), reader.read("{cents}").text)
  for number in [copy whole, "{whole}.5", "{whole} million", "1-{whole}"] {
    alone = reader.read(number).text
    expect reader.read("the ${number} fee").text == "the {alone} dollar fee"
    expect reader.read("the ${number} paid").text == "the {alone} dollars paid"
    expect reader.read("its {number} kg load").text == "its {alone} kilogram load"
    expect reader.read("its {number} kg lost").text == "its {alone} kilograms lost"
  }

  expect reader.read("the $0.{pair} fee").text == "the {small} cent fee"
  expect reader.read("the ${whole}.{pair} fee").text
    == "the {reader.read(whole).text} dollar and {small} cent fee"
}
