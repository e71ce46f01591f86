import aloud { Abbreviation, Reader, Unit }

test "an added unit works as a built-in one does" {
  var reader = Reader.new()
  reader.add_unit(Unit { written: "kn", singular: "knot", plural: "knots" })
  expect reader.read("1 kn, 5-8kn/s, ½ kn").text
    == "one knot, five to eight knots per second, one half of a knot"
  expect reader.read("a kn").text == "a kn"
}

test "an added unit replaces one that's written the same way" {
  var reader = Reader.new(aloud.british)
  reader.add_unit(Unit { written: "m", singular: "mile", plural: "miles" })
  expect reader.read("3 m, 3 mm").text == "three miles, three millimetres"
}

test "an added abbreviation comes first where its place fits" {
  var reader = Reader.new()
  reader.add_abbreviation(Abbreviation { written: "St.", spoken: "Station", place: :after_name })
  reader.add_abbreviation(Abbreviation { written: "9/11", spoken: "nine eleven" })
  reader.add_abbreviation(Abbreviation { written: "i18n", spoken: "internationalization" })
  expect reader.read("Union St. is in St. Paul").text == "Union Station is in Saint Paul"
  expect reader.read("since 9/11, I18n").text == "since nine eleven, Internationalization"
  expect reader.read("i18nx").text == "I one eight N X"
}

test "an entry that can't be found or can't be spoken is refused, and changes nothing" {
  var reader = Reader.new()
  written = each("", " x", "x\u{a0}")
  expect reader.add_abbreviation(Abbreviation { written, spoken: "ex" }) fails :bad_form(_)
  expect reader.add_abbreviation(Abbreviation { written: "x", spoken: " " }) fails :no_words("x")
  expect reader.add_unit(Unit { written: "x", singular: "ex", plural: "m²" }) fails :digit_in_words(
    "m²"
  )
  expect reader.read("2 x").text == "two x"
}

test "an added sign needs no spaces around it" {
  var reader = Reader.new()
  reader.add_abbreviation(Abbreviation { written: "→", spoken: "leads to" })
  expect reader.read("rain→mud w/ice").text == "rain leads to mud with ice"
}

test "the period of a unit or a currency stays if it ends the sentence" {
  var reader = Reader.new()
  reader.add_unit(Unit { written: "doz.", singular: "dozen", plural: "dozen" })
  expect reader.read("Buy 2 doz. Then go.").text == "Buy two dozen. Then go."
  expect reader.read("I paid 5 Rs. Then I left.").text == "I paid five rupees. Then I left."
}

test "a unit or a currency sounds the same whether or not the period is part of its form" {
  var bare = Reader.new(), dotted = Reader.new()
  bare.add_unit(Unit { written: "kn", singular: "knot", plural: "knots" })
  dotted.add_unit(Unit { written: "kn.", singular: "knot", plural: "knots" })
  after = each("", " Then", "\nThen", "\n\nthen", " then", ", then", ") Then", "\" Then", " EST")
  for amount in ["5 kn.", "1kn.", "5 sq kn.", "5 m/kn.", "5 kn.-6 kn."] {
    // Only a form with its period is found inside a range.
    plain = amount.replace(".-", "-")
    expect dotted.read(amount + after).text == bare.read(plain + after).text
  }

  knots = bare.read("5 kn.{after}").text
  expect bare.read("5 Rs.{after}").text == knots.replace("knots", "rupees")
  expect dotted.read("$5/kn.{after}").text == knots.replace("knots", "dollars per knot")
}
