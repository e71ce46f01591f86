import aloud { Abbreviation, Reader, Unit }
import ./helpers { classes, us }

test "a letter between a number and a street is a direction, and not a unit" {
  expect us("Meet me at 100 W. Main St. at noon.")
    == "Meet me at one hundred West Main Street at noon."
  expect us("350 W 42nd St., New York") == "three hundred fifty West forty-second Street, New York"
  expect us("12½ S.Oak Dr.") == "twelve and a half South Oak Drive."
  expect us("100 E Street Road") == "one hundred East Street Road"
}

test "a letter that's the street's name stays" {
  expect us("1600 L St. NW") == "sixteen hundred L Street NW"
  expect us("100 E St.") == "one hundred E Street."
  expect us("100 W Street, 100 L. St.") == "one hundred W Street, one hundred L. Street."
}

test "with no street after it, a letter is still a unit" {
  expect us("It draws 60 W. Ask Dr. Lee.") == "It draws sixty watts. Ask Doctor Lee."

  rest = each(
    ". Drive carefully",
    ". Test drive it",
    ". Stop. Main Street",
    " on Main Street",
    " One Two Three Four Road",
    "\n\nMain Street",
    " Main Streets",
  )
  expect classes("60 W{rest}") == [:measurement]
}

test "a letter is a direction only between a number and a street" {
  expect us("on W. Main St.") == "on W. Main Street."
  expect us("100 N. Smith came") == "one hundred N. Smith came"
  expect us("100 N.W. Main St.") == "one hundred N W Main Street."
}

// A reader for which every capital letter is a unit, and which has its own way to write Avenue.
fn reader_with_letter_units() -> Reader {
  var reader = Reader.new()
  for code in 'A'..='Z' {
    reader.add_unit(Unit { written: "{Char(code)}", singular: "unit", plural: "units" })
  }

  reader.add_abbreviation(Abbreviation { written: "Av.", spoken: "Avenue" })
  reader
}

test "any letter before any street is a direction or itself, and the rest sounds as it does alone" {
  reader = reader_with_letter_units()
  name = each(
    "Main",
    "Old Mill",
    "Martin Luther King",
    "42nd",
    "A",
    "Wilkes-Barre",
    "Mt. Vernon",
    "John F. Kennedy",
  )
  period = each("", ".")
  for kind in "Street Avenue Road Boulevard Drive STREET St. St Ave. Ave Rd. Rd Blvd. Blvd Dr. Av.".words() {
    // After "A", which isn't taken for a name, these aren't read as kinds of street.
    if name == "A" and kind is "St" | "Ave" | "Rd" | "Dr." { continue }
    street = "{name} {kind}, at noon"
    for code in 'A'..='Z' {
      letter = "{Char(code)}{period}"
      said = match code {
        'N' => "North"
        'S' => "South"
        'E' => "East"
        'W' => "West"
        else => letter
      }

      expect reader.read("25 {letter} {street}").text
        == "twenty-five {said} {reader.read(street).text}"
    }
  }
}

test "any letter that's a street's name stays as it is" {
  reader = reader_with_letter_units()
  (written, spoken) =
    each(("St.", "Street"), ("Ave.", "Avenue"), ("Blvd", "Boulevard"), ("Road", "Road"))
  for code in 'A'..='Z' {
    expect reader.read("25 {Char(code)} {written} is near").text
      == "twenty-five {Char(code)} {spoken} is near"
  }
}
