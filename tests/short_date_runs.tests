import aloud { Reader }
import random
import ./helpers {
  classes, draw_links, exists, is_dash, pick, short_date, short_date_words, spelled, uk, us,
}

test "where the first of a run is a date, so are the rest" {
  expect us("Closed from 12/24 to 12/26.")
    == "Closed from December twenty-fourth to December twenty-sixth."
  expect us("Closed on 12/24, 12/25 and 1/1.")
    == "Closed on December twenty-fourth, December twenty-fifth and January first."
  expect us("ON 3/4 THROUGH 3/8&3/9") == "ON March fourth THROUGH March eighth and March ninth"
  expect us("on 3/4, 3/5, or 3/6/24") == "on March fourth, March fifth, or March sixth, twenty-four"
  expect us("on 3/4, and 3/5.") == "on March fourth, and March fifth."
  expect us("on 3/4, 03/05 to 3/8") == "on March fourth, March fifth to March eighth"
}

test "each short date is checked against the calendar on its own" {
  expect us("from 2/28 to 2/30") == "from February twenty-eighth to two slash three zero"
  expect us("on 2/28-2/30") == "on February twenty-eighth-two slash three zero"
  expect us("on 2/30-3/1") == "on two slash three zero-March first"
  expect classes(each("on 2/28 to 2/30", "on 2/28 or 2/29 in 2023")) == [:date, :spelled]
}

test "a dash between two real dates is said as to, with or without spaces" {
  dash = each("-", "–", " - ", " – ", " -", "– ")
  expect us("On 3/4{dash}3/8") == "On March fourth to March eighth"
  expect uk("Closed on 3/4{dash}8/4.") == "Closed on the third of April to the eighth of April."
  expect us("May 30{dash}June 2{dash}July 4") == "May thirtieth to June second to July fourth"
  expect us("1/2/24{dash}1/3/24") == "January second, twenty-four to January third, twenty-four"
}

test "a dash beside a date stays unless it's between two real dates" {
  expect us("Feb 28 - Feb 30") == "February twenty-eighth - Feb three zero"
  expect us("- June 5\n- June 7") == "- June fifth\n- June seventh"
}

test "a fraction near a date stays a fraction" {
  expect us("On 3/4, 1/2 the class left.") == "On March fourth, one half the class left."
  expect us("From 3/4 to 3/8") == "From three quarters to three eighths"
  expect classes(each("on 1/4-1/2 cup", "on 1/4-1/2 of it")) == [:fraction]
  expect classes("on 3/4 and 1/2 lb") == [:date, :measurement]
  expect classes("on 3/4, 1/2 to 3/4 left") == [:date, :fraction, :fraction]

  rest = each(" and 1/2 of them", " or 1/2 cup", " and 1/2-inch nails", ", and 1/2 the class left")
  expect classes("on 3/4{rest}") == [:date, :fraction]
}

test "an abbreviation wins a tie in a run too" {
  expect us("on 3/4 and 24/7") == "on March fourth and twenty-four seven"
  expect us("on 24/7 and 1/2 price") == "on twenty-four seven and one half price"
}

test "in any run, real days are said as dates, others are spelled, and links are kept" (seed: u64) {
  (region, has_ranges) = (each(aloud.american, aloud.british), each(false, true))
  reader = Reader.new(region)
  var rng = random.new(seed)
  for _ in 0..50 {
    cue = pick(edit rng, ["on ", "Due ", "Monday, "])
    var written = copy cue, spoken = copy cue, was_real = false
    for link in draw_links(edit rng, 2 + rng.below(5)) {
      month = 1 + rng.below(13)
      day = if rng.below(2) == 0 { 28 + rng.below(5) } else { 1 + rng.below(23) }
      var days: List<Int> = [day]
      if has_ranges and day < 31 and rng.below(2) == 0 { days.push(31 - rng.below(31 - day)) }
      is_real = days.all(end => exists(2024, month, end))
      date = short_date(region, month, days)
      written.add(link + date)

      spoken.add(
        if is_dash(link) and was_real and is_real { " to " } else { link.replace("&", "and") }
      )
      spoken.add(if is_real { short_date_words(region, month, days) } else { spelled(date) })
      was_real = is_real
    }

    ending = pick(edit rng, ["", ".", " we close", ", they say"])
    expect reader.read(written + ending).text == spoken + ending
  }
}

// Searching the rest of the list again from each item would take far longer than a test may.
test "a long list is read in one pass" {
  expect classes("on " + "3/4, ".repeat(20_000) + "and 3/5").all(kind => kind is :date)
  expect classes("03/04, 1/2, ".repeat(20_000)).count(kind => kind is :fraction) == 20_000
}
