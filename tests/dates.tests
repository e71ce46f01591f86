import ./helpers { classes, uk, us }

test "the region says which field is the month" {
  expect us("3/4/2024") == "March fourth, twenty twenty-four"
  expect uk("3/4/2024") == "the third of April, twenty twenty-four"
  expect uk("the 03.04.2024 vote") == "the third of April, twenty twenty-four vote"
  expect us("12-25-1999, 1/2/05")
    == "December twenty-fifth, nineteen ninety-nine, January second, oh five"
  expect us("2024-03-04") == "March fourth, twenty twenty-four"
  expect uk("2024/03/04") == "the fourth of March, twenty twenty-four"
}

test "the neighbors tell a date from a fraction" {
  expect us("Meet on 3/4.") == "Meet on March fourth."
  expect us("Add 3/4 of it") == "Add three quarters of it"
  expect classes(each("Monday, 3/4", "Date: 3/4", "03/04", "3/04", "by 6/15", "due 1/2")) == [:date]
  expect classes(each("on 3/4 of them", "cut by 1/2", "3/4", "by 120/80")) == [:fraction]
}

test "an impossible date is spelled" {
  expect us("2/30/2024") == "two slash three zero slash two zero two four"
  expect us("on 2/30") == "on two slash three zero"
  expect classes(each("2/29/2023", "2/29/23", "1900-02-29", "13/4/2024", "4/0/2024", "0000-01-01"))
    == [:spelled]
  expect classes(each("2/29/2024", "2/29/00", "2000-02-29", "on 2/29")) == [:date]
}

expect classes(each("1.2.10", "3/4-2024", "3/4/2024/5", "3/4/202")) == [:spelled]
expect us("5 1/2/2024") == "five January second, twenty twenty-four"

test "a date with a named month is said in its written order, unless its year comes first" {
  expect uk("March 3rd, 2024") == "March third, twenty twenty-four"
  expect us("Sept. 21 1999") == "September twenty-first, nineteen ninety-nine"
  expect us("3 March 2024") == "the third of March, twenty twenty-four"
  expect us("on the 22nd of May.") == "on the twenty-second of May."
  expect us("3-Mar-24, Mar 3 '24") == "the third of March, twenty-four, March third, twenty-four"
  expect us("2024-Mar-03") == "March third, twenty twenty-four"
  expect us("by 5 Jan. Then") == "by the fifth of January. Then"
  expect us("May the 4th, the 1st day of June") == "May the fourth, the first day of June"
  expect us("Feb. 2024") == "February twenty twenty-four"
  expect us("3/2024, 1/2000") == "March twenty twenty-four, one over two thousand"
}

test "a date whose year comes before its named month is said in the region's order" {
  expect us("1990 November 7") == "November seventh, nineteen ninety"
  expect uk("1990 November 7") == "the seventh of November, nineteen ninety"
}

test "a month in digits and its year are a date from 1901 to 2099" {
  expect us("3/1901") == "March nineteen oh one"
  expect us("6/2099") == "June twenty ninety-nine"
  expect us("3/1900") == "three over one thousand nine hundred"
  expect us("6/2100") == "six over two thousand one hundred"
}

test "a range of days in a named month is said with to" {
  expect us("March 3-5, 2024") == "March third to fifth, twenty twenty-four"
  expect us("3–5 March") == "the third to the fifth of March"
}

test "a number beside a month isn't always its day or its year" {
  expect us("In May 20 people came") == "In May twenty people came"
  expect us("3 may march 5 miles") == "three may march five miles"
  expect us("June 45") == "June forty-five"
  expect us("March 3, 10 people") == "March third, ten people"
  expect us("Room 12 March 3rd") == "Room twelve March third"
  expect us("June 31,000") == "June thirty-one thousand"
}

test "a short weekday is expanded before a date" {
  expect us("Sat., May 4 or Sun 5/5") == "Saturday, May fourth or Sunday May fifth"
  expect us("The Sun. Sat down") == "The Sun. Sat down"
}

test "an impossible date keeps its month, and has its numbers spelled" {
  expect us("February 30") == "February three zero"
  expect us("Feb 29, 2023") == "Feb two nine, two zero two three"
  expect us("the 31st of April") == "the three one S T of April"

  text = each(
    "February 29th of 2023",
    "february the 30th",
    "29 February 1900",
    "29-Feb-23",
    "Feb 29 '23",
    "29 Feb 23",
    "2023 Feb 29",
    "Feb 28-30",
    "28-30 Feb",
    "May 32nd",
    "march 32nd",
    "March 0, 2024",
    "30th day of February",
    "February\n30",
    "Feb 30th, 2023x",
  )

  expect classes(text) == [:spelled]
}

test "a dash between two dates is read as to" {
  expect us("May 30-June 2") == "May thirtieth to June second"
  expect us("1/2/24–1/3/24") == "January second, twenty-four to January third, twenty-four"
  expect us("Feb 28-Feb 30") == "February twenty-eighth-Feb three zero"
}

test "the words after a date can make it impossible" {
  text = each(
    "February 29th in 2023",
    "Feb 29 (2023)",
    "February 28th to 30th",
    "February 28 and 29, 2023",
    "February 29-March 1, 2023",
    "29 February to 1 March 2023",
  )

  expect classes(text) == [:spelled]
}

test "the words after a possible date are left to their own classes" {
  expect us("Feb 29 of 2024") == "February twenty-ninth of twenty twenty-four"
  expect us("Feb 28 and 30 others") == "February twenty-eighth and thirty others"
  expect classes(each("Feb 29 to Jan 5, 2025", "Feb 28 to 30th of March")) == [:date, :date]
}

test "periods may separate a date's parts" {
  expect us("3.Mar.2024, Mar.3") == "the third of March, twenty twenty-four, March third"
  expect classes(each("30.Feb.2024", "Feb.30")) == [:spelled]
}

test "a day gets no article of its own after another determiner" {
  expect us("every 4th of July") == "every fourth of July"
  expect us("Happy 4th of July") == "Happy fourth of July"
  expect us("Ann's 5 June party") == "Ann's fifth of June party"
}

test "a day before its month has exactly one determiner" {
  date = each("4th of July", "4 July 2024", "4-6 July", "4/7/2024")
  words = uk(date).trim_prefix("the ")
  for word in "the a my our your his its their this each every next last Ann's Jones' Happy".words() {
    expect uk("{word} {date}") == "{word} {words}"
  }

  // "That" and "her" also come before a clause or an object, as in "I told her 4 July was free".
  for word in "on by from is that her It's Monday".words() {
    expect uk("{word} {date}") == "{word} the {words}"
  }
}
