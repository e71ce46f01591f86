// Works out the numbers that a listener would write down. It shares no table with the package, and
// returns nothing for words that aren't good English.

const ones = """
  zero one two three four five six seven eight nine ten eleven twelve thirteen fourteen fifteen
  sixteen seventeen eighteen nineteen
  """

const tens = "twenty thirty forty fifty sixty seventy eighty ninety"

const scales = """
  thousand million billion trillion quadrillion quintillion sextillion septillion octillion
  nonillion decillion
  """

fn position(word: Str, words: Str) -> Int? { words.words().list().find(word) }

fn digit(word: Str) -> Int? {
  n = try position(word, ones)
  if n < 10 { n } else { none }
}

// Hears "one" to "ninety-nine".
fn below_hundred(word: Str) -> Int? {
  if position(word, ones) is some(n) {
    return if n > 0 { n } else { none }
  }

  (first, second) = word.cut('-')
  round = 20 + 10 * (try position(first, tens))
  last = try digit(second else return round)
  if last > 0 { round + last } else { none }
}

// Hears "one" to "nine hundred and ninety-nine".
fn below_thousand(words: [Str]) -> Int? {
  match words {
    [last] => below_hundred(last)
    [count, "hundred"] => hundreds(count)
    [count, "hundred", last] | [count, "hundred", "and", last] =>
      (try hundreds(count)) + (try below_hundred(last))
    else => none
  }
}

fn hundreds(count: Str) -> Int? {
  n = try digit(count)
  if n > 0 { 100 * n } else { none }
}

pub fn whole(spoken: Str) -> i128? {
  if spoken == "zero" { return 0 }

  var total: i128 = 0, group = List<Str>(), last_scale = 99
  for word in spoken.split(' ') {
    if position(word, scales) is some(scale) {
      if scale >= last_scale { return none }
      var value = i128(try below_thousand(group))
      for _ in 0..=scale { value *= 1000 }
      total += value
      last_scale = scale
      group.clear()
    } else {
      group.push(word)
    }
  }

  if total == 0 { return i128(try below_thousand(group)) }
  match group {
    [] => total
    ["and", last] => total + (try below_hundred(last))
    else => total + (try below_thousand(group))
  }
}

// Hears digits that are said one by one.
pub fn digits(spoken: Str) -> Text? {
  var written = ""
  for word in spoken.split(' ') { written.add_int(try digit(word)) }
  written
}

// Hears "minus one point five zero" as "-1.50", and "point five" as ".5".
pub fn decimal(spoken: Str) -> Text? {
  sign = if spoken.starts_with("minus ") { "-" } else { "" }
  (before, after) = spoken.trim_prefix("minus ").cut_text("point ")
  places = after else return "{sign}{try whole(before)}"
  if before.is_empty() { return "{sign}.{try digits(places)}" }
  "{sign}{try whole(before.trim_suffix(" "))}.{try digits(places)}"
}

pub fn ordinal(spoken: Str) -> i128? {
  endings = [
    "first=one", "second=two", "third=three", "fourth=four", "fifth=five", "sixth=six",
    "seventh=seven", "eighth=eight", "ninth=nine", "tenth=ten", "eleventh=eleven",
    "twelfth=twelve", "teenth=teen", "tieth=ty", "hundredth=hundred", "thousandth=thousand",
    "illionth=illion",
  ]

  for ending in endings {
    (said, some(plain)) = ending.cut('=') else panic("each has two forms")
    if spoken.strip_suffix(said) is some(stem) { return whole("{stem}{plain}") }
  }

  none
}

// Hears the end of a year or a time, such as "oh five" or "forty-five".
pub fn pair(spoken: Str) -> Int? {
  if spoken == "oh oh" { return 0 }
  if spoken.strip_prefix("oh ") is some(last) { return digit(last) }
  n = try below_hundred(spoken)
  if n >= 10 { n } else { none }
}

pub fn year(spoken: Str) -> i128? {
  if spoken.contains("thousand") { return whole(spoken) }
  (century, rest) = spoken.cut(' ')
  i128(100 * (try pair(century)) + if rest == "hundred" { 0 } else { try pair(try rest) })
}

pub data Fraction { whole: i128 = 0, numerator: i128, denominator: i128 }

// Returns each fraction that the words could be, since nothing says where a numerator ends.
pub fn fractions(spoken: Str) -> List<Fraction> {
  var found = simple_fractions(spoken)

  // All of "one hundred and twenty" is above the line in "one hundred and twenty over eighty".
  if spoken.contains(" over ") and not found.is_empty() { return found }

  for (before, after) in cuts(spoken) {
    (link, some(rest)) = after.cut(' ') else continue
    if link is not "and" | "plus" { continue }
    n = whole(before) else continue
    for part in simple_fractions(rest) {
      if part.numerator < part.denominator { found.push(Fraction { ..part, whole: n }) }
    }
  }

  // Nobody takes "one hundred and five eighths" for 105/8.
  proper = found.filter(fraction => fraction.numerator < fraction.denominator)
  if proper.is_empty() { found } else { proper }
}

fn simple_fractions(spoken: Str) -> List<Fraction> {
  cuts(spoken).filter_map(((above, below)) => {
    numerator: i128 = if above is "a" | "an" { 1 } else { try whole(above) }
    Fraction { numerator, denominator: try denominator(below, is_plural: numerator != 1) }
  })
}

fn denominator(spoken: Str, is_plural: Bool) -> i128? {
  if spoken.strip_prefix("over ") is some(number) { return whole(number) }
  if spoken == (if is_plural { "halves" } else { "half" }) { return 2 }
  name = if is_plural { try spoken.strip_suffix("s") } else { spoken }
  if name == "quarter" { 4 } else { ordinal(name) else ordinal("one {name}") }
}

// Returns each way to cut some words in two.
fn cuts(spoken: Str) -> List<(Str, Str)> {
  var all = List<(Str, Str)>()
  for i, byte in spoken.bytes {
    if byte == ' ' { all.push((spoken[..i], spoken[i + 1..])) }
  }

  all
}
