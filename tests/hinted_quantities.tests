// Spans that are hinted as fractions, durations and measurements.

import aloud { Reader, Unit }
import ./helpers { fits, hinted_kinds, read_marked, uk_with, us_with }
import ./listener

test "any fraction or mixed number is read as one, wherever it stands" {
  (written, spoken) = each(
    ("1/2", "one half"),
    ("03/04", "three quarters"),
    ("-¾", "minus three quarters"),
    ("24/7", "twenty-four over seven"),
    ("3/2024", "three over two thousand twenty-four"),
    ("1/1,000", "one thousandth"),
    ("2½", "two and a half"),
    ("1-1/8", "one and an eighth"),
    ("1 3/2", "one and three halves"),
    ("1,000 1/2", "one thousand and a half"),
    ("1\u{a0}100/200", "one and one hundred over two hundred"),
    ("1/10000000000000000000", "one over ten quintillion"),
    ("2 1/10000000000000000000", "two plus one over ten quintillion"),
  )

  expect us_with("on «{written}»", [:fraction]) == "on {spoken}"
}

expect not fits(each("5", "0.5", "1/2/3", "1.5/2", "1.5 1/2", "1/", "1/2-3/4", "²"), :fraction)

test "a hinted fraction sounds as it does where it needs no hint" {
  reader = Reader.new(each(aloud.american, aloud.british))
  whole = each("", "3 ", "100 ")
  for below in 2..=120 {
    for above in 1..below {
      written = "{whole}{above}/{below}"
      expect read_marked(reader, "«{written}»", [:fraction]).text == reader.read(written).text
    }
  }
}

test "a duration leaves out its parts that are zero" {
  expect us_with("«0:00», «00:00:00», «0:01», «01:00:05»", [:duration; 4])
    == "zero seconds, zero seconds, one second, one hour and five seconds"
  expect uk_with("«105:30»", [:duration]) == "one hundred and five minutes and thirty seconds"
  expect hinted_kinds("«1:45» «1/2»", [:duration, :fraction]) == [:measurement, :fraction]
}

expect not fits(
  each("1:75", "1:60", "1:5", "1:005", "1:60:00", "90", "1:", "1:00:00:00"),
  :duration,
)

test "a listener adds each duration up to the one that was written" {
  reader = Reader.new()
  hours = each(0, 1, 2, 100)
  for seconds in 0..3600 {
    later = "{(seconds / 60).zero_pad(2)}:{(seconds % 60).zero_pad(2)}"
    written = if hours == 0 { later } else { "{hours}:{later}" }
    var total: i128 = 0
    for part in read_marked(reader, "«{written}»", [:duration]).text
        .replace(" and", ",")
        .split(',') {
      (count, some(unit)) = part.trim().cut_last(' ') else panic("each part has a unit")
      n = listener.whole(count) else panic("each part has a count")
      expect unit.ends_with("s") == (n != 1) and (n > 0 or written == "00:00")
      total += n * match unit.trim_suffix("s") {
        "hour" => 3600
        "minute" => 60
        "second" => 1
        else => panic("there's no other unit")
      }
    }

    expect total == hours * 3600 + seconds
  }
}

test "a hint settles that an amount has a unit" {
  text = "The lap took «1:45», the race «2:01:39», the walk «1:00:00» and the rest «90s»."
  expect us_with(text, [:duration, :duration, :duration, :measurement])
    == "The lap took one minute and forty-five seconds, the race two hours, one minute and "
      + "thirty-nine seconds, the walk one hour and the rest ninety seconds."
  expect us_with("Use a «5 in» nail on «1/2».", [:measurement, :fraction])
    == "Use a five inch nail on one half."
  expect us_with("«100 W» Main St.", [:measurement]) == "one hundred watts Main Street."
  expect uk_with("«5m» people, «3 in» all", [:measurement; 2])
    == "five metres people, three inches all"
}

expect not fits(each("5 zorks", "5", "kg", "$5", "5 kg bag", "5 ft 1 in", "5%."), :measurement)

test "a hinted measurement sounds as it does where it needs no hint" {
  var reader = Reader.new(each(aloud.american, aloud.british))
  reader.add_unit(Unit { written: "kn", singular: "knot", plural: "knots" })
  reader.add_unit(Unit { written: "doz.", singular: "dozen", plural: "dozens" })
  forms = [
    "1 kg", "-5 °C", "12 kn", "2 doz.", "5 lb.", "½ oz", "5-8 km/h", "5kg-10kg", "5-kg", "2 sq ft",
    "3 million m³", "10 000 kg", "5'11\"", "5%",
  ]

  for written in forms {
    for before in ["", "a ", "the ", "Ann's ", "2, "] {
      for after in ["", " bag", " of it", " Then", ", then"] {
        expect read_marked(reader, "{before}«{written}»{after}", [:measurement]).text
          == reader.read("{before}{written}{after}").text
      }
    }
  }
}
