import aloud { Reader, Region }
import ./helpers { classes, uk, us }

test "the currency is said after its amount" {
  expect us("It's $3.50.") == "It's three dollars and fifty cents."
  expect us("$1, $1.00, $1.01") == "one dollar, one dollar, one dollar and one cent"
  expect us("$0.99, $.05, $0.00") == "ninety-nine cents, five cents, zero dollars"
  expect uk("£101.01, 50p") == "one hundred and one pounds and one penny, fifty pence"
  expect us(each("€5", "5€", "5 €", "EUR 5", "5 EUR", "€5 EUR")) == "five euros"
  expect us("US$5, $5 CAD, 5¢") == "five U S dollars, five Canadian dollars, five cents"
  expect us(each("-$5", "$-5")) == "minus five dollars"
  expect classes("$1984") == [:money]
}

test "only two decimals are cents" {
  expect us("$3.5, $3.599") == "three point five dollars, three point five nine nine dollars"
  expect us("¥1.50") == "one point five zero yen"
}

test "a scale comes before the currency" {
  expect us(each("$1.25 million", "$1.25m")) == "one point two five million dollars"
  expect us("£1bn, $40K") == "one billion pounds, forty thousand dollars"
  expect us("5m people, 5m away, 2bn") == "five million people, five meters away, two billion"
}

test "a price may be a range, or have a rate" {
  expect us(each("$5-10 million", "$5–$10m")) == "five to ten million dollars"
  expect us("$0.50-$2") == "fifty cents to two dollars"
  expect us("$5-€6") == "five dollars-six euros"
  expect us("$15/hr or $2/ticket") == "fifteen dollars per hour or two dollars per ticket"
}

test "the neighbors decide what a sign goes with, and whether it's plural" {
  expect us("2 $5 tickets") == "two five dollar tickets"
  expect us("a $5 bill, a $2-million deal") == "a five dollar bill, a two million dollar deal"
  expect us("paid in USD or $") == "paid in USD or dollar sign"
}

test "a region may write a decimal comma" {
  reader = Reader.new(Region { ..aloud.british, decimal_mark: :comma })
  expect reader.read("1.000,50 €").text == "one thousand euros and fifty cents"
}

test "a range may have its currency after each end" {
  expect us("5€-10€") == "five euros to ten euros"
  expect us("5 €-10 €/kg") == "five euros to ten euros per kilogram"
  expect us("50¢-75¢") == "fifty cents to seventy-five cents"
  expect us("5€-10") == "five euros to ten"
}

test "the currency comes after a fraction, and after every scale" {
  expect us(each("$5 1/2 million", "$5½m")) == "five and a half million dollars"
  expect us("$1/2 million") == "one half million dollars"
  expect us("$1½ a share, or £¼") == "one and a half dollars a share, or one quarter of a pound"
  expect us("2 1/2 €, ½ €") == "two and a half euros, one half of a euro"
  expect us("Rs 2 lakh crore") == "two lakh crore rupees"
  expect us("£5 bn") == "five billion pounds"
}

test "a fraction of something else is no part of a price" {
  expect us("$5 1/2 lb") == "five dollars one half of a pound"
  expect us("$5 3/4-inch bolts") == "five dollars three quarters-inch bolts"
  expect us("$5 1/2 of the time") == "five dollars one half of the time"
  expect not classes(each("$5/100", "$20/5 kg", "20/5€")).has(:money)
  expect us("On 3/4 USD fell") == "On March fourth USD fell"
  expect us("$5 1/2/2024") == "five dollars January second, twenty twenty-four"
}

test "a price doesn't swallow the fraction after it" {
  expect us("Milk $3 1/2 gallon") == "Milk three dollars one half gallon"
  expect us("He paid $100 3/15.") == "He paid one hundred dollars three fifteenths."
}

test "with no scale, a price and a slashed fraction after a space sound as they do alone" {
  reader = Reader.new(each(aloud.american, aloud.british))
  for price in ["$3", "£100", "USD 20", "-€1", "$5-10", "$5-$12", "5€-12"] {
    for fraction in ["1/2", "3/4", "3/15", "12/25", "1\u{2044}2", "1/2-3/4", "1/2-2"] {
      for after in ["", ".", " gallon", " a share", " lb", " of it", " millionaires", " m"] {
        for gap in [" ", "\u{a0}"] {
          expect reader.read("{price}{gap}{fraction}{after}").text
            == "{reader.read(price).text}{gap}{reader.read("{fraction}{after}").text}"
        }
      }
    }
  }
}

test "a fraction is still the price's before a scale or its currency, or with no slash or space" {
  expect us(each("$5 1/2 million", "$5 1/2 mn")) == "five and a half million dollars"
  expect us("$1 1/2-2 1/2 million") == "one and a half to two and a half million dollars"
  expect us(each("$3 ½", "$3-1/2")) == "three and a half dollars"
  expect us("1 1/2-2 1/2 €") == "one and a half to two and a half euros"
  expect us("1€-2 1/2€") == "one euro to two and a half euros"
}

test "naira, pesos, lira and shekels are prices" {
  expect us("It is worth ₦500m, or ₱2.50 a share.")
    == "It is worth five hundred million naira, or two pesos and fifty centavos a share."
  expect us("MX$1 or ₪20") == "one Mexican peso or twenty shekels"
}

expect us("a £3.50 fee") == "a three pound and fifty pence fee"

// A sign, its singular and its plural. Then its hundredth part: one, several, and several before a
// noun.
const currencies: List<Text> = [
  "₦,naira,naira,kobo,kobo,kobo",
  "₱,peso,pesos,centavo,centavos,centavo",
  "MX$,Mexican peso,Mexican pesos,centavo,centavos,centavo",
  "₺,lira,lira,,,",
  "₪,shekel,shekels,,,",
  "£,pound,pounds,penny,pence,pence",
  "GBP,pound,pounds,penny,pence,pence",
  "€,euro,euros,cent,cents,cent",
  "₹,rupee,rupees,paisa,paise,paisa",
  "¥,yen,yen,,,",
]

test "every form of price has its currency's own words" {
  for row in currencies {
    [sign, one, many, cent, cents, cents_before_noun] =
      row.split(',').list() else panic("six fields")
    var cases: List<(Text, Text)> = [
      ("_1", "one {one}"),
      ("_20, 20 _", "twenty {many}, twenty {many}"),
      ("-_500m", "minus five hundred million {many}"),
      ("_5-10bn", "five to ten billion {many}"),
      ("_10 000/kg", "ten thousand {many} per kilogram"),
      ("the _5 fee", "the five {one} fee"),
    ]

    if cent.is_empty() {
      cases.push(("_2.50", "two point five zero {many}"))
    } else {
      cases.append([
        ("_2.50", "two {many} and fifty {cents}"),
        ("_1.01", "one {one} and one {cent}"),
        ("a _2.01 fee", "a two {one} and one {cent} fee"),
        ("a _2.50 fee", "a two {one} and fifty {cents_before_noun} fee"),
        ("the _0.02-0.05 fee", "the two {cents_before_noun} to five {cents_before_noun} fee"),
      ])
    }

    for (written, spoken) in cases { expect us(written.replace("_", sign)) == spoken }
  }
}
