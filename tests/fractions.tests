import ./helpers { classes, uk, us }

test "a fraction is said by the name of its parts" {
  expect us("1/2, 3/4, 2/3, 5/16") == "one half, three quarters, two thirds, five sixteenths"
  expect us("3/2, 7/100, 1/1000") == "three halves, seven hundredths, one thousandth"
  expect us("¾ or 1\u{2044}3") == "three quarters or one third"
  expect us("-1/2") == "minus one half"
  expect classes(each("3/4", "½", "2 3/4")) == [:fraction]
}

test "a whole number joins the fraction after it" {
  expect us(each("1 1/2", "1-1/2", "1½", "1 ½")) == "one and a half"
  expect us("2 1/8 or 2 3/8") == "two and an eighth or two and three eighths"
  expect us("1/4-1/2") == "one quarter to one half"
  expect us("1\n1/2") == "one\none half"
}

test "a fraction with no usual name is read with over" {
  expect us("120/80") == "one hundred twenty over eighty"
  expect us("20/101") == "twenty over one hundred one"
  expect us("1/0 5/1") == "one over zero five over one"
}

test "fractions that would sound alike are told apart" {
  expect us("200/1000") == "two hundred over one thousand"
  expect us("2/100000") == "two over one hundred thousand"
  expect us("110/1000") == "one hundred ten over one thousand"
  expect us("99/10000") == "ninety-nine ten thousandths"
  expect uk("105/128") == "one hundred and five over one hundred and twenty-eight"
  expect uk("100 5/128") == "one hundred plus five over one hundred and twenty-eight"
  expect uk("100 5/8") == "one hundred and five eighths"
}

expect classes(each("1/2/3/4", "1/007", "1/99999999999999999999")) == [:spelled]
