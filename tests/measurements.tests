import ./helpers { classes, uk, us }

test "a unit agrees with its amount" {
  expect us("1 kg, 2kg, 1.0 ft") == "one kilogram, two kilograms, one point zero feet"
  expect us("3/4 oz, 1 1/2 lb") == "three quarters of an ounce, one and a half pounds"
  expect us("10-20%, -5 °C") == "ten to twenty percent, minus five degrees Celsius"
  expect us("1 million km") == "one million kilometers"
  expect us("a 5 kg bag, two 10-mi runs") == "a five kilogram bag, two ten mile runs"
}

expect uk("5 km, 1 L, 2%") == "five kilometres, one litre, two per cent"

test "a unit is said with its power and its rate" {
  expect us("60 km/h") == "sixty kilometers per hour"
  expect us("9.8 m/s²") == "nine point eight meters per second squared"
  expect us("5 mg/kg/day") == "five milligrams per kilogram per day"
  expect us(each("2 m²", "2 m2", "2 m^2", "2 sq. m")) == "two square meters"
  expect us("1 cu ft, 8 fl oz") == "one cubic foot, eight fluid ounces"
}

test "a word is a unit only where it can be one" {
  expect us("5 in the morning, 1 in 3") == "five in the morning, one in three"
  expect us("5 in long, 6in, 7 in. across") == "five inches long, six inches, seven inches across"
  expect us("wait 30s in the 30s") == "wait thirty seconds in the thirties"
  expect us("many km, 5 gallant men") == "many km, five gallant men"
  expect classes("5kgx") == [:spelled]
}

expect us("Add 2 lbs. of it. Add 2 lbs. Stir") == "Add two pounds of it. Add two pounds. Stir"
expect us("5'11\"") == "five feet eleven inches"
expect us("1'1\"") == "one foot one inch"
expect us("2 m³, 2 cm3") == "two cubic meters, two cubic centimeters"
expect us("5kg-10kg, 1%-2%") == "five kilograms to ten kilograms, one percent to two percent"
expect us("I put 20 in, then left") == "I put twenty in, then left"

expect us("Sales rose 5%² in all.") == "Sales rose five percent superscript two in all."

test "a superscript after a percentage leaves it as it sounds alone" {
  (mark, name) = each(("¹", "one"), ("²", "two"), ("³", "three"), ("⁴", "four"), ("⁰", "zero"))
  for amount in ["5%", "1 %", "-2.5%", "5-10%", "5%-10%", "1/2%", "2 kg/%", "$5/%"] {
    for after in ["", ".", " in all"] {
      expect us("{amount}{mark}{after}") == "{us(amount)} superscript {name}{after}"
      expect uk("{amount}{mark}{after}") == "{uk(amount)} superscript {name}{after}"
    }
  }
}

expect us("5%/s²") == "five percent per second squared"
