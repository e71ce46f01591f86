// The units that every reader knows.

import ../region { Spelling }
import ../text/glossary { Glossary }

// `written` is what follows a number, such as "km". Its case matters.
pub data Unit { written: Text, singular: Text, plural: Text }

// `forms` has commas between the ways to write the unit. An empty plural is the singular and an s.
table Known     | forms: Str     | singular: Str = name    | plural: Str = "" {
  nanometer     | "nm"
  micrometer    | "µm,μm"
  millimeter    | "mm"
  centimeter    | "cm"
  meter         | "m"
  kilometer     | "km,kms"
  inch          | "in,\u{2033}"  | _                       | "inches"
  foot          | "ft,′"         | _                       | "feet"
  yard          | "yd,yds"
  mile          | "mi"
  hectare       | "ha"
  microgram     | "µg,μg,mcg"
  milligram     | "mg"
  gram          | "g"
  kilogram      | "kg,kgs"
  ounce         | "oz"
  pound         | "lb,lbs"
  milliliter    | "ml,mL"
  deciliter     | "dl,dL"
  liter         | "l,L"
  teaspoon      | "tsp"
  tablespoon    | "tbsp,Tbsp"
  fluid_ounce   | "fl oz,fl. oz" | "fluid ounce"
  quart         | "qt"
  gallon        | "gal"
  nanosecond    | "ns"
  microsecond   | "µs,μs"
  millisecond   | "ms"
  second        | "s,sec,secs"
  minute        | "min,mins"
  hour          | "h,hr,hrs"
  week          | "wk,wks"
  month         | "mo,mos"
  year          | "yr,yrs"
  mph           | "mph"          | "mile per hour"         | "miles per hour"
  kph           | "kph"          | "kilometer per hour"    | "kilometers per hour"
  mpg           | "mpg"          | "mile per gallon"       | "miles per gallon"
  rpm           | "rpm"          | "revolution per minute" | "revolutions per minute"
  degree        | "°"
  celsius       | "°C,° C,℃"     | "degree Celsius"        | "degrees Celsius"
  fahrenheit    | "°F,° F,℉"     | "degree Fahrenheit"     | "degrees Fahrenheit"
  percent       | "%"            | _                       | "percent"
  hertz         | "Hz"           | _                       | "hertz"
  kilohertz     | "kHz"          | _                       | "kilohertz"
  megahertz     | "MHz"          | _                       | "megahertz"
  gigahertz     | "GHz"          | _                       | "gigahertz"
  millivolt     | "mV"
  volt          | "V"
  kilovolt      | "kV"
  milliamp      | "mA"
  milliamp_hour | "mAh"          | "milliamp hour"
  ohm           | "\u{3a9},\u{2126}"
  milliwatt     | "mW"
  watt          | "W"
  kilowatt      | "kW"
  megawatt      | "MW"
  gigawatt      | "GW"
  kilowatt_hour | "kWh"          | "kilowatt hour"
  kilojoule     | "kJ"
  calorie       | "cal"
  kilocalorie   | "kcal"
  kilopascal    | "kPa"
  hectopascal   | "hPa"
  psi           | "psi"          | "pound per square inch" | "pounds per square inch"
  decibel       | "dB"
  kilobyte      | "kB,KB"
  megabyte      | "MB"
  gigabyte      | "GB"
  terabyte      | "TB"
  mbps          | "Mbps"         | "megabit per second"    | "megabits per second"
  gbps          | "Gbps"         | "gigabit per second"    | "gigabits per second"
  pixel         | "px"
}

pub fn known(spelling: Spelling) -> Glossary<Unit> {
  var units = Glossary<Unit>.new()
  for unit in Known.all {
    (singular, plural) = (respell(unit.singular, spelling), unit.plural_in(spelling))
    for written in unit.forms.split(',') { units.add(written, Unit { written, singular, plural }) }
  }

  units
}

// The known units as they're written out after a number, in either spelling.
pub const plurals: List<Text> =
  Known.all.flat_map(unit => Spelling.all.map(spelling => unit.plural_in(spelling)))

// And as they're written out after a fraction.
pub const singulars: List<Text> =
  Known.all.flat_map(unit => Spelling.all.map(spelling => respell(unit.singular, spelling)))

fn Known.plural_in(self, spelling: Spelling) -> Text {
  respell(if @plural.is_empty() { "{@singular}s" } else { @plural }, spelling)
}

fn respell(name: Str, spelling: Spelling) -> Text {
  match spelling {
    :american => name
    :british =>
      name.replace("meter", "metre").replace("liter", "litre").replace("percent", "per cent")
  }
}
