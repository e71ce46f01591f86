import unicode
import ../region { Region }
import ../text/glossary { Glossary }
import ../words/abbreviations { Abbreviation }
import ../words/currencies { Currency }
import ../words/units { Unit }

// All that the classes know besides the text.
pub data Settings {
  region: Region,
  units: Glossary<Unit>,
  added_units: Set<Text> = Set(),  // How the caller's own units are written.
  currencies: Glossary<Currency>,
  abbreviations: Glossary<Abbreviation>,
  measure_words: Set<Text>,  // Words that make the number before them an amount, such as "miles".
  measure_names: Glossary<()>,  // What a fraction may be of, such as "acre" or "fluid ounce".
}

const known_measure_words: Set<Text> = Set.of(
  units.plurals.map(plural => first_word(plural)) + Currency.all.flat_map(
    currency => "{currency.plural} {currency.cents}".words().map(word => copy word)
  )
)

const known_measure_names: Glossary<()> = glossary_of_names()

fn glossary_of_names() -> Glossary<()> {
  var names = Glossary<()>.new()
  add_name(edit names, "acre")
  for name in Set.of(units.singulars) { add_name(edit names, name) }
  names
}

// A name is found in lower case, with spaces or hyphens between its words.
fn add_name(edit names: Glossary<()>, name: Str) {
  lower = unicode.lower(unicode.trim(name))
  for form in Set.of([lower.replace(" ", "-"), lower]) {
    if not form.is_empty() { names.add(form, ()) }
  }
}

pub fn Settings.new(region: Region) -> Settings {
  Settings {
    region,
    units: units.known(region.spelling),
    currencies: currencies.known(),
    abbreviations: abbreviations.known,
    measure_words: known_measure_words,
    measure_names: known_measure_names,
  }
}

pub fn Settings.add_unit(edit self, unit: Unit) {
  require not unit.written.is_empty()

  @units.add(unit.written, unit)
  @added_units.add(unit.written)
  @measure_words.add(first_word(unit.plural))
  add_name(edit @measure_names, unit.singular)
}

fn first_word(name: Str) -> Text { name.trim().cut(' ').0 }
