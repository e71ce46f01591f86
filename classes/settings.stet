import unicode
import ../region { Region }
import ../text/glossary { Glossary }
import ../words/abbreviations { Abbreviation }
import ../words/currencies { Currency }
import ../words/units { Unit }

// All that the classes know besides the text.
pub data Settings {
  region: Region,
  units: Glossary<Unit>,
  added_units: Set<Text> = Set(),  // How the caller's own units are written.
  currencies: Glossary<Currency>,
  abbreviations: Glossary<Abbreviation>,

  // The first word of each unit's plural, and the words of each currency's. One such as "miles" or
  // "dollars" makes the number before it an amount.
  unit_plurals: Set<Text>,

  // Each unit's whole singular name, such as "fluid ounce", and "acre". It has no currencies.
  unit_singulars: Glossary<()>,
}

const known_unit_plurals: Set<Text> = Set.of(
  units.plurals.map(plural => first_word(plural)) + Currency.all.flat_map(
    currency => "{currency.plural} {currency.cents}".words().map(word => copy word)
  )
)

const known_unit_singulars: Glossary<()> = glossary_of_singulars()

fn glossary_of_singulars() -> Glossary<()> {
  var names = Glossary<()>.new()
  add_name(edit names, "acre")
  for name in Set.of(units.singulars) { add_name(edit names, name) }
  names
}

// A name is found in lower case, with spaces or hyphens between its words.
fn add_name(edit names: Glossary<()>, name: Str) {
  lower = unicode.lower(unicode.trim(name))
  for form in Set.of([lower.replace(" ", "-"), lower]) {
    if not form.is_empty() { names.add(form, ()) }
  }
}

pub fn Settings.new(region: Region) -> Settings {
  Settings {
    region,
    units: units.known(region.spelling),
    currencies: currencies.known(),
    abbreviations: abbreviations.known,
    unit_plurals: known_unit_plurals,
    unit_singulars: known_unit_singulars,
  }
}

pub fn Settings.add_unit(edit self, unit: Unit) {
  require not unit.written.is_empty()

  @units.add(unit.written, unit)
  @added_units.add(unit.written)
  @unit_plurals.add(first_word(unit.plural))
  add_name(edit @unit_singulars, unit.singular)
}

fn first_word(name: Str) -> Text { name.trim().cut(' ').0 }
