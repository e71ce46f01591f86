import ../region { Region }
import ../text/glossary { Glossary }
import ../words/abbreviations { Abbreviation }
import ../words/currencies { Currency }
import ../words/units { Unit }

// All that the classes know besides the text.
pub data Settings {
  region: Region,
  units: Glossary<Unit>,
  added_units: Set<Text> = Set(),  // How the caller's own units are written.
  currencies: Glossary<Currency>,
  abbreviations: Glossary<Abbreviation>,
  measure_words: Set<Text>,  // Words that make the number before them an amount, such as "miles".
}

const known_measure_words: Set<Text> = Set.of(
  units.plurals.map(plural => first_word(plural)) + Currency.all.flat_map(
    currency => "{currency.plural} {currency.cents}".words().map(word => copy word)
  )
)

pub fn Settings.new(region: Region) -> Settings {
  Settings {
    region,
    units: units.known(region.spelling),
    currencies: currencies.known(),
    abbreviations: abbreviations.known,
    measure_words: known_measure_words,
  }
}

pub fn Settings.add_unit(edit self, unit: Unit) {
  require not unit.written.is_empty()

  @units.add(unit.written, unit)
  @added_units.add(unit.written)
  @measure_words.add(first_word(unit.plural))
}

fn first_word(name: Str) -> Text { name.trim().cut(' ').0 }
