import ../region { Region }
import ../text/glossary { Glossary }
import ../words/abbreviations { Abbreviation }
import ../words/currencies { Currency }
import ../words/units { Unit }

// All that the classes know besides the text.
pub data Settings {
  region: Region,
  units: Glossary<Unit>,
  currencies: Glossary<Currency>,
  abbreviations: Glossary<Abbreviation>,
}

pub fn Settings.new(region: Region) -> Settings {
  Settings {
    region,
    units: units.known(region.spelling),
    currencies: currencies.known(),
    abbreviations: abbreviations.known(),
  }
}
