import ../region { Region }
import ../text/glossary { Glossary }
import ../words/units { Unit }

// All that the classes know besides the text.
pub data Settings { region: Region, units: Glossary<Unit> }
