// README.md's first example.

import aloud { Abbreviation, Reader, Unit }

fn main() {
  var reader = Reader.new(aloud.american)
  reader.add_unit(Unit { written: "kn", singular: "knot", plural: "knots" })
  reader.add_abbreviation(Abbreviation { written: "Adm.", spoken: "Admiral", place: :before_name })

  source = "Adm. Lee paid $3.50 to sail at 12 kn."
  speech = reader.read(source)
  Console.print(speech.text)

  for phrase in speech.phrases {
    if phrase.kind is :word | :punctuation { continue }
    written = source[phrase.source.start..phrase.source.end]
    Console.print("{phrase.kind.name}: {written} -> {speech.words(phrase)}")
  }
}
