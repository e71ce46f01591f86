// A program that uses the package. It reads its argument, or else a sample, and shows what each
// changed phrase came from. With "-" it reads standard input, and prints just the speech.

import aloud { Reader, Speech, Unit }
import io

const sample = "Dr. Lee paid $3.50 for 3/4 lb of figs on Elm St. on 3/4, then sailed at 12 kn."

data NotText {}

NotText is Shown {
  fn text(self) -> Text { "the input isn't UTF-8" }
}

fn print_with_sources(reader: Reader, source: Str) {
  speech = reader.read(source)
  Console.print(speech.text)
  for phrase in speech.phrases {
    if phrase.kind is :word | :punctuation { continue }
    (start, end) = (phrase.source.start, phrase.source.end)
    written = source[start..end]
    Console.print("{start}..{end} {phrase.kind.name}: {written} -> {speech.words(phrase)}")
  }
}

fn main() {
  var reader = Reader.new(aloud.american)
  reader.add_unit(Unit { written: "kn", singular: "knot", plural: "knots" })

  argument = Env.args().first() else return print_with_sources(reader, sample)
  source = argument.utf8() else fail NotText {}
  if source != "-" { return print_with_sources(reader, source) }

  input = io.read_stdin().into_text() else fail NotText {}
  Console.print(reader.read(input).text.trim_suffix("\n"))
}
