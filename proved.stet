// Rules about several calls, as a caller would make them.

must not panic

import ./aloud { Reader }

// Any phrase of any speech can be looked up, in the source and in the speech.
pub fn written_and_spoken(reader: Reader, source: Str) -> List<(Text, Text)> {
  speech = reader.read(source)
  var pairs = List<(Text, Text)>()
  for phrase in speech.phrases {
    pairs.push((source[phrase.source.start..phrase.source.end], speech.words(phrase)))
  }

  pairs
}
