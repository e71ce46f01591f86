import aloud { Kind, Reader }

pub fn us(text: Str) -> Text { Reader.new().read(text).text }

pub fn uk(text: Str) -> Text { Reader.new(aloud.british).read(text).text }

// The kinds of the phrases that aren't words or punctuation.
pub fn classes(text: Str) -> List<Kind> {
  kinds = Reader.new().read(text).phrases.map(phrase => phrase.kind)
  kinds.filter(kind => kind is not :word | :punctuation)
}
