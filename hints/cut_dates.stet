// What's left of a date that a hint cuts into. It's read as a text by itself, so it hasn't seen its
// neighbors.

import ./draft { Part }
import ../classes/dates
import ../text/cursor { Cursor }

// Takes the "the" from a day that follows a word such as "the" or "every" in `text`.
pub fn drop_articles(source: ProofOnly<List<u8>>, edit parts: [Part], text: Cursor) {
  proved require draft.cover(parts, source, source.size)
  claim draft.are_reworded(parts, old parts, source)

  for i in 0..parts.size {
    if parts[i].origin is not :reread or parts[i].kind is not :date { continue }
    if dates.has_article(text.at_offset(parts[i].span.start)) {
      parts[i].words = parts[i].words.trim_prefix("the ")
    }
  }
}
