// The phrases of a hinted text, while their words may still change.

import ./hint { Way }
import ../classes/settings { Settings }
import ../speech { Kind, Span, Speech }
import ../unhinted

pub type Origin =
  | kept    // It's as it is without hints.
  | reread  // It has no hint, but hints have changed it or the phrase that it was in.
  | hinted(Way)

pub data Part { span: Span, kind: Kind, words: Text, origin: Origin }

pub fn Part.written(self, source: Str) -> Str {
  from source

  source[@span.start..@span.end]
}

pub fn Part.counts_in_date(self) -> Bool { @origin is :hinted(:date(_) | :ordinal | :year) }

// Puts the `hinted` parts, which are in order, among the phrases that the text has without hints.
pub fn merge(source: Str, plain: Speech, hinted: [Part], settings: Settings) -> List<Part> {
  var parts = List<Part>(), at = 0
  for part in hinted {
    add_unhinted(edit parts, source, Span { start: at, end: part.span.start }, plain, settings)
    parts.push(part)
    at = part.span.end
  }

  add_unhinted(edit parts, source, Span { start: at, end: source.size }, plain, settings)
  parts
}

// Adds a stretch of the text that has no hint in it.
fn add_unhinted(
  edit parts: List<Part>,
  source: Str,
  stretch: Span,
  plain: Speech,
  settings: Settings,
) {
  first = plain.phrases.partition_point(phrase => phrase.source.end <= stretch.start)
  for phrase in plain.phrases[first..] {
    start = max(phrase.source.start, stretch.start)
    end = min(phrase.source.end, stretch.end)
    if start >= end { break }

    span = Span { start, end }
    if span == phrase.source {
      parts.push(Part { span, kind: phrase.kind, words: plain.words(phrase), origin: :kept })
    } else {
      add_by_itself(edit parts, source, span, settings)
    }
  }
}

fn add_by_itself(edit parts: List<Part>, source: Str, remnant: Span, settings: Settings) {
  alone = unhinted.read(source[remnant.start..remnant.end], settings)
  for phrase in alone.phrases {
    span = Span {
      start: remnant.start + phrase.source.start,
      end: remnant.start + phrase.source.end,
    }

    parts.push(Part { span, kind: phrase.kind, words: alone.words(phrase), origin: :reread })
  }
}

pub fn speak(source: Str, parts: [Part]) -> Speech {
  var spoken = speech.empty(), at = 0
  for part in parts {
    spoken.add_space(source, Span { start: at, end: part.span.start })
    is_hinted = part.origin is :hinted(_)
    spoken.add_phrase(proof_only(source.bytes), part.span, part.kind, part.words, is_hinted)
    at = part.span.end
  }

  spoken.add_space(source, Span { start: at, end: source.size })
  spoken
}
