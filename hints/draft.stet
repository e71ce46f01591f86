// The phrases of a hinted text, while their words may still change.

part draft_rules

import ./cut_dates
import ./hint { Way }
import ../classes/settings { Settings }
import ../speech { Kind, Span, Speech, is_speakable, is_white_space }
import ../unhinted

pub type Origin =
  | kept    // It's as it is without hints.
  | reread  // It has no hint, but hints have changed it or the phrase that it was in.
  | hinted(Way)

pub data Part { span: Span, kind: Kind, words: Text, origin: Origin }

pub fn Part.written(self, source: Str) -> Str {
  from source
  proved require @span.is_in(source)

  source[@span.start..@span.end]
}

pub fn Part.counts_in_date(self) -> Bool { @origin is :hinted(:date(_) | :ordinal | :year) }

// Puts the `hinted` parts, which are in order, among the phrases that the text has without hints.
pub fn merge(source: Str, plain: Speech, hinted: [Part], settings: Settings) -> List<Part> {
  proved require plain.accounts_for(source, source.size) and are_hinted_in_order(hinted, source)
  claim cover(result, source, source.size)
  claim every given in hinted {
    any part in result { part.is_hinted() and part.span == given.span }
  }

  claim every part in result {
    if part.is_hinted() {
      any given in hinted { part.span == given.span }
    }
  }

  var parts = List<Part>(), at = 0
  for i, part in hinted {
    invariant at == end_before(hinted, i) and cover(parts, source, at)

    add_unhinted(edit parts, source, Span { start: at, end: part.span.start }, plain, settings)
    cut_dates.drop_period(source, edit parts, part, settings.region)
    add(edit parts, proof_only(source.bytes), part)
    at = part.span.end
  }

  add_unhinted(edit parts, source, Span { start: at, end: source.size }, plain, settings)
  parts
}

// Adds a stretch of the text that has no hint in it.
fn add_unhinted(
  edit parts: List<Part>,
  source: Str,
  stretch: Span,
  plain: Speech,
  settings: Settings,
) {
  proved require plain.accounts_for(source, source.size) and stretch.is_in(source)
  proved require cover(parts, source, stretch.start)
  claim cover(parts, source, stretch.end) and adds_no_hint(parts, old parts)

  phrases = plain.phrases
  var i = phrases.partition_point(phrase => phrase.source.end <= stretch.start)
  spec var at = stretch.start
  while i < phrases.size and max(phrases[i].source.start, stretch.start) < stretch.end {
    invariant 0 <= i <= phrases.size
      and (i == phrases.size or phrases[i].source.end > stretch.start)
    invariant at == min(max(gap_start(plain, i), stretch.start), stretch.end)

    phrase = phrases[i]
    span = Span {
      start: max(phrase.source.start, stretch.start),
      end: min(phrase.source.end, stretch.end),
    }

    proof phrase_is_sound(plain, source, i)
    proof cover_gap(parts, source, plain, i, at, span.start)
    if span == phrase.source {
      add(edit parts, proof_only(source.bytes), Part {
        span,
        kind: phrase.kind,
        words: plain.words(phrase),
        origin: :kept,
      })
    } else {
      add_by_itself(edit parts, source, span, settings)
    }

    spec at = span.end
    i += 1
  }

  proof cover_gap(parts, source, plain, i, at, stretch.end)
}

fn add_by_itself(edit parts: List<Part>, source: Str, remnant: Span, settings: Settings) {
  proved require remnant.is_in(source) and cover(parts, source, remnant.start)
  claim cover(parts, source, remnant.end) and adds_no_hint(parts, old parts)

  text = source[remnant.start..remnant.end]
  alone = unhinted.read(text, settings)
  for i, phrase in alone.phrases {
    // The parts reach the end of the phrase before this one, so only a gap lies between.
    invariant cover(parts, source, remnant.start + gap_start(alone, i))

    proof phrase_is_sound(alone, text, i)
    proof cover_inner_gap(parts, source, remnant, alone, i)
    span = Span {
      start: remnant.start + phrase.source.start,
      end: remnant.start + phrase.source.end,
    }

    add(edit parts, proof_only(source.bytes), Part {
      span,
      kind: phrase.kind,
      words: alone.words(phrase),
      origin: :reread,
    })
  }

  proof cover_inner_gap(parts, source, remnant, alone, alone.phrases.size)
}

fn add(edit parts: List<Part>, source: ProofOnly<List<u8>>, take part: Part) {
  proved require cover(parts, source, part.span.start) and part.is_sound(source)
  claim cover(parts, source, part.span.end) and identical(parts, old parts + [part])

  parts.push(part)
}

pub fn speak(source: Str, parts: [Part]) -> Speech {
  proved require cover(parts, source, source.size)
  claim result.ends_by(source.size) and result.accounts_for(source, source.size)
  claim result.phrases.size == parts.size and every i, phrase in result.phrases {
    phrase.source == parts[i].span and phrase.is_hinted == parts[i].is_hinted()
  }

  var spoken = speech.empty(), at = 0
  for i, part in parts {
    invariant at == end_before(parts, i) and spoken.accounts_for(source, at)
    invariant spoken.phrases.size == i and every j, phrase in spoken.phrases {
      phrase.source == parts[j].span and phrase.is_hinted == parts[j].is_hinted()
    }

    spoken.add_space(source, Span { start: at, end: part.span.start })
    is_hinted = part.origin is :hinted(_)
    spoken.add_phrase(proof_only(source.bytes), part.span, part.kind, part.words, is_hinted)
    at = part.span.end
  }

  spoken.add_space(source, Span { start: at, end: source.size })
  spoken
}
