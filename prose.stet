// Finished text, as spans that say what each part is.

import ./conventions { Pair }
import ./marks { Mark }
import ./stretches { Written, with_marks }

pub type Role = words | verbatim | punctuation | space | opening(Pair) | closing(Pair)

pub data Span { text: Text, role: Role, is_italic: Bool }

pub data Prose { spans: List<Span> }

// Returns the prose as plain text, in which italics don't show.
pub fn Prose.text(self) -> Text {
  claim result.bytes == @spans.flat_map(span => span.text.bytes)

  spelled_out(@spans)
}

pub fn spelled_out(spans: [Span]) -> Text {
  var out = ""
  for span in spans { out.add(span.text) }
  out
}

// The pairs that are still open after these spans, outermost first. It's none if a closing mark
// isn't the partner of the innermost open one, or if a span doesn't show the mark that it stands
// for.
pub spec fn open_pairs(spans: [Span]) -> [Pair]? {
  last = spans.last() else return some([])
  before = try open_pairs(spans[..spans.size - 1])
  match last.role {
    :opening(pair) => if last.text == "{pair.open}" { before + [pair] } else { none }
    :closing(pair) => {
      is_partner = before.last() == pair and last.text == "{pair.close}"
      if is_partner { before[..before.size - 1] } else { none }
    }
    else => before
  }
}

// The texts of the verbatim spans, in order.
pub spec fn verbatim_shown(spans: [Span]) -> [Text] {
  spans.filter_map(span => if span.role is :verbatim { some(span.text) } else { none })
}

// True if no words have come since the start, or since the last opening mark.
pub spec fn awaits_words(spans: [Span]) -> Bool {
  last = spans.last() else return true
  match last.role {
    :words | :verbatim => false
    :opening(_) => true
    else => awaits_words(spans[..spans.size - 1])
  }
}

// True if a mark begins the text, a quotation or an aside, or if a pair has nothing in it.
pub spec fn has_stray_mark(spans: [Span]) -> Bool {
  last = spans.last() else return false
  before = spans[..spans.size - 1]
  has_stray_mark(before) or (last.role is :punctuation | :closing(_) and awaits_words(before))
}

// Each span of words, with the marks that a reader sees between it and the next.
pub spec fn stretches_shown(spans: [Span]) -> [Written] {
  last = spans.last() else return []
  before = stretches_shown(spans[..spans.size - 1])
  match last.role {
    :words | :verbatim => before + [Written { text: last.text, marks: [] }]
    :punctuation => with_marks(before, [mark_shown(last.text)])
    else => before
  }
}

pub spec fn mark_shown(text: Str) -> Mark {
  match text {
    "," => :comma
    ";" => :semicolon
    ":" => :colon
    "." => :period
    "?" => :question
    "!" => :exclamation
    else => :dash
  }
}
