// The punctuation marks that can pile up where pieces meet, and which of two survives.

import ./conventions { Conventions }

// A separator stands between words, and so has no place at the end of a sentence.
pub table Mark | strength: Int | is_separator: Bool {
  comma        | 1             | true
  dash         | 2             | true
  semicolon    | 3             | true
  colon        | 3             | true
  period       | 4             | false
  question     | 5             | false
  exclamation  | 5             | false
}

pub fn Mark.glyph(self, conventions: Conventions) -> Char {
  match self {
    :comma => ','
    :dash => conventions.dash
    :semicolon => ';'
    :colon => ':'
    :period => '.'
    :question => '?'
    :exclamation => '!'
  }
}

// A typed dash isn't among these, since it's often part of the words, as in “I was—”.
pub fn Mark.of_glyph(c: Char) -> Mark? {
  match c {
    ',' => :comma
    ';' => :semicolon
    ':' => :colon
    '.' => :period
    '?' => :question
    '!' => :exclamation
    else => none
  }
}

// Question and exclamation marks say how the words are meant, so nothing removes them.
pub fn Mark.is_tone(self) -> Bool { self is :question | :exclamation }

// This takes one byte, since tokens hold one, and nesting takes time in proportion to their size.
pub type MarkSet { bits: u8 = 0 }

pub const no_marks = MarkSet {}

pub fn MarkSet.of(marks: [Mark]) -> MarkSet {
  var bits: u8 = 0
  for mark in marks { bits |= u8(1) << Int(mark) }
  MarkSet { bits }
}

pub fn MarkSet.has(self, mark: Mark) -> Bool { (@bits >> Int(mark)) & 1 == 1 }

// What stands between two marks. An `end` is that of a quotation, italics or a sentence.
pub type Between = nothing | end | bracket

pub type Survivor = earlier | later | both

pub fn survivor(
  earlier: Mark,
  between: Between,
  later: Mark,
  conventions: Conventions,
) -> Survivor {
  // A question or an exclamation never loses its mark, except to another of the same.
  claim if earlier is :question | :exclamation { result is not :later }
  claim if later is :question | :exclamation and result is :earlier { earlier == later }

  // Two marks both stay only if the first is one of those or the second is a dash, and the same
  // mark is repeated only outside a bracket.
  claim if result is :both { earlier is :question | :exclamation or later is :dash }
  claim if result is :both and earlier == later { between is :bracket }

  if between is not :bracket and earlier == later { return :earlier }
  if earlier.is_tone() {
    return survivor_after_tone(between, later, conventions.keeps_comma_after_question)
  }

  // The last mark of an inner piece gives way to what the text around it needs: “I am here,” she
  // said.
  if between is not :nothing { return :later }
  if earlier is :period and later is :dash { return :both }
  if later.strength > earlier.strength { :later } else { :earlier }
}

table survivor_after_tone(between: Between, later: Mark, keeps_comma: Bool) -> Survivor {
  :bracket | _                         | _    => :both
  _        | :question or :exclamation | _    => :both
  _        | :dash                     | _    => :both
  :end     | :semicolon or :colon      | _    => :both
  :end     | :comma                    | true => :both
  _        | _                         | _    => :earlier
}

// Returns true if a mark that's part of a word, such as an abbreviation's period or the end of
// verbatim text, also does the job of `later`. If it doesn't, both are needed, as in "etc.,".
pub fn stands_in_for(fixed: Mark, between: Between, later: Mark) -> Bool {
  ends_sentence = fixed.is_tone() or fixed is :dash
  between is not :bracket and (fixed == later or (later is :period and ends_sentence))
}
