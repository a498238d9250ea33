// Builds the piece for a rich text out of ordinary pieces, with the gaps that were typed between
// them.

import unicode
import ./pairing { parts_of }
import ./punctuate { Piece, group, italic, quote, read_words, text, verbatim }
import ./tokens { Joint }
import ./typed { is_invisible }

// What was typed between two pieces. Where gaps meet, the one that's lower in the table is kept.
table Gap  | joint: Joint? {
  touching | :no_space
  space    | none
  no_break | :no_break
}

// What has come so far of the whole text, or of the inside of a pair.
type Row {
  pieces: List<Piece> = [],
  // What has been typed since the last piece.
  unread: Text = "",
  // The last piece that has words.
  words_at: Size? = none,
  // The gaps before the first words, and after the last. With no words, there's only the last.
  first_gap: Gap = :touching,
  last_gap: Gap = :touching,
}

pub fn piece_of(source: Str) -> Piece {
  var row = Row {}, outer = List<Row>()
  for part in parts_of(source) {
    match part.kind {
      :words | :tag | :quote_mark => row.unread.add(part.typed)
      :apostrophe => row.unread.add("’")
      :code => {
        row.end_words()
        row.add(:touching, verbatim(part.code()), :touching)
      }
      :opening(_) => {
        row.end_words()
        outer.push(replace(edit row, Row {}))
      }
      :closing(markup) => {
        row.end_pair()
        inner = replace(edit row, outer.pop() else panic("a pair opens before it closes"))
        if markup.is_italic {
          row.add(inner.first_gap, italic(take inner.pieces), inner.last_gap)
        } else {
          row.add(:touching, quote(take inner.pieces), :touching)
        }
      }
    }
  }

  row.end_words()
  group(take row.pieces)
}

fn Row.end_pair(edit self) {
  if @pieces.is_empty() and typed.is_only_marks(@unread) {
    marks = replace(edit @unread, "")
    @add(gap_at_start(marks), verbatim(typed.without_outer_spaces(marks)), gap_at_end(marks))
  } else {
    @end_words()
  }
}

// Makes a piece of what's unread.
fn Row.end_words(edit self) {
  words = replace(edit @unread, "")
  after = gap_at_end(words)
  if words.chars.all(is_invisible) {
    // This is only a gap. As a piece it would be a blank field, and could drop a separator.
    @last_gap = @last_gap.merged(after)
  } else if @pieces.is_empty() {
    @add(gap_at_start(words), read_words(words, :ordinary), after)
  } else {
    // Marks at the start go with the earlier words, so the gap that counts is the one after them.
    start = typed.split_leading_marks(words).0
    if @words_at is not none and not start.chars.all(is_invisible) { @last_gap = :touching }
    @add(gap_at_end(start), text(words), after)
  }
}

fn Row.add(edit self, before: Gap, take piece: Piece, after: Gap) {
  gap = @last_gap.merged(before)
  if piece.is_empty() {
    @last_gap = gap.merged(after)
  } else {
    if @words_at is some(at) { @pieces[at].run_on(gap.joint) } else { @first_gap = gap }
    @words_at = @pieces.size
    @last_gap = after
  }

  @pieces.push(piece)
}

fn Gap.merged(self, other: Gap) -> Gap {
  if Int(other) > Int(self) { other } else { self }
}

fn gap_at_start(words: Str) -> Gap { gap_of(unicode.split_prefix_where(words, is_invisible).0) }

fn gap_at_end(words: Str) -> Gap { gap_of(unicode.split_suffix_where(words, is_invisible).1) }

fn gap_of(edge: Str) -> Gap {
  if edge.chars.any(c => c is '\u{a0}' | '\u{2007}' | '\u{202f}') { return :no_break }
  if edge.chars.any(c => c.is_space()) { :space } else { :touching }
}
