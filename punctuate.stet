// Assembles sentences from quotations, titles and asides. Build a `Piece` with the functions here,
// and then `render` it by a locale's conventions.

pub module

import unicode
import ./characters { is_invisible }
import ./conventions as locale
import ./edges
import ./ignorable { ignorables_in }
import ./passages { with_periods_read }
import ./pieces { enclose, in_uppercase, join, of_mark, of_marks, of_words, set_off }
import ./piles { settle }
import ./prose
import ./readings
import ./rich
import ./stretches { given_in, may_all_show_as, written_in }
import ./tokens { Context, Token, WordKind, Words }
import ./typeset { typeset }

pub type Piece = pieces.Piece
pub type Conventions = locale.Conventions
pub type CommaPlacement = locale.CommaPlacement
pub type Pair = locale.Pair
pub type Pairs = locale.Pairs
pub type SpecialCapital = locale.SpecialCapital
pub type Prose = prose.Prose
pub type Span = prose.Span
pub type Role = prose.Role

pub const american: Conventions = locale.american
pub const british: Conventions = locale.british
pub const french: Conventions = locale.french
pub const german: Conventions = locale.german

// A blank piece, which has no words and no marks.
pub const empty: Piece = pieces.blank()

pub const comma: Piece = of_mark(:comma)
pub const dash: Piece = of_mark(:dash)
pub const semicolon: Piece = of_mark(:semicolon)
pub const colon: Piece = of_mark(:colon)
pub const period: Piece = of_mark(:period)
pub const question_mark: Piece = of_mark(:question)
pub const exclamation_mark: Piece = of_mark(:exclamation)

// Ordinary words, without the whitespace around them. A mark that's typed at either end follows the
// same rules as one that's a piece of its own. But a last period that follows no other mark acts as
// an abbreviation's, unless these are the last words of a quotation, a sentence or the whole text.
// Invisible characters at either end hide no mark or space, and stay with the words.
pub fn text(words: Str) -> Piece { read_text(words, :ordinary) }

// Words whose last period is never removed, and also serves to end a sentence. One that follows
// another mark, as in "Inc., .", is a `period` piece.
pub fn abbreviation(words: Str) -> Piece {
  claim if not result.is_empty() and edges.ends_in_own_period(unicode.trim(words)) {
    result.is_just(edges.without_first_spaces(unicode.trim(words)), :abbreviation)
  }

  read_words(words, :abbreviation)
}

// Text that comes out exactly as it's given, such as a name, an address or a command.
pub fn verbatim(exact: Str) -> Piece {
  claim exact.is_empty() or result.is_just(exact, :verbatim)

  // Callers can't see `is_just`, so this says it again in a term that their own claims can use.
  claim exact.is_empty()
    or (result.verbatim_texts().size == 1 and result.verbatim_texts()[0] == exact)
  claim result.is_empty() == exact.is_empty()

  if exact.is_empty() { return empty }
  of_words(Words { text: exact, kind: :verbatim })
}

// Pieces one after another, with a space between their words.
pub fn group(take row: List<Piece>) -> Piece {
  claim result.is_made_of(row) and result.has_marks_of(empty, row)
  claim if row.size == 1 { result == row[0] }
  claim result.has_tones_of(row) and result.leaves_no_mark_for_blank(row)
  claim if row.last() is some(end) and end.is_blank() { not result.ends_in_separator() }

  join(empty, row)
}

// The pieces that aren't empty, with `separator` between them. It can be a mark, or words.
pub fn joined(separator: Piece, take row: List<Piece>) -> Piece {
  claim result.is_made_of(pieces.separated(separator, row)) and result.has_marks_of(separator, row)
  claim result.has_tones_of(pieces.separated(separator, row))
  claim result.leaves_no_mark_for_blank(row)
  claim if row.last() is some(end) and end.is_blank() { not result.ends_in_separator() }

  join(separator, row)
}

// Pieces that stay on one line, with a nonbreaking space between them, as in "p. 12".
pub fn tied(take row: List<Piece>) -> Piece {
  claim result.is_made_of(row)
  claim result.has_tones_of(row) and result.leaves_no_mark_for_blank(row)

  join(empty, row, joint: :no_break)
}

// Pieces with no space between them, such as a title and a possessive ending.
pub fn glued(take row: List<Piece>) -> Piece {
  claim result.is_made_of(row)
  claim result.has_tones_of(row) and result.leaves_no_mark_for_blank(row)

  join(empty, row, joint: :no_space)
}

// A sentence, which begins with a capital, and ends with a period unless a stronger mark is there.
pub fn sentence(take row: List<Piece>) -> Piece {
  claim result.is_made_of(row)

  enclose(:sentence, group([group(row), period]))
}

// A quotation, whose marks depend on how many others it's inside. If it's all verbatim, no comma or
// period moves into it, since a reader would take that for part of the text.
pub fn quote(take row: List<Piece>) -> Piece {
  claim result.is_made_of(row)

  inner = group(row)
  enclose(if inner.is_all_verbatim() { :exact_quote } else { :quote }, inner)
}

// A remark in parentheses, or in square brackets if it's inside another.
pub fn aside(take row: List<Piece>) -> Piece {
  claim result.is_made_of(row)

  enclose(:aside, group(row))
}

// A remark with a comma on each side that has more words.
pub fn between_commas(take row: List<Piece>) -> Piece {
  claim result.is_made_of(row)

  set_off(:comma, group(row))
}

// A remark with a dash on each side that has more words.
pub fn between_dashes(take row: List<Piece>) -> Piece {
  claim result.is_made_of(row)

  set_off(:dash, group(row))
}

// Italics, or upright type if it's inside italics.
pub fn italic(take row: List<Piece>) -> Piece {
  claim result.is_made_of(row)

  enclose(:italic, group(row))
}

// A `group` whose words are written in capitals, at any depth. Verbatim text stays as it's given.
pub fn uppercase(take row: List<Piece>) -> Piece {
  claim result.is_uppercase_of(group(row))

  // These follow from that, but are in terms that a caller's own claims can use.
  claim result.is_empty() == row.all(piece => piece.is_empty())
  claim result.verbatim_texts() == group(row).verbatim_texts()

  in_uppercase(group(row))
}

// Rule 11: a second `uppercase` makes the very same piece.
pub proof fn uppercase_is_idempotent(row: List<Piece>) {
  claim uppercase([uppercase(row)]) == uppercase(row)
}

// The title of a whole work, such as a book or a film, which is set in italics.
pub fn title(name: Str) -> Piece { italic([read_words(name, :ordinary)]) }

// The title of a short work, such as an article or a song, which is set in quote marks.
pub fn quoted_title(name: Str) -> Piece { quote([read_words(name, :ordinary)]) }

// Words with their own quote marks and tags, such as a title from a catalogue. A pair of quote
// marks acts as a `quote`, and a pair of `<i>` or `<em>` tags as an `italic`. What's between
// `<code>` tags is `verbatim`. A mark or tag with no partner stays as it's typed, except that an
// apostrophe becomes ’.
pub fn rich_text(source: Str) -> Piece { rich.piece_of(source) }

pub fn render(piece: Piece, conventions: Conventions) -> Prose {
  // Every opening mark is closed by its own partner, innermost first.
  claim prose.open_pairs(result.spans) == some([])
  claim prose.verbatim_shown(result.spans) == piece.verbatim_texts()
  claim if piece.is_empty() { result.spans.is_empty() }
  claim not prose.has_stray_mark(result.spans)

  // Each run of words is shown, and the marks after it keep the rules in stretches.stet. Only the
  // last words of a passage are read first, and a full stop that a tag cut off counts as a mark.
  spec shown = prose.stretches_shown(result.spans)
  spec as_read = readings.as_read(piece.tokens(), conventions.abbreviations)

  claim if conventions.are_usual() { may_all_show_as(given_in(as_read), shown, conventions) }

  // So away from the end of a passage, they hold of the words and marks just as those were given.
  claim if conventions.are_usual() {
    readings.others_may_show_as(piece.tokens(), shown, conventions)
  }

  // A text ends with a separator only if its piece does.
  claim if conventions.are_usual()
      and not piece.ends_in_separator()
      and shown.last() is some(last) {
    last.marks.all(mark => not mark.is_separator)
  }

  // Most pieces have no passage, and needn't be copied.
  tokens: [Token] = if piece.has_passage() {
    with_periods_read(piece.tokens(), conventions.abbreviations)
  } else {
    piece.tokens()
  }

  settled = settle(tokens, conventions)
  spans = typeset(settled, conventions)

  spec written = prose.stretches_shown(spans)
  proof stretches.settled_stretches_may_show(
    given_in(tokens),
    written_in(settled),
    written,
    conventions,
  )
  proof readings.reads_as_given(piece.tokens(), conventions.abbreviations)
  proof stretches.rules_go_by_essentials(tokens, as_read, written, conventions)
  proof readings.others_keep_the_rules(piece.tokens(), written, conventions)
  proof stretches.last_stretch_has_no_separator(tokens)
  Prose { spans }
}

// Returns the words, with the marks at both their ends as pieces.
internal fn read_text(source: Str, kind: WordKind, context: Context = Context {}) -> Piece {
  (start, rest) = edges.split_leading_marks(source)
  marks = edges.marks_in(start)
  if marks.is_empty() { return read_words(source, kind, context) }

  piece = read_words(ignorables_in(start) + rest, kind, context)
  if piece.is_blank() { of_marks(marks) } else { group([of_marks(marks), piece]) }
}

// Returns the words, with the marks at their end as pieces. Those at their start stay in them.
internal fn read_words(source: Str, kind: WordKind, context: Context = Context {}) -> Piece {
  claim if not result.is_empty() and edges.ends_in_own_period(unicode.trim(source)) {
    result.is_just(edges.without_first_spaces(unicode.trim(source)), kind)
  }

  (words, marks) = edges.split_trailing_marks(unicode.trim(source))
  if words.chars.all(is_invisible) { return of_marks(marks) }

  piece = of_words(Words { text: words, kind, context })
  if marks.is_empty() { piece } else { group([piece, of_marks(marks)]) }
}
