// Splits off the marks that are typed at the edges of the caller's text, so that "Smith," follows
// the same rules as words with a `comma` after them. Ignorable characters among those marks don't
// count, and stay with the words.

import unicode
import ./characters { is_invisible, is_letter_or_digit, is_mark, is_separator }
import ./characters { without_last_invisibles }
import ./entities { ends_in_entity }
import ./ignorable { first_seen, ignorables_in, last_seen, without_ignorables }
import ./ignorable { without_last_ignorables }
import ./marks { Mark }

// Splits the text after the marks that stand alone at its start, as in ", and" but not ".NET" or
// ". . . and".
pub fn split_leading_marks(text: Str) -> (Str, Str) {
  if text.get(0) is some(byte) and byte.is_letter() { return ("", text) }

  // A last period that's a piece doesn't join the marks before it into a run, as in ",.".
  front = without_period_pieces(text)
  rest = without_leading_marks(front)
  size = if rest.is_empty() { text.size } else { front.size - rest.size }
  (text[..size], text[size..])
}

fn without_leading_marks(text: Str) -> Str {
  var rest = unicode.split_prefix_where(text, is_invisible).1
  loop {
    (run, after) =
      unicode.split_prefix_where(rest, c => is_mark(c) or unicode.is_default_ignorable(c))
    (gap, words) = unicode.split_prefix_where(after, is_invisible)
    touches_words = gap.is_empty() and not words.is_empty()
    if run.is_empty() or touches_words or stays_whole(without_ignorables(run), words) {
      return rest
    }

    rest = words
  }
}

// Returns true for a run such as "?!" or "::", and for a period that begins a spaced ellipsis.
fn stays_whole(run: Str, after_space: Str) -> Bool {
  if run.size > 1 { return run.contains("::") or not run.chars.all(is_separator) }
  if run != "." { return false }

  after_dot = after_space.strip_prefix(".") else return false
  not (first_seen(after_dot) is some(c) and is_letter_or_digit(c))
}

// Splits off the separators that end the text, and the periods among them that are pieces. The
// words have no spaces around them.
pub fn split_trailing_marks(text: Str) -> (Text, List<Mark>) {
  claim if ends_in_own_period(text) {
    result.0 == without_first_spaces(text) and result.1.is_empty()
  }

  words = without_trailing_marks(text)
  end = text[words.size..]
  if end.is_empty() { return (without_first_spaces(words), []) }

  (without_first_spaces(words) + ignorables_in(end), marks_in(end))
}

pub fn without_trailing_marks(text: Str) -> Str { without_separators(without_period_pieces(text)) }

// Returns the text without the spaces before its first visible character.
pub fn without_first_spaces(text: Str) -> Text {
  claim if text.ends_with(".") { result.ends_with(".") }

  (start, rest) = unicode.split_prefix_where(text, is_invisible)
  if start.is_empty() { rest } else { ignorables_in(start) + rest }
}

// Returns the text without the spaces before its first visible character, or after its last.
pub fn without_outer_spaces(text: Str) -> Text {
  (words, end) = unicode.split_suffix_where(text, is_invisible)
  without_first_spaces(words) + ignorables_in(end)
}

// Returns the text without its last separators, unless they're all of it. A "::" stays.
fn without_separators(text: Str) -> Str {
  claim if text.ends_with(".") { result == text }

  var words = without_last_invisibles(text)
  loop {
    var before = words
    last = before.next_back() else return without_last_invisibles(text)
    if not is_separator(last) or (last is ':' and last_seen(before) == ':') { return words }
    if ends_in_entity(words) { return words }

    words = without_last_invisibles(before)
  }
}

// Returns the text without its last periods that are pieces, or the separators after any of them.
fn without_period_pieces(text: Str) -> Str {
  claim if ends_in_own_period(text) { result == text }

  var words = text
  loop {
    words = without_period_piece(without_separators(words)) else return words
  }
}

// Returns the text without its last period, if that follows another mark. It's none if the mark is
// a period that doesn't end a word, since those may be an ellipsis.
fn without_period_piece(text: Str) -> Str? {
  claim if ends_in_own_period(text) { result is none }

  words = without_last_invisibles(try text.strip_suffix("."))
  var before = words
  mark = try Mark.of_glyph(try before.next_back())
  if ends_in_entity(words) { return none }
  if mark is not :period or ends_in_word(before) { words } else { none }
}

// Returns true if the text ends in a word's period, and a separator comes right after that.
pub fn has_period_before_separator(text: Str, after: Str) -> Bool {
  word = without_last_ignorables(text).strip_suffix(".") else return false
  ends_in_word(word) and first_seen(after) is some(c) and is_separator(c)
}

// Returns true if a period that touched the text would end a word.
fn ends_in_word(text: Str) -> Bool {
  c = last_seen(text) else return false
  not (c.is_space() or c is '…' or is_mark(c)) or ends_in_entity(text)
}

// True if the text ends in a period that, spaces aside, follows no separator, ? or !, and no single
// period that ends a word. Rule 7 holds for these.
pub spec fn ends_in_own_period(text: Str) -> Bool {
  rest = text.strip_suffix(".") else return false
  before = without_last_invisibles(rest)
  front = before.strip_suffix(".") else return not ends_in_mark(before)
  word = without_last_ignorables(front)
  word.is_empty()
    or ends_in_mark(word)
    or word.ends_with("…")
    or without_last_invisibles(word) != word
}

spec fn ends_in_mark(text: Str) -> Bool {
  text.bytes.last() is some(',' | ';' | ':' | '.' | '?' | '!') and not ends_in_entity(text)
}

pub fn marks_in(text: Str) -> List<Mark> { text.chars.filter_map(Mark.of_glyph) }

// Returns true if the text has a mark, and nothing else that can be seen.
pub fn is_only_marks(text: Str) -> Bool {
  text.chars.all(c => is_mark(c) or is_invisible(c)) and text.chars.any(is_mark)
}
