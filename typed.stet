// Reads the marks that are typed at the edges of the caller's text, so that a title such as "Who
// Goes There?" follows the same rules as words with a `question_mark` after them. Ignorable
// characters among those marks don't count, and stay with the words.

import unicode
import ./entities { Tracker, awaits_semicolon, ends_in_entity }
import ./ignorable { as_seen, can_be_in_edge, first_seen, ignorables_in, last_seen }
import ./ignorable { without_ignorables, without_last_ignorables }
import ./marks { Mark, MarkSet, no_marks }
import ./tokens { Words }

// The marks that end some text and have to stay in it.
pub data Ending {
  marks: List<Mark> = [],
  // Whether a typed closing quote comes after them.
  is_quoted: Bool = false,
  // Those of the marks that are in earlier words, as the ? of "<i>Who?</i>”" is. They can end a
  // sentence, but absorb no separator.
  borrowed: List<Mark> = [],
}

// Splits the text after the marks that stand alone at its start, as in ", and" but not ".NET" or
// ". . . and".
pub fn split_leading_marks(text: Str) -> (Str, Str) {
  // A last period that's a piece doesn't join the marks before it into a run, as in ",.".
  front = without_period_pieces(text)
  rest = without_leading_marks(front)
  size = if rest.is_empty() { text.size } else { front.size - rest.size }
  (text[..size], text[size..])
}

fn without_leading_marks(text: Str) -> Str {
  var rest = unicode.split_prefix_where(text, is_invisible).1
  loop {
    (run, after) =
      unicode.split_prefix_where(rest, c => is_mark(c) or unicode.is_default_ignorable(c))
    (gap, words) = unicode.split_prefix_where(after, is_invisible)
    touches_words = gap.is_empty() and not words.is_empty()
    if run.is_empty() or touches_words or stays_whole(without_ignorables(run), words) {
      return rest
    }

    rest = words
  }
}

// Returns true for a run such as "?!" or "::", and for a period that begins a spaced ellipsis.
fn stays_whole(run: Str, after_space: Str) -> Bool {
  if run.size > 1 { return run.contains("::") or not run.chars.all(is_separator) }
  if run != "." { return false }

  after_dot = after_space.strip_prefix(".") else return false
  not (first_seen(after_dot) is some(c) and is_letter_or_digit(c))
}

// Splits off the separators that end the text, and the periods among them that are pieces. The
// words have no spaces around them.
pub fn split_trailing_marks(text: Str) -> (Text, List<Mark>) {
  claim if ends_in_own_period(text) {
    result.0 == without_first_spaces(text) and result.1.is_empty()
  }

  words = without_trailing_marks(text)
  end = text[words.size..]
  if end.is_empty() { return (without_first_spaces(words), []) }

  (without_first_spaces(words) + ignorables_in(end), marks_in(end))
}

pub fn without_trailing_marks(text: Str) -> Str { without_separators(without_period_pieces(text)) }

// Returns the text without the spaces before its first visible character.
pub fn without_first_spaces(text: Str) -> Text {
  claim if text.ends_with(".") { result.ends_with(".") }

  (start, rest) = unicode.split_prefix_where(text, is_invisible)
  if start.is_empty() { rest } else { ignorables_in(start) + rest }
}

// Returns the text without the spaces before its first visible character, or after its last.
pub fn without_outer_spaces(text: Str) -> Text {
  (words, end) = unicode.split_suffix_where(text, is_invisible)
  without_first_spaces(words) + ignorables_in(end)
}

// Returns the text without its last separators, unless they're all of it. A "::" stays.
fn without_separators(text: Str) -> Str {
  claim if text.ends_with(".") { result == text }

  var words = trim_end(text)
  loop {
    var before = words
    last = before.next_back() else return trim_end(text)
    if not is_separator(last) or (last is ':' and last_seen(before) == ':') { return words }
    if ends_in_entity(words) { return words }

    words = trim_end(before)
  }
}

// Returns the text without its last periods that are pieces, or the separators after any of them.
fn without_period_pieces(text: Str) -> Str {
  claim if ends_in_own_period(text) { result == text }

  var words = text
  loop {
    words = without_period_piece(without_separators(words)) else return words
  }
}

// Returns the text without its last period, if that follows another mark. It's none if the mark is
// a period that doesn't end a word, since those may be an ellipsis.
fn without_period_piece(text: Str) -> Str? {
  claim if ends_in_own_period(text) { result is none }

  words = trim_end(try text.strip_suffix("."))
  var before = words
  mark = try Mark.of_glyph(try before.next_back())
  if ends_in_entity(words) { return none }
  if mark is not :period or ends_in_word(before) { words } else { none }
}

// Returns true if the text ends in a word's period, and a separator comes right after that.
pub fn has_period_before_separator(text: Str, after: Str) -> Bool {
  word = without_last_ignorables(text).strip_suffix(".") else return false
  ends_in_word(word) and first_seen(after) is some(c) and is_separator(c)
}

// Returns true if a period that touched the text would end a word.
fn ends_in_word(text: Str) -> Bool {
  c = last_seen(text) else return false
  not (c.is_space() or c is '…' or is_mark(c)) or ends_in_entity(text)
}

// True if the text ends in a period that, spaces aside, follows no separator, ? or !, and no single
// period that ends a word. Rule 7 holds for these.
pub spec fn ends_in_own_period(text: Str) -> Bool {
  rest = text.strip_suffix(".") else return false
  before = trim_end(rest)
  front = before.strip_suffix(".") else return not ends_in_mark(before)
  word = without_last_ignorables(front)
  word.is_empty() or ends_in_mark(word) or word.ends_with("…") or trim_end(word) != word
}

spec fn ends_in_mark(text: Str) -> Bool {
  text.bytes.last() is some(',' | ';' | ':' | '.' | '?' | '!') and not ends_in_entity(text)
}

// Returns the text up to its last visible character.
fn trim_end(text: Str) -> Str { unicode.split_suffix_where(text, is_invisible).0 }

pub fn marks_in(text: Str) -> List<Mark> { text.chars.filter_map(Mark.of_glyph) }

// Returns true if the text has a mark, and nothing else that can be seen.
pub fn is_only_marks(text: Str) -> Bool {
  text.chars.all(c => is_mark(c) or is_invisible(c)) and text.chars.any(is_mark)
}

pub fn is_mark(c: Char) -> Bool { Mark.of_glyph(c) is not none }

fn is_separator(c: Char) -> Bool { Mark.of_glyph(c) is some(mark) and mark.is_separator }

// Returns the text without its last period, if that looks like a full stop, and none if it belongs
// to a known abbreviation or an ellipsis.
pub fn without_full_stop(text: Str, abbreviations: [Text]) -> Text? {
  claim if result is some(words) { last_seen(text) == '.' and not words.ends_with(".") }
  claim every listed in abbreviations {
    if text == listed or text.ends_with(" " + listed) { result is none }
  }

  if last_seen(text) != '.' { return none }

  words = trim_end(try trim_end(text).strip_suffix("."))
  if words.is_empty() or words.ends_with(".") or words.ends_with("…") { return none }

  if abbreviations.any(listed => ends_with_whole(text, listed)) { return none }
  if ends_with_respelled(text, abbreviations) { return none }

  seen = as_seen(text)
  (before, last_word) = unicode.split_suffix_where(seen, is_in_abbreviation)
  composed = unicode.nfc(last_word)
  if is_dotted(composed) or is_initial(before, composed) { return none }

  words + ignorables_in(text[words.size..])
}

// Returns the text without its last period and the spaces around that, if it ends in one.
pub fn without_last_period(text: Str) -> Text? {
  words = trim_end(try trim_end(text).strip_suffix("."))
  words + ignorables_in(text[words.size..])
}

// Returns true if the text ends with an abbreviation, however each encodes its accents, and
// whatever ignorable characters are at its edges.
fn ends_with_respelled(text: Str, abbreviations: [Text]) -> Bool {
  if text.is_ascii() { return false }

  composed = unicode.nfc(as_seen(text))
  abbreviations.any(listed => if listed.is_ascii() {
    ends_with_whole(composed, listed)
  } else {
    ends_with_whole(composed, unicode.nfc(as_seen(listed)))
  })
}

// Returns true if the text ends with `end`, and that doesn't begin in the middle of a word.
fn ends_with_whole(text: Str, end: Str) -> Bool {
  claim if text == end or text.ends_with(" " + end) { result }

  // This runs for a whole list, and the first byte rules out nearly all of it.
  if end.size > text.size or (end.size > 0 and text[text.size - end.size] != end[0]) {
    return false
  }

  var before = text.strip_suffix(end) else return false
  if before.chars.all(can_be_in_edge) { before = without_last_ignorables(before) }
  not (before.next_back() is some(c) and is_in_abbreviation(c))
}

fn is_in_abbreviation(c: Char) -> Bool { c is '.' or is_in_word(c) }

// A combining accent or a soft hyphen doesn't end a word.
pub fn is_in_word(c: Char) -> Bool {
  unicode.is_letter(c) or c is '\u{ad}' or unicode.category(c) is :nonspacing_mark | :spacing_mark
}

// A word that a tag can cut runs up to a space, a dash, an ellipsis or any mark but a period.
pub fn is_in_unbroken_word(c: Char) -> Bool {
  c is '.' or not (c.is_space() or counts_as(c) is not none)
}

// Returns true if the words are all one such word, or part of one.
pub fn is_unbroken(words: Words) -> Bool {
  var entities = Tracker { typed: words.text, is_in_entity: words.starts_in_entity() }
  for c in words.text.chars {
    if not is_in_unbroken_word(entities.pass(c)) { return false }
  }

  true
}

// Matches "U.S.", "e.g." and "Ph.D.", but not "example.com.".
fn is_dotted(word: Str) -> Bool {
  parts = word.trim_suffix(".").split('.').list()
  parts.size > 1 and parts.all(part => 1 <= part.char_count() <= 2)
}

// Matches the last letter of "J.", "Smith, J.", "J. R." and "J.-P.", but not of "plan B.".
fn is_initial(before: Str, word: Str) -> Bool {
  name = unicode.trim(before).trim_suffix("-")
  word.char_count() == 2 and (name.is_empty() or name.ends_with(",") or name.ends_with("."))
}

// Returns the ending of `text`, which is what stays of these words.
pub fn ending_of(text: Str, words: Words) -> Ending {
  claim if text.ends_with(".") { result.marks.has(:period) }

  own = own_ending(text, words.kind is :verbatim, words.starts_in_entity())
  if not own.is_quoted { return own }

  quoted = words.context.quoted_marks
  borrowed = Mark.all.filter(mark => quoted.has(mark) and not own.marks.has(mark))
  Ending { marks: borrowed + own.marks, is_quoted: true, borrowed }
}

// Returns the marks just before the quote marks that end the text, if any do.
pub fn quoted_marks_of(text: Str) -> MarkSet {
  ending = own_ending(text)
  if ending.is_quoted { MarkSet.of(ending.marks) } else { no_marks }
}

fn own_ending(text: Str, is_verbatim: Bool = false, starts_in_entity: Bool = false) -> Ending {
  claim if text.ends_with(".") { result.marks.has(:period) }

  (inside, after) = unicode.split_suffix_where(text, c => is_quote_mark(c) or is_invisible(c))
  (before, run) = unicode.split_suffix_where(
    inside,
    c => counts_as(c) is not none or unicode.is_default_ignorable(c),
  )

  prove if text.ends_with(".") { run.ends_with(".") }
  var ending = Ending { is_quoted: after.chars.any(is_quote_mark) }, last_two = (' ', ' ')
  var is_in_entity = not is_verbatim and run.has(';') and awaits_semicolon(before, starts_in_entity)
  for c in run.chars {
    invariant if text.ends_with(".") { ending.marks.has(:period) or _rest.ends_with(".") }

    mark = counts_as(c) else continue
    if replace(edit is_in_entity, false) and mark is :semicolon { continue }

    // A separator before an ellipsis has its own job, as in "1,…,n".
    if (c is '…' or (c is '.' and last_two == ('.', '.'))) and not is_verbatim {
      ending.marks.retain(earlier => earlier is not :comma | :semicolon | :colon)
    }

    last_two = (last_two.1, c)
    ending.marks.push_unique(mark)
  }

  ending
}

// An ellipsis can end a sentence, as a period does.
fn counts_as(c: Char) -> Mark? {
  match c {
    '…' => :period
    '—' | '–' => :dash
    else => Mark.of_glyph(c)
  }
}

// Any of these may close a quotation, since German closes with what English opens with.
pub fn is_quote_mark(c: Char) -> Bool {
  c is '"' | '\'' or unicode.category(c) is :initial_punctuation | :final_punctuation
}

pub fn is_letter_or_digit(c: Char) -> Bool { unicode.is_letter(c) or unicode.is_digit(c) }

pub fn is_invisible(c: Char) -> Bool { c.is_space() or unicode.is_default_ignorable(c) }
