// Finds the marks that stay at the end of some words, as the ? of "Who Goes There?" does. They may
// absorb the marks that come after those words.

import unicode { is_default_ignorable }
import ./characters { counts_as, is_invisible, is_quote_mark }
import ./entities { EntityCuts, ends_in_entity }
import ./marks { Mark, MarkSet, no_marks }
import ./tokens { Words }

// The marks that end some text and have to stay in it.
pub data Ending {
  marks: List<Mark> = [],
  // Whether a typed closing quote comes after them.
  is_quoted: Bool = false,
  // Those of the marks that are in earlier words, as the ? of "<i>Who?</i>”" is. They can end a
  // sentence, but absorb no separator.
  borrowed: List<Mark> = [],
}

// Returns the ending of `text`, which is what stays of these words.
pub fn ending_of(text: Str, words: Words) -> Ending {
  claim if text.ends_with(".") { result.marks.has(:period) }

  (inside, is_quoted) = without_closing_quotes(text)
  own = if words.kind is :verbatim {
    marks_of(last_marks(inside))
  } else {
    marks_that_count(inside, words.context.entity_cuts)
  }

  if not is_quoted { return Ending { marks: own } }

  quoted = words.context.quoted_marks
  borrowed = Mark.all.filter(mark => quoted.has(mark) and not own.has(mark))
  Ending { marks: borrowed + own, is_quoted, borrowed }
}

// Returns the marks just before the quote marks that end the text, if any do.
pub fn quoted_marks_of(text: Str) -> MarkSet {
  (inside, is_quoted) = without_closing_quotes(text)
  if is_quoted { MarkSet.of(marks_that_count(inside, EntityCuts {})) } else { no_marks }
}

// Returns the text without its last quote marks and spaces, and whether it had such a quote mark.
fn without_closing_quotes(text: Str) -> (Str, Bool) {
  claim if text.ends_with(".") { result.0 == text }

  (inside, after) = unicode.split_suffix_where(text, c => is_quote_mark(c) or is_invisible(c))
  (inside, after.chars.any(is_quote_mark))
}

// Returns the marks that end text which isn't verbatim. An entity's semicolon isn't among them, and
// nor is a separator before an ellipsis, which has its own job, as in "1,…,n".
fn marks_that_count(text: Str, cuts: EntityCuts) -> List<Mark> {
  claim if text.ends_with(".") { result.has(:period) }

  typed = last_marks_after_entity(text, cuts)
  if typed.size <= 1 { return marks_of(typed) }

  (before, rest) = split_at_last_ellipsis(typed)
  var earlier = marks_of(before)
  earlier.retain(mark => mark is not :comma | :semicolon | :colon)
  marks_of(rest, earlier)
}

fn last_marks(text: Str) -> Str {
  claim if text.ends_with(".") { result.ends_with(".") }

  unicode.split_suffix_where(text, c => counts_as(c) is not none or is_default_ignorable(c)).1
}

fn last_marks_after_entity(text: Str, cuts: EntityCuts) -> Str {
  claim if text.ends_with(".") { result.ends_with(".") }

  typed = last_marks(text)
  after = typed.cut(';').1 else return typed
  if ends_in_entity(text[..text.size - after.size], cuts) { after } else { typed }
}

// Splits typed marks where their last ellipsis begins, or at their start if they have none.
fn split_at_last_ellipsis(typed: Str) -> (Str, Str) {
  claim if typed.ends_with(".") { result.1.ends_with(".") }

  var before = typed, periods = 0
  while periods < 3 and before.next_back() is some(c) and c is not '…' {
    if not is_default_ignorable(c) {
      periods = if c is '.' { periods + 1 } else { 0 }
    }
  }

  (before, typed[before.size..])
}

// Returns each of the typed marks once, after any `earlier` ones.
fn marks_of(typed: Str, take earlier: List<Mark> = []) -> List<Mark> {
  claim if typed.ends_with(".") { result.has(:period) }

  var marks = earlier
  for c in typed.chars {
    invariant if typed.ends_with(".") { marks.has(:period) or _rest.ends_with(".") }

    if counts_as(c) is some(mark) { marks.push_unique(mark) }
  }

  marks
}
