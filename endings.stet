// Finds the marks that stay at the end of some words, as the ? of "Who Goes There?" does. They may
// absorb the marks that come after those words.

import unicode
import ./characters { counts_as, is_invisible, is_quote_mark }
import ./entities { awaits_semicolon }
import ./marks { Mark, MarkSet, no_marks }
import ./tokens { Words }

// The marks that end some text and have to stay in it.
pub data Ending {
  marks: List<Mark> = [],
  // Whether a typed closing quote comes after them.
  is_quoted: Bool = false,
  // Those of the marks that are in earlier words, as the ? of "<i>Who?</i>”" is. They can end a
  // sentence, but absorb no separator.
  borrowed: List<Mark> = [],
}

// Returns the ending of `text`, which is what stays of these words.
pub fn ending_of(text: Str, words: Words) -> Ending {
  claim if text.ends_with(".") { result.marks.has(:period) }

  own = own_ending(text, words.kind is :verbatim, words.starts_in_entity())
  if not own.is_quoted { return own }

  quoted = words.context.quoted_marks
  borrowed = Mark.all.filter(mark => quoted.has(mark) and not own.marks.has(mark))
  Ending { marks: borrowed + own.marks, is_quoted: true, borrowed }
}

// Returns the marks just before the quote marks that end the text, if any do.
pub fn quoted_marks_of(text: Str) -> MarkSet {
  ending = own_ending(text)
  if ending.is_quoted { MarkSet.of(ending.marks) } else { no_marks }
}

fn own_ending(text: Str, is_verbatim: Bool = false, starts_in_entity: Bool = false) -> Ending {
  claim if text.ends_with(".") { result.marks.has(:period) }

  (inside, after) = unicode.split_suffix_where(text, c => is_quote_mark(c) or is_invisible(c))
  (before, run) = unicode.split_suffix_where(
    inside,
    c => counts_as(c) is not none or unicode.is_default_ignorable(c),
  )

  prove if text.ends_with(".") { run.ends_with(".") }
  var ending = Ending { is_quoted: after.chars.any(is_quote_mark) }, last_two = (' ', ' ')
  var is_in_entity = not is_verbatim and run.has(';') and awaits_semicolon(before, starts_in_entity)
  for c in run.chars {
    invariant if text.ends_with(".") { ending.marks.has(:period) or _rest.ends_with(".") }

    mark = counts_as(c) else continue
    if replace(edit is_in_entity, false) and mark is :semicolon { continue }

    // A separator before an ellipsis has its own job, as in "1,…,n".
    if (c is '…' or (c is '.' and last_two == ('.', '.'))) and not is_verbatim {
      ending.marks.retain(earlier => earlier is not :comma | :semicolon | :colon)
    }

    last_two = (last_two.1, c)
    ending.marks.push_unique(mark)
  }

  ending
}
