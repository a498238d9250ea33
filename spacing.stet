// The nonbreaking spaces that some locales put beside marks.

import unicode
import ./characters { is_letter_or_digit, is_quote_mark }
import ./conventions { Conventions }
import ./entities { masked_as_typed, may_have_entity, stand_in }
import ./ignorable { as_seen, first_seen, ignorables_in, last_seen }
import ./marks { Mark }
import ./tokens { Words }

// What italic tags or code have cut off from each side of some words.
pub data Neighbors {
  // The character before the words, if they touch it.
  touched: Char?,
  // The mark that links them to the next words, if one does.
  link: Char?,
}

// Returns the space that goes between `previous` and the mark `c`, if there is one.
pub fn space_between(previous: Char, c: Char, conventions: Conventions) -> Char? {
  space = try conventions.space_before.get(c)
  is_after_opening = unicode.category(previous) is :open_punctuation
  if is_after_opening or are_one_run(previous, c) { none } else { space }
}

// Returns the space that's needed before the text, if a mark is typed at its start.
pub fn space_before_text(text: Str, conventions: Conventions) -> Char? {
  if not conventions.space_before.has(try first_seen(text)) { return none }

  seen = as_seen(text)
  var rest: Str = seen
  c = try rest.next_char()
  space_across_gap(c, rest, conventions)
}

// Returns the space that's needed after the text, if a mark is typed at its end.
pub fn space_after_text(text: Str, conventions: Conventions) -> Char? {
  conventions.space_after.get(try last_seen(text))
}

// Returns the text with the locale's spaces beside the marks that are typed in it. They take the
// place of any that were typed there. `text` is that of the words, with their capitals.
pub fn with_required_spaces(
  take text: Text,
  words: Words,
  neighbors: Neighbors,
  conventions: Conventions,
) -> Text {
  claim if text.ends_with(".") { result.ends_with(".") }

  if conventions.space_before.is_empty() and conventions.space_after.is_empty() { return text }

  // The spaces are chosen by the text as it's seen, and the rest is copied from the text itself.
  // Most words have nothing to hide or to mask, and needn't be copied.
  seen: Str = if text.is_ascii() { text } else { as_seen(text) }
  cuts = words.context.entity_cuts
  masked: Str = if may_have_entity(text, cuts) {
    masked_as_typed(text, words.text, cuts)
  } else {
    text
  }

  var out = "", rest: Str = text, ahead: Str = seen, previous = neighbors.touched
  out.reserve(text.size)
  loop {
    (typed_space, after_space) = unicode.split_prefix_where(ahead, c => c.is_space())
    ahead = after_space
    next = ahead.next_char() else return out + rest
    (gap, after_gap) = unicode.split_prefix_where(rest, c => c != next)
    at = text.size - after_gap.size
    is_in_entity = masked[at] != text[at]
    rest = after_gap
    c = rest.next_char() else panic("all that's seen is in the text")

    if not is_in_entity
        and previous is some(before)
        and required_space(before, typed_space, c, ahead, neighbors.link, conventions)
          is some(space) {
      // Ignorable characters stay on the side of the words.
      is_after_mark = conventions.space_after.has(before)
      if is_after_mark { out.push_char(space) }
      out.add(ignorables_in(gap))
      if not is_after_mark { out.push_char(space) }
    } else if not gap.is_empty() {
      out.add(gap)
    }

    out.push_char(c)
    previous = if is_in_entity { stand_in } else { c }
  }
}

fn required_space(
  previous: Char,
  typed_space: Str,
  c: Char,
  rest: Str,
  link: Char?,
  conventions: Conventions,
) -> Char? {
  is_touched = typed_space.is_empty()
  if space_after(previous, is_touched, conventions) is some(space) { return space }

  // Marks share a space only if they touch.
  if is_touched {
    space = try space_between(previous, c, conventions)
    is_link = link is some(mark) and are_one_run(c, mark) and char_after_run(c, rest) is none
    if is_link or is_inside_word(c, rest) { none } else { space }
  } else {
    space_across_gap(c, rest, conventions)
  }
}

// Returns the space that goes after `c`. A mark that touches what follows is inside a word or a
// run, and gets none. A quote mark never is.
pub fn space_after(c: Char, is_touched: Bool, conventions: Conventions) -> Char? {
  space = try conventions.space_after.get(c)
  if is_touched and Mark.of_glyph(c) is not none { none } else { space }
}

// Returns the space that takes the place of an ordinary one before `c`.
fn space_across_gap(c: Char, rest: Str, conventions: Conventions) -> Char? {
  space = try conventions.space_before.get(c)
  begins_word = char_after_run(c, rest) is some(next) and is_letter_or_digit(next)
  if begins_word { none } else { space }
}

// Returns true if a mark with `rest` after it isn't punctuation, as in "10:30" or "https://".
pub fn is_inside_word(mark: Char, rest: Str) -> Bool {
  next = char_after_run(mark, rest) else return false
  is_closing = is_quote_mark(next) or unicode.category(next) is :close_punctuation
  not (next.is_space() or is_closing or next is '…' | '—' | '–' or Mark.of_glyph(next) is not none)
}

// Returns what follows a mark and those that share its space. It's none for a quote mark, which is
// never part of a word.
fn char_after_run(mark: Char, rest: Str) -> Char? {
  if Mark.of_glyph(mark) is none { return none }

  var after = unicode.split_prefix_where(rest, c => are_one_run(mark, c)).1
  after.next_char()
}

// Returns true for marks that share one space, as in "?!" and "::".
pub fn are_one_run(first: Char, second: Char) -> Bool {
  a = Mark.of_glyph(first) else return false
  b = Mark.of_glyph(second) else return false
  a == b or (a.is_tone() and b.is_tone())
}
