// Characters that take up no room, such as direction marks and the joiners in an emoji. The rules
// look past them at the edges of a text, but never remove them from its words.

import unicode { is_default_ignorable }

// Returns the text as the rules see it, with no ignorable characters at its edges.
pub fn as_seen(text: Str) -> Text {
  (start, rest) = unicode.split_prefix_where(text, can_be_in_edge)
  (middle, end) = unicode.split_suffix_where(rest, can_be_in_edge)
  if not (start.chars.any(is_default_ignorable) or end.chars.any(is_default_ignorable)) {
    return text
  }

  "{without_ignorables(start)}{middle}{without_ignorables(end)}"
}

// An edge is all that comes before a text's first letter or digit, or after its last.
pub fn can_be_in_edge(c: Char) -> Bool {
  not (unicode.is_letter(c) or unicode.is_digit(c)) or is_default_ignorable(c)
}

pub fn ignorables_in(text: Str) -> Text { chars_where(text, is_default_ignorable) }

pub fn without_ignorables(text: Str) -> Text { chars_where(text, c => not is_default_ignorable(c)) }

pub fn add_without_ignorables(text: Str, edit out: Text) {
  if text.is_ascii() or not text.chars.any(is_default_ignorable) {
    out.add(text)
  } else {
    out.add(without_ignorables(text))
  }
}

fn chars_where(text: Str, is_kept: fn(Char) -> Bool) -> Text {
  var kept = ""
  for c in text.chars {
    if is_kept(c) { kept.push_char(c) }
  }

  kept
}

// Returns the first character that isn't ignorable.
pub fn first_seen(text: Str) -> Char? {
  var rest = unicode.split_prefix_where(text, is_default_ignorable).1
  rest.next_char()
}

// Returns the last character that isn't ignorable.
pub fn last_seen(text: Str) -> Char? {
  var rest = without_last_ignorables(text)
  rest.next_back()
}

pub fn without_last_ignorables(text: Str) -> Str {
  claim if text.is_empty() or text.ends_with(" ") { result == text }

  unicode.split_suffix_where(text, is_default_ignorable).0
}
