// Entities such as "&amp;" and "&#xE9;". They aren't decoded, but each is part of a word, so the
// semicolon that ends one is no mark. The rules know them by masking: "&amp;" is read as "&____".

import unicode
import ./ignorable { without_last_ignorables }

// What the rules see in place of a character that's only part of a word, whatever it looks like.
pub const stand_in: Char = '_'

// Whether some words start or end in the middle of an entity, because an italic tag cuts it there.
pub data EntityCuts { at_start: Bool = false, at_end: Bool = false }

// Returns the text with a stand-in for each byte of an entity but its ampersand.
pub fn with_entities_masked(text: Str, cuts: EntityCuts = EntityCuts {}) -> Text {
  if may_have_entity(text, cuts) { masked_as_typed(text, text, cuts) } else { text }
}

// Masks `cased`, which is `typed` with its capitals. Those can spoil a name, so it's the typed text
// that says which ampersands begin an entity.
pub fn masked_as_typed(cased: Str, typed: Str, cuts: EntityCuts) -> Text {
  var masked = "", rest = cased, typed_rest = typed
  masked.reserve(cased.size)
  if cuts.at_start { rest = mask_to_semicolon(rest, edit masked) }
  while rest.bytes.find('&') is some(at) {
    typed_rest = typed_rest.cut('&').1 else break
    masked.add(rest[..at + 1])
    rest = rest[at + 1..]
    if completes_entity(typed_rest) or (cuts.at_end and not typed_rest.has('&')) {
      rest = mask_to_semicolon(rest, edit masked)
    }
  }

  masked.add(rest)
  masked
}

// Returns false if masking would change nothing, which saves a copy.
pub fn may_have_entity(text: Str, cuts: EntityCuts) -> Bool { cuts.at_start or text.has('&') }

// Returns true if masking would hide a semicolon that ends the text.
pub fn ends_in_entity(text: Str, cuts: EntityCuts = EntityCuts {}) -> Bool {
  front = without_last_ignorables(text).strip_suffix(";") else return false

  // This is asked of each mark in a long row, so it reads no more than could be one entity.
  (before, body) = unicode.split_suffix_where(front, can_be_in_body)
  if before.is_empty() { cuts.at_start } else { before.ends_with("&") and is_body(body) }
}

// Masks the text through its first semicolon, or else all of it, and returns what's left. Every
// byte changes, even one that a special capital made a stand-in, so a comparison shows what's
// masked.
fn mask_to_semicolon(text: Str, edit masked: Text) -> Str {
  rest = text.cut(';').1 else ""
  for byte in text.bytes[..text.size - rest.size] {
    masked.push_char(if Char(byte) == stand_in { '-' } else { stand_in })
  }

  rest
}

// Returns true if an ampersand before the text would begin an entity.
fn completes_entity(text: Str) -> Bool {
  (body, rest) = unicode.split_prefix_where(text, can_be_in_body)
  rest.starts_with(";") and is_body(body)
}

fn can_be_in_body(c: Char) -> Bool {
  c is 'a'..='z' | 'A'..='Z' | '0'..='9' | '#' or unicode.is_default_ignorable(c)
}

// Returns true for a name or a number. Invisible characters around it don't count, by rule 9.
fn is_body(typed: Str) -> Bool {
  body = unicode.trim_where(typed, unicode.is_default_ignorable)
  if body.strip_prefix("#") is some(number) {
    return is_number(unicode.trim_where(number, unicode.is_default_ignorable))
  }

  body.size > 1 and body[0].is_letter() and body.bytes.all(b => b.is_letter() or b.is_digit())
}

fn is_number(text: Str) -> Bool {
  hex = text.strip_prefix("x") else text.strip_prefix("X")
  if hex is some(digits) { are_digits(digits, 16) } else { are_digits(text, 10) }
}

fn are_digits(text: Str, radix: Int) -> Bool {
  require 2 <= radix <= 36

  not text.is_empty() and text.bytes.all(byte => byte.to_digit(radix) is not none)
}
