// Entities such as "&amp;" and "&#xE9;". They aren't decoded, but each is part of a word, so the
// semicolon that ends one is no mark.

import unicode
import ./ignorable { without_last_ignorables }

// What the rules see in place of a character that's only part of a word, whatever it looks like.
pub const stand_in: Char = '_'

// Returns true if the text ends with the semicolon of an entity. If it `starts_in_entity`, a tag
// has cut it off from the start of one.
pub fn ends_in_entity(text: Str, starts_in_entity: Bool = false) -> Bool {
  front = without_last_ignorables(text).strip_suffix(";") else return false
  awaits_semicolon(front, starts_in_entity)
}

// Returns true if a semicolon after the text would end an entity.
pub fn awaits_semicolon(text: Str, starts_in_entity: Bool) -> Bool {
  (before, body) = unicode.split_suffix_where(text, can_be_in_body)
  if before.is_empty() { starts_in_entity } else { before.ends_with("&") and is_body(body) }
}

// Returns the text with a stand-in for each byte of an entity but its ampersand.
pub fn with_entities_masked(text: Str) -> Text {
  var masked = "", rest = text
  while rest.bytes.find('&') is some(at) {
    masked.add(rest[..at + 1])
    size = size_after_ampersand(rest[at + 1..]) else 0
    for _ in 0..size { masked.push_char(stand_in) }
    rest = rest[at + 1 + size..]
  }

  masked + rest
}

// Follows the entities of some words while those are written. It goes by the words as they're
// `typed`, since capitals can spoil a name. If `is_last_cut`, a tag has cut off the last one's end.
pub data Tracker { typed: Str, is_in_entity: Bool, is_last_cut: Bool = false }

// Moves past a character, and returns what the rules see in its place.
pub fn Tracker.pass(edit self, c: Char) -> Char {
  if @is_in_entity {
    @is_in_entity = c is not ';'
    return stand_in
  }

  if c is '&' and @typed.cut('&').1 is some(rest) {
    @is_in_entity = size_after_ampersand(rest) is not none or (@is_last_cut and not rest.has('&'))
    @typed = rest
  }

  c
}

// Returns the size of the rest of an entity, if that's what the text begins with.
fn size_after_ampersand(text: Str) -> Size? {
  (body, rest) = unicode.split_prefix_where(text, can_be_in_body)
  if rest.starts_with(";") and is_body(body) { body.size + 1 } else { none }
}

fn can_be_in_body(c: Char) -> Bool {
  c is 'a'..='z' | 'A'..='Z' | '0'..='9' | '#' or unicode.is_default_ignorable(c)
}

// Returns true for a name or a number. Invisible characters around it don't count, by rule 10.
fn is_body(typed: Str) -> Bool {
  body = unicode.trim_where(typed, unicode.is_default_ignorable)
  if body.strip_prefix("#") is some(number) {
    return is_number(unicode.trim_where(number, unicode.is_default_ignorable))
  }

  body.size > 1 and body[0].is_letter() and body.bytes.all(b => b.is_letter() or b.is_digit())
}

fn is_number(text: Str) -> Bool {
  hex = text.strip_prefix("x") else text.strip_prefix("X")
  if hex is some(digits) { are_digits(digits, 16) } else { are_digits(text, 10) }
}

fn are_digits(text: Str, radix: Int) -> Bool {
  require 2 <= radix <= 36

  not text.is_empty() and text.bytes.all(byte => byte.to_digit(radix) is not none)
}
