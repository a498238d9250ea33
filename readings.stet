// The terms in which `render` says how it reads the end of a passage. They change no other token,
// so the rules in stretches.stet apply to the rest of a piece as the caller gave it.

part proofs/readings

import ./conventions { Conventions }
import ./full_stops { without_full_stop, without_last_period }
import ./stretches { Written, ends_here, given_in, may_all_show_as }
import ./tokens { Passage, Token, Words }

// The tokens, one for one, with the last words of each passage read by that passage.
pub spec fn as_read(tokens: [Token], abbreviations: [Text]) -> [Token] {
  opaque

  claim result.size == tokens.size
  claim every at in 0..tokens.size { result[at] == token_as_read(tokens, at, abbreviations) }

  range_list(0, tokens.size).map(at => token_as_read(tokens, at, abbreviations))
}

spec fn token_as_read(tokens: [Token], at: Int, abbreviations: [Text]) -> Token {
  :words(words) = tokens[at] else return tokens[at]
  passage = passage_ended_at(tokens, at) else return tokens[at]
  read_by_passage(words, passage, ends_in_cut(tokens[..at]), abbreviations)
}

// The passage whose last words are at `at`, if they're ordinary and in a place to have a full stop.
spec fn passage_ended_at(tokens: [Token], at: Int) -> Passage? {
  :words(words) = tokens[at] else return none
  after = tokens[at + 1..]
  :passage(passage) = try after.first_where(token => token is not :mark(_)) else return none
  if words.kind is :ordinary and ends_here(after) { passage } else { none }
}

// A period that's no full stop is an abbreviation's. A cut word loses one that is, and if that was
// all of its last part, only a mark is left.
pub spec fn read_by_passage(
  words: Words,
  passage: Passage,
  follows_cut: Bool,
  abbreviations: [Text],
) -> Token {
  if without_full_stop(passage.text, abbreviations) is none {
    return :words(Words { ..words, kind: :abbreviation })
  }

  if passage.ends_in_cut_word and without_last_period(words.text) is some(rest) {
    if not rest.is_empty() { return :words(Words { ..words, text: rest }) }
    if follows_cut { return :mark(:period) }
  }

  :words(words)
}

// True if the tokens end with words, any closes, and then a cut.
pub spec fn ends_in_cut(tokens: [Token]) -> Bool {
  tokens.last() is some(:joint(:cut)) and ends_in_bare_words(tokens[..tokens.size - 1])
}

pub spec fn ends_in_bare_words(tokens: [Token]) -> Bool {
  last = tokens.last() else return false
  last is :words(_) or (last is :close(_) and ends_in_bare_words(tokens[..tokens.size - 1]))
}

// True if each stretch that's clear of the end of a passage keeps the rules, just as it was given.
// `as_read` serves only to find its place, since a full stop by itself isn't shown as words.
pub spec fn others_may_show_as(
  tokens: [Token],
  shown: [Written],
  conventions: Conventions,
) -> Bool {
  opaque

  every at in 0..tokens.size {
    if is_clear_of_passage_end(tokens, at) {
      place = stretch_number(as_read(tokens, conventions.abbreviations), at)
      given_in(tokens).get(stretch_number(tokens, at)) is some(given)
        and shown.get(place) is some(written)
        and given.may_show_as(written, conventions)
    }
  }
}

// True if there are words at `at`, and they're neither the last of a passage nor cut off from those
// by a tag.
spec fn is_clear_of_passage_end(tokens: [Token], at: Int) -> Bool {
  tokens[at] is :words(_)
    and passage_ended_at(tokens, at) is none
    and every next in at + 1..tokens.size {
      if is_one_stretch(tokens, at, next) and tokens[next - 1] is :joint(:cut) {
        passage_ended_at(tokens, next) is none
      }
    }
}

// True if no words come between the two positions.
spec fn is_one_stretch(tokens: [Token], from: Int, to: Int) -> Bool {
  every at in from + 1..to { tokens[at] is not :words(_) }
}

// The number of the stretch whose words are at `at`.
spec fn stretch_number(tokens: [Token], at: Int) -> Int { given_in(tokens[..at]).size }
