// Decides whether the period that ends a passage of rich text is a full stop. The last words can't
// tell by themselves, since a tag may have cut them off from the rest, and `rich_text` can't, since
// it depends on the locale.

import ./piles { are_last_words }
import ./tokens { Passage, Token, Words }
import ./typed { is_in_unbroken_word, without_full_stop, without_last_period }

// Returns the tokens with the full stop of each cut word as a mark. A period that its passage shows
// to be no full stop is fixed in its words, as `abbreviation` would fix it.
pub fn with_periods_read(tokens: [Token], abbreviations: [Text]) -> List<Token> {
  var out = List<Token>(), is_at_cut = false, has_full_stop = false
  out.reserve(tokens.size + 1)

  // How many italics have opened in the middle of the latest word, and haven't closed.
  var open_in_word = 0
  for at, token in tokens {
    if token is :words(words) and passage_ended_by(words, tokens[at + 1..]) is some(passage) {
      has_full_stop = write_last_words(words, passage, abbreviations, edit out)
    } else {
      out.push(token)
      if token is :words(_) { has_full_stop = false }
    }

    match token {
      :joint(:cut) => is_at_cut = true
      :open(_) if is_at_cut => open_in_word += 1
      :words(words) => {
        if not (is_at_cut and words.text.chars.all(is_in_unbroken_word)) { open_in_word = 0 }
        is_at_cut = false
      }
      :close(_) if open_in_word > 0 => {
        open_in_word -= 1

        // The full stop absorbs this one, and so meets later marks as if the italics weren't there.
        if has_full_stop { out.push(:mark(:period)) }
      }
      else => {}
    }
  }

  out
}

// Returns the passage that these words end, if they're in a place to have a full stop.
fn passage_ended_by(words: Words, after: [Token]) -> read Passage? {
  :passage(passage) = try after.first_where(token => token is not :mark(_)) else return none
  if words.kind is :ordinary and are_last_words(after) { passage } else { none }
}

// Returns true if it wrote the period that ends the words as a mark.
fn write_last_words(
  words: Words,
  passage: Passage,
  abbreviations: [Text],
  edit out: List<Token>,
) -> Bool {
  if without_full_stop(passage.text, abbreviations) is none {
    out.push(:words(Words { ..words, kind: :abbreviation }))
    return false
  }

  // A word that no tag cuts may still be an initial by itself, so `settle` judges that one.
  if passage.ends_in_cut_word and without_last_period(words.text) is some(rest) {
    if not rest.is_empty() {
      out.push(:words(Words { ..words, text: rest }))
      out.push(:mark(:period))
      return true
    }

    // The period takes the place of its cut. If it's all that its italics hold, it stays as words.
    if out.last() is some(:joint(_)) {
      _ = out.pop()
      out.push(:mark(:period))
      return true
    }
  }

  out.push(:words(words))
  false
}
