// Decides whether the period that ends a passage of rich text is a full stop. The last words can't
// tell by themselves, since a tag may have cut them off from the rest, and `rich_text` can't, since
// it depends on the locale.

import ./characters { is_in_unbroken_word }
import ./entities { with_entities_masked }
import ./full_stops { without_full_stop, without_last_period }
import ./piles { are_last_words }
import ./readings { as_read, ends_in_bare_words, ends_in_cut, read_by_passage }
import ./stretches { essentials_of }
import ./tokens { Passage, Token, Words, ends_in_separator, is_anchored, left_open }
import ./tokens { verbatim_in, words_in }

// Returns the tokens with the full stop of each cut word as a mark. A period that its passage shows
// to be no full stop is fixed in its words, as `abbreviation` would fix it.
pub fn with_periods_read(tokens: [Token], abbreviations: [Text]) -> List<Token> {
  claim if is_anchored(tokens) { is_anchored(result) }
  claim left_open(result) == left_open(tokens) and verbatim_in(result) == verbatim_in(tokens)
  claim if ends_in_separator(result) { ends_in_separator(tokens) }

  // No other mark and no enclosure is added, lost or moved.
  claim frame_of(result) == frame_of(tokens)

  // No words change but the last of a passage.
  spec wanted = as_read(tokens, abbreviations)
  claim essentials_of(result) == essentials_of(wanted)

  // Rule 3, for the locale's list: no period is taken from the words.
  claim if tokens.all(token => is_listed_if_passage(token, abbreviations)) {
    texts_in(result) == texts_in(tokens)
  }

  var out = List<Token>(), is_at_cut = false, has_full_stop = false
  out.reserve(tokens.size + 1)

  // How many italics have opened in the middle of the latest word, and haven't closed.
  var open_in_word = 0
  for at, token in tokens {
    invariant if is_anchored(tokens) { is_anchored(out) }
    invariant if is_anchored(tokens) and out.last() is none | some(:open(_)) {
      at == 0 or tokens[at - 1] is :open(_)
    }

    invariant left_open(out) == left_open(tokens[..at])
    invariant verbatim_in(out) == verbatim_in(tokens[..at])
    invariant if ends_in_separator(out) { ends_in_separator(tokens[..at]) }
    invariant frame_of(out) == frame_of(tokens[..at])
    invariant if tokens.all(each => is_listed_if_passage(each, abbreviations)) {
      texts_in(out) == texts_in(tokens[..at])
    }

    invariant essentials_of(out) == essentials_of(wanted[..at])
    invariant ends_in_cut(out) == ends_in_cut(tokens[..at])
    invariant tokens.get(at) is some(:mark(_) | :passage(_))
      or (ends_in_bare_words(out) == ends_in_bare_words(tokens[..at])
        and not (has_full_stop and ends_in_bare_words(out)))

    prove essentials_of(wanted[..at + 1])
      == essentials_of(wanted[..at]) + essentials_of([wanted[at]])
    if token is :words(words) and passage_ended_by(words, tokens[at + 1..]) is some(passage) {
      has_full_stop = write_last_words(words, passage, abbreviations, edit out)
    } else {
      out.push(token)
      if token is :words(_) { has_full_stop = false }
    }

    match token {
      :joint(:cut) => is_at_cut = true
      :open(_) if is_at_cut => open_in_word += 1
      :words(words) => {
        if not (is_at_cut and is_unbroken(words)) { open_in_word = 0 }
        is_at_cut = false
      }
      :close(_) if open_in_word > 0 => {
        open_in_word -= 1

        // The full stop absorbs this one, and so meets later marks as if the italics weren't there.
        if has_full_stop { out.push(:mark(:period)) }
      }
      else => {}
    }
  }

  out
}

// Returns the passage that these words end, if they're in a place to have a full stop.
fn passage_ended_by(words: Words, after: [Token]) -> read Passage? {
  :passage(passage) = try after.first_where(token => token is not :mark(_)) else return none
  if words.kind is :ordinary and are_last_words(after) { passage } else { none }
}

// Returns true if it wrote the period that ends the words as a mark.
fn write_last_words(
  words: Words,
  passage: Passage,
  abbreviations: [Text],
  edit out: List<Token>,
) -> Bool {
  claim if words.kind is :ordinary { verbatim_in(out) == verbatim_in(old out) }
  claim frame_of(out) == frame_of(old out) and left_open(out) == left_open(old out)
  claim if is_anchored(old out) { is_anchored(out) }
  claim out.last() is some(:words(_) | :mark(:period)) and not ends_in_separator(out)
  claim if is_listed_if_passage(:passage(passage), abbreviations) {
    texts_in(out) == texts_in(old out) + [words.text]
  }

  claim essentials_of(out)
    == essentials_of(old out)
      + essentials_of([read_by_passage(words, passage, ends_in_cut(old out), abbreviations)])

  if without_full_stop(passage.text, abbreviations) is none {
    out.push(:words(Words { ..words, kind: :abbreviation }))
    return false
  }

  // A word that no tag cuts may still be an initial by itself, so `settle` judges that one.
  if passage.ends_in_cut_word and without_last_period(words.text) is some(rest) {
    if not rest.is_empty() {
      out.push(:words(Words { ..words, text: rest }))
      out.push(:mark(:period))
      return true
    }

    // The period takes the place of its cut. If it's all that its italics hold, it stays as words.
    if ends_with_cut(out) {
      _ = out.pop()
      out.push(:mark(:period))
      return true
    }
  }

  out.push(:words(words))
  false
}

// Returns true if the words are all one word that a tag can cut, or part of one.
fn is_unbroken(words: Words) -> Bool {
  with_entities_masked(words.text, words.context.entity_cuts).chars.all(is_in_unbroken_word)
}

// Returns true if the tokens end with a cut, and only closes come between that and their last
// words.
fn ends_with_cut(tokens: [Token]) -> Bool {
  claim result == ends_in_cut(tokens)
  claim if result {
    tokens.last() is some(:joint(_)) and not ends_in_separator(tokens[..tokens.size - 1])
  }

  if tokens.last() is not some(:joint(:cut)) { return false }

  var end = tokens.size - 1
  while end > 0 and tokens[end - 1] is :close(_) { end -= 1 }

  tokens[..end].last() is some(:words(_))
}

// The enclosures, and the marks but periods, in order.
spec fn frame_of(tokens: [Token]) -> [Token] {
  tokens.filter(token => token is not :words(_) | :joint(_) | :mark(:period))
}

spec fn texts_in(tokens: [Token]) -> [Text] { words_in(tokens).map(words => words.text) }

spec fn is_listed_if_passage(token: Token, abbreviations: [Text]) -> Bool {
  :passage(passage) = token else return true
  abbreviations.any(listed => passage.text == listed or passage.text.ends_with(" " + listed))
}
