// Gathers the text between the pairs and code of a rich text into fragments, and finds the words
// that italic tags cut.

import unicode
import ./characters { is_in_unbroken_word, is_invisible }
import ./edges { is_only_marks, marks_in, split_leading_marks, without_trailing_marks }
import ./entities { EntityCuts, with_entities_masked }
import ./ignorable { first_seen, last_seen }
import ./pairing { Part }

// A passage as one text, without its tags.
pub data Untagged {
  typed: Text,
  // The same, byte for byte, with its entities masked. Marks are looked for here.
  masked: Text,
}

// The share of a passage that lies between `from` and `to`.
pub data Fragment {
  passage: read Untagged,
  from: Size,
  to: Size,
  // Whether code or a whole pair comes before it, so that marks at its start go with that.
  follows_piece: Bool,
  // The code or the end of a pair that comes after it.
  next: Part?,
  cut: Cut? = none,
}

// How to read a fragment that has part of a cut word. Its words run from `start` to `end`, and the
// marks outside those are pieces.
pub data Cut { continues_word: Bool, leaves_word_open: Bool, start: Size, end: Size }

pub fn passages_of(parts: [Part]) -> List<Untagged> {
  var passages = List<Untagged>(), typed = ""
  for part in parts {
    if text_of(part) is some(text) {
      typed.add(text)
    } else if not is_italic_tag(part) {
      passages.push(Untagged(replace(edit typed, "")))
    }
  }

  passages.push(Untagged(typed))
  passages
}

fn Untagged.new(take typed: Text) -> Untagged {
  masked = with_entities_masked(typed)
  Untagged { typed, masked }
}

// Returns the masked passage without the last marks that are pieces.
pub fn Untagged.words(self) -> Str { without_trailing_marks(@masked) }

// `passages` are those of the same parts.
pub fn fragments_of(parts: [Part], passages: [Untagged]) -> List<Fragment> {
  var fragments = List<Fragment>(), passage_at = 0, from = 0, to = 0, follows_piece = false
  for part in parts {
    if text_of(part) is some(text) {
      to += text.size
      continue
    }

    fragments.push(Fragment { passage: passages[passage_at], from, to, follows_piece, next: part })
    if not is_italic_tag(part) {
      passage_at += 1
      to = 0
    }

    from = to
    follows_piece = part.kind is not :opening(_)
  }

  fragments.push(Fragment { passage: passages[passage_at], from, to, follows_piece, next: none })

  var first = 0
  while first < fragments.size {
    count = count_in_passage(fragments[first..])
    if count > 1 { find_cuts(edit fragments[first..first + count]) }
    first += count
  }

  fragments
}

// Returns how many of the fragments are in the first one's passage.
pub fn count_in_passage(fragments: [Fragment]) -> Size {
  last = fragments.find_where(fragment => not (fragment.next is some(part) and is_italic_tag(part)))
  (last else panic("nothing follows the last fragment")) + 1
}

// Returns what a part adds to its fragment, or none if it ends the fragment.
fn text_of(part: Part) -> Str? {
  match part.kind {
    :words | :tag | :quote_mark => part.typed
    :apostrophe => "’"
    :code | :opening(_) | :closing(_) => none
  }
}

fn is_italic_tag(part: Part) -> Bool {
  part.kind is :opening(markup) | :closing(markup) and markup.is_italic
}

pub fn Fragment.typed(self) -> Str { @passage.typed[@from..@to] }

pub fn Fragment.masked(self) -> Str { @passage.masked[@from..@to] }

// Returns true if it has only spaces and ignorable characters, or no text at all.
pub fn Fragment.is_gap(self) -> Bool { @typed().chars.all(is_invisible) }

pub fn Fragment.entity_cuts(self) -> EntityCuts {
  EntityCuts { at_start: @passage.is_masked_at(@from), at_end: @passage.is_masked_at(@to) }
}

fn Untagged.is_masked_at(self, at: Size) -> Bool { @masked.get(at) != @typed.get(at) }

// Returns true if code comes next, and isn't a blank field.
pub fn Fragment.is_before_code(self) -> Bool {
  @next is some(part) and part.kind is :code and not part.code().is_empty()
}

pub fn Fragment.is_before_quote_mark(self) -> Bool {
  @next is some(part) and part.kind is not :code and not is_italic_tag(part)
}

// Returns true if no space, and no mark that's a piece, comes before the fragment's words.
pub fn Fragment.begins_with_words(self) -> Bool {
  leading = @masked()[..@cut?.start else @leading_size(@masked())]
  first_seen(@masked()) is some(c) and not c.is_space() and leading.chars.all(is_invisible)
}

// Returns the size of the marks that are pieces at the start of `text`, which begins with this
// fragment.
pub fn Fragment.leading_size(self, text: Str) -> Size {
  if @follows_piece { split_leading_marks(text).0.size } else { 0 }
}

// Returns true if the fragment's last word is one that a tag cuts.
pub fn Fragment.ends_in_cut_word(self) -> Bool {
  @cut is some(cut) and (cut.leaves_word_open or cut.end <= first_word(@masked()).size)
}

// The fragments are those of one passage.
fn find_cuts(edit fragments: [Fragment]) {
  last_marks_at = fragments[0].passage.words().size
  var is_word_open = false
  for edit fragment in fragments {
    if fragment.is_gap() { continue }

    fragment.cut = if is_word_open {
      fragment.later_cut(last_marks_at)
    } else {
      fragment.first_cut()
    }

    is_word_open = fragment.cut is some(cut) and cut.leaves_word_open
  }
}

// Returns the cut of a fragment that continues no word, if it begins one that goes on.
fn Fragment.first_cut(self) -> Cut? {
  if not @leaves_word_open(continues_word: false) { return none }

  rest_of_word = first_word(@passage.masked[@to..])
  start = @leading_size(@passage.masked[@from..@to + rest_of_word.size])
  Cut { continues_word: false, leaves_word_open: true, start, end: @masked().size }
}

// Returns the cut of a fragment that continues a word. The marks that are pieces at the end of its
// passage begin at `last_marks_at`.
fn Fragment.later_cut(self, last_marks_at: Size) -> Cut {
  if @leaves_word_open(continues_word: true) {
    return Cut { continues_word: true, leaves_word_open: true, start: 0, end: @masked().size }
  }

  // Its own last marks are read with all that's before them. But the cut word keeps its periods,
  // unless they're among the passage's last marks.
  unmarked_size = without_trailing_marks(@passage.masked[..@to]).size - @from
  cut_word_size = (last_marks_at - @from).clamp(0, first_word(@masked()).size)
  end = max(unmarked_size, cut_word_size)
  Cut { continues_word: true, leaves_word_open: false, start: 0, end }
}

// Returns true if the fragment ends in the middle of a word, counting the periods that touch it.
fn Fragment.leaves_word_open(self, continues_word: Bool) -> Bool {
  next = first_seen(@passage.masked[@to..]) else return false
  if not is_in_unbroken_word(next) { return false }

  (before, word) = unicode.split_suffix_where(@masked(), is_in_unbroken_word)
  if last_seen(word) is none { return false }
  if continues_word and before.is_empty() { return true }
  if word.chars.any(c => c is not '.' and not is_invisible(c)) { return true }

  // Periods can begin a word, as in ".NET", but a lone one goes with the piece before it.
  is_lone = is_only_marks(@masked()) and marks_in(@masked()).size == 1
  next is not '.' and not (is_lone and @follows_piece)
}

fn first_word(text: Str) -> Str { unicode.split_prefix_where(text, is_in_unbroken_word).0 }
