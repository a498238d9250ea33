// Gathers the text between the pairs and code of a rich text, and finds the words that italic tags
// cut. A passage is a run of these fragments with only italic tags between them.

import unicode
import ./characters { is_in_unbroken_word, is_invisible }
import ./edges { has_period_before_separator, is_only_marks, marks_in, split_leading_marks }
import ./edges { without_trailing_marks }
import ./endings { quoted_marks_of }
import ./entities { EntityCuts, with_entities_masked }
import ./ignorable { first_seen, last_seen, without_last_ignorables }
import ./pairing { Part }
import ./tokens { Context, Passage }

pub data Fragment {
  typed: Text = "",
  // The same, byte for byte, but with its share of each entity masked. Marks are looked for here.
  masked: Text = "",
  // Whether code or a whole pair comes before it, so that marks at its start go with that.
  follows_piece: Bool = false,
  // The code or the end of a pair that comes after it.
  next: Part? = none,
  cut: Cut? = none,
  // The contexts of its words, and of the code after it.
  context: Context = Context {},
  code_context: Context = Context {},
  // Its passage, if it has the last words of that and they end in a period.
  passage: Passage? = none,
  // Whether it has those last words, and they end as "Mass.," does.
  has_period_before_separator: Bool = false,
}

// How to read a fragment that has part of a cut word. Its words run from `start` to `end`, and the
// marks outside those are pieces.
pub data Cut { continues_word: Bool, start: Size, end: Size }

// The last fragment of a passage that has words, where those end, and whether the last is cut.
type LastWords { at: Size, end: Size, is_cut: Bool }

pub fn fragments_of(parts: [Part]) -> List<Fragment> {
  var fragments: List<Fragment> = [Fragment {}], passage_at = 0
  for part in parts {
    last = fragments.size - 1
    match part.kind {
      :words | :tag | :quote_mark => fragments[last].typed.add(part.typed)
      :apostrophe => fragments[last].typed.add("’")
      :code | :opening(_) | :closing(_) => {
        if not is_italic_tag(part) {
          read_passage(edit fragments[passage_at..])
          passage_at = fragments.size
        }

        fragments[last].next = part
        fragments.push(Fragment { follows_piece: part.kind is not :opening(_) })
      }
    }
  }

  read_passage(edit fragments[passage_at..])
  fragments
}

fn is_italic_tag(part: Part) -> Bool {
  part.kind is :opening(markup) | :closing(markup) and markup.is_italic
}

// Reads the fragments as one text with no tags, which is what the positions here are in.
fn read_passage(edit fragments: [Fragment]) {
  // Most passages have no tag and no period, and so little to read.
  if fragments.size == 1 and not fragments[0].typed.has('.') {
    fragments[0].masked = with_entities_masked(fragments[0].typed)
    return
  }

  var untagged = ""
  untagged.reserve(fragments.sum(fragment => fragment.typed.size))
  for fragment in fragments { untagged.add(fragment.typed) }
  text = with_entities_masked(untagged)
  words_end = without_trailing_marks(text).size

  var to = 0, is_cut = false, last: LastWords? = none
  for at, edit fragment in fragments {
    from = to
    to += fragment.typed.size
    fragment.masked = text[from..to]
    if fragment.typed.chars.all(is_invisible) { continue }
    fragment.context.entity_cuts = EntityCuts {
      at_start: text[from] != untagged[from],
      at_end: text.get(to) != untagged.get(to),
    }

    continues_word = is_cut
    is_cut = fragment.is_cut_from(text[to..], continues_word)
    var end = if is_cut { to } else { from + without_trailing_marks(fragment.masked).size }
    if continues_word {
      // A cut word keeps all its periods, but for those that are pieces at the end of the passage.
      word_end = from + first_word(fragment.masked).size
      kept = words_end.clamp(from, word_end)
      if not is_cut { end = max(without_trailing_marks(text[..to]).size, kept) }
      fragment.cut = Cut { continues_word, start: 0, end: end - from }
      if end > from {
        last = LastWords { at, end, is_cut: is_cut or end <= word_end }
      }

      continue
    }

    if is_cut {
      start = fragment.leading_size(text[from..to + first_word(text[to..]).size])
      fragment.cut = Cut { continues_word, start, end: end - from }
    }

    if not is_only_marks(fragment.masked) { last = LastWords { at, end, is_cut } }
  }

  if fragments.size > 1 { find_quoted_marks(edit fragments, text[..words_end]) }

  words = last else return
  fragments[words.at].has_period_before_separator =
    has_period_before_separator(text[..words.end], text[words.end..])

  // As with no tags, a cut word has no full stop if even a ? follows it in a later fragment.
  if fragments.size > 1 and last_seen(text[..words.end]) == '.' {
    end = if words.is_cut { words_end } else { words.end }
    start = fragments[0].leading_size(text)
    fragments[words.at].passage = Passage {
      text: untagged[start..end],
      ends_in_cut_word: words.is_cut,
    }
  }
}

// If the words of a passage end in quote marks, or in those and a period, tells the fragment that
// has the last of them which marks they follow.
fn find_quoted_marks(edit fragments: [Fragment], words: Str) {
  front = without_last_ignorables(words).trim_suffix(".")
  end = unicode.split_suffix_where(front, is_invisible).0.size

  // Marks before the first words may not be written.
  var to = 0, start: Size? = none
  for edit fragment in fragments {
    from = to
    to += fragment.masked.size
    if to >= end {
      if start is some(at) {
        fragment.context.quoted_marks = quoted_marks_of(words[at..end])
      }

      return
    }

    if start is none and from + fragment.leading_size(fragment.masked) < to { start = from }
  }
}

// Returns true if code comes next, and isn't a blank field.
pub fn Fragment.is_before_code(self) -> Bool {
  @next is some(part) and part.kind is :code and not part.code().is_empty()
}

pub fn Fragment.is_before_quote_mark(self) -> Bool {
  @next is some(part) and part.kind is not :code and not is_italic_tag(part)
}

// Returns true if no space, and no mark that's a piece, comes before the fragment's words.
pub fn Fragment.begins_with_words(self) -> Bool {
  start = @cut?.start else @leading_size(@masked)
  first_seen(@masked) is some(c) and not c.is_space() and @masked[..start].chars.all(is_invisible)
}

// Returns the size of the marks that are pieces at the start of `text`, which begins with this
// fragment.
fn Fragment.leading_size(self, text: Str) -> Size {
  if @follows_piece { split_leading_marks(text).0.size } else { 0 }
}

// Returns true if the fragment ends in the middle of a word, counting the periods that touch it.
fn Fragment.is_cut_from(self, after: Str, continues_word: Bool) -> Bool {
  (before, word) = unicode.split_suffix_where(@masked, is_in_unbroken_word)
  next = first_seen(after) else return false
  if last_seen(word) is none or not is_in_unbroken_word(next) { return false }
  if continues_word and before.is_empty() { return true }
  if word.chars.any(c => c is not '.' and not is_invisible(c)) { return true }

  // Periods can begin a word, as in ".NET", but a lone one goes with the piece before it.
  is_lone = is_only_marks(@masked) and marks_in(@masked).size == 1
  next is not '.' and not (is_lone and @follows_piece)
}

fn first_word(text: Str) -> Str { unicode.split_prefix_where(text, is_in_unbroken_word).0 }
