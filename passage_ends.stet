// Finds how each passage of a rich text ends, which its last fragment can't tell by itself.

import ./characters { without_last_invisibles }
import ./edges { has_period_before_separator, is_only_marks, without_trailing_marks }
import ./endings { quoted_marks_of }
import ./fragments { Fragment, count_in_passage }
import ./ignorable { last_seen, without_last_ignorables }
import ./marks { MarkSet, no_marks }
import ./tokens { Passage }

// What one fragment has of the end of its passage. Most have none of it.
pub data PassageEnd {
  // Whether it has the last words, and they end as "Mass.," does.
  has_period_before_separator: Bool = false,
  // The text to judge their period by, if it has the last words and they end in one.
  to_judge: Passage? = none,
  // If it has the last of the quote marks that end the passage, the marks just before those.
  quoted_marks: MarkSet = no_marks,
}

// Returns one for each fragment.
pub fn passage_ends_of(fragments: [Fragment]) -> List<PassageEnd> {
  var ends = List.filled_by(fragments.size, _ => PassageEnd {}), first = 0
  while first < fragments.size {
    count = count_in_passage(fragments[first..])
    share_out_end(fragments[first..first + count], edit ends[first..first + count])
    first += count
  }

  ends
}

// From here on, the fragments are those of one passage.
fn share_out_end(fragments: [Fragment], edit ends: [PassageEnd]) {
  // Most passages have no tag and no period, and so nothing to find.
  has_tags = fragments.size > 1
  if not has_tags and not fragments[0].typed().has('.') { return }

  if fragments.find_last_where(has_words) is some(at) {
    (words, after) = split_after_words(fragments[at])
    ends[at].has_period_before_separator = has_period_before_separator(words, after)
    if has_tags and last_seen(words) == '.' {
      ends[at].to_judge = passage_to_judge(fragments[0], fragments[at], words)
    }
  }

  if has_tags and find_quoted_marks(fragments) is some((at, marks)) {
    ends[at].quoted_marks = marks
  }
}

// Returns true if the fragment has more than marks, or has a period of a cut word.
fn has_words(fragment: Fragment) -> Bool {
  if fragment.cut is some(cut) and cut.continues_word { return cut.end > 0 }
  not fragment.is_gap() and not is_only_marks(fragment.masked())
}

// Splits the fragment's whole passage, masked, where the fragment's words end.
fn split_after_words(fragment: Fragment) -> (Str, Str) {
  at = fragment.from + (fragment.cut?.end else without_trailing_marks(fragment.masked()).size)
  (fragment.passage.masked[..at], fragment.passage.masked[at..])
}

// `last` has the passage's last words, and `words` is the passage up to their end.
fn passage_to_judge(first: Fragment, last: Fragment, words: Str) -> Passage {
  whole = first.passage
  ends_in_cut_word = last.ends_in_cut_word()

  // As with no tags, a cut word has no full stop if even a ? follows it in a later fragment.
  end = if ends_in_cut_word { whole.words().size } else { words.size }
  Passage { text: whole.typed[first.leading_size(whole.masked)..end], ends_in_cut_word }
}

// If the passage's words end in quote marks, or in those and a period, returns which fragment has
// the last of them, and which marks they follow.
fn find_quoted_marks(fragments: [Fragment]) -> (Size, MarkSet)? {
  words = without_last_ignorables(fragments[0].passage.words())
  quoted = without_last_invisibles(words.trim_suffix("."))
  at = try fragments.find_where(fragment => fragment.to >= quoted.size)

  // Marks before the first words may not be written.
  first = try fragments[..at].first_where(
    fragment => fragment.leading_size(fragment.masked()) < fragment.masked().size
  )
  (at, quoted_marks_of(quoted[first.from..]))
}
