// Finds which words of a rich text touch those before them, so that a locale's spaces can go where
// they would without the tags.

import unicode
import ./characters { is_mark }
import ./entities { stand_in }
import ./fragments { Fragment }
import ./ignorable { add_without_ignorables, first_seen }
import ./marks { Mark }
import ./spacing { are_one_run, is_inside_word }
import ./tokens { Contact, Context }

// All the marks that stand together at some place, and there may be none. Those from `inner_at` on
// are inside a word.
type Marks { follow_word: Bool, inner_at: Size, end: Size }

// How a fragment's words meet those before them, and all that any code after it needs to know.
pub data Contacts { of_words: Contact = :apart, of_code: Context = Context {} }

// Returns the contacts of each fragment.
pub fn contacts_of(fragments: [Fragment]) -> List<Contacts> {
  var contacts = List.filled(fragments.size, Contacts {})
  if fragments.size == 1 { return contacts }

  (text, bounds) = text_for_spacing(fragments)
  var marks = marks_around(text, 0)
  for at, fragment in fragments {
    (start, end) = bounds[at]
    if fragment.begins_with_words() { contacts[at].of_words = contact_at(text, start, edit marks) }
    if fragment.is_before_code() {
      contacts[at].of_code = Context {
        contact: contact_at(text, end, edit marks),
        is_touched_code: first_seen(text[end + 1..]) is some(c) and not c.is_space(),
      }
    }
  }

  contacts
}

// Returns the text with no tags or invisible characters, and where each fragment starts and ends
// there. Code is one character of a word, and a paired quote mark parts words as a space does.
fn text_for_spacing(fragments: [Fragment]) -> (Text, List<(Size, Size)>) {
  var text = "", bounds = List<(Size, Size)>()
  text.reserve(fragments.sum(fragment => fragment.to - fragment.from + 1))
  for fragment in fragments {
    start = text.size
    add_without_ignorables(fragment.masked(), edit text)
    bounds.push((start, text.size))
    if fragment.is_before_code() { text.push_char(stand_in) }
    if fragment.is_before_quote_mark() { text.push(' ') }
  }

  (text, bounds)
}

// `marks` are those around the last place that was asked about. They're kept, since tags may cut a
// long row of marks many times.
fn contact_at(text: Str, at: Size, edit marks: Marks) -> Contact {
  if at > marks.end { marks = marks_around(text, at) }
  if not marks.follow_word { return :apart }

  if at > marks.inner_at and Mark.of_glyph(Char(text[at - 1])) is some(mark) {
    :linked_by(mark)
  } else {
    :touching
  }
}

fn marks_around(text: Str, at: Size) -> Marks {
  (run, after) = unicode.split_prefix_where(text[at..], is_mark)
  end = at + run.size
  var before = unicode.split_suffix_where(text[..at], is_mark).0
  follow_word = before.next_back() is some(c) and not c.is_space()

  // Only the last of them can be inside a word, with those that share its space.
  var inner_at = end, front = text[..end]
  if front.next_back() is some(last) and is_mark(last) and is_inside_word(last, after) {
    inner_at = unicode.split_suffix_where(text[..end], c => are_one_run(last, c)).0.size
  }

  Marks { follow_word, inner_at, end }
}
