// Words that look the same, but have combining accents or soft hyphens in them.

import punctuate { Conventions, french, sentence, text }
import unicode
import ./helpers { she_said, us }

test "an abbreviation isn't found in the middle of such a word" {
  word = each("Montre\u{301}al", "Want\u{ad}ed")
  expect she_said(text("{word}.")) == "“{word},” she said."
}

test "an abbreviation with a combining accent keeps its period" {
  words = each("Zola, E\u{301}.", "La 2e e\u{301}d.", "Les E\u{301}.U.")
  expect she_said(text(words), french) == "«~{words}~», she said."
}

test "such a word keeps its own capitals" {
  word = each("e\u{301}Bay", "i\u{ad}Phone")
  expect us(sentence([text(word)])) == "{word}."
}

table Fragment | typed: Str {
  accented     | "é"
  capital      | "É"
  letter       | "d"
  listed       | "al"
  stop         | "."
  gap          | " "
  comma        | ", "
}

type Fragments = List<Fragment> where it.size <= 6

fn spelled(words: Str, is_composed: Bool) -> Text {
  if is_composed { unicode.nfc(words) } else { unicode.nfd(words) }
}

test "how accents are encoded, in a text or a locale's list, changes nothing else" (
  fragments: Fragments,
) {
  words = fragments.map(fragment => fragment.typed).join("") + each(".", " éd.")
  is_composed = each(true, false)
  is_list_composed = each(true, false)
  abbreviations = french.abbreviations.map(listed => spelled(listed, is_list_composed))
  found = she_said(text(spelled(words, is_composed)), Conventions { ..french, abbreviations })
  expect found == spelled(she_said(text(words), french), is_composed)
}
