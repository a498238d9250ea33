// The flat form in which pieces are kept until they're rendered. Since it isn't a tree, nothing
// recurses, and nesting needs no limit.

import ./entities { EntityCuts }
import ./marks { Mark, MarkSet, no_marks }

// An `exact_quote` holds only verbatim text, and a `remark` is set off by commas or dashes.
pub type Enclosure = quote | exact_quote | aside | italic | sentence | remark

pub type WordKind = ordinary | abbreviation | verbatim

// A run of the caller's text, which may have spaces in it. Words in an `uppercase` stay as typed
// until they're written, since the locale's abbreviations and special capitals go by that spelling.
pub data Words {
  text: Text,
  kind: WordKind,
  is_in_uppercase: Bool = false,
  context: Context = Context {},
}

// What the rules need to know of the rest of a rich text, to read some of its words.
pub data Context {
  contact: Contact = :apart,
  entity_cuts: EntityCuts = EntityCuts {},
  // If the words have the last of the quote marks that end a passage, the marks just before those.
  quoted_marks: MarkSet = no_marks,
  // Whether the words are code that touches what's typed after it, to which it counts as a letter.
  is_touched_code: Bool = false,
}

// How words meet the word that's typed before them, tags aside. They touch it even if marks come
// between. A link is such a mark that's inside a word, as the colon of "10:<i>30</i>" is.
pub type Contact = apart | touching | linked_by(Mark)

// The words of a rich text since its last quote pair or code, without their italic tags.
pub data Passage { text: Text, ends_in_cut_word: Bool }

// What takes the place of the space before the next words. At a `cut`, which has no space, an
// italic tag was typed in the middle of a word.
pub type Joint = no_break | no_space | cut

// A `close` ends the innermost enclosure that's open. A `remark_end` is the mark that the package
// puts after a remark, which the caller didn't ask for as such. A `seam` says that the words before
// and after it were typed in one rich text. A `passage` follows its last words and their marks, if
// those words end in a period.
pub type Token =
  | words(Words)
  | mark(Mark)
  | remark_end(Mark)
  | joint(Joint)
  | seam
  | passage(Passage)
  | open(Enclosure)
  | close(Enclosure)

// How many more enclosures the tokens open than they close.
pub spec fn left_open(tokens: [Token]) -> Int {
  tokens.sum(token => if token is :open(_) { 1 } else if token is :close(_) { -1 } else { 0 })
}

// The runs of words among the tokens, in order.
pub spec fn words_in(tokens: [Token]) -> [Words] {
  tokens.filter_map(token => if token is :words(words) { some(words) } else { none })
}

// The verbatim texts among the tokens, in order.
pub spec fn verbatim_in(tokens: [Token]) -> [Text] {
  words_in(tokens)
    .filter_map(words => if words.kind is :verbatim { some(words.text) } else { none })
}

// The token as it is inside an `uppercase`.
pub spec fn marked_as_uppercase(token: Token) -> Token {
  if token is :words(words) { :words(Words { ..words, is_in_uppercase: true }) } else { token }
}

// The caller's question and exclamation marks among the tokens, in order.
pub spec fn tones_in(tokens: [Token]) -> [Mark] {
  tokens.filter_map(token => if token is :mark(mark) and mark is :question | :exclamation {
    some(mark)
  } else {
    none
  })
}

// True if every mark, joint and close has words before it, with no enclosure opened in between. So
// no enclosure is empty or begins with a mark, and nor does the whole.
pub spec fn is_anchored(tokens: [Token]) -> Bool {
  every at in 0..tokens.size {
    tokens[at] is :words(_) | :open(_) or (at > 0 and tokens[at - 1] is not :open(_))
  }
}

// True if a separator comes after the last words.
pub spec fn ends_in_separator(tokens: [Token]) -> Bool {
  last = tokens.last() else return false
  last is not :words(_) and (is_separator(last) or ends_in_separator(tokens[..tokens.size - 1]))
}

// The tokens, less the separators that come after the last words.
pub spec fn without_last_separators(tokens: [Token]) -> [Token] {
  claim not ends_in_separator(result)

  last = tokens.last() else return []
  if last is :words(_) { return tokens }

  before = without_last_separators(tokens[..tokens.size - 1])
  if is_separator(last) { before } else { before + [last] }
}

pub spec fn is_separator(token: Token) -> Bool {
  token is :remark_end(_) or (token is :mark(mark) and mark.is_separator)
}
