// Assembles sentences from quotations, titles and asides. Build a `Piece` with the functions here,
// and then `render` it by a locale's conventions.

pub module

import unicode
import ./conventions as locale
import ./prose
import ./tokens { Enclosure, Token, Words }
import ./typeset { typeset }

pub type Pairs = locale.Pairs

pub type Conventions = locale.Conventions
pub type Pair = locale.Pair
pub type Prose = prose.Prose
pub type Span = prose.Span
pub type Role = prose.Role

pub const american: Conventions = locale.american
pub const british: Conventions = locale.british
pub const german: Conventions = locale.german

// Part of a text. It belongs to no locale, so one piece can be rendered in several.
pub type Piece { body: List<Token> = [] }

pub const empty: Piece = Piece {}

// Returns true if the piece has no words. Such a piece renders as nothing.
pub fn Piece.is_empty(self) -> Bool { @body.is_empty() }

// Ordinary words, without the whitespace around them.
pub fn text(words: Str) -> Piece {
  if words.chars.all(c => c.is_space() or unicode.is_default_ignorable(c)) { return empty }
  Piece { body: [:words(Words { text: unicode.trim(words), kind: :ordinary })] }
}

// Text that comes out exactly as it's given, such as a name, an address or a command.
pub fn verbatim(exact: Str) -> Piece {
  if exact.is_empty() { return empty }
  Piece { body: [:words(Words { text: exact, kind: :verbatim })] }
}

// Pieces one after another, with a space between their words.
pub fn group(take pieces: List<Piece>) -> Piece {
  var whole = Piece {}
  for piece in take pieces { whole.body.append(take piece.body) }
  whole
}

// A quotation, whose marks depend on how many others it's inside.
pub fn quote(take pieces: List<Piece>) -> Piece { enclose(:quote, group(pieces)) }

// A remark in parentheses, or in square brackets if it's inside another.
pub fn aside(take pieces: List<Piece>) -> Piece { enclose(:aside, group(pieces)) }

// Italics, or upright type if it's inside italics.
pub fn italic(take pieces: List<Piece>) -> Piece { enclose(:italic, group(pieces)) }

// The title of a whole work, such as a book or a film, which is set in italics.
pub fn title(name: Str) -> Piece { italic([text(name)]) }

// The title of a short work, such as an article or a song, which is set in quote marks.
pub fn quoted_title(name: Str) -> Piece { quote([text(name)]) }

pub fn Piece.render(self, conventions: Conventions) -> Prose {
  Prose { spans: typeset(@body, conventions) }
}

fn enclose(enclosure: Enclosure, take inner: Piece) -> Piece {
  if inner.is_empty() { return empty }

  var body = take inner.body
  body.insert(0, :open(enclosure))
  body.push(:close)
  Piece { body }
}
