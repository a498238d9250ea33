import punctuate { Conventions, Piece, american, british, comma, french, german, quote, render }
import punctuate { rich_text, sentence, text }
import random
import punctuate/html { to_html }

pub fn us(piece: Piece) -> Text { render(piece, american).text() }
pub fn uk(piece: Piece) -> Text { render(piece, british).text() }
pub fn de(piece: Piece) -> Text { render(piece, german).text() }
pub fn html(piece: Piece) -> Text { to_html(render(piece, american)).into_text() }

// Shows a no-break space as ~, and a narrow one as ^.
pub fn visible(output: Str) -> Text { output.replace("\u{a0}", "~").replace("\u{202f}", "^") }

pub fn fr(piece: Piece) -> Text { visible(render(piece, french).text()) }

pub fn pick<T: Copy>(edit rng: random.Rng, choices: [T]) -> T { choices[rng.below(choices.size)] }

// Shows italics between stars, so that they can't be taken for tags that stayed as typed.
pub fn starred(piece: Piece, conventions: Conventions = american) -> Text {
  var output = ""
  for spans in render(piece, conventions).spans.chunks_by(span => span.is_italic) {
    words = spans.map(span => span.text).join("")
    output.add(if spans[0].is_italic { "*{words}*" } else { words })
  }

  visible(output)
}

// Shows a rich text by itself.
pub fn rich(typed: Str, conventions: Conventions = american) -> Text {
  starred(rich_text(typed), conventions)
}

// Shows a sentence of a rich text.
pub fn rich_sentence(typed: Str) -> Text { starred(sentence([rich_text(typed)])) }

// Shows the piece as the last words of a quotation whose sentence goes on.
pub fn she_said(piece: Piece, conventions: Conventions = american) -> Text {
  starred(sentence([quote([piece]), comma, text("she said")]), conventions)
}

// How often a tag comes before a character, and whether several can, which makes empty pairs.
pub table Tagging | one_in: Size | can_repeat: Bool {
  sparse          | 5            | false
  dense           | 2            | true
}

// Puts pairs of tags anywhere in the text.
pub fn with_tags(edit rng: random.Rng, plain: Str, tagging: Tagging = :sparse) -> Text {
  var tagged = "", is_open = false
  for c in plain.chars {
    while rng.below(tagging.one_in) == 0 {
      tagged.add(if is_open { "</i>" } else { "<i>" })
      is_open = not is_open
      if not tagging.can_repeat { break }
    }

    tagged.push_char(c)
  }

  if is_open { tagged + "</i>" } else { tagged }
}
