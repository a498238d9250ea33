import punctuate { Conventions, Piece, american, british, french, german, render }
import random
import punctuate/html { to_html }

pub fn us(piece: Piece) -> Text { render(piece, american).text() }
pub fn uk(piece: Piece) -> Text { render(piece, british).text() }
pub fn de(piece: Piece) -> Text { render(piece, german).text() }
pub fn html(piece: Piece) -> Text { to_html(render(piece, american)).into_text() }

// Shows a no-break space as ~, and a narrow one as ^.
pub fn visible(output: Str) -> Text { output.replace("\u{a0}", "~").replace("\u{202f}", "^") }

pub fn fr(piece: Piece) -> Text { visible(render(piece, french).text()) }

pub fn pick<T: Copy>(edit rng: random.Rng, choices: [T]) -> T { choices[rng.below(choices.size)] }

// Shows italics between stars, so that they can't be taken for tags that stayed as typed.
pub fn starred(piece: Piece, conventions: Conventions = american) -> Text {
  var output = ""
  for spans in render(piece, conventions).spans.chunks_by(span => span.is_italic) {
    words = spans.map(span => span.text).join("")
    output.add(if spans[0].is_italic { "*{words}*" } else { words })
  }

  visible(output)
}

// Puts a few pairs of tags anywhere in the text.
pub fn with_tags(edit rng: random.Rng, text: Str) -> Text {
  var tagged = "", is_open = false
  for c in text.chars {
    if rng.below(5) == 0 {
      tagged.add(if is_open { "</i>" } else { "<i>" })
      is_open = not is_open
    }

    tagged.push_char(c)
  }

  if is_open { tagged + "</i>" } else { tagged }
}
