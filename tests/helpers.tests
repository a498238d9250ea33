import punctuate { Piece, american, british, french, german, render }
import random
import punctuate/html { to_html }

pub fn us(piece: Piece) -> Text { render(piece, american).text() }
pub fn uk(piece: Piece) -> Text { render(piece, british).text() }
pub fn de(piece: Piece) -> Text { render(piece, german).text() }
pub fn html(piece: Piece) -> Text { to_html(render(piece, american)).into_text() }

// Shows a no-break space as ~, and a narrow one as ^.
pub fn visible(output: Str) -> Text { output.replace("\u{a0}", "~").replace("\u{202f}", "^") }

pub fn fr(piece: Piece) -> Text { visible(render(piece, french).text()) }

pub fn pick<T: Copy>(edit rng: random.Rng, choices: [T]) -> T { choices[rng.below(choices.size)] }
