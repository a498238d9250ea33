import punctuate { Piece, american, british, german, render }

pub fn us(piece: Piece) -> Text { render(piece, american).text() }
pub fn uk(piece: Piece) -> Text { render(piece, british).text() }
pub fn de(piece: Piece) -> Text { render(piece, german).text() }
pub fn html(piece: Piece) -> Text { render(piece, american).html().into_text() }
