import punctuate { Piece, american, british, german }

pub fn us(piece: Piece) -> Text { piece.render(american).text() }
pub fn uk(piece: Piece) -> Text { piece.render(british).text() }
pub fn de(piece: Piece) -> Text { piece.render(german).text() }
pub fn html(piece: Piece) -> Text { piece.render(american).html().into_text() }
