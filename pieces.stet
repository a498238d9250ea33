// Pieces, and the two ways to make a larger one: in a row, and one inside another.

part proofs/pieces

import ./marks { Mark }
import ./tokens { Enclosure, Joint, Passage, Token, WordKind, Words, ends_in_separator }
import ./tokens { is_anchored, left_open, marked_as_uppercase, tones_in, verbatim_in }
import ./tokens { without_last_separators, words_in }

// Part of a text. It belongs to no locale, so one piece can be rendered in several.
pub type Piece {
  // Marks that come ahead of the first words. They're dropped unless they get words to follow.
  before: List<Mark> = [],
  body: List<Token> = [],
  // The marks that set off a remark at either end of the body. Each is written only if the piece
  // gets a neighbor on that side.
  opening: Mark? = none,
  closing: Mark? = none,
}
  claim left_open(@body) == 0
  claim is_anchored(@body) and @body.last() is not some(:open(_))
  claim @body.is_empty() == (words_in(@body) == [])
  claim if @body.is_empty() { @opening is none and @closing is none }

// Returns true if the piece has no words. By itself, such a piece renders as nothing.
pub fn Piece.is_empty(self) -> Bool { @body.is_empty() }

// The verbatim texts that went into the piece, in order.
pub spec fn Piece.verbatim_texts(self) -> [Text] { verbatim_in(@body) }

// A piece that's made of others is empty just if they all are, and has the same words, each of
// the same kind. So it has the same verbatim texts.
pub spec fn Piece.is_made_of(self, row: [Piece]) -> Bool {
  @is_empty() == row.all(piece => piece.is_empty())
    and @words() == row.flat_map(piece => piece.words())
}

// Returns true if the piece has no words and no marks. So `comma` is empty, but isn't blank.
internal fn Piece.is_blank(self) -> Bool { @body.is_empty() and @before.is_empty() }

internal fn Piece.is_all_verbatim(self) -> Bool {
  not @body.any(token => token is :words(words) and words.kind is not :verbatim)
}

internal fn Piece.has_passage(self) -> Bool { @body.any(token => token is :passage(_)) }

internal fn Piece.tokens(self) -> [Token] { @body }

pub fn blank() -> Piece { Piece {} }

pub fn of_mark(mark: Mark) -> Piece { Piece { before: [mark] } }

pub fn of_marks(take marks: List<Mark>) -> Piece { Piece { before: marks } }

pub fn of_words(take words: Words) -> Piece { Piece { body: [:words(words)] } }

// Puts pieces in a row, with `separator` between those that have words. A joint changes the spaces
// between them.
pub fn join(separator: Piece, take row: List<Piece>, joint: Joint? = none) -> Piece {
  claim result.is_made_of(separated(separator, row))
  claim if separator.words() == [] { result.is_made_of(row) }
  claim if row.size == 1 { result == row[0] }

  // A row that ends with a blank piece doesn't end with a separator.
  claim if row.last() is some(end) and end.is_blank() { not result.ends_in_separator() }

  // Apart from that, no mark is added or lost, and a separator stands only between words.
  claim if joint is none { result.has_marks_of(separator, row) }

  // A blank piece costs the row no ? or !, but with no words they're all that's left.
  claim result.has_tones_of(separated(separator, row))
  claim if separator.is_blank() { result.has_tones_of(row) } by {
    blank_adds_no_tones(separator, row)
  }

  claim result.leaves_no_mark_for_blank(row)

  // Only marks come after this piece.
  last = row.find_last_where(piece => piece.is_blank() or not piece.is_empty())

  var whole = Piece {}, has_blank = false
  for at, piece in take row {
    // The next invariant implies this one, but the prover needs it to unfold `separated` there.
    invariant whole.is_empty() == (old row)[..at].all(each => each.is_empty())
    invariant whole.is_made_of(separated(separator, (old row)[..at]))
    invariant if separator.words() == [] { whole.is_made_of((old row)[..at]) }
    invariant whole.has_tones_of(separated(separator, (old row)[..at]))
    invariant if (old row).size == 1 {
      whole == if at == 0 { blank() } else { (old row)[0] }
    }

    invariant has_blank == (old row)[..at].any(each => each.is_blank())

    spec has_dropped = last is some(end) and end < at and (old row)[end].is_blank()

    invariant if joint is none and not has_mark_adrift(old row) and not has_dropped {
      whole.in_middle() == laid_out(separator, (old row)[..at])
    }

    invariant if has_dropped and last == at - 1 { not whole.ends_in_separator() }
    invariant if has_dropped and last == at - 1 and joint is none and not has_mark_adrift(old row) {
      whole.at_end() == without_last_separators(laid_out(separator, (old row)[..at]))
    }

    if piece.is_blank() {
      has_blank = true
      if at == last { whole.drop_last_separators() }
      continue
    }

    // A mark after a blank piece, with no words before that, has nothing to punctuate. But a ? or
    // ! belongs to the words before the row.
    is_adrift = whole.is_empty() and has_blank
    if not piece.is_empty() and not whole.is_empty() {
      whole.append(separator)
      if joint is some(kind) { whole.add_joint(kind) }
    }

    whole.append(if is_adrift { piece.with_only_tones_ahead() } else { piece })
  }

  if whole.is_empty() and has_blank { whole.with_only_tones_ahead() } else { whole }
}

pub fn enclose(enclosure: Enclosure, take inner: Piece) -> Piece {
  if inner.is_empty() { return Piece {} }

  var body = take inner.body
  body.insert(0, :open(enclosure))
  body.push(:close(enclosure))

  // Italics are only a change of type, so the marks at their edges still meet the words outside.
  if enclosure is not :italic { return Piece { body } }
  Piece { before: inner.before, body, opening: inner.opening, closing: inner.closing }
}

pub fn set_off(mark: Mark, take inner: Piece) -> Piece {
  if inner.is_empty() { return Piece {} }
  Piece { ..enclose(:remark, inner), opening: mark, closing: mark }
}

pub fn in_uppercase(take inner: Piece) -> Piece {
  claim result.is_uppercase_of(inner) and result.verbatim_texts() == inner.verbatim_texts()

  proof uppercase_keeps_shape(inner.body)
  var body = take inner.body
  for edit token in body {
    if edit token is :words(words) { words.is_in_uppercase = true }
  }

  Piece { before: inner.before, body, opening: inner.opening, closing: inner.closing }
}

fn Piece.append(edit self, take next: Piece) {
  claim @is_empty() == ((old self).is_empty() and next.is_empty())
  claim @words() == (old self).words() + next.words()
  claim @in_middle() == (old self).in_middle() + next.in_middle()
  claim @tones() == (old self).tones() + next.tones()
  claim if (old self).is_blank() { self == next }

  if @is_empty() {
    @before.extend(next.before)
    @opening = next.opening
    @body = take next.body
  } else {
    if next.is_blank() { return }

    if @closing is some(mark) { @body.push(:remark_end(mark)) }
    spec start = @body
    for at, mark in next.before {
      invariant @body == start + next.before[..at].map(each => Token.mark(each))
      invariant words_in(@body) == words_in(old @body)
      invariant is_anchored(@body) and @body.size > 0 and @body.last() is not some(:open(_))

      @body.push(:mark(mark))
    }

    if next.opening is some(mark) { @body.push(:mark(mark)) }
    prove words_in(@body) == words_in(old @body)
    @body.append(take next.body)
  }

  @closing = next.closing
}

fn Piece.add_joint(edit self, joint: Joint) {
  proved require not @is_empty()

  claim not @is_empty() and @words() == (old self).words() and @tones() == (old self).tones()

  @body.push(:joint(joint))
}

// Says that more words of the same rich text come next, after this joint or else a space.
internal fn Piece.run_on(edit self, joint: Joint?) {
  require not @is_empty()

  if joint is some(kind) { @add_joint(kind) }
  if joint is not some(:cut) { @body.push(:seam) }
}

// Says that the period that ends the last words is to be judged by this passage.
internal fn Piece.end_passage(edit self, take passage: Passage) {
  require not @is_empty()

  @body.push(:passage(passage))
}

// Returns the piece with no mark but a ? or ! ahead of its words.
fn Piece.with_only_tones_ahead(take self) -> Piece {
  claim result.tones() == @tones()

  proof tones_of_marks(@before)
  Piece { ..self, before: @before.filter(mark => mark.is_tone()) }
}

// Drops the separators that come after the last words.
fn Piece.drop_last_separators(edit self) {
  claim @is_empty() == (old self).is_empty() and @words() == (old self).words()
  claim not @ends_in_separator()
  claim @at_end() == without_last_separators((old self).in_middle())
  claim @tones() == (old self).tones() by { separators_are_no_tones((old self).in_middle()) }

  if @is_empty() {
    proof separators_of_marks(@before)
    @before.retain(mark => not mark.is_separator)
    return
  }

  spec front = @at_end()[..@at_end().size - @body.size]
  prove @at_end() == front + @body
  proof separators_after_words(front, @body)
  prove without_last_separators(@in_middle()) == front + without_last_separators(@body)

  var at = @body.size
  while at > 0 and @body[at - 1] is not :words(_) {
    invariant at <= (old @body).size and @body[..at] == (old @body)[..at]
    invariant without_last_separators(old @body)
      == without_last_separators((old @body)[..at]) + @body[at..]
    invariant at <= @body.size and words_in(@body) == words_in(old @body)
    invariant is_anchored(@body) and @body.size > 0 and @body.last() is not some(:open(_))

    at -= 1
    match @body[at] {
      :mark(mark) => if mark.is_separator { _ = @body.remove(at) }
      :remark_end(mark) => {
        _ = @body.remove(at)

        // If the remark ends the piece again, its mark goes back to waiting for a neighbor.
        if @body[at..].all(token => token is :close(:italic)) { @closing = mark }
      }
      else => {}
    }
  }
}

// The runs of words that went into the piece, in order.
internal spec fn Piece.words(self) -> [Words] { words_in(@body) }

// True if the piece differs from `plain` just in that all its words are in an `uppercase`.
internal spec fn Piece.is_uppercase_of(self, plain: Piece) -> Bool {
  @before == plain.before
    and @opening == plain.opening
    and @closing == plain.closing
    and @body == plain.body.map(marked_as_uppercase)
}

internal spec fn Piece.is_just(self, text: Str, kind: WordKind) -> Bool {
  @words().size == 1 and @words()[0].text == text and @words()[0].kind == kind
}

internal spec fn Piece.ends_in_separator(self) -> Bool {
  if @is_empty() { @before.any(mark => mark.is_separator) } else { ends_in_separator(@body) }
}

// The row, with the separator before each piece that has words but the first.
pub spec fn separated(separator: Piece, row: [Piece]) -> [Piece] {
  last = row.last() else return []
  earlier = row[..row.size - 1]
  is_between = not last.is_empty() and not earlier.all(piece => piece.is_empty())
  separated(separator, earlier) + if is_between { [separator, last] } else { [last] }
}

// True if the piece has just the marks of the row and its separators, less any separators before a
// last piece that's blank. It says nothing of a row with a mark adrift, with only marks after
// its last blank, or with a blank and no words.
internal spec fn Piece.has_marks_of(self, separator: Piece, row: [Piece]) -> Bool {
  opaque

  if has_mark_adrift(row) { return true }
  if row.last() is some(end) and end.is_blank() {
    @is_empty() or @at_end() == without_last_separators(laid_out(separator, row))
  } else {
    has_last_blank(row) or @in_middle() == laid_out(separator, row)
  }
}

// True if the piece has every ? and ! of the row, in order, and no others.
internal spec fn Piece.has_tones_of(self, row: [Piece]) -> Bool {
  @tones() == row.flat_map(piece => piece.tones())
}

spec fn Piece.tones(self) -> [Mark] {
  opaque

  claim if @is_blank() { result == [] }

  tones_in(@in_middle())
}

// True unless the row has a piece that's blank and no words, and a mark but ? or ! is left.
internal spec fn Piece.leaves_no_mark_for_blank(self, row: [Piece]) -> Bool {
  if @is_empty() and row.any(piece => piece.is_blank()) {
    @before.all(mark => mark is :question | :exclamation)
  }
}

// The piece as it would be at the end of a row, with the marks that come ahead of its words.
spec fn Piece.at_end(self) -> [Token] {
  opening: [Token] = if @opening is some(mark) { [:mark(mark)] } else { [] }
  @before.map(mark => Token.mark(mark)) + opening + @body
}

// The piece as it would be between two others. That's no tokens at all if it's blank.
spec fn Piece.in_middle(self) -> [Token] {
  if @closing is some(mark) { @at_end() + [Token.remark_end(mark)] } else { @at_end() }
}

// True if a mark follows a piece that's blank, before any words have come.
spec fn has_mark_adrift(row: [Piece]) -> Bool {
  any at in 0..row.size {
    row[at].before.size > 0
      and row[..at].all(piece => piece.is_empty())
      and row[..at].any(piece => piece.is_blank())
  }
}

// True if a piece that's blank comes after the last words.
spec fn has_last_blank(row: [Piece]) -> Bool {
  any at in 0..row.size {
    row[at].is_blank() and row[at..].all(piece => piece.is_empty())
  }
}

// The tokens of the row and its separators, end to end.
spec fn laid_out(separator: Piece, row: [Piece]) -> [Token] {
  separated(separator, row).flat_map(piece => piece.in_middle())
}
