// Builds the piece for a rich text out of ordinary pieces, with the gaps that were typed between
// them.

import unicode
import ./characters { is_invisible }
import ./contacts { contacts_of }
import ./edges
import ./fragments { Cut, Fragment, fragments_of, passages_of }
import ./ignorable { ignorables_in, without_ignorables }
import ./pairing { parts_of }
import ./passage_ends { PassageEnd, passage_ends_of }
import ./pieces { of_marks, of_words }
import ./punctuate { Piece, empty, group, italic, quote, read_text, read_words, text }
import ./tokens { Contact, Context, Joint, WordKind, Words }

// What was typed between two pieces. Where gaps meet, the one that's lower in the table is kept.
table Gap  | joint: Joint? {
  touching | :no_space
  in_word  | :cut
  space    | none
  no_break | :no_break
}

// What has come so far of the whole text, or of the inside of a pair.
type Row {
  pieces: List<Piece> = [],
  // The last piece that has words.
  words_at: Size? = none,
  // The gaps before the first words, and after the last. With no words, there's only the last.
  first_gap: Gap = :touching,
  last_gap: Gap = :touching,
}

pub fn piece_of(source: Str) -> Piece {
  var row = Row {}, outer = List<Row>()
  parts = parts_of(source)
  passages = passages_of(parts)
  fragments = fragments_of(parts, passages)
  contacts = contacts_of(fragments)
  ends = passage_ends_of(fragments)
  for at, fragment in fragments {
    if fragment.is_gap() {
      // As a piece this would be a blank field, and could drop a separator.
      row.last_gap = row.last_gap.merged(gap_at_end(fragment.typed()))
    } else {
      row.add_fragment(fragment, first_piece(fragments[at..], contacts[at].of_words, ends[at]))
    }

    part = fragment.next else break
    match part.kind {
      :opening(_) => outer.push(replace(edit row, Row {}))
      :closing(markup) => {
        inner = replace(edit row, outer.pop() else panic("a pair opens before it closes"))
        if markup.is_italic {
          row.add(inner.first_gap, italic(take inner.pieces), inner.last_gap)
        } else {
          row.add(:touching, quote(take inner.pieces), :touching)
        }
      }
      else => row.add(:touching, exactly(part.code(), contacts[at].of_code), :touching)
    }
  }

  group(take row.pieces)
}

// Returns the piece for the first of these fragments.
fn first_piece(fragments: [Fragment], contact: Contact, end: PassageEnd) -> Piece {
  fragment = fragments[0]
  keeps_period = end.has_period_before_separator and has_later_words(fragments)
  kind: WordKind = if keeps_period { :abbreviation } else { :ordinary }
  context = Context { contact, entity_cuts: fragment.entity_cuts(), quoted_marks: end.quoted_marks }

  var piece = read_fragment(fragment, kind, context)
  if end.to_judge is some(passage) { piece.end_passage(passage) }
  piece
}

// Returns true if there are words or code after the first fragment.
fn has_later_words(fragments: [Fragment]) -> Bool {
  for at, fragment in fragments {
    if (at > 0 and not read_fragment(fragment).is_empty()) or fragment.is_before_code() {
      return true
    }
  }

  false
}

// Adds a fragment's piece, with the gaps that were typed on each side of its words.
fn Row.add_fragment(edit self, fragment: Fragment, take piece: Piece) {
  words = fragment.typed()
  var before = gap_at_start(words)
  if fragment.cut is some(cut) and cut.continues_word {
    // With no words, it has just a second period, which is a piece.
    if cut.end > 0 { before = :in_word }
  } else if fragment.follows_piece {
    // Marks at the start go with the earlier words, so the gap that counts is the one after them.
    start = words[..fragment.cut?.start else edges.split_leading_marks(words).0.size]
    if @words_at is not none and not start.chars.all(is_invisible) { @last_gap = :touching }
    before = gap_at_end(start)
  }

  @add(before, piece, gap_at_end(words))
}

fn read_fragment(
  fragment: Fragment,
  kind: WordKind = :ordinary,
  context: Context = Context {},
) -> Piece {
  words = fragment.typed()
  fills_pair = not fragment.follows_piece and fragment.next?.kind is some(:closing(_))
  if fills_pair and edges.is_only_marks(fragment.masked()) {
    return exactly(edges.without_outer_spaces(words), context)
  }

  if fragment.cut is some(cut) { return read_cut(fragment, cut, kind, context) }
  if fragment.follows_piece {
    read_text(words, kind, context)
  } else {
    read_words(words, kind, context)
  }
}

fn read_cut(fragment: Fragment, cut: Cut, kind: WordKind, context: Context) -> Piece {
  start = fragment.typed()[..cut.start]
  end = fragment.typed()[cut.end..]
  var words = edges.without_first_spaces(
    ignorables_in(start) + fragment.typed()[cut.start..cut.end]
  ) + ignorables_in(end)

  // Invisible characters go from beside what a `text` would take for only marks.
  if fragment.follows_piece and text(fragment.masked()).is_empty() {
    words = without_ignorables(words)
  }

  var row = List<Piece>()
  if edges.is_only_marks(start) { row.push(of_marks(edges.marks_in(start))) }
  if cut.start < cut.end { row.push(of_words(Words { text: words, kind, context })) }
  if edges.is_only_marks(end) { row.push(of_marks(edges.marks_in(end))) }
  group(row)
}

// Returns what `verbatim` does, but for its context.
fn exactly(exact: Str, context: Context) -> Piece {
  if exact.is_empty() { empty } else { of_words(Words { text: exact, kind: :verbatim, context }) }
}

fn Row.add(edit self, before: Gap, take piece: Piece, after: Gap) {
  gap = @last_gap.merged(before)
  if piece.is_empty() {
    @last_gap = gap.merged(after)
  } else {
    if @words_at is some(at) { @pieces[at].run_on(gap.joint) } else { @first_gap = gap }
    @words_at = @pieces.size
    @last_gap = after
  }

  @pieces.push(piece)
}

fn Gap.merged(self, other: Gap) -> Gap {
  if Int(other) > Int(self) { other } else { self }
}

fn gap_at_start(words: Str) -> Gap { gap_of(unicode.split_prefix_where(words, is_invisible).0) }

fn gap_at_end(words: Str) -> Gap { gap_of(unicode.split_suffix_where(words, is_invisible).1) }

fn gap_of(edge: Str) -> Gap {
  if edge.chars.any(c => c is '\u{a0}' | '\u{2007}' | '\u{202f}') { return :no_break }
  if edge.chars.any(c => c.is_space()) { :space } else { :touching }
}
