// Finds the quote marks and tags that pair up in a rich text.

import unicode
import ./characters { is_letter_or_digit }
import ./ignorable { add_without_ignorables, first_seen, last_seen }

// A way to type a quotation or italics.
pub table Markup  | open: Str | close: Str | is_italic: Bool {
  straight_double | "\""      | "\""       | false
  straight_single | "'"       | "'"        | false
  curly_double    | "“"       | "”"        | false
  curly_single    | "‘"       | "’"        | false
  low_double      | "„"       | "“"        | false
  low_single      | "‚"       | "‘"        | false
  guillemets      | "«"       | "»"        | false
  chevrons        | "»"       | "«"        | false
  i               | "<i>"     | "</i>"     | true
  em              | "<em>"    | "</em>"    | true
}

const quote_marks: List<Char> = Markup.all
  .filter(markup => not markup.is_italic)
  .flat_map(markup => (markup.open + markup.close).char_list())

const code_open = "<code>"
const code_close = "</code>"

// A `tag` or a `quote_mark` has no partner. Nor has an `apostrophe`, which is a ' that becomes ’.
pub type Kind = words | code | tag | quote_mark | apostrophe | opening(Markup) | closing(Markup)

pub data Part { typed: Str, kind: Kind }

// The text on each side of a part, without italic tags or invisible characters, and with a letter
// in place of any code.
type Sides { before: Str, after: Str }

// A part that has opened, and is waiting for its partner.
type Opener { markup: Markup, at: Size }

// Innermost last. The counts save searching the stack for a partner that isn't there.
type Openers { stack: List<Opener> = [], counts: List<Int> = List.filled(Markup.all.size, 0) }

// Cuts the source into parts. Those that open and close are properly nested.
pub fn parts_of(source: Str) -> List<Part> {
  // Nothing is lost or moved, and no word is taken for a mark or a tag.
  claim result.flat_map(part => part.typed.bytes) == source.bytes
  claim result.all(part => part.fits_its_kind())

  // No pair begins before the source or ends after it.
  claim left_open(result) == 0 and every end in 0..=result.size { left_open(result[..end]) >= 0 }

  var parts = split(source), openers = Openers {}, last_mark_closed = false
  (seen, starts) = text_for_pairing(parts)
  spec unpaired = parts
  for at in 0..parts.size {
    invariant parts.size == unpaired.size and parts[at..] == unpaired[at..]

    // Pairing changes a part's kind, but only to one that fits what was typed.
    invariant parts.all(each => each.fits_its_kind())
    invariant every end in 0..=parts.size { left_open(parts[..end]) >= 0 }
    invariant openers.stack.all(opener => opener.at < at)
    invariant every j in 0..openers.stack.size {
      every i in 0..j { openers.stack[i].at < openers.stack[j].at }
    }

    invariant every opener in openers.stack { parts[opener.at].typed == opener.markup.open }
    invariant every opener in openers.stack { not parts[opener.at].is_paired() }

    part = parts[at]
    if part.kind is not :tag | :quote_mark { continue }

    sides = Sides { before: seen[..starts[at]], after: seen[starts[at + 1]..] }
    if closed_by(part.typed) is some(markup)
        and sides.can_close(markup)
        and openers.close(markup) is some(start) {
      parts[start].kind = :opening(markup)
      parts[at].kind = :closing(markup)
    } else {
      if opened_by(part.typed) is some(markup) and sides.can_open(markup, last_mark_closed) {
        openers.open(markup, at)
      }

      // It stays so unless a later mark closes it.
      if part.typed == "'" and not sides.suggest_feet() { parts[at].kind = :apostrophe }
    }

    if part.kind is :quote_mark { last_mark_closed = parts[at].kind is :closing(_) }
  }

  parts
}

// Returns what's between the tags of a `code` part.
pub fn Part.code(self) -> Str { @typed[code_open.size..@typed.size - code_close.size] }

fn Sides.can_open(self, markup: Markup, last_mark_closed: Bool) -> Bool {
  if markup.is_italic { return true }
  if @are_of_lone_n(markup) or not may_be_just_inside(first_seen(@after), markup) { return false }

  c = last_seen(@before) else return true
  if quote_marks.has(c) { return not last_mark_closed }
  c.is_space() or c is '/' or unicode.category(c) is :dash_punctuation | :open_punctuation
}

fn Sides.can_close(self, markup: Markup) -> Bool {
  if markup.is_italic { return true }
  if @are_of_lone_n(markup) or not may_be_just_inside(last_seen(@before), markup) { return false }

  not (first_seen(@after) is some(c) and is_letter_or_digit(c))
}

fn may_be_just_inside(neighbor: Char?, markup: Markup) -> Bool {
  markup is :guillemets or not (neighbor is some(c) and c.is_space())
}

// Returns true for either mark of 'n'.
fn Sides.are_of_lone_n(self, markup: Markup) -> Bool {
  markup is :straight_single and (@after.starts_with("n'") or @before.ends_with("'n"))
}

// Returns true if a ' here is a sign for feet or minutes, as in 5'2".
fn Sides.suggest_feet(self) -> Bool {
  last_seen(@before) is some(previous)
    and unicode.is_digit(previous)
    and not (first_seen(@after) is some(next) and unicode.is_letter(next))
}

// Returns the text as a quote mark sees it, and where each part starts there. The end comes last.
fn text_for_pairing(parts: [Part]) -> (Text, List<Size>) {
  var seen = "", starts: List<Size> = [0]
  seen.reserve(parts.sum(part => part.typed.size))
  starts.reserve(parts.size + 1)
  for part in parts {
    match part.kind {
      :tag => {}
      :code => seen.add("x")
      else => add_without_ignorables(part.typed, edit seen)
    }

    starts.push(seen.size)
  }

  (seen, starts)
}

fn opened_by(typed: Str) -> Markup? { Markup.all.first_where(markup => markup.open == typed) }

fn closed_by(typed: Str) -> Markup? { Markup.all.first_where(markup => markup.close == typed) }

fn Openers.open(edit self, markup: Markup, at: Size) {
  @stack.push(Opener { markup, at })
  @counts[Int(markup)] += 1
}

// Returns where the nearest such opener is, and gives up on those that came after it.
fn Openers.close(edit self, markup: Markup) -> Size? {
  claim @stack.size <= (old @stack).size and @stack == (old @stack)[..@stack.size]
  claim if result is some(at) { (old @stack).get(@stack.size) == Opener { markup, at } }

  if @counts[Int(markup)] == 0 { return none }

  loop {
    opener = @stack.pop() else panic("an opener that's counted is on the stack")
    @counts[Int(opener.markup)] -= 1
    if opener.markup == markup { return opener.at }
  }
}

// Returns the parts, with none of them paired yet.
fn split(source: Str) -> List<Part> {
  claim result.flat_map(part => part.typed.bytes) == source.bytes
  claim result.all(part => part.fits_its_kind() and not part.is_paired())

  var parts = List<Part>(), rest = source, may_have_code = true
  while not rest.is_empty() {
    invariant parts.flat_map(each => each.typed.bytes) + rest.bytes == source.bytes

    // Once a search has failed, it isn't repeated for each later tag.
    if may_have_code and rest.starts_with(code_open) { may_have_code = rest.contains(code_close) }

    part = first_part(rest, may_have_code)
    rest = rest[part.typed.size..]
    parts.push(part)
  }

  parts
}

fn first_part(text: Str, may_be_code: Bool) -> Part {
  if may_be_code and text.starts_with(code_open) and text.find_bytes(code_close) is some(at) {
    return Part { typed: text[..at + code_close.size], kind: :code }
  }

  for markup in Markup.all {
    kind: Kind = if markup.is_italic { :tag } else { :quote_mark }
    for end in [markup.open, markup.close] {
      if text.starts_with(end) { return Part { typed: text[..end.size], kind } }
    }
  }

  var after = text
  _ = after.next_char()
  rest = unicode.split_prefix_where(after, c => c is not '<' and not quote_marks.has(c)).1
  Part { typed: text[..text.size - rest.size], kind: :words }
}

spec fn Part.is_paired(self) -> Bool { @kind is :opening(_) | :closing(_) }

spec fn Part.fits_its_kind(self) -> Bool {
  match @kind {
    :words | :tag | :quote_mark => true
    :code => @typed.starts_with("<code>") and @typed.ends_with("</code>")
    :apostrophe => @typed == "'"
    :opening(markup) => @typed == markup.open
    :closing(markup) => @typed == markup.close
  }
}

// How many more pairs the parts open than they close.
spec fn left_open(parts: [Part]) -> Int {
  parts.sum(part => if part.kind is :opening(_) {
    1
  } else if part.kind is :closing(_) {
    -1
  } else {
    0
  })
}
