// Finds the tags that pair up in a rich text.

import unicode

// A way to type italics.
pub table Markup | open: Str | close: Str {
  i              | "<i>"     | "</i>"
  em             | "<em>"    | "</em>"
}

// A `tag` is one that has no partner.
pub type Kind = words | tag | opening(Markup) | closing(Markup)

pub data Part { typed: Str, kind: Kind }

// A part that has opened, and is waiting for its partner.
type Opener { markup: Markup, at: Size }

// Innermost last. The counts save searching the stack for a partner that isn't there.
type Openers { stack: List<Opener> = [], counts: List<Int> = List.filled(Markup.all.size, 0) }

// Cuts the source into parts. Those that open and close are properly nested.
pub fn parts_of(source: Str) -> List<Part> {
  var parts = split(source), openers = Openers {}
  for at in 0..parts.size {
    if parts[at].kind is not :tag { continue }

    typed = parts[at].typed
    if closed_by(typed) is some(markup) and openers.close(markup) is some(start) {
      parts[start].kind = :opening(markup)
      parts[at].kind = :closing(markup)
    } else if opened_by(typed) is some(markup) {
      openers.open(markup, at)
    }
  }

  parts
}

fn opened_by(typed: Str) -> Markup? { Markup.all.first_where(markup => markup.open == typed) }

fn closed_by(typed: Str) -> Markup? { Markup.all.first_where(markup => markup.close == typed) }

fn Openers.open(edit self, markup: Markup, at: Size) {
  @stack.push(Opener { markup, at })
  @counts[Int(markup)] += 1
}

// Returns where the nearest such opener is, and gives up on those that came after it.
fn Openers.close(edit self, markup: Markup) -> Size? {
  if @counts[Int(markup)] == 0 { return none }

  loop {
    opener = @stack.pop() else panic("an opener that's counted is on the stack")
    @counts[Int(opener.markup)] -= 1
    if opener.markup == markup { return opener.at }
  }
}

// Returns the parts, with none of them paired yet.
fn split(source: Str) -> List<Part> {
  var parts = List<Part>(), rest = source
  while not rest.is_empty() {
    part = first_part(rest)
    rest = rest[part.typed.size..]
    parts.push(part)
  }

  parts
}

fn first_part(text: Str) -> Part {
  for markup in Markup.all {
    for tag in [markup.open, markup.close] {
      if text.starts_with(tag) { return Part { typed: text[..tag.size], kind: :tag } }
    }
  }

  var after = text
  _ = after.next_char()
  rest = unicode.split_prefix_where(after, c => c is not '<').1
  Part { typed: text[..text.size - rest.size], kind: :words }
}
