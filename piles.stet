// Resolves the marks that pile up between one run of words and the next.

import ./marks { Between, Mark, survivor }
import ./tokens { Enclosure, Token }

// `level` is how many of the pile's enclosures close before the mark.
type Placed { mark: Mark, level: Size }

// All that has come since the last words.
type Pile {
  marks: List<Placed> = [],
  // The enclosures that have closed, innermost first.
  closed: List<Enclosure> = [],
  // The level just outside the last closing bracket.
  bracket_level: Size = 0,
}

// Returns the same tokens, with only the marks that survive.
pub fn settle(tokens: [Token]) -> List<Token> {
  var out = List<Token>(), open = List<Enclosure>(), pile = Pile {}
  for at, token in tokens {
    match token {
      :mark(mark) => pile.add(mark)
      :close => pile.close(open.pop() else panic("a piece closes only what it opened"))
      :words(_) | :open(_) => {
        if pile.has_inner_period() and sentence_goes_on(open, tokens[at..]) { _ = pile.marks.pop() }
        pile.flush(edit out)
        out.push(token)
        if token is :open(enclosure) { open.push(enclosure) }
      }
    }
  }

  pile.flush(edit out)
  out
}

// Returns true if the next words continue a sentence that's already open.
fn sentence_goes_on(open: [Enclosure], rest: [Token]) -> Bool {
  open.last_where(enclosure => enclosure is not :italic) is some(:sentence)
    and rest.first_where(token => token is :words(_) | :open(:sentence)) is some(:words(_))
}

// Returns true if the last mark is a period that ends an inner piece, such as a quoted sentence.
fn Pile.has_inner_period(self) -> Bool {
  @marks.last() is some(last) and last.mark is :period and last.level < @closed.size
}

fn Pile.add(edit self, mark: Mark) {
  // What the new mark absorbs goes even if it's absorbed in turn, as in “Who?”; and then a period.
  @marks = @marks.filter(earlier => survivor(earlier.mark, @since(earlier), mark) is not :later)
  if @marks.all(earlier => survivor(earlier.mark, @since(earlier), mark) is :both) {
    @marks.push(Placed { mark, level: @closed.size })
  }
}

fn Pile.since(self, earlier: Placed) -> Between {
  if earlier.level < @bracket_level { return :bracket }
  if earlier.level < @closed.size { :end } else { :nothing }
}

fn Pile.close(edit self, enclosure: Enclosure) {
  @closed.push(enclosure)
  if enclosure is :aside { @bracket_level = @closed.size }
}

// Writes the pile out, and empties it.
fn Pile.flush(edit self, edit out: List<Token>) {
  var level = 0
  for placed in @marks {
    while level < placed.level {
      out.push(:close)
      level += 1
    }

    out.push(:mark(placed.mark))
  }

  for _ in level..@closed.size { out.push(:close) }
  self = Pile {}
}
