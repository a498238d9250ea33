// Turns tokens into spans, by choosing each enclosure's marks and putting in the spaces.

import ./conventions { Conventions, Pair }
import ./prose { Role, Span }
import ./tokens { Enclosure, Token, Words }

// An enclosure that's open, with the marks that were chosen for it, if it has any.
type Frame { enclosure: Enclosure, pair: Pair? }

type Typesetter {
  spans: List<Span> = [],
  frames: List<Frame> = [],
  quote_depth: Size = 0,
  aside_depth: Size = 0,
  is_italic: Bool = false,
  // What to write before the next words or opening mark.
  next_space: Char? = none,
}

pub fn typeset(tokens: [Token], conventions: Conventions) -> List<Span> {
  var setter = Typesetter {}
  for token in tokens {
    match token {
      :words(words) => setter.write_words(words)
      :mark(mark) => setter.write("{mark.glyph}", :punctuation)
      :open(enclosure) => setter.open(enclosure, conventions)
      :close => setter.close()
    }
  }

  setter.spans
}

fn Typesetter.write_words(edit self, words: Words) {
  @start_word()
  match words.kind {
    :verbatim => @write(words.text, :verbatim)
    :ordinary | :abbreviation => @write(words.text, :words)
  }

  @next_space = ' '
}

fn Typesetter.open(edit self, enclosure: Enclosure, conventions: Conventions) {
  @start_word()
  pair: Pair? = match enclosure {
    :quote | :exact_quote => conventions.quotes[@quote_depth % conventions.quotes.size]
    :aside => conventions.brackets[@aside_depth % conventions.brackets.size]
    :italic | :sentence => none
  }

  match enclosure {
    :quote | :exact_quote => @quote_depth += 1
    :aside => @aside_depth += 1
    :italic => @is_italic = not @is_italic
    :sentence => {}
  }

  @frames.push(Frame { enclosure, pair })
  if pair is some(marks) { @write("{marks.open}", :opening(marks)) }
}

fn Typesetter.close(edit self) {
  frame = @frames.pop() else panic("a piece closes only what it opened")
  match frame.enclosure {
    :quote | :exact_quote => @quote_depth -= 1
    :aside => @aside_depth -= 1
    :italic => @is_italic = not @is_italic
    :sentence => {}
  }

  if frame.pair is some(marks) { @write("{marks.close}", :closing(marks)) }
}

fn Typesetter.start_word(edit self) {
  if @next_space.take() is some(space) { @write("{space}", :space) }
}

fn Typesetter.write(edit self, take text: Text, role: Role) {
  @spans.push(Span { text, role, is_italic: @is_italic })
}
