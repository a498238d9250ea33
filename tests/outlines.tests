// Outlines of pieces, which generated tests can both build and take apart.

import punctuate { Conventions, Piece, Span, american, british, french, german, render }
import random
import ./helpers { pick }

// The marked samples are in no locale's list, and are built by `abbreviation`.
pub table Sample | typed: Str               | letters: Str {
  plain          | "one"                    | "one"
  spaced         | " two  too "             | "twotoo"
  asking         | "why?"                   | "why"
  shouting       | "ho!"                    | "ho"
  stopped        | "done."                  | "done"
  shortened      | "etc."                   | "etc"
  trailing       | "so,"                    | "so"
  leading        | "; and"                  | "and"
  short_comma    | "etc.,"                  | "etc"
  short_asks     | "etc.?"                  | "etc"
  marked         | "wm."                    | "wm"
  marked_more    | "wm.;"                   | "wm"
  templated      | "so, ."                  | "so"
  doubled        | "etc.."                  | "etc"
  pasted         | "\u{feff}; so, \u{200e}" | "so"
  fading         | "wait…"                  | "wait"
  broken         | "was–"                   | "was"
  quoting        | "“who?”"                 | "who"
}

pub type Exact = code | stop | asks | padded
pub type Sign = comma | dash | semicolon | colon | period | question | exclamation

pub type Wrapper =
  | group
  | tied
  | glued
  | listed
  | uppercase
  | sentence
  | quote
  | aside
  | italic
  | commas
  | dashes

pub type Locale = us | uk | de | fr

pub type Outline =
  | words(Sample)
  | exact(Exact)
  | sign(Sign)
  | blank
  | wrap(Wrapper, List<Outline>)
  | join(Outline, List<Outline>)

pub table conventions_of(locale: Locale) -> Conventions {
  :us => american
  :uk => british
  :de => german
  :fr => french
}

pub table exact_text(exact: Exact) -> Str {
  :code   => "x:=«y»;"
  :stop   => "v1."
  :asks   => "q ?"
  :padded => " z "
}

table sign_piece(sign: Sign) -> Piece {
  :comma       => punctuate.comma
  :dash        => punctuate.dash
  :semicolon   => punctuate.semicolon
  :colon       => punctuate.colon
  :period      => punctuate.period
  :question    => punctuate.question_mark
  :exclamation => punctuate.exclamation_mark
}

pub fn glyph(sign: Sign, dash: Char) -> Char {
  match sign {
    :comma => ','
    :dash => dash
    :semicolon => ';'
    :colon => ':'
    :period => '.'
    :question => '?'
    :exclamation => '!'
  }
}

// The builders that read the marks at the edges of their words.
pub type Reader = text | abbreviation | title | quoted_title

pub fn read_by(reader: Reader, typed: Str) -> Piece {
  match reader {
    :text => punctuate.text(typed)
    :abbreviation => punctuate.abbreviation(typed)
    :title => punctuate.title(typed)
    :quoted_title => punctuate.quoted_title(typed)
  }
}

pub fn build(outline: Outline) -> Piece {
  match outline {
    :words(sample) if sample is :marked | :marked_more => punctuate.abbreviation(sample.typed)
    :words(sample) => punctuate.text(sample.typed)
    :exact(exact) => punctuate.verbatim(exact_text(exact))
    :sign(sign) => sign_piece(sign)
    :blank => punctuate.text("")
    :wrap(wrapper, children) => wrap(wrapper, children.map(build))
    :join(separator, children) => punctuate.joined(build(separator), children.map(build))
  }
}

pub fn wrap(wrapper: Wrapper, row: List<Piece>) -> Piece {
  match wrapper {
    :group => punctuate.group(row)
    :tied => punctuate.tied(row)
    :glued => punctuate.glued(row)
    :listed => punctuate.joined(punctuate.comma, row)
    :uppercase => punctuate.uppercase(row)
    :sentence => punctuate.sentence(row)
    :quote => punctuate.quote(row)
    :aside => punctuate.aside(row)
    :italic => punctuate.italic(row)
    :commas => punctuate.between_commas(row)
    :dashes => punctuate.between_dashes(row)
  }
}

// Puts the piece among others, which depend only on the seed.
pub fn surrounded(take piece: Piece, seed: u64) -> Piece {
  var rng = random.new(seed), row: List<Piece> = [piece]
  for _ in 0..rng.below(6) {
    match rng.below(5) {
      0 | 1 => row = [wrap(pick(edit rng, Wrapper.all), row)]
      2 | 3 => row.push(build(:sign(pick(edit rng, Sign.all))))
      else => row.push(build(pick(edit rng, [Outline.words(:plain), :blank])))
    }
  }

  wrap(pick(edit rng, [Wrapper.sentence, :group]), row)
}

// Generated trees tend to be shallow, so they're built from steps, which nest and pile up more.
// `join_last` takes the last outline as the separator of those before it.
pub type Step =
  | words(Sample)
  | exact(Exact)
  | sign(Sign)
  | blank
  | wrap_last(Wrapper, Count)
  | join_last(Count)

pub type Count = Int where 1 <= it <= 4

pub fn outline_of(steps: [Step]) -> Outline {
  var row = List<Outline>()
  for step in steps {
    match step {
      :words(sample) => row.push(:words(sample))
      :exact(exact) => row.push(:exact(exact))
      :sign(sign) => row.push(:sign(sign))
      :blank => row.push(:blank)
      :wrap_last(wrapper, count) => {
        children = row.split_off(max(row.size - count, 0))
        row.push(:wrap(wrapper, children))
      }
      :join_last(count) => {
        separator = row.pop() else continue

        // A separator that holds another is written only once, or the text would grow
        // exponentially.
        children = row.split_off(max(row.size - if has_join(separator) { 2 } else { count }, 0))
        row.push(:join(separator, children))
      }
    }
  }

  :wrap(:group, row)
}

fn has_join(outline: Outline) -> Bool {
  outline is :join(_, _) or (outline is :wrap(_, children) and children.any(has_join))
}

pub fn spans_of(outline: Outline, locale: Locale) -> List<Span> {
  render(build(outline), conventions_of(locale)).spans
}

pub fn text_of(outline: Outline, locale: Locale) -> Text {
  render(build(outline), conventions_of(locale)).text()
}

pub fn has_words(outline: Outline) -> Bool {
  match outline {
    :words(_) | :exact(_) => true
    :sign(_) | :blank => false
    :wrap(_, children) | :join(_, children) => children.any(has_words)
  }
}

// Returns the row with the separator before each outline that has words, but the first.
pub fn separated(separator: Outline, row: [Outline]) -> List<Outline> {
  var whole = List<Outline>()
  for at, outline in row {
    if has_words(outline) and row[..at].any(has_words) { whole.push(separator) }
    whole.push(outline)
  }

  whole
}
