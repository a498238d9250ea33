// Checks the rules in NOTES.md on generated pieces. The expected values come from the outline of
// each piece, and use nothing of the package's.

import punctuate { Conventions, Piece, render }
import unicode
import ./outlines { Locale, Outline, Sample, Sign, Step, Wrapper, build, conventions_of }
import ./outlines { exact_text, has_words, outline_of, separated, spans_of, text_of, wrap }

data Depths { quotes: Int = 0, asides: Int = 0, italics: Int = 0 }

// The words and the paired marks that an outline should have, each with whether it's in italics.
fn model(outline: Outline, depths: Depths, conventions: Conventions) -> List<(Text, Bool)> {
  is_italic = depths.italics % 2 == 1
  match outline {
    :words(sample) => [(sample.letters, is_italic)]
    :exact(exact) => [(exact_text(exact), is_italic)]
    :sign(_) | :blank => []
    :join(separator, row) => model(:wrap(:group, separated(separator, row)), depths, conventions)
    :wrap(wrapper, children) => {
      deeper = match wrapper {
        :quote => Depths { ..depths, quotes: depths.quotes + 1 }
        :aside => Depths { ..depths, asides: depths.asides + 1 }
        :italic => Depths { ..depths, italics: depths.italics + 1 }
        else => depths
      }

      inside = children.flat_map(child => model(child, deeper, conventions))
      if inside.is_empty() or wrapper is not :quote | :aside { return inside }

      pair = if wrapper is :quote {
        conventions.quotes[depths.quotes % 2]
      } else {
        conventions.brackets[depths.asides % 2]
      }

      var marked: List<(Text, Bool)> = [("{pair.open}", is_italic)]
      marked.extend(inside)
      marked.push(("{pair.close}", is_italic))
      marked
    }
  }
}

fn letters_in(words: Str) -> Text {
  var letters = ""
  for c in words.lower_ascii().chars {
    if c is 'a'..='z' { letters.push_char(c) }
  }

  letters
}

test "words, verbatim text, paired marks and italics match a model" (
  steps: List<Step>,
  locale: Locale,
) {
  outline = outline_of(steps)
  var found = List<(Text, Bool)>()
  for span in spans_of(outline, locale) {
    match span.role {
      :words => found.push((letters_in(span.text), span.is_italic))
      :verbatim | :opening(_) | :closing(_) => found.push((span.text, span.is_italic))
      :punctuation | :space => {}
    }
  }

  expect found == model(outline, Depths {}, conventions_of(locale))
}

fn count_samples(outline: Outline, wanted: [Sample]) -> Int {
  match outline {
    :words(sample) => if wanted.has(sample) { 1 } else { 0 }
    :wrap(_, children) => children.sum(child => count_samples(child, wanted))
    :join(separator, row) => count_samples(:wrap(:group, separated(separator, row)), wanted)
    else => 0
  }
}

fn without(output: Str, unwanted: Str) -> Text {
  var kept = ""
  for c in output.chars {
    if not unwanted.contains("{c}") { kept.push_char(c) }
  }

  kept
}

const quotes_and_spaces = "“”‘’„‚«» \u{a0}\u{202f}"

test "an abbreviation keeps one period, and a question keeps its mark" (
  steps: List<Step>,
  locale: Locale,
) {
  outline = outline_of(steps)
  bare = without(text_of(outline, locale), quotes_and_spaces).lower_ascii()
  expect bare.count("etc.")
    == count_samples(outline, [:shortened, :short_comma, :short_asks, :doubled])
  expect bare.count("wm.") == count_samples(outline, [:marked, :marked_more])
  expect bare.count("why?") == count_samples(outline, [:asking])
  for doubled in ["..", "?.", "!.", "??", "!!", ",,", ",.", ",;", ",?", ":.", "—,", "——"] {
    expect not bare.contains(doubled)
  }
}

// Builds an outline with each "done." spelled out as what its position makes it: words and a
// `period` if they're the last of a quotation, a sentence or the text, or else an abbreviation.
fn build_spelled_out(outline: Outline, is_last: Bool) -> Piece {
  match outline {
    :words(:stopped) if is_last => punctuate.group([punctuate.text("done"), punctuate.period])
    :words(:stopped) => punctuate.abbreviation("done.")
    :join(separator, row) => build_spelled_out(:wrap(:group, separated(separator, row)), is_last)
    :wrap(wrapper, children) => {
      ends_here = wrapper is :quote | :sentence or (is_last and wrapper is not :aside)
      var row = List<Piece>()
      for at, child in children {
        words_follow = children[at + 1..].any(has_words)
        row.push(build_spelled_out(child, ends_here and not words_follow))
      }

      wrap(wrapper, row)
    }
    else => build(outline)
  }
}

test "a typed period is an abbreviation's, except in the last words" (
  before: List<Step>,
  after: List<Step>,
  locale: Locale,
) {
  outline = outline_of(before + [Step.words(:stopped)] + after)
  spelled_out = build_spelled_out(outline, true)
  expect text_of(outline, locale) == render(spelled_out, conventions_of(locale)).text()
}

// The end of an inner piece, and the marks that come just before it.
type Layer { signs: Signs, inner: Inner }
type Signs = List<Sign> where it.size <= 3
type Layers = List<Layer> where it.size <= 3
type Inner = quote | sentence | aside | italic | commas

// Nests the words in the layers, innermost first.
fn layered(first: Sample, layers: [Layer]) -> Outline {
  var outline = Outline.words(first)
  for layer in layers {
    wrapper = Wrapper.from_name(layer.inner.name) else panic("every Inner is a Wrapper")
    outline = :wrap(wrapper, followed_by(outline, layer.signs))
  }

  outline
}

fn followed_by(outline: Outline, signs: [Sign]) -> List<Outline> {
  [outline] + signs.map(sign => Outline.sign(sign))
}

// A sentence always has a period, so it becomes a quotation, whose marks meet by the same rules.
fn without_full_stops(outline: Outline) -> Outline {
  match outline {
    :words(:stopped) => :words(:plain)
    :wrap(wrapper, children) => {
      kept = children.filter(child => child is not :sign(:period))
      :wrap(if wrapper is :sentence { :quote } else { wrapper }, kept.map(without_full_stops))
    }
    else => outline
  }
}

// Returns the marks that are written when a sentence begins with the outline, and goes on.
fn marks_before_more_words(outline: Outline, locale: Locale) -> List<Text> {
  spans = spans_of(:wrap(:sentence, [outline, :words(:asking)]), locale)
  spans.filter(span => span.role is :punctuation).map(span => span.text)
}

test "where no period is written, the marks are those that there would be without any" (
  layers: Layers,
  last_signs: Signs,
  locale: Locale,
) {
  first = each(Sample.plain, :asking, :trailing, :stopped)
  quoted = layered(first, [Layer { signs: [], inner: :quote }] + layers)
  inner = if first is :stopped { quoted } else { layered(first, layers) }

  marks = marks_before_more_words(:wrap(:group, followed_by(inner, last_signs)), locale)
  if marks.has(".") { return }

  // A period after a remark leaves it with no last comma, as the end of a quotation does.
  outermost = layers.last_where(layer => layer.inner is not :italic or not layer.signs.is_empty())
  ends_remark = last_signs.has(:period) and outermost is some(layer) and layer.inner is :commas
  expected: Outline = if ends_remark { :wrap(:quote, [inner]) } else { inner }
  unstopped = without_full_stops(:wrap(:group, followed_by(expected, last_signs)))
  expect marks == marks_before_more_words(unstopped, locale)
}

test "a period after a quotation is written as if the sentence ended there" (
  layers: Layers,
  last_signs: Signs,
  locale: Locale,
) {
  inner = layered(each(Sample.plain, :stopped, :shortened), layers)
  quotation = Outline.wrap(:quote, followed_by(inner, last_signs))
  ended = text_of(:wrap(:sentence, [quotation]), locale)

  // These absorb the period, which the test above covers.
  if ended.contains("?") or ended.contains("!") { return }
  expect text_of(:wrap(:sentence, [quotation, :sign(:period), :words(:plain)]), locale)
    == "{ended} one."
}

test "no mark or space is out of place" (steps: List<Step>, locale: Locale) {
  spans = spans_of(outline_of(steps), locale)
  var follows_words = false
  for at, span in spans {
    expect not span.text.is_empty()
    if span.role is :words | :verbatim { follows_words = true }
    if span.role is :opening(_) { follows_words = false }
    if span.role is :punctuation { expect follows_words }
    if span.role is :space {
      expect 0 < at < spans.size - 1 and spans[at + 1].role is not :space
      if span.text == " " {
        expect spans[at - 1].role is not :opening(_)
        expect spans[at + 1].role is not :punctuation | :closing(_)
      }
    }
  }
}

test "a sentence always has an end" (steps: List<Step>, locale: Locale) {
  bare = without(text_of(:wrap(:sentence, [outline_of(steps)]), locale), quotes_and_spaces)
  ends = [".", "?", "!", "ait…", "AIT…", "as–", "AS–"]
  expect bare.is_empty() or ends.any(end => bare.ends_with(end))
}

test "a row that ends with an empty piece doesn't end with a separator" (
  steps: List<Step>,
  locale: Locale,
) {
  spans = spans_of(:wrap(:group, [outline_of(steps), :blank]), locale)
  last = spans.last_where(span => span.role is :words | :verbatim | :punctuation) else return
  if last.role is :punctuation { expect ".?!".contains(last.text) }
}

test "empty pieces in a list leave no trace" (items: List<(Bool, Wrapper)>, locale: Locale) {
  var with_empties = List<Outline>(), with_none = List<Outline>()
  for (is_empty, wrapper) in items {
    inside: Outline = if is_empty { :blank } else { :words(:plain) }
    with_empties.push(:wrap(wrapper, [inside]))
    if not is_empty { with_none.push(:wrap(wrapper, [inside])) }
  }

  expect text_of(:wrap(:listed, with_empties), locale) == text_of(:wrap(:listed, with_none), locale)
}

test "any text at all keeps its letters, and any verbatim text is unchanged" (
  words: Text,
  exact: Text,
  wrapper: Wrapper,
  locale: Locale,
) {
  row: List<Piece> = [punctuate.verbatim(exact), punctuate.text(words), punctuate.title(words)]
  output = render(wrap(wrapper, row), conventions_of(locale)).text()
  expect output.contains(exact)

  // The capitals of ß are ASCII letters.
  cased = if wrapper is :uppercase { unicode.upper(words) } else { words }
  expect letters_in(output) == letters_in(exact + cased + cased)
}

type Inners = List<Inner> where it.size <= 3

fn inside(inners: [Inner], take core: Outline) -> Outline {
  var outline = core
  for inner in inners {
    outline = :wrap(Wrapper.from_name(inner.name) else panic("every Inner is a Wrapper"), [outline])
  }

  outline
}

test "a quoted or bracketed sentence has no period before words or an aside, at any depth" (
  around: Inners,
  within: Inners,
  within_next: Inners,
  locale: Locale,
) {
  plain = Outline.words(:plain)
  inner = inside([Inner.sentence] + within, plain)
  next = inside(within_next, plain)
  pair: (Outline, Outline) = each(
    (:wrap(:quote, [inner]), plain),
    (:wrap(:aside, [inner]), plain),
    (:wrap(:quote, [inner]), :wrap(:aside, [next])),
    (:wrap(:aside, [inner]), :wrap(:aside, [next])),
    (:wrap(:aside, [inner]), :wrap(:quote, [next])),
  )

  middle = inside(around, :wrap(:group, [pair.0, pair.1, plain]))
  output = text_of(:wrap(:sentence, [middle]), locale)

  // The exception is a quoted or bracketed passage, between two of its own sentences.
  nearest = around.first_where(outer => outer is :quote | :aside | :sentence)
  is_passage = nearest is some(:quote | :aside) and pair.1 != plain and within_next.has(:sentence)
  expect (output, output.count(".")) == (output, if is_passage { 2 } else { 1 })
}

test "a remark that no words follow in its enclosure adds no mark after itself" (
  within: Inners,
  around: Inners,
  locale: Locale,
) {
  // With no words before it either, it's written as italics are, which add no marks.
  first = Outline.words(each(Sample.plain, :asking))
  remark = Outline.wrap(each(Wrapper.commas, :dashes), [first])
  sign = each(Sign.all)
  has_more = around.any(inner => inner is not :italic)
  outputs = [remark, :wrap(:italic, [first])].map(core => {
    marked = inside(around, :wrap(:group, [inside(within, core), :sign(sign)]))
    text_of(if has_more { :wrap(:sentence, [marked, :words(:plain)]) } else { marked }, locale)
  })

  expect outputs[0] == outputs[1]
}
