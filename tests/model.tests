// The second half of the model: which marks are written and where, and then the capitals and
// spaces. The tests here compare the whole model with `render`.

import punctuate { Conventions, Pair, Piece, american, british, french, german, render }
import random
import ./flat_model { Item, Kind, Word, flat }
import ./helpers { pick, visible }
import ./outlines { Exact, Outline, Sample, Sign, Step, Wrapper, build, glyph, outline_of }

pub table Style | dash: Char | spaces_dash: Bool {
  us            | '—'        | false
  uk            | '–'        | true
  de            | '–'        | true
  fr            | '—'        | true
  bibliography  | '—'        | false
}

fn Style.conventions(self) -> Conventions {
  match self {
    :us => american
    :uk => british
    :de => german
    :fr => french
    :bibliography => Conventions { ..american, keeps_comma_after_question: true }
  }
}

// A mark, and how many closes come before it.
data Asked { sign: Sign, level: Size, ends_remark: Bool = false }

// What follows a word. If a mark has absorbed the same one, `level` is the later one's.
data Pile { word: Word, asked: List<Asked> = [], closes: List<Kind> = [] }
data Kept { sign: Sign, level: Size, written_at: Size }

table rank(sign: Sign) -> Int {
  :comma                    => 1
  :dash                     => 2
  :semicolon or :colon      => 3
  :period                   => 4
  :question or :exclamation => 5
}

fn is_tone(sign: Sign) -> Bool { rank(sign) == 5 }

// Whether a ? or ! absorbs a different mark after it.
table tone_absorbs(sign: Sign, is_quoted: Bool, keeps_comma: Bool) -> Bool {
  :period              | _     | _    => true
  :comma               | true  | true => false
  :comma               | _     | _    => true
  :semicolon or :colon | false | _    => true
  _                    | _     | _    => false
}

// Whether a mark that's typed in the word makes the new one needless.
fn is_absorbed_by_word(pile: Pile, new: Asked, conventions: Conventions) -> Bool {
  if pile.closes[..new.level].has(:aside) { return false }

  word = pile.word
  is_quoted = word.is_quoted or new.level > 0
  word.ending.any(
    typed => typed == new.sign
      or (new.sign is :period and (is_tone(typed) or typed is :dash))
      or (is_tone(typed)
        and not word.is_verbatim
        and tone_absorbs(new.sign, is_quoted, conventions.keeps_comma_after_question))
  )
}

fn survivors(pile: Pile, asked: [Asked], conventions: Conventions) -> List<Kept> {
  var kept = List<Kept>()
  for new in asked {
    var next = List<Kept>(), is_absorbed = is_absorbed_by_word(pile, new, conventions)
    for earlier in kept {
      is_bracketed = pile.closes[earlier.level..new.level].has(:aside)
      is_inner = earlier.level < new.level
      is_same = earlier.sign == new.sign and not is_bracketed
      if is_tone(earlier.sign) {
        absorbs = tone_absorbs(new.sign, is_inner, conventions.keeps_comma_after_question)
        if is_same or (absorbs and not is_bracketed) { is_absorbed = true }
        next.push(earlier)
      } else if is_same or (not is_inner and rank(earlier.sign) >= rank(new.sign)) {
        if not (earlier.sign is :period and new.sign is :dash) { is_absorbed = true }
        next.push(Kept { ..earlier, level: new.level })
      }
    }

    if not is_absorbed {
      next.push(Kept { sign: new.sign, level: new.level, written_at: new.level })
    }

    kept = next
  }

  kept
}

// Returns the marks to write. `goes_on` says that the next words are in the sentence around these.
fn resolve(pile: Pile, has_next: Bool, goes_on: Bool, conventions: Conventions) -> List<Kept> {
  kept = survivors(pile, pile.asked, conventions)
  period = pile.asked.last_where(asked => asked.sign is :period) else return kept
  if not has_next or pile.asked.any(asked => asked.level > period.level) { return kept }

  inside = pile.closes[..period.level]
  outside = pile.closes[period.level..]
  follows_quote = inside.has(:quote) or inside.has(:verbatim_quote)
  is_inner = if follows_quote { not is_only_italics(outside) } else { not outside.is_empty() }

  signs = kept.map(mark => mark.sign)
  word_has_it = pile.word.ending.last() == :period and not signs.any(is_tone)
  is_written = if is_inner and goes_on {
    signs.has(:period) and signs.has(:dash)
  } else {
    signs.has(:period) or word_has_it or outside.has(:sentence)
  }

  if is_written { return kept }

  // A remark's last mark comes back only if it's at the end of italics.
  others = pile.asked.filter(asked => if asked.ends_remark {
    asked.level < pile.closes.size and is_only_italics(pile.closes[asked.level..])
  } else {
    asked.sign is not :period
  })

  survivors(pile, others, conventions)
}

fn is_only_italics(kinds: [Kind]) -> Bool { kinds.all(kind => kind is :italic) }

// Returns the pile's closes, with each mark where the conventions put it.
fn placed(closes: [Kind], marks: [Kept], conventions: Conventions) -> List<Item> {
  var items = closes.map(kind => Item.close(kind))
  for count, mark in marks {
    var at = mark.written_at + count
    goes_in = (mark.sign is :comma and conventions.comma_placement is :inside)
      or (mark.sign is :period and conventions.moves_period_inside)
    if goes_in {
      wall =
        items[..at].find_last_where(item => item is :sign(_) | :close(:aside | :verbatim_quote))
      start = if wall is some(found) { found + 1 } else { 0 }
      if items[start..at].find(:close(:quote)) is some(found) { at = start + found }
    }

    if mark.sign is :comma and conventions.comma_placement is :outside {
      end = items[at..].find(:close(:aside)) else (items.size - at)
      quote = items[at..at + end].find_last_where(item => item is :close(:quote | :verbatim_quote))
      if quote is some(found) { at += found + 1 }
    }

    items.insert(at, :sign(mark.sign))
  }

  items
}

// Returns the items with only the marks that are written, each in its place.
fn settled(items: [Item], conventions: Conventions) -> List<Item> {
  var out = List<Item>(), open = List<Kind>()
  for at, item in items {
    if item is :open(kind) {
      open.push(kind)
      out.push(item)
    }

    :word(word) = item else continue
    rest = items[at + 1..]
    size = rest.find_where(next => next is :word(_) | :open(_)) else rest.size
    has_next = size < rest.size
    pile = pile_of(word, rest[..size], has_next)
    open.truncate(open.size - pile.closes.size)

    goes_on = not rest[..size].has(:seam) and is_mid_sentence(pile, open, rest[size..])
    out.push(:word(pile.word))
    out.extend(placed(pile.closes, resolve(pile, has_next, goes_on, conventions), conventions))
    out.extend(rest[..size].filter(next => next is :inner(_) | :tie | :glue))
  }

  out
}

// Whether the pile's last period, if it has one, is in the middle of a sentence.
fn is_mid_sentence(pile: Pile, open: [Kind], after: [Item]) -> Bool {
  period = pile.asked.last_where(asked => asked.sign is :period) else return false
  ended = shell_of(pile.closes[period.level..])
  outer = open.find_last_where(kind => kind is :sentence) else return false
  is_in_passage = shell_of(open[outer..]) is not :bare
  if ended is :bare and is_in_passage { return false }

  var begun = List<Kind>()
  for item in after {
    :open(kind) = item else return true
    if kind is :sentence {
      return not is_in_passage and are_in_one_sentence(ended, shell_of(begun))
    }

    begun.push(kind)
  }

  false
}

// What a reader sees around an inner sentence.
type Shell = bare | quoted | bracketed

fn shell_of(kinds: [Kind]) -> Shell {
  if kinds.has(:aside) { return :bracketed }
  if kinds.has(:quote) or kinds.has(:verbatim_quote) { :quoted } else { :bare }
}

table are_in_one_sentence(first: Shell, second: Shell) -> Bool {
  :quoted    | :bracketed            => true
  :bracketed | :quoted or :bracketed => true
  _          | _                     => false
}

fn pile_of(word: Word, after: [Item], has_next: Bool) -> Pile {
  var pile = Pile { word }
  for item in after {
    level = pile.closes.size
    match item {
      :sign(sign) | :remark_start(sign) => pile.asked.push(Asked { sign, level })
      :remark_end(sign) => pile.asked.push(Asked { sign, level, ends_remark: true })
      :close(kind) => pile.closes.push(kind)
      else => {}
    }
  }

  // A remark has a last mark only if it has words to be set off from.
  pile.asked = pile.asked.filter(
    asked => not asked.ends_remark or (has_next and is_only_italics(pile.closes[asked.level..]))
  )

  end = pile.closes.first_where(kind => kind is not :italic | :remark)
  is_last = if end is some(kind) { kind is not :aside } else { not has_next }
  if is_last and word.text == "done." and not word.keeps_period {
    pile.word = Word { ..word, text: "done", ending: [] }
    pile.asked.insert(0, Asked { sign: :period, level: 0 })
  }

  pile
}

// The spans so far. A star stands before each one in italics.
type Page { spans: List<Text> = [], open: List<Kind> = [] }

fn Page.write(edit self, text: Str) {
  @spans.push(if @depth([:italic]) % 2 == 1 { "*{text}" } else { "{text}" })
}

fn Page.depth(self, kinds: [Kind]) -> Size { @open.count(kind => kinds.has(kind)) }

fn Page.pair(self, kind: Kind, conventions: Conventions) -> Pair? {
  match kind {
    :quote | :verbatim_quote => conventions.quotes[@depth([:quote, :verbatim_quote]) % 2]
    :aside => conventions.brackets[@depth([:aside]) % 2]
    :italic | :sentence | :remark => none
  }
}

// Returns the spans, with a no-break space as ~ and a narrow one as ^.
pub fn expected(whole: [Item], style: Style) -> List<Text> {
  conventions = style.conventions()
  items = settled(whole, conventions)
  var page = Page {}
  for at, item in items {
    if item is :word(_) | :open(_) and gap_after(items[..at], style) is some(gap) {
      page.write(gap)
    }

    match item {
      :word(word) => page.write(spelled(word, items[..at], items[at + 1..], style))
      :sign(sign) => {
        is_inner = is_inside_word(glyph(sign, style.dash), items[at + 1..])
        if not is_inner and gap_before(sign, items[..at], style) is some(gap) { page.write(gap) }
        page.write("{glyph(sign, style.dash)}")
      }
      :open(kind) => {
        if page.pair(kind, conventions) is some(pair) {
          page.write("{pair.open}")
          if pair.open is '«' { page.write("~") }
        }

        page.open.push(kind)
      }
      :close(kind) => {
        _ = page.open.pop()
        if page.pair(kind, conventions) is some(pair) {
          if pair.close is '»' { page.write("~") }
          page.write("{pair.close}")
        }
      }
      else => {}
    }
  }

  page.spans
}

fn is_shown(item: Item) -> Bool {
  item is :word(_) | :sign(_) | :close(:quote | :verbatim_quote | :aside)
}

// Returns the space between these items and the words or the enclosure that come next.
fn gap_after(items: [Item], style: Style) -> Text? {
  if try items.last() is :open(_) | :glue { return none }

  if items.last_where(is_shown) == :sign(:dash) and not style.spaces_dash { return none }
  if items.last() == :tie { "~" } else { " " }
}

// Whether a mark is inside a word, or in one run with a mark that is.
fn is_inside_word(mark: Char, after: [Item]) -> Bool {
  some(:inner(last)) = after.first_where(item => item is :word(_) | :inner(_)) else return false
  mark == last or (mark is '?' | '!' and last is '?' | '!')
}

fn gap_before(sign: Sign, before: [Item], style: Style) -> Text? {
  if sign is :dash and style.spaces_dash { return "~" }
  if style is not :fr { return none }

  follows_tone = match before.last_where(is_shown) {
    some(:sign(last)) => is_tone(last)
    some(:word(word)) => not word.counts_as_letter and word.text.bytes.last() is some('?' | '!')
    else => false
  }

  match sign {
    :colon => "~"
    :semicolon => "^"
    :question | :exclamation => if follows_tone { none } else { "^" }
    :comma | :dash | :period => none
  }
}

fn spelled(word: Word, before: [Item], after: [Item], style: Style) -> Text {
  if word.is_verbatim { return word.text }

  var text = if word.is_in_capitals { word.text.upper_ascii() } else { word.text }
  if before.last_where(item => item is :word(_) | :open(:sentence)) == :open(:sentence) {
    first = text.bytes.find_where(byte => byte.is_letter()) else panic("every sample has letters")
    text = text[..first] + text[first..first + 1].upper_ascii() + text[first + 1..]
  }

  if style is not :fr or is_inside_word('?', after) { return text }
  text.replace("?", "^?").replace("!", "^!")
}

pub fn found(piece: Piece, style: Style) -> List<Text> {
  render(piece, style.conventions()).spans.map(span => {
    star = if span.is_italic { "*" } else { "" }
    star + visible(span.text)
  })
}

test "any piece is rendered as the model says" (steps: List<Step>) {
  outline = outline_of(steps)
  for style in Style.all {
    expect found(build(outline), style) == expected(flat(outline), style)
  }
}

// A word with marks and closes heaped up after it, and then one of the ways that a text goes on.
fn heap(edit rng: random.Rng) -> Outline {
  words =
    Sample.all.map(sample => Outline.words(sample)) + Exact.all.map(exact => Outline.exact(exact))
  var row: List<Outline> = [pick(edit rng, words)]
  for _ in 0..rng.below(8) {
    match rng.below(12) {
      0..=3 => row.push(:sign(pick(edit rng, Sign.all)))
      4..=5 => row.push(:sign(:period))
      6 => row.push(:blank)
      else => {
        wrappers: [Wrapper] = [:quote, :quote, :sentence, :aside, :italic, :commas, :dashes, :group]
        row = [:wrap(pick(edit rng, wrappers), row)]
      }
    }
  }

  plain = Outline.words(:plain)
  next: [Outline] = [plain, plain, :wrap(:sentence, [plain]), :wrap(:aside, [plain]), :blank]
  row.push(pick(edit rng, next))
  :wrap(pick(edit rng, [Wrapper.sentence, :sentence, :group]), row)
}

// Generated steps seldom put several marks and closes after one word, so each run draws many.
test "any pile of marks is resolved as the model says" (seed: u64) {
  var rng = random.new(seed)
  for _ in 0..100 {
    outline = heap(edit rng)
    style = pick(edit rng, Style.all)
    expect (outline, found(build(outline), style)) == (outline, expected(flat(outline), style))
  }
}
