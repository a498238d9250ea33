// Draws rich texts whose pairs are known, and compares every span with the model of the rules.

import punctuate { rich_text }
import random
import unicode
import ./flat_model { Item, Word, flatten, is_separator, without_edges, wrapped }
import ./helpers { pick }
import ./model { Style, expected, found }
import ./outlines { Exact, Outline, Sample, Sign, Wrapper, build, exact_text, glyph, wrap }

// Some rich text, and what it stands for.
data Drawn { typed: Text, items: List<Item>, has_quote: Bool = false }

// The samples that are left out need `abbreviation`, or have a quote mark or a mark at the start.
fn draw_words(edit rng: random.Rng) -> Drawn {
  samples = Sample.all.filter(
    sample => sample is not :marked | :marked_more | :quoting | :leading | :pasted
  )
  sample = if rng.below(4) == 0 { Sample.stopped } else { pick(edit rng, samples) }
  Drawn { typed: sample.typed.trim(), items: flatten(:words(sample)) }
}

// Returns code, a quotation or italics.
fn draw_marked_up(edit rng: random.Rng, depth: Int) -> Drawn {
  if depth == 0 or rng.below(5) == 0 {
    exact = pick(edit rng, Exact.all)
    return Drawn { typed: "<code>{exact_text(exact)}</code>", items: flatten(:exact(exact)) }
  }

  inner = draw_row(edit rng, depth - 1)
  if rng.below(2) == 0 {
    Drawn { ..inner, typed: "<i>{inner.typed}</i>", items: wrapped(:italic, [inner.items]) }
  } else {
    Drawn { typed: "“{inner.typed}”", items: wrapped(:quote, [inner.items]), has_quote: true }
  }
}

fn draw_row(edit rng: random.Rng, depth: Int) -> Drawn {
  var typed = "", parts = List<List<Item>>(), has_quote = false, is_words = false
  for at in 0..=rng.below(3) {
    is_words = not is_words and rng.below(3) > 0
    next = if is_words { draw_words(edit rng) } else { draw_marked_up(edit rng, depth) }
    has_quote = has_quote or next.has_quote

    // A quote mark that touched a word wouldn't pair, and any other would be part of it.
    gaps: List<(Text, List<Item>)> = [
      (" ", [:seam]),
      ("\u{a0}", [:seam, :tie]),
      ("", [:seam, :glue]),
    ]
    follows_mark = is_words and parts.last() is some([:sign(_)])
    (gap, joint) = gaps[rng.below(if has_quote or follows_mark { 2 } else { 3 })]
    inner: List<Item> = if gap == "" and mark_on_word(typed) is some(c) { [:inner(c)] } else { [] }
    typed = if at == 0 { next.typed } else { with_gap(edit rng, typed, gap, next.typed) }
    parts.push(if at == 0 { next.items } else { inner + joint + next.items })

    // An empty pair cuts the words off from a mark after them.
    is_blank = rng.below(6) == 0
    if is_blank {
      typed.add(pick(edit rng, ["<em></em>", "<i>\u{200e}</i>"]))
      parts.push([])
    }

    sign = pick(edit rng, Sign.all)
    if (is_blank or not is_words) and sign is not :dash and rng.below(2) == 0 {
      typed.add(pick(edit rng, ["", " ", "\u{a0}"]))
      edit last = last_word(edit parts[parts.size - if is_blank { 2 } else { 1 }])
      if is_separator(sign) and untagged(typed).ends_with("done.") { last.keeps_period = true }
      if untagged(typed).ends_with("X") { last.counts_as_letter = true }
      typed.push_char(glyph(sign, '—'))
      parts.push([:sign(sign)])
    }
  }

  Drawn { typed, items: wrapped(:group, parts), has_quote }
}

// Returns the text without its italic tags, and with an X for any code.
fn untagged(typed: Str) -> Text {
  var text = typed.replace("\u{200e}", "")
  for exact in Exact.all { text = text.replace("<code>{exact_text(exact)}</code>", "X") }
  for tag in ["<i>", "</i>", "<em>", "</em>"] { text = text.replace(tag, "") }
  text
}

// Returns the last of the marks that end the text, if they touch a word.
fn mark_on_word(typed: Str) -> Char? {
  text = untagged(typed)
  var (word, marks) = unicode.split_suffix_where(text, c => ",;:.?!".contains("{c}"))
  if (try word.next_back()).is_space() { none } else { marks.next_back() }
}

fn last_word(edit items: [Item]) -> edit Word {
  at = items.find_last_where(item => item is :word(_)) else panic("each part has words")
  :word(word) = edit items[at] else panic("that's a word")
  word
}

// Returns a whole rich text, whose last word has no more after it to keep a period for.
fn draw_rich(edit rng: random.Rng) -> Drawn {
  var rich = draw_row(edit rng, 3)
  last_word(edit rich.items).keeps_period = false
  rich
}

// Puts the gap between two texts, or just inside an italic tag there.
fn with_gap(edit rng: random.Rng, before: Str, gap: Str, after: Str) -> Text {
  match rng.below(3) {
    0 if before.strip_suffix("</i>") is some(inside) => "{inside}{gap}</i>{after}"
    1 if after.strip_prefix("<i>") is some(inside) => "{before}<i>{gap}{inside}"
    else => "{before}{gap}{after}"
  }
}

fn draw_neighbor(edit rng: random.Rng) -> Outline {
  plain = Outline.words(:plain)
  sign = Outline.sign(pick(edit rng, Sign.all))
  pick(edit rng, [plain, sign, :blank, :wrap(:group, [sign, plain]), :wrap(:aside, [plain])])
}

fn has_cut_word_with_period(typed: Str) -> Bool {
  var text = typed.replace("\u{200e}", "")
  for exact in Exact.all { text = text.replace("<code>{exact_text(exact)}</code>", " ") }
  for tag in ["<i>", "</i>", "<em>", "</em>"] { text = text.replace(tag, "|") }
  for c in "\u{a0}“”,;:?!…–".chars { text = text.replace("{c}", " ") }
  text.words().any(
    word => word.trim_chars("|").has('|')
      and word.has('.')
      and word.bytes.any(byte => byte.is_letter())
  )
}

// Returns the letters, quote marks and brackets, with a star before each that's in italics.
fn skeleton(spans: [Text]) -> Text {
  var kept = ""
  for span in spans {
    star = if span.starts_with("*") { "*" } else { "" }
    for c in span.chars {
      if not "* ~^,;:.?!—–".contains("{c}") { kept.add("{star}{c}") }
    }
  }

  kept
}

test "rich text among other pieces is rendered as the model says" (seed: u64) {
  var rng = random.new(seed)
  for _ in 0..20 {
    rich = draw_rich(edit rng)
    before = draw_neighbor(edit rng)
    after = draw_neighbor(edit rng)
    inner = pick(edit rng, Wrapper.all)
    outer = pick(edit rng, [Wrapper.sentence, pick(edit rng, Wrapper.all)])
    style = pick(edit rng, Style.all)

    piece = wrap(outer, [build(before), wrap(inner, [rich_text(rich.typed)]), build(after)])
    items = wrapped(outer, [flatten(before), wrapped(inner, [rich.items]), flatten(after)])
    spans = found(piece, style)
    modeled = expected(without_edges(items), style)
    if has_cut_word_with_period(rich.typed) {
      // Its marks are those of the text without the tags, which cut_model.tests checks.
      expect (rich.typed, skeleton(spans)) == (rich.typed, skeleton(modeled))
    } else {
      expect (rich.typed, spans) == (rich.typed, modeled)
    }
  }
}
