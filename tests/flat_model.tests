// The first half of a slow model of README.md and NOTES.md: what's left of an outline once its
// empty pieces are gone. It uses nothing of the package's.

import ./outlines { Exact, Outline, Sample, Sign, Wrapper, exact_text }

pub type Kind = quote | verbatim_quote | aside | italic | sentence | remark

// `ending` has the marks that are typed at the end, and stay there.
pub data Word {
  text: Text,
  ending: List<Sign> = [],
  is_quoted: Bool = false,
  is_verbatim: Bool = false,
  is_in_capitals: Bool = false,
  keeps_period: Bool = false,
  counts_as_letter: Bool = false,
}

// A `seam` stands between two sets of words from one rich text. An `inner` says that the mark which
// was typed last before it is inside a word.
pub type Item =
  | word(Word)
  | sign(Sign)
  | remark_start(Sign)
  | remark_end(Sign)
  | open(Kind)
  | close(Kind)
  | tie
  | glue
  | seam
  | inner(Char)

pub fn is_separator(sign: Sign) -> Bool { sign is :comma | :dash | :semicolon | :colon }

fn word(text: Str, ending: List<Sign> = []) -> Item { :word(Word { text, ending }) }

table sample_items(sample: Sample) -> List<Item> {
  :plain       => [word("one")]
  :spaced      => [word("two  too")]
  :asking      => [word("why?", [:question])]
  :shouting    => [word("ho!", [:exclamation])]
  :stopped     => [word("done.", [:period])]
  :shortened   => [word("etc.", [:period])]
  :trailing    => [word("so"), :sign(:comma)]
  :leading     => [:sign(:semicolon), word("and")]
  :short_comma => [word("etc.", [:period]), :sign(:comma)]
  :short_asks  => [word("etc.?", [:period, :question])]
  :marked      => [word("wm.", [:period])]
  :marked_more => [word("wm.", [:period]), :sign(:semicolon)]
  :templated   => [word("so"), :sign(:comma), :sign(:period)]
  :doubled     => [word("etc.", [:period]), :sign(:period)]
  :pasted      => [:sign(:semicolon), word("\u{feff}so\u{200e}"), :sign(:comma)]
  :fading      => [word("wait…", [:period])]
  :broken      => [word("was–", [:dash])]
  :quoting     => [:word(Word { text: "“who?”", ending: [:question], is_quoted: true })]
}

table exact_ending(exact: Exact) -> List<Sign> {
  :code   => [:semicolon]
  :stop   => [:period]
  :asks   => [:question]
  :padded => []
}

// Returns the items of a whole text.
pub fn flat(outline: Outline) -> List<Item> { without_edges(flatten(outline)) }

pub fn flatten(outline: Outline) -> List<Item> {
  match outline {
    :words(sample) => sample_items(sample)
    :exact(exact) => [
      :word(Word { text: exact_text(exact), ending: exact_ending(exact), is_verbatim: true }),
    ]
    :sign(sign) => [:sign(sign)]
    :blank => []
    :join(separator, children) => in_a_row(flatten(separator), children.map(flatten))
    :wrap(wrapper, children) => wrapped(wrapper, children.map(flatten))
  }
}

pub fn wrapped(wrapper: Wrapper, parts: [List<Item>]) -> List<Item> {
  row = in_a_row([], parts)
  is_all_verbatim = row.all(item => not (item is :word(found) and not found.is_verbatim))
  match wrapper {
    :group => row
    :tied => in_a_row([:tie], parts)
    :glued => in_a_row([:glue], parts)
    :listed => in_a_row([:sign(:comma)], parts)
    :uppercase => row.map(in_capitals)
    :sentence => enclosed(:sentence, row + [Item.sign(:period)])
    :quote => enclosed(if is_all_verbatim { :verbatim_quote } else { :quote }, row)
    :aside => enclosed(:aside, row)
    :italic => in_italics(row)
    :commas => remark(:comma, row)
    :dashes => remark(:dash, row)
  }
}

fn in_capitals(item: Item) -> Item {
  if item is :word(found) { :word(Word { ..found, is_in_capitals: true }) } else { item }
}

fn has_word(items: [Item]) -> Bool { items.any(item => item is :word(_)) }

// Returns how many marks come before the first words and their enclosures.
fn leading_size(items: [Item]) -> Size {
  items.find_where(item => item is :word(_) | :open(_)) else items.size
}

fn in_a_row(separator: [Item], parts: [List<Item>]) -> List<Item> {
  var row = List<Item>()
  for at, part in parts {
    if part.is_empty() and not parts[at..].any(later => has_word(later)) {
      row = without_last_separators(row)
    }

    if has_word(row) and has_word(part) { row.extend(separator) }
    is_adrift = not has_word(row) and parts[..at].any(earlier => earlier.is_empty())
    for place, item in part {
      if not (is_adrift and needs_words(item) and place < leading_size(part)) { row.push(item) }
    }
  }

  is_blank = not has_word(row) and parts.any(part => part.is_empty())
  row.filter(item => not (is_blank and needs_words(item)))
}

// Whether the item is a mark that goes when its field is blank.
fn needs_words(item: Item) -> Bool { item is :sign(sign) and sign is not :question | :exclamation }

fn without_last_separators(items: [Item]) -> List<Item> {
  start = items.find_last_where(item => item is :word(_)) else 0
  tail = items[start..].filter(item => not (item is :sign(sign) and is_separator(sign)))

  // A remark still needs its last mark if nothing but the end of italics comes after it.
  last = tail.last_where(item => item is not :close(:italic))
  var kept = items[..start] + tail.filter(item => item is not :remark_end(_))
  if last is some(:remark_end(sign)) { kept.push(:remark_end(sign)) }
  kept
}

// Returns where the items end, but for the last mark of a remark.
fn inner_end(items: [Item]) -> Size {
  if items.last() is some(:remark_end(_)) { items.size - 1 } else { items.size }
}

pub fn without_edges(items: [Item]) -> List<Item> {
  copy items[leading_size(items)..inner_end(items)]
}

fn enclosed(kind: Kind, items: [Item]) -> List<Item> {
  if not has_word(items) { return [] }
  [Item.open(kind)] + without_edges(items) + [Item.close(kind)]
}

// The marks at the edges of italics are outside them.
fn in_italics(items: [Item]) -> List<Item> {
  if not has_word(items) { return [] }
  items[..leading_size(items)] + enclosed(:italic, items) + items[inner_end(items)..]
}

fn remark(sign: Sign, items: [Item]) -> List<Item> {
  if not has_word(items) { return [] }
  [Item.remark_start(sign)] + enclosed(:remark, items) + [Item.remark_end(sign)]
}
