// A slow model of which marks and tags pair up in rich text, by the rules in README.md. It asks the
// package only which runs of marks are words to `text` and `title`.

import punctuate { Conventions, Pair, Piece, group, render, rich_text, text, title }
import random
import unicode
import ./helpers { pick }

// A text is drawn as a list of these, so the model doesn't have to cut it up.
const quote_marks: List<Text> = ["\"", "'", "“", "”", "‘", "’", "„", "‚", "«", "»"]
const tags: List<Text> = ["<i>", "</i>", "<em>", "</em>"]
const letters: List<Text> = ["a", "n", "é", "<code>'<i></code>", "<code></code>"]
const digits: List<Text> = ["5", "٣"]
const spaces: List<Text> = [" ", "\u{a0}", "\n"]
const invisibles: List<Text> = ["\u{200e}", "\u{ad}", "\u{3164}"]
const boundaries: List<Text> = ["-", "—", "–", "/", "(", "["]
const marks: List<Text> = [",", ";", ":", ".", "?", "!"]
const others: List<Text> = [")", "<", ">", "&", "…", "‹"]

const pairs: List<Text> = ["\"\"", "''", "“”", "‘’", "„“", "‚‘", "«»", "»«", "<i></i>", "<em></em>"]

type Use = unpaired | opens | closes

// Returns where the nearest neighbor is in one direction, which may be outside the text.
fn neighbor_at(atoms: [Text], at: Int, step: Int) -> Int {
  var next = at + step
  while atoms.get(next) is some(atom) and (tags.has(atom) or invisibles.has(atom)) { next += step }
  next
}

fn neighbor(atoms: [Text], at: Int, step: Int) -> Text {
  atoms.get(neighbor_at(atoms, at, step)) else ""
}

fn is_mark_of_n(atoms: [Text], at: Int) -> Bool {
  atoms[at] == "'"
    and [-1, 1].any(
      step => neighbor(atoms, at, step) == "n"
        and neighbor(atoms, neighbor_at(atoms, at, step), step) == "'"
    )
}

fn can_open(atoms: [Text], found: [Use], at: Int) -> Bool {
  before = neighbor(atoms, at, -1)
  is_at_boundary = before == ""
    or (spaces + boundaries).has(before)
    or (quote_marks.has(before) and found[neighbor_at(atoms, at, -1)] is not :closes)
  is_at_boundary and (atoms[at] == "«" or not spaces.has(neighbor(atoms, at, 1)))
}

fn can_close(atoms: [Text], at: Int) -> Bool {
  (atoms[at] == "»" or not spaces.has(neighbor(atoms, at, -1)))
    and not (letters + digits).has(neighbor(atoms, at, 1))
}

fn uses_of(atoms: [Text]) -> List<Use> {
  var found = List.filled(atoms.size, Use.unpaired), open = List<Int>()
  for at, atom in atoms {
    is_tag = tags.has(atom)
    if not (is_tag or quote_marks.has(atom)) or is_mark_of_n(atoms, at) { continue }

    partner = open.find_last_where(start => pairs.has(atoms[start] + atom))
    if (is_tag or can_close(atoms, at)) and partner is some(depth) {
      found[open[depth]] = :opens
      found[at] = :closes
      open.truncate(depth)
    } else if is_tag or can_open(atoms, found, at) {
      open.push(at)
    }
  }

  found
}

// Returns all but the marks and spaces, with a star before each character that's in italics.
fn skeleton(words: Str, is_italic: Bool) -> Text {
  var kept = ""
  for c in words.chars {
    if c.is_space() or unicode.is_default_ignorable(c) or marks.has("{c}") { continue }
    kept.add(if is_italic { "*{c}" } else { "{c}" })
  }

  kept
}

// A pair that's open, or the whole text. `runs` has the words between its inner pairs and code.
data Level { shown: Text = "", runs: List<Text> = [""], has_inner_words: Bool = false }

// A mark at the start counts as words. After that, it's as `text` has it.
fn Level.has_words(self) -> Bool {
  @has_inner_words or not title(@runs[0]).is_empty() or @runs.any(run => not text(run).is_empty())
}

fn expected(atoms: [Text]) -> Text {
  var level = Level {}, outer = List<Level>(), is_italic = false
  for at, use in uses_of(atoms) {
    is_tag = tags.has(atoms[at])
    if is_tag and use is not :unpaired { is_italic = not is_italic }
    match use {
      :unpaired if atoms[at] == "<code></code>" => level.runs.push("")
      :unpaired => {
        level.shown.add(skeleton(unpaired(atoms, at), is_italic))
        level.runs[level.runs.size - 1].add(atoms[at])
      }
      :opens => outer.push(replace(edit level, Level {}))
      :closes => {
        inner = replace(edit level, outer.pop() else panic("it has a partner"))
        level.runs.push("")
        if not inner.has_words() { continue }

        level.has_inner_words = true
        (open, close) = if is_tag { ("", "") } else { ("⟦", "⟧") }
        level.shown.add(skeleton(open, is_italic) + inner.shown + skeleton(close, is_italic))
      }
    }
  }

  level.shown
}

fn unpaired(atoms: [Text], at: Int) -> Text {
  is_feet = digits.has(neighbor(atoms, at, -1)) and not letters.has(neighbor(atoms, at, 1))
  if atoms[at] == "'" and not is_feet { return "’" }
  atoms[at].trim_prefix("<code>").trim_suffix("</code>")
}

fn found(piece: Piece) -> Text {
  spans = render(piece, Conventions { quotes: [Pair { open: '⟦', close: '⟧' }] }).spans
  spans.map(span => skeleton(span.text, span.is_italic)).join("")
}

// Each text uses only a few quote marks and tags, so that they often pair.
fn draw(edit rng: random.Rng) -> List<Text> {
  var alphabet: List<Text> = [" ", "'", "n"]
  markup = List.filled(3, quote_marks) + List.filled(2, tags)
  for kind in markup + [letters, digits, spaces, invisibles, boundaries, marks, others] {
    if rng.below(4) > 0 { alphabet.push(pick(edit rng, kind)) }
  }

  List.filled_by(rng.below(25), _ => pick(edit rng, alphabet))
}

test "rich text keeps its words in order, and has just the pairs that the model finds" (seed: u64) {
  var rng = random.new(seed)
  for _ in 0..100 {
    atoms = draw(edit rng)
    typed = atoms.join("")
    expect (typed, found(rich_text(typed))) == (typed, expected(atoms))
  }
}

test "the two halves of a text pair up by themselves" (seed: u64) {
  var rng = random.new(seed)
  atoms = draw(edit rng)
  for at in 0..atoms.size {
    halves = group([rich_text(atoms[..at].join("")), rich_text(atoms[at..].join(""))])
    expect found(halves) == expected(atoms[..at]) + expected(atoms[at..])
  }
}
