// Puts italic tags into a word at random, and compares the result with that of the text without
// them.

import punctuate { Conventions, Piece, Span, SpecialCapital, render, rich_text }
import random
import unicode
import ./helpers { pick }
import ./outlines { Locale, Outline, Sign, Wrapper, build, conventions_of, surrounded, wrap }

const leads: List<Text> = ["", "", "so ", "Smith, ", "J. ", "op. ", "(", "“a” ", "“a”; "]
const tails: List<Text> = ["", "", "", ",", ";", "?", ", .", " and so", ", or", ")", " “b”"]

// What else the rich text has at its start and its end.
const frames: List<(Text, Text)> = [("", ""), ("", ""), ("«", "»"), ("«", "» c"), ("c «", "», d")]

const words = """
  al etc Ibid usw e\u{301}d cit 12ff U.S.A e.g B.Sc J J.-P hamlets googled lear’s R&D C++ (ed.) a.com
  .NET so\u{ad}p pH siRNA e\u{301}Bay anti-Tau ijs dzsem ’tis
  """

// `slanted` has the characters without the tags, and says of each whether it's in italics.
data Tagged { typed: Text, slanted: List<(Char, Bool)> }

// Puts pairs of tags around some of the atoms from `from` to `to`. The first atom is all that comes
// before the word, and each of the others is one of its characters or periods.
fn with_nested_tags(edit rng: random.Rng, atoms: [Text], from: Int, to: Int, depth: Int) -> Tagged {
  start = from + rng.below(to - from + 1)
  end = start + rng.below(to - start + 1)
  cuts_word = [start, end].any(at => 1 < at < atoms.size)
  held = atoms[start..end].join("")
  is_verbatim = held != "" and held.chars.all(c => c is '.')
  if depth == 3 or not cuts_word or is_verbatim {
    typed = atoms[from..to].join("")
    return Tagged { typed, slanted: typed.char_list().map(c => (c, false)) }
  }

  tag = pick(edit rng, ["i", "em"])
  before = with_nested_tags(edit rng, atoms, from, start, depth + 1)
  inside = with_nested_tags(edit rng, atoms, start, end, depth + 1)
  after = with_nested_tags(edit rng, atoms, end, to, depth + 1)
  flipped = inside.slanted.map(((c, is_italic)) => (c, not is_italic))
  Tagged {
    typed: "{before.typed}<{tag}>{inside.typed}</{tag}>{after.typed}",
    slanted: before.slanted + flipped + after.slanted,
  }
}

// Returns a text that ends in a word and its periods, without tags and with them.
fn draw_text(edit rng: random.Rng, lead: Str) -> (Text, Tagged) {
  var atoms: List<Text> = [lead]
  word = pick(edit rng, words.words().list()) + pick(edit rng, ["", ".", ".", ".", "..", "..."])
  for c in word.chars {
    // By itself between two tags, an invisible character would go.
    if c is not '\u{ad}' { atoms.push("") }
    atoms[atoms.size - 1].push_char(c)
  }

  (atoms.join(""), with_nested_tags(edit rng, atoms, 0, atoms.size, rng.below(3)))
}

fn draw_conventions(edit rng: random.Rng) -> Conventions {
  usual = conventions_of(pick(edit rng, Locale.all))
  special_capitals: List<SpecialCapital> = [
    SpecialCapital { small: "ij", capital: "IJ" },
    SpecialCapital { small: "dzs", capital: "DZS" },
  ]
  Conventions { ..usual, abbreviations: usual.abbreviations + ["op. cit."], special_capitals }
}

test "tags in a word change no mark, capital or space" (seed: u64) {
  var rng = random.new(seed)
  for _ in 0..100 {
    (plain, tagged) = draw_text(edit rng, pick(edit rng, leads))
    (start, end) = pick(edit rng, frames)
    tail = pick(edit rng, tails) + end
    typed = start + tagged.typed + tail
    conventions = draw_conventions(edit rng)
    place = u64(rng.below(1 << 32))

    // The owner has settled that this period goes with the pair before it.
    if typed.contains("” .<") { continue }

    found = render(surrounded(rich_text(typed), place), conventions)
    expected = render(surrounded(rich_text(start + plain + tail), place), conventions)
    expect (typed, found.text()) == (typed, expected.text())
    expect found.spans.all(span => span.text != "")
  }
}

fn slanted_in(spans: [Span]) -> List<(Char, Bool)> {
  spans.flat_map(span => span.text.char_list().map(c => (c, span.is_italic)))
}

// Returns the letters and periods in lowercase, with a star before each that's in italics.
fn skeleton(slanted: [(Char, Bool)]) -> Text {
  kept = slanted.filter(((c, _)) => c is '.' or unicode.is_letter(c))
  unicode.lower(kept.map(((c, is_italic)) => if is_italic { "*{c}" } else { "{c}" }).join(""))
}

test "each letter of a cut word, and each period that stays, is in the type it was given" (
  seed: u64,
) {
  var rng = random.new(seed)
  for _ in 0..50 {
    tagged = draw_text(edit rng, pick(edit rng, leads)).1
    piece = wrap(pick(edit rng, [Wrapper.group, :quote, :aside]), [rich_text(tagged.typed)])
    found = skeleton(slanted_in(render(piece, draw_conventions(edit rng)).spans))

    // Of two last periods, the first stays.
    size = tagged.slanted.size
    has_two = tagged.slanted.find_last_where(((c, _)) => c is not '.') == size - 3
    expected = skeleton(tagged.slanted[..if has_two { size - 1 } else { size }])
    expect (tagged.typed, found) == (tagged.typed, expected)
  }
}
