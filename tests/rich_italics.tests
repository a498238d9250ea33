// Italic tags in rich text, and the marks and spaces around them.

import punctuate { comma, french, group, italic, joined, quote, quoted_title, rich_text, sentence }
import punctuate { text, title }
import ./helpers { html, rich, starred, us }

test "a pair of tags is italics, and is upright inside italics" {
  expect starred(sentence([rich_text("growth of<i> E. coli </i>in <em>Hamlet</em>'s day")]))
    == "Growth of *E. coli* in *Hamlet*’s day."
  expect starred(italic([rich_text("On <i>Lear</i>'s Fool")])) == "*On *Lear*’s Fool*"
  expect rich("<i>a <em>b</em> <i>c</i></i>") == "*a *b* *c"
}

test "other tags, entities and tags with no partner are words" {
  typed =
    each("<b>a</b>", "<I>a</I>", "<i x>a</i>", "<i>a</em>", "</i>a<i>", "a &amp; (b) <", "<<i")
  expect rich(typed) == typed
  expect html(rich_text("<i>a<b></i>")) == "<i>a&lt;b&gt;</i>"
}

test "a tag closes its nearest partner, and leaves unpaired what's open between them" {
  expect rich("<i>a <i>b</i>") == "<i>a *b*"
  expect rich("<i>a <em>b</i> c</em>") == "*a <em>b* c</em>"
}

test "a tag doesn't pair with one in another rich text" {
  expect starred(joined(comma, [rich_text("<i>d"), rich_text("e</i>")])) == "<i>d, e</i>"
}

test "what touched italics still does, and a space stays, outside them" {
  expect rich("un<i>like</i>ly (<i>a</i>)—<i>b</i>") == "un*like*ly (*a*)—*b*"
  expect rich("a  <i>b</i>\n<i>c</i>") == "a *b* *c*"
  expect rich("a<i><em> b </em></i>c") == "a b c"
  expect rich(" <i> a </i> ") == "*a*"
  expect rich("a \u{200e}<i>b \u{200f}</i>c") == "a\u{200e} *b\u{200f}* c"
}

test "a nonbreaking space beside italics stays nonbreaking" {
  gap = each("\u{a0}", "\u{202f}", "\u{2007}", " \u{a0}")
  expect rich("a{gap}<i>b</i>{gap}c <i>{gap}d{gap}</i>e") == "a~*b*~c~*d*~e"
}

test "a mark beside italics follows the rules, and keeps the gap after it" {
  expect rich("<i>a</i>, b <i>c</i> ; <i>d</i>,<i>e</i>,f") == "*a*, b *c*; *d*,*e*,f"
  expect rich("<i>a</i>\u{a0}: b <i>c\u{a0}</i>: d <i>e</i>,\u{a0}f") == "*a*: b *c*: d *e*,~f"
  expect rich("<i>Who?</i>, a <i>b,</i>; c") == "*Who?* a *b*; c"
  expect starred(rich_text("<i>a</i>: b"), french) == "*a*~: b"
}

test "a space between italics and a mark goes" { expect us(rich_text("<i>a</i> . b")) == "a. b" }

test "a run of marks that a text keeps as words is glued to italics" {
  expect rich("<i>What</i>?!") == "*What*?!"
  expect rich("<i>Inc.</i>., b") == "*Inc.*., b"
}

test "a mark at the start of a rich text or of italics stays there" {
  expect starred(group([text("a"), rich_text(", b <i>? c</i>")])) == "a , b *? c*"
}

test "italics with nothing visible are a blank field" {
  expect rich_text(each("<i></i>", "<i> \u{200e}<em></em></i> ", "")).is_empty()
  expect rich("a<i></i>b<i> </i>c <i></i>d <i></i> e") == "ab c d e"
  expect rich("<i></i>, a, <i></i>, b, <i></i>") == "a, b"
  expect rich("a<i><em></em>, b</i> <i><em></em>,<em>c</em></i>") == "a *b* c"
  expect starred(sentence([text("you"), rich_text("<i></i>?")])) == "You?"
}

test "a space or an invisible character after italics isn't a blank field" {
  expect rich("<i>Dear Ann,</i>{each("", " ", "\u{200e}")}") == "*Dear Ann,*"
}

test "italics of only marks hold them verbatim" {
  expect rich("a<i>, </i>b <i> ,. ; </i>c") == "a*,* b *,. ;* c"
  expect rich("<i>\u{200e} ,. \u{200f}</i>") == "*\u{200e},.\u{200f}*"
}

test "a sentence gets a period after a mark that's alone in italics, and after another tag" {
  expect starred(sentence([rich_text("Smith<i>,</i>")])) == "Smith*,*."
  expect starred(sentence([rich_text("<b>Acme Inc.</b>")])) == "<b>Acme Inc.</b>."
}

table Plain | typed: Str {
  word      | "so"
  shortened | "etc."
  space     | " "
  no_break  | "\u{a0}"
  invisible | "\u{200e}"
  comma     | ","
  colon     | ":"
  period    | "."
  question  | "?"
  dash      | "—"
  bracket   | "("
  less      | "<"
  other_tag | "<b>"
}

test "rich text with nothing to read is the same piece as a title's words" (words: List<Plain>) {
  typed = words.map(word => word.typed).join("")
  expect italic([rich_text(typed)]) == title(typed)
  expect quote([rich_text(typed)]) == quoted_title(typed)
}
