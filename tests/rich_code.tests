// Code in rich text, which is verbatim.

import punctuate { render, rich_text, sentence }
import unicode
import ./helpers { fr, starred, us }
import ./outlines { Locale, conventions_of }

test "code and a quoted mark are verbatim" {
  expect us(sentence([rich_text("press '?' or type '<code>echo 'hi'</code>'")]))
    == "Press “?” or type “echo 'hi'”."
  expect us(rich_text("';';<code></code>';';")) == "“;”’;’"
}

test "nothing in code is read, and it ends at the first end tag" {
  expect fr(sentence([rich_text("<code> a: <i>«b»</i>, </code>")])) == " a: <i>«b»</i>, ."
  expect us(rich_text("<code>a<code>b</code>c</code>")) == "a<code>bc</code>"
  expect starred(rich_text("<i>a <code></i></code> b</i>")) == "*a </i> b*"
  expect us(rich_text("\"A <code>12\"</code> Disc\"")) == "“A 12\" Disc”"
}

test "a code tag with no end is words, and what follows it is read" {
  expect starred(rich_text("</code> <code>a</code> <code> 'b' <code><i>c</i>"))
    == "</code> a <code> “b” <code>*c*"
}

test "code counts as a letter to its neighbors, whatever it holds" {
  code = each("5", " ", "(", "n", "")
  expect us(rich_text("<code>{code}</code>'a'")) == "{code}’a’"
  expect us(rich_text("'a'<code>{code}</code>")) == "’a’{code}"
  expect us(rich_text("5'<code>{code}</code>")) == "5’{code}"
  expect us(rich_text("'<code>{code}</code>'")) == if code == "" { "" } else { "“{code}”" }
}

test "the gaps beside code stay, and empty code is a blank field" {
  expect starred(rich_text("a<code>b</code>.<code>c</code> d\u{a0}<code>e</code>, f"))
    == "ab.c d~e, f"
  expect us(rich_text("a <code></code>b, <code></code>")) == "a b"
}

test "marks beside code are punctuation, unless they're inside its tags" {
  expect us(rich_text(".<code>txt</code>, .<code>csv</code>")) == ".txt.csv"
  expect us(rich_text("<code>.txt</code>, <code>.csv</code>")) == ".txt, .csv"
}

test "any code comes out as it was typed" (code: Text, around: Text, locale: Locale) {
  if code.contains("</code>") or around.contains("<code>") { return }

  piece = sentence([rich_text("{around}<code>{code}</code>{around}")])
  spans = render(piece, conventions_of(locale)).spans
  var exact = spans.filter(span => span.role is :verbatim).map(span => span.text)
  expect exact.has(code) == (code != "")

  // The only other verbatim text is what a pair of only marks holds.
  if exact.find(code) is some(at) { _ = exact.remove(at) }
  others = exact.join("").char_list()
  expect others.all(
    c => ",;:.?!".contains("{c}") or c.is_space() or unicode.is_default_ignorable(c)
  )
}
