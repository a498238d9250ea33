// Quote marks and apostrophes in rich text. German marks show which ones paired, since the others
// stay as they're typed.

import punctuate { british, comma, group, joined, question_mark, quote, rich_text, sentence, text }
import ./helpers { de, fr, starred, uk, us }

test "a typed quotation counts the quotations around it" {
  piece = sentence([text("she read"), quote([rich_text("Keats's \"Ode to a Nightingale\"")])])
  expect us(piece) == "She read “Keats’s ‘Ode to a Nightingale.’”"
  expect uk(piece) == "She read ‘Keats’s “Ode to a Nightingale”’."
}

test "typed quotations get the locale's marks, capitals and commas" {
  piece = sentence([rich_text("'race,' „Faust“ and « Nana »")])
  expect us(piece) == "“Race,” “Faust” and “Nana.”"
  expect de(piece) == "„Race“, „Faust“ and „Nana“."
  expect fr(piece) == "«~Race~», «~Faust~» and «~Nana~»."
}

test "elisions, feet and inches aren't quotations" {
  expect us(sentence([rich_text("'60s rock 'n' roll on a 12\" disc, by Ann (5'2\")")]))
    == "’60s rock ’n’ roll on a 12\" disc, by Ann (5'2\")."
  expect de(rich_text("'rock 'n' roll' in the 1960's, 6' tall"))
    == "„rock ’n’ roll“ in the 1960’s, 6' tall"
}

test "a typed quotation's question mark absorbs the sentence's" {
  work = quote([rich_text("On “Who Goes There?”")])
  expect us(sentence([text("have you read"), work, question_mark]))
    == "Have you read “On ‘Who Goes There?’”"
}

test "pairs don't cross each other, or from one rich text to the next" {
  fields = ["<i>a “b</i> c”", "<i>“”</i>", "<i>d", "e</i>"].map(typed => rich_text(typed))
  expect starred(sentence([joined(comma, fields)]), british) == "*A “b* c”, <i>d, e</i>."
  expect de(group([rich_text("\"a"), rich_text("b\"")])) == "\"a b\""
  expect de(rich_text("“a <i>b” c</i>")) == "„a <i>b“ c</i>"
}

test "each of the eight pairs is read" {
  typed = each("\"a\"", "'a'", "“a”", "‘a’", "„a“", "‚a‘", "«a»", "»a«")
  expect de(rich_text("{typed} b {typed}")) == "„a“ b „a“"
}

test "a mark opens after a space, a dash, a slash, a bracket or a mark that closed nothing" {
  before = each("x ", "x\u{a0}", "x—", "x–", "x-", "x/", "(", "[", "\{", "l’", "x”")
  expect de(rich_text("{before}\"a\"")) == "{before}„a“"
}

test "a mark doesn't open after anything else, or before a space" {
  typed = each("x\"a\"", "5\"a\"", "x,\"a\"", ")\"a\"", "<b>\"a\"", "\" a\"", "» a«", "‹a›", "“a\"")
  expect de(rich_text(typed)) == typed
  expect de(rich_text("“a”\"b\"")) == "„a“\"b\""
}

test "a mark doesn't close after a space, or before a letter or a digit" {
  typed = each("\"a \"", "“a ”", "»a «", "\"a\"b", "\"a\"5", "« a »é")
  expect de(rich_text(typed)) == typed
}

test "a mark closes if it can, and otherwise opens" {
  expect de(rich_text("\"a \"b\" c\"")) == "„a ‚b‘ c“"
  expect de(rich_text("\"\"a\"\"")) == "„‚a‘“"
  expect de(rich_text("\"a—\"(b)\"")) == "„a—“(b)\""
  expect de(rich_text("„a “b” c“")) == "„a ‚b‘ c“"
}

test "a mark looks past italic tags and invisible characters" {
  expect de(rich_text("<i>'a'</i> '<i>b</i>'s c' '<i>n</i>' <i>5</i>' x<i>\"d\"</i> \"<i> e</i>\""))
    == "„a“ „b’s c“ ’n’ 5' x\"d\" \" e\""
  expect de(rich_text("x \u{200e}'a'\u{ad}s b' 5\u{200e}' '\u{200e}n'"))
    == "x\u{200e} „a’\u{ad}s b“ 5\u{200e}' ’\u{200e}n’"
}

test "a space just inside quote marks goes, even from inside italics" {
  expect de(rich_text("(«\u{a0}a\u{202f}») («<i> b </i>») (« »)")) == "(„a“) („b“) ()"
}

test "a space between a pair and a mark piece goes" {
  expect us(rich_text("« a » : b")) == "“a”: b"
  expect us(rich_text("<i>Java</i> .<i>NET</i>")) == "Java.NET"
}

test "a quotation keeps a mark at its start, and holds only marks verbatim" {
  expect us(sentence([rich_text("a '? b' or « ; » or ',.'")])) == "A “? b” or “;” or “,.”"
  expect us(rich_text("«, <i></i>»")) == "“,”"
  expect us(sentence([rich_text("type ';'")])) == "Type “;”."
}

test "a quotation with nothing visible is a blank field" {
  expect rich_text(each("\"\"", "“\u{200b}”", "'<i></i>'", "«<i></i>, <i></i>»")).is_empty()
  expect de(rich_text("a, “”, b: ''")) == "a, b"
}

test "pairing is a guess" {
  expect us(rich_text("'Tis the dogs' day")) == "“Tis the dogs” day"
  expect us(rich_text("’Tis the dogs' day")) == "’Tis the dogs’ day"
  expect us(rich_text("\"A 12\" Disc\"")) == "“A 12” Disc\""
}

test "only 'n' is exempt from pairing" {
  expect us(rich_text("Rock 'n' Roll")) == "Rock ’n’ Roll"
  expect us(rich_text("Rock 'N' Roll")) == "Rock “N” Roll"
  expect us(rich_text("Rock ’N’ Roll")) == "Rock ’N’ Roll"
}
