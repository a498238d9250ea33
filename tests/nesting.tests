import punctuate { Conventions, Pair, aside, empty, group, quote, render, text, verbatim }
import ./helpers { de, uk, us }

test "quote marks alternate with depth" {
  piece = quote([text("a"), quote([text("b"), quote([text("c")])]), quote([text("d")])])
  expect us(piece) == "“a ‘b “c”’ ‘d’”"
  expect uk(piece) == "‘a “b ‘c’” “d”’"
  expect de(piece) == "„a ‚b „c“‘ ‚d‘“"
}

test "quotes and asides count their depths separately" {
  piece = aside([quote([text("a"), aside([quote([text("b"), aside([text("c")])])])])])
  expect us(piece) == "(“a [‘b (c)’]”)"
}

test "a caller's own list of quote marks is used in turn" {
  polish = Conventions {
    quotes: [
      Pair { open: '„', close: '”' },
      Pair { open: '«', close: '»' },
      Pair { open: '‘', close: '’' },
    ],
  }

  expect render(quote([quote([quote([quote([text("a")])])])]), polish).text() == "„«‘„a”’»”"
}

test "an enclosure with nothing in it leaves no marks and no space" {
  nothing = each(empty, text(""), text(" \n\u{a0}\u{200b}"), verbatim(""), group([]))
  expect nothing.is_empty()
  expect us(group([text("a"), quote([aside([nothing])]), text("b")])) == "a b"
}

test "text is trimmed, and verbatim text isn't" {
  expect us(quote([text(" a  b\n")])) == "“a  b”"
  expect us(quote([verbatim(" a  b\n")])) == "“ a  b\n”"
}

test "marks still pair three thousand levels down" {
  var piece = text("a")
  for _ in 0..1000 { piece = quote([aside([quote([piece])])]) }

  expect us(piece) == "“(‘“[‘".repeat(500) + "a" + "’]”’)”".repeat(500)
}
