import punctuate { group, italic, quote, quoted_title, text, title, verbatim }
import ./helpers { html, us }

test "italics inside italics are upright, and so on down" {
  expect html(italic([text("a"), title("b"), text("c")])) == "<i>a </i>b<i> c</i>"
  expect html(italic([italic([text("a"), title("b")])])) == "a <i>b</i>"
}

test "quote marks take the type of what's around them" {
  expect html(quote([title("Dune")])) == "“<i>Dune</i>”"
  expect html(italic([text("On"), quoted_title("Lycidas")])) == "<i>On “Lycidas”</i>"
  expect html(italic([quote([title("Dune")])])) == "<i>“</i>Dune<i>”</i>"
}

test "an empty title leaves no element" {
  expect html(group([text("a"), title(""), quoted_title(" "), text("b")])) == "a b"
}

test "HTML is escaped, and plain text isn't" {
  piece = group([title("R&D"), verbatim("<b>")])
  expect html(piece) == "<i>R&amp;D</i> &lt;b&gt;"
  expect us(piece) == "R&D <b>"
}
