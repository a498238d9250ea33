import punctuate { aside, colon, comma, empty, group, italic, joined, question_mark, quote }
import punctuate { semicolon, text, title }
import ./helpers { html, us }

test "a mark follows its words with no space" {
  expect us(group([text("a"), comma, text("b"), question_mark])) == "a, b?"
}

test "a separator goes only between pieces that have words" {
  expect us(joined(comma, [empty, text("a"), title(""), text("b"), quote([])])) == "a, b"
  expect us(joined(text("or"), [text("a"), empty, text("b"), question_mark])) == "a or b?"
  expect joined(comma, [empty, empty]).is_empty()
}

test "a mark after an empty piece at the start of a row is dropped, unless it's a ? or !" {
  expect us(group([text("a"), group([empty, colon, text("b")])])) == "a b"
  expect us(group([text("a"), group([empty, question_mark])])) == "a?"
}

test "a separator before an empty piece at the end of a row is dropped" {
  expect us(aside([text("a"), comma, empty])) == "(a)"
  expect us(group([quote([text("a"), semicolon]), empty])) == "“a”"
  expect us(group([text("a"), comma, empty, question_mark])) == "a?"
  expect us(group([text("a"), question_mark, empty])) == "a?"
}

test "a group makes a separator depend on the piece that follows it" {
  expect us(group([text("a"), group([colon, text("b")]), text("c")])) == "a: b c"
  expect us(group([text("a"), group([colon, empty]), text("c")])) == "a c"
}

test "a separator that no empty piece follows is kept" {
  expect us(group([text("Dear"), empty, comma])) == "Dear,"
  expect us(group([quote([text("Hello"), comma]), text("she said")])) == "“Hello,” she said"
}

test "nothing begins with a mark" {
  expect us(group([comma, text("a"), quote([colon, text("b")])])) == "a “b”"
  expect us(quote([comma])) == ""
  expect html(group([text("a"), italic([comma, text("b")])])) == "a, <i>b</i>"
}
