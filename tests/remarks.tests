import punctuate { aside, between_commas, between_dashes, colon, comma, dash, empty, group, italic }
import punctuate { quote, quoted_title, semicolon, sentence, text, title }
import ./helpers { fr, html, uk, us, visible }

test "a remark has a mark on each side that has more words" {
  remark = between_commas([text("of course")])
  expect us(sentence([text("he"), remark, text("left")])) == "He, of course, left."
  expect us(sentence([remark, text("he left")])) == "Of course, he left."
  expect us(sentence([text("he left"), remark])) == "He left, of course."
  expect us(aside([text("he left"), remark, empty])) == "(he left, of course)"
  expect us(group([text("he"), remark, remark])) == "he, of course, of course"
}

test "a remark keeps both marks inside a group or italics" {
  remark = between_dashes([text("b")])
  expect us(group([text("a"), group([empty, remark, empty]), text("c")])) == "a—b—c"
  expect html(group([text("a"), italic([remark]), text("c")])) == "a—<i>b</i>—c"
}

test "a remark keeps its last mark when a separator after it is dropped" {
  editor = between_commas([text("my editor")])
  labeled = each(group([editor, colon, text("")]), group([italic([editor, colon]), text("")]))
  expect us(sentence([text("Ann"), labeled, text("left")])) == "Ann, my editor, left."
  expect us(group([text("Ann"), labeled])) == "Ann, my editor"
  expect us(group([group([aside([editor, colon]), empty]), text("left")])) == "(my editor) left"
  expect us(group([text("a"), between_dashes([text("b")]), colon, empty, comma, empty, text("c")]))
    == "a—b: c"
  expect us(group([
    group([text("a"), between_dashes([text("b")]), colon, empty, comma]),
    text("c"),
  ])) == "a—b—c"
}

test "an empty remark leaves no marks" {
  remark = each(between_commas([title("")]), between_dashes([comma]))
  expect us(sentence([text("he"), remark, text("left")])) == "He left."
}

test "a dash is spaced as the locale asks, and never begins a line" {
  piece = group([text("a"), between_dashes([quoted_title("b")]), text("c")])
  expect us(piece) == "a—“b”—c"
  expect visible(uk(piece)) == "a~– ‘b’~– c"
  expect fr(piece) == "a~— «~b~»~— c"
}

test "a dash absorbs a comma, and gives way to a semicolon" {
  remark = between_dashes([text("b")])
  expect us(group([text("a,"), remark, comma, text("c")])) == "a—b—c"
  expect us(group([text("a"), remark, semicolon, text("c")])) == "a—b; c"
}

test "a remark in the middle of a sentence keeps its typed period or question mark" {
  expect us(sentence([text("he"), between_commas([text("I knew.")]), text("left")]))
    == "He, I knew., left."
  expect us(sentence([text("he"), between_dashes([text("why?")]), text("left")])) == "He—why?—left."
  expect us(sentence([text("Al"), between_commas([text("Jr.")]), text("left")])) == "Al, Jr., left."
  expect us(group([text("Know thyself."), dash, text("Thales")])) == "Know thyself.—Thales"
}

test "a typed dash is part of the words" {
  expect uk(text("a – b")) == "a – b"
  expect us(group([text("a—"), text("b")])) == "a— b"
}

test "speech that's broken off keeps its dash" {
  expect us(sentence([quote([sentence([text("I was—")])])])) == "“I was—”"
  expect us(group([quote([text("I was"), dash]), text("he began")])) == "“I was—” he began"
}

test "a remark has no last mark if only a separator follows it" {
  a_b = group([text("a"), between_dashes([text("b")])])
  expect us(group([a_b, comma])) == "a—b,"
  expect us(sentence([quote([a_b, comma]), text("he said")])) == "“A—b,” he said."
  expect us(sentence([italic([a_b, comma]), text("c")])) == "A—b—c."
}
