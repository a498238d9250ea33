// Separators on both sides of an ellipsis, as in "1,…,n".

import punctuate { comma, group, rich_text, text, verbatim }
import ./helpers { starred, us }

test "a comma before an ellipsis doesn't stand in for one after it" {
  expect starred(rich_text("for <i>i</i> = 1,…,<i>n</i>")) == "for *i* = 1,…,*n*"
  expect starred(rich_text("<i>a</i>,..., <i>z</i>")) == "*a*,..., *z*"
  expect us(group([text("1, 2,…"), comma, text("n")])) == "1, 2,…, n"
}

test "in verbatim text it does" {
  expect us(group([verbatim("1, 2,…"), comma, text("n")])) == "1, 2,… n"
  expect us(rich_text("<code>1,...</code>, n")) == "1,... n"
}

test "a comma that's typed after the ellipsis still stands in" {
  expect us(group([text("“1,…,”"), comma, text("n")])) == "“1,…,” n"
}
