// Entities, such as &eacute;, whose semicolon is part of their word.

import punctuate { Conventions, SpecialCapital, american, comma, french, group, joined, quote }
import punctuate { abbreviation, quoted_title, rich_text, semicolon, sentence, text, title }
import punctuate { uppercase, verbatim }
import ./helpers { fr, starred, us }

test "an entity keeps its semicolon before a comma" {
  expect starred(rich_text("<i>Beyonc&eacute;</i>, 1999")) == "*Beyonc&eacute;*, 1999"

  fields = [title("Beyonc&#233;"), quoted_title("Le caf&#xE9;"), text("1999")]
  expect starred(sentence([joined(comma, fields)])) == "*Beyonc&#233;*, “Le caf&#xE9;,” 1999."
}

test "an entity keeps its semicolon at the end of a sentence" {
  expect us(sentence([text("le caf&eacute;{each("", ";", ".", "..", ", .")}")]))
    == "Le caf&eacute;."
  expect us(sentence([abbreviation("caf&#XE9;")])) == "Caf&#XE9;."
}

test "what only looks like an entity ends in a mark" {
  expect us(sentence([text("sold to AT&T;")])) == "Sold to AT&T."

  words =
    each("&", "&#", "&#x", "&1a", "&#1a", "&#xg", "&éa", "& amp", "&a-b", "&a#1", "A#12", "Amp")
  expect us(sentence([text("{words};")])) == "{words}."
  expect fr(text("{words}; a")) == "{words}^; a"
}

test "a plural such as S&Ls looks like an entity before a semicolon" {
  expect us(sentence([text("sold to S&Ls;")])) == "Sold to S&Ls;."
}

test "French puts no space in an entity, and still puts one before a mark after it" {
  expect fr(rich_text("Tom &amp; Jerry; oui?")) == "Tom &amp; Jerry^; oui^?"
  expect fr(text("caf&eacute;; th&eacute;? non")) == "caf&eacute;^; th&eacute;^? non"
  expect fr(group([text("caf&eacute;"), semicolon, text("non")])) == "caf&eacute;^; non"
}

test "a period after an entity is its word's own" {
  expect us(joined(comma, [abbreviation("R&eacute;."), text("x")])) == "R&eacute;., x"
  expect starred(joined(comma, [rich_text("<i>R&eacute;</i>."), text("x")])) == "*R&eacute;*., x"
  expect us(group([quote([text("caf&eacute;.")]), comma, text("x")])) == "“caf&eacute;,” x"
}

test "an entity that tags cut is still one" {
  expect starred(sentence([rich_text("caf<i>&eacute</i>;")])) == "Caf*&eacute*;."
  expect starred(group([rich_text("c<i>af&eacute;.</i>"), comma])) == "c*af&eacute;.*"
  expect starred(rich_text("caf&e<i>acute;</i>; a &amp<i>; b; c</i>"), french)
    == "caf&e*acute;*^; a &amp*; b^; c*"
}

test "an entity in capitals gets no space, even if a special capital changes its name" {
  special = SpecialCapital { small: "i", capital: "İ" }
  style = Conventions { ..french, special_capitals: [special] }
  expect starred(uppercase([text("Mart&iacute; &amp; b; c")]), style) == "MART&İACUTE; &AMP; B^; C"
}

test "an invisible character at an edge doesn't hide an entity" {
  words = each("Caf&eacute;\u{200e}", "Caf&eacute\u{200e};", "&\u{200e}amp;")
  expect fr(sentence([text(words)])) == "{words}."
}

test "verbatim text isn't read for entities" {
  expect us(group([verbatim("&amp;"), semicolon, text("x")])) == "&amp; x"
}

test "an abbreviation can begin after an entity" {
  words = each("Smith et&nbsp;al.", "Montr&eacute;al.")
  expect starred(group([quoted_title(words), comma, text("x")]), american) == "“{words},” x"
}
