// The period that a template puts after its last field, whatever that field ends with.

import punctuate { abbreviation, comma, empty, group, joined, period, quoted_title, render }
import punctuate { sentence, text, title, verbatim }
import ./helpers { html, us }
import ./outlines { Locale, Reader, Wrapper, conventions_of, read_by, wrap }

test "a template's last period isn't doubled, and doesn't follow a comma" {
  acme = each("Acme Inc..", "Acme Inc. .", "Acme Inc., .")
  expect us(sentence([each(text(acme), title(acme), abbreviation(acme))])) == "Acme Inc."
  expect us(sentence([text(each("Smith, .", "Smith, , ."))])) == "Smith."
}

test "an ellipsis and verbatim text keep all their periods" {
  dots = each("Wait...", "Wait. . .", "Smith, ...")
  expect us(sentence([text(dots)])) == dots
  expect us(sentence([verbatim("Acme Inc..")])) == "Acme Inc.."
}

test "two periods stay as typed if the first doesn't end a word" {
  words = each("Smith, . .", "Smith . .", "Who?..")
  expect us(sentence([text(words)])) == words
}

test "fields that bring their own last period get one each" {
  fields = [text("Smith, ."), quoted_title("Who?."), title("Ann. Math.."), text("1999")]
  expect html(sentence([joined(period, fields)])) == "Smith. “Who?” <i>Ann. Math.</i> 1999."
}

test "a template whose fields are all blank leaves just its marks" {
  expect us(sentence([text("Smith"), text(each(",.", ", ."))])) == "Smith."
  expect us(sentence([text("who"), text(each("?.", "? ."))])) == "Who?"
}

table Key   | typed: Str {
  period    | "."
  comma     | ","
  semicolon | ";"
  colon     | ":"
  asks      | "?"
  shouts    | "!"
  gap       | " "
  fades     | "…"
  letter    | "a"
  bracket   | ")"
}

type Keys = List<Key> where it.size <= 6

fn typed(keys: [Key]) -> Text { keys.map(key => key.typed).join("") }

// README.md's rule for a last period that comes after these keys.
fn is_piece_after(keys: [Key]) -> Bool {
  at = keys.find_last_where(key => key is not :gap) else return false
  keys[at] is :comma | :semicolon | :colon | :asks | :shouts
    or (keys[at] is :period and keys[..at].last() is some(:letter | :bracket))
}

test "a last period is a piece just where the rule says, and otherwise stays" (
  start: Keys,
  wrapper: Wrapper,
  locale: Locale,
) {
  keys = [Key.letter] + start + each(List<Key>(), [Key.period], [Key.period, :gap])
  reader = each(Reader.text, :abbreviation, :title, :quoted_title)
  together = read_by(reader, typed(keys) + ".")
  if not is_piece_after(keys) {
    if reader is not :quoted_title {
      expect us(group([together, text("x")])) == typed(keys) + ". x"
    }

    return
  }

  marked =
    group([read_by(if reader is :abbreviation { reader } else { :text }, typed(keys)), period])
  apart = match reader {
    :text | :abbreviation => marked
    :title => wrap(:italic, [marked])
    :quoted_title => wrap(:quote, [marked])
  }

  after = each(empty, text("x"), group([comma, text("x")]))
  expect render(wrap(wrapper, [together, after]), conventions_of(locale))
    == render(wrap(wrapper, [apart, after]), conventions_of(locale))
}

table Divider | typed: Str {
  comma       | ", "
  semicolon   | "; "
  colon       | ": "
}

test "a filled template ends in one mark, whichever of its last fields are blank" (
  dividers: List<Divider>,
) {
  last_value = each("Smith", "Inc.", "Who?")
  filled = last_value + dividers.map(divider => divider.typed).join("") + "."
  end = if last_value == "Smith" { "." } else { "" }
  expect us(sentence([read_by(each(Reader.text, :abbreviation, :title), filled)]))
    == last_value + end
}
