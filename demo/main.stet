// Writes one report of a conversation in four locales, and a reading list from records with gaps.

import punctuate { Piece, abbreviation, american, aside, between_dashes, british, colon, comma }
import punctuate { french, german, joined, question_mark, quote, quoted_title, render, sentence }
import punctuate { empty, group, text, tied, title }
import punctuate/html { to_html }

// Any field but the title may be blank.
data Book { author: Str = "", title: Str, city: Str = "", publisher: Str = "", page: Str = "" }

fn entry(book: Book) -> Piece {
  imprint = aside([joined(colon, [text(book.city), text(book.publisher)])])
  page = if book.page.is_empty() { empty } else { tied([abbreviation("p."), text(book.page)]) }

  sentence([joined(comma, [text(book.author), group([title(book.title), imprint]), page])])
}

fn question(have_you_read: Str, story: Str, she_asked: Str, remark: Str) -> Piece {
  asked = quote([sentence([text(have_you_read), quoted_title(story), question_mark])])
  sentence([asked, comma, text(she_asked), between_dashes([text(remark)])])
}

fn main() {
  english = question("have you read", "Who Goes There?", "she asked", "again")
  Console.print(render(english, american).text())
  Console.print(render(english, british).text())
  Console.print(render(question("kennst du", "Wer da?", "fragte sie", "wieder"), german).text())
  Console.print(render(question("as-tu lu", "Qui va là?", "dit-elle", "encore"), french).text())

  books = [
    Book {
      author: "Carr, E. H.",
      title: "What Is History?",
      city: "London",
      publisher: "Macmillan",
      page: "7",
    },
    Book { author: "Albee, E.", title: "Who’s Afraid of Virginia Woolf?" },
    Book { title: "Monsters, Inc." },
    Book { title: "Beowulf", publisher: "Faber" },
  ]

  for book in books { Console.print(to_html(render(entry(book), american)).text()) }
}
