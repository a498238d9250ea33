# punctuate
Assembles sentences from quotations, titles and asides. It chooses quote marks by depth, resolves the punctuation that piles up where pieces meet, and adds capitals and nonbreaking spaces.

Add it with `stet add DIR me/punctuate`, where DIR is this folder.

```stet
import me/punctuate { american, british, comma, quote, quoted_title, render, sentence, text }

fn main() {
  said = quote([sentence([text("I read"), quoted_title("Who Goes There?")])])
  line = sentence([text("she said"), comma, said])
  Console.print(render(line, american).text())  // She said, “I read ‘Who Goes There?’”
  Console.print(render(line, british).text())  // She said, ‘I read “Who Goes There?”’
}
```

`render` can't fail. Its result has `text()`, and `spans`, from which you can write any format. For HTML, which also shows italics, `import me/punctuate/html { to_html }`, and put `may use Html` under the package's entry in your package.stet. demo/main.stet uses four locales, and prints a reading list from records with missing fields.

## Pieces
A *row* is a list of pieces. A piece with no words is empty, and so is any enclosure around it.

| Piece | What it is |
|-|-|
| `text(s)` | Ordinary words. A mark that's typed at either end follows the rules below. |
| `verbatim(s)` | Text that's never trimmed, capitalized, spaced or stripped of a mark. |
| `abbreviation(s)` | Words whose own period always stays. |
| `title(s)`, `quoted_title(s)` | A title in italics, or in quote marks. |
| `rich_text(s)` | Words with their own quote marks and tags, which become quotations and italics. See [Rich text](#rich-text). |
| `comma`, `dash`, `semicolon`, `colon`, `period`, `question_mark`, `exclamation_mark`, `empty` | One mark, or nothing. |
| `sentence(row)` | Gets a capital, and a period unless a stronger mark ends it. |
| `quote(row)`, `aside(row)`, `italic(row)` | These alternate with depth: “ ‘ “, ( [ (, and italic, upright, italic. |
| `between_commas(row)`, `between_dashes(row)` | A remark, with a mark on each side that has more words. |
| `group(row)`, `tied(row)`, `glued(row)` | Pieces with a space, a nonbreaking space or nothing between them. |
| `uppercase(row)` | A `group` whose words are written in capitals. See [Capitals](#capitals). |
| `joined(separator, row)` | The pieces that aren't empty, with a separator between them. |

Mark an address `verbatim`, or at the start of a sentence it gets a capital, as in `Https://`. For a dash that follows the locale, use the `dash` piece, since a typed one is just part of the words.

For a field that may be blank, use `joined`, or put it in a group with its separator, as in `group([colon, text(subtitle)])`.

A blank piece, which has no words and no marks, never costs its row a `?` or `!`. A row with a blank piece and no words leaves no other mark. So `are you there` and `group([comma, text(name), question_mark])` make `Are you there?` if the name is blank. The limit is that a quotation, aside, sentence, remark or italics with no words vanishes whole, with any `?` or `!` in it. Put the mark outside if it should stay.

## Where marks meet
| Rule | Example |
|-|-|
| The stronger mark absorbs the weaker. From the weakest, they're `,` `—` `;:` `.` `?!` | `A,` and `.` make `A.` |
| A quotation's `?` or `!` absorbs a period, a comma or the same mark after it | `“Who?” she asked.` |
| A quotation's other last marks give way to the sentence around it | `“I am here,” he said.` |
| So a comma after a quoted sentence replaces its period, and a period there leaves just one | `“On courage.” 1956.` |
| A period that's dropped because the sentence goes on takes no other mark with it | A quotation of `Go.` and `,` makes `“Go,” he said.` |
| An abbreviation's period also ends a sentence, and absorbs nothing else | `Figs, etc., or nuts, etc.` |
| Outside verbatim text, a `,` `;` or `:` before an ellipsis doesn't stand in for one after it | `1, 2,…` and `,` make `1, 2,…, n` |
| A mark in brackets doesn't end the sentence around them | `He left (why?).` and `(apples, etc.).` |

NOTES.md has the finer rules.

## A period that you type
In a `text`, a title or an `abbreviation`, a last period acts as a `period` piece if, spaces aside, it follows a comma, semicolon, colon, `?`, `!`, or a single period that ends a word. What's left is read the same way. So sentences of `Acme Inc..`, `Acme Inc., .` and `Smith, , .` give `Acme Inc.`, `Acme Inc.` and `Smith.` Three or more periods, spaced or not, stay an ellipsis.

Any other period at the end of a `text` or a title stays, whatever word it follows, and acts as an abbreviation's does. It stands in for a period after it, and absorbs nothing else: `Kennedy, John F., Profiles in Courage`.

The exception is the last words of a quotation (a quoted title is one), of a sentence or of the whole text. There the period is an abbreviation's only if the word is in the locale's list, or looks like `U.S.` or `Smith, J.`. Any other is a full stop, which the rules above may remove: `“I met Ed,” she said.` Words are still last if only marks, empty pieces, or the end of italics or of a remark follow them, but not if a closing bracket does. So an aside keeps its last period, as in `(Harvard Univ. Pr.).`, unless a sentence or a quotation inside it ends there.

This has four limits:
- Two periods aren't an ellipsis, so `wait..` counts as having one period.
- A full stop that isn't in the last words stays too, so the title `Profiles.` before a comma gives `Profiles.,`.
- An unlisted abbreviation that is the last words can still lose its period, as in `Is it in Cambridge, Mass?`, unless you mark it with `abbreviation`.
- A period before a typed closing bracket doesn't end a sentence, since `Smith, J. (Ed.)` needs another. So a sentence of the text `He left. (See above.)` gets a second one too. Build that from pieces, as `group([sentence([text("He left.")]), aside([sentence([text("See above.")])])])`.

## Entities
In a `text`, a title, an `abbreviation` or a rich text, an entity's `;` is part of its word, and never a mark. So a sentence of `le caf&eacute;` gives `Le caf&eacute;.`, and French puts no space in `&amp;`. Entities aren't decoded.

An entity is `&`, a name or a number, and `;`. A name is an ASCII letter and one or more ASCII letters or digits, so `AT&T;` has none. A number is `#` and digits, or `#x` or `#X` and hex digits. The limit is that `S&Ls;` looks like one, so use a `semicolon` piece there.

## Invisible characters
Pasted text often has characters that can't be seen, such as U+200E or U+FEFF. At either edge of a `text`, a title or an `abbreviation`, marks and spaces are read as if those weren't there. They aren't trimmed, since some steer right-to-left text or belong to an emoji, and they stay with the words, in order. So a sentence of `Smith,` and U+200E gives `Smith`, U+200E and a period. Text that has only such characters is empty.

## Rich text
`rich_text` reads the quotations and italics that are typed in a field, and never fails. For a title, put it in `quote` or `italic`. So a quotation of the rich text `Keats's "Ode to a Nightingale"` gives `“Keats’s ‘Ode to a Nightingale’”`.

It finds pairs like this:
1. The quote pairs are `"a"`, `'a'`, `“a”`, `‘a’`, `„a“`, `‚a‘`, `«a»` and `»a«`. Italics are `<i>a</i>` and `<em>a</em>`. Brackets, entities and other tags are just words.
2. All from `<code>` to the first `</code>` after it is verbatim, without those tags. Nothing in it is read, and to its neighbors it counts as a letter.
3. A quote mark can open if no space follows it, and it begins the text or follows a space, dash, hyphen, slash, opening bracket, or a quote mark that closed nothing. It can close if no space precedes it and no letter or digit follows it. But `« a »` may have spaces inside, and the marks of `'n'` neither open nor close. Italic tags open and close anywhere.
4. From left to right, what can close takes the nearest open partner, and leaves unpaired whatever is still open between them. Otherwise it opens, if it can. Nothing pairs with anything outside its own rich text.
5. An unpaired mark or tag stays as typed. But an unpaired `'` becomes `’`, unless a digit precedes it and no letter follows, as in `5'2"`.

Rules 3 and 5 look past italic tags and invisible characters. Then:

6. Each pair acts as a `quote` or `italic` piece, and the words around and inside it as `text`, so depth counts the pieces outside too. A mark at the start of the rich text or of a pair stays there, as in a title.
7. A typed period isn't dropped just because more words of the same rich text follow, as in `He said “Go.” She left.` There a word's period and a comma, semicolon or colon that's typed right after it both stay, as in `“Made in Mass.,” he said`. Otherwise it still gives way to other marks, so `"Go.", he said` gives `“Go,” he said`.
8. What touched a pair still touches it. A space beside one stays, and a nonbreaking one stays nonbreaking. A space just inside an italic tag counts as outside it, and one just inside quote marks goes.
9. A pair with nothing visible inside is an empty piece. One that holds only marks from `,;:.?!` holds them verbatim.
10. A word that italic tags cut is read as one word, with any periods that touch it. Whether its period stays, what that absorbs or stands in for, and whether the word gets a capital are as they would be without the tags. So `Smith <i>et al</i>.` keeps its period and a comma after it, and `<i>p</i>H` gets no capital. Each letter and period is still in or out of italics as it was typed.
11. A word that no tag cuts is read apart from what's before the last tag, so `<i>Zea mays</i> L.` ends in an initial. But a listed abbreviation of several words is found across tags, as in `<i>op.</i> cit.`
12. Where only unpaired quote marks follow an italic tag, a sentence ends as it would without the tags. So `<i>Acme Inc.</i>”` gets no second period.
13. A mark that touches the word before it, tags aside, gets the locale's space exactly when it would without the italic tags, and code counts as a letter. So French puts one in `<i>Quoi</i>?!`, and none in `10:<i>30</i>`. A pair that holds only marks is still verbatim, and gets none.

Pairing is a guess, which has these limits:
- `'Tis the dogs' day` is read as a quotation, unless it begins with `’`.
- `Rock 'N' Roll` is read as having a quotation, unless it's typed `’N’`.
- An inch mark can close a quotation, as in `"A 12" Disc"`, unless it's in `<code>`.

Reading a cut word as one has a limit too. If more words follow, a period after an end tag stays beside one inside it, as it would without the tags. So `<i>Acme Inc.</i>. Next` keeps both periods.

## Capitals
A `sentence` leaves its first word alone if that has a capital of its own, even after digits, as `mRNA` and `m6A` do. A hyphen ends the word, so `anti-NATO` gives `Anti-NATO`. The limit is that `p53` and `α-Synuclein` get a capital, unless they're `verbatim`.

`uppercase` writes words in capitals at any depth, including titles and rich text, and leaves italics where they are. It uses Unicode's full capitals, so `Grüße` gives `GRÜSSE`, and `iPhone` gives `IPHONE`. Verbatim text, which includes `<code>`, keeps its case.

A locale's `special_capitals` are applied first, wherever in a word their letters stand. So with one that turns `i` into `İ`, `bilgi` gives `BİLGİ`.

Marks and spaces are those of a `group`. An abbreviation is recognized as it's typed, so `etc.` still keeps its period when it's written `ETC.`

## Locales
`american`, `british`, `german` and `french` are values of `Conventions` (conventions.stet). Change one, as in `Conventions { ..american, keeps_comma_after_question: true }` for Chicago's `“Who?,” the story`, or write your own, which needs only `quotes`. They cover languages that put spaces between words and use these marks. The package doesn't add Spanish `¿` and `¡`, and turns typed quote marks into the locale's only in `rich_text`.

## What's proved
These hold for any piece and any conventions, whenever the call returns.
- Every quote mark or bracket that the package opens is closed by its own partner, innermost first, and no such pair is empty.
- Each `verbatim` piece comes out as a span with exactly its bytes, in order, and `text()` is the spans put end to end. It comes out once, or as a separator, once in each gap between pieces with words.
- A piece that's built from a row holds its parts' words, in order, and is empty just if they all are. An empty piece renders as nothing.
- The package writes no comma, period or other such mark at the start of the text, a quotation or an aside.
- `group` and `joined` put a separator only between pieces with words, and keep the row's own marks. If the last piece is blank (it has no words and no marks), they drop just the separators after the last words. This is only tested for two kinds of row with a blank piece: one with no words, and one where the blank and a later mark are both before the first words or both after the last.
- `group`, `joined`, `tied` and `glued` keep every `?` and `!` piece of any row, in order. If the row has a blank piece and no words, they keep no other mark.
- `uppercase` builds just the piece that `group` does, with its words marked for capitals, and a second `uppercase` around it builds the very same piece. No other builder that takes a row changes which words are marked. Writing the capitals is only tested.
- In the rule for where a mark goes, only a comma or a period moves, never across a bracket, and never into a quotation that's all verbatim. Telling which quotations those are, and writing the mark where the rule says, are only tested.
- When `rich_text` cuts a text into words, marks, tags and code, it loses and moves nothing. Only quote marks and italic tags form pairs, only `'` becomes an apostrophe, and no pair begins or ends outside that text. Which marks pair up is only tested, and so is making a piece of the parts, including that `<code>` is verbatim.
- When `render` decides whether a last period in rich text with italics is a full stop, as in `On <i>Hamlet</i>.`, it changes only the words that end in that period, and never verbatim text or an `abbreviation`. All pairs, and all marks but periods, stay in order. It takes no period if every such text ends in an abbreviation from the locale's list (alone or after a space). Finding the words that tags cut, which periods it takes otherwise, and that it takes nothing more from those words are only tested.

The next ones are about the marks that `render` adds after each *run of words*. A run is one `text`, title, `abbreviation` or `verbatim`, or what stands between the paired quote marks and tags of a rich text. They hold for the four locales, and for any other unless its dash is one of `,;:.?!` or one of its special capitals replaces a period. They cover every run, even in an `uppercase` or beside a rich text. For the words whose period the rule above decides on, they start from that decision.
- A period that ends a run stays if its words are marked by `abbreviation`, are verbatim, end in an abbreviation from the locale's list (alone or after a space), or aren't the last of a quotation, a sentence or the whole text.
- No period is added between such a period and the next run, unless an aside closes there. At most one period is added after any run.
- Every `?` and `!` that follows a run is written, though maybe just once, unless the same mark is typed at the end of the run. If the run has only marks and unpaired quote marks, that may be before an italic tag.
- At most one separator (a comma, dash, semicolon or colon) is added after a run. No mark but a period is added unless the piece has it in that place. So a `group` or `joined` whose last piece is blank ends with no added separator.
- A separator between two runs is written, or else a period stands there, unless another mark may absorb it. Those are a mark further out, a different one beside it that's at least as strong, any `?` or `!` if it's a comma, and some marks that are typed at the end of the run. This leaves out the mark that closes a remark, and a separator at the end of a sentence that has a `?`, a `!` or a typed mark there.

The proofs count only the marks that the package adds, one run at a time. A typed mark can still be stray or doubled, and may be a run of its own, as the second period of `Inc.<i>.</i>` is. These steps around them are only tested:
- That `text`, `abbreviation` and the titles keep their words, and how they read their edges, including which last periods are pieces. It's proved only that an `abbreviation` that isn't empty keeps a last period that follows no other mark, where an entity's `;` isn't one. Finding entities is only tested.
- That invisible characters at an edge are kept, and change no mark or space. The proofs about a period that ends a run leave out one that such a character follows.
- Which marks count as typed at the end of a run, and so may absorb a later one, except that a last period is proved to count. That includes leaving out an entity's `;` and a separator before an ellipsis, and looking back past a tag from a last quote mark.
- That a word's period in rich text stays before a separator and more words. Such words count as marked by `abbreviation` above.
- Which marks get through the other builders, such as `sentence` and `quote`, and which but `?` and `!` get through `tied` and `glued`.
- That a period is added only where a sentence ends or you gave one.

## What's only tested
A slow model of the rules (tests/flat_model.tests and tests/model.tests) is compared with every span of generated pieces, in five styles. It uses a fixed set of words. Examples and smaller generated tests cover other text, and a caller's own spaces. Between them, they check what the proofs leave out:
- Which marks each depth gets, and italics.
- Exactly which marks survive a pile, in what order, and on which side of a closing mark. That includes that a sentence gets its period, that an inner one loses it, and that the period in `(etc.).` is outside the bracket.
- Abbreviations that are known by their shape, and that a full stop is recognized.
- That no visible character is taken for an empty text, and that a mark at the start of a title stays in it.
- That capitals and spacing keep a text's letters and its typed `?` and `!`.
- Capitals, spaces, where a line can't break, and HTML.
- That `uppercase` writes its words in capitals, and changes the case of no letter outside it. Its special capitals have a model of their own (tests/special_capitals.tests).
- That `rich_text` keeps its words in order, and which of its marks pair up, by a model of their own (tests/pairing_model.tests). Its marks, periods, capitals and spaces are compared with the model above (tests/rich_model.tests), except where a cut word has a period, and text with nothing to read is compared with a title.
- That italic tags in a word change no mark, capital or space, by comparing it with the same text without them (tests/cut_model.tests), and that its letters and periods keep their italics.
- That an entity keeps its `;` and gets no space, by comparing it with a word of symbols that no rule knows (tests/entity_model.tests).
- That italic tags change neither the end of a sentence that has unpaired quote marks last, nor the space beside a mark that touches a word, by comparing with the same text without them (tests/unpaired_quotes.tests and tests/rich_spacing.tests).
- That `render` and `rich_text` never panic.

Time grows with the size of the text times its depth, and neither has a limit. Half a million sentences take about three seconds, and 20,000 levels of quoted sentences about ten. A rich text of half a million marks takes under a second if they never pair, and one that's 100,000 pairs deep about 13 seconds.
