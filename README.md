# punctuate
This package is for programs that generate prose, such as citations and reports. You build a sentence from pieces, such as quotations, titles and asides, and it punctuates them in American, British, German or French style. It chooses quote marks by depth, resolves the marks that pile up where pieces meet, and adds capitals and nonbreaking spaces.

## Try it
This program is demo/first.stet:

```stet
import punctuate { american, british, comma, quote, quoted_title, render, sentence, text }

fn main() {
  said = quote([sentence([text("I read"), quoted_title("Who Goes There?")])])
  line = sentence([text("she said"), comma, said])
  Console.print(render(line, american).text())
  Console.print(render(line, british).text())
}
```

Run it from this folder:

```
$ stet run demo/first.stet
She said, “I read ‘Who Goes There?’”
She said, ‘I read “Who Goes There?”’
```

`stet run demo/main.stet` shows all four locales, and a reading list made from records with missing fields.

In your own project, run `stet add DIR me/punctuate`, where DIR is this folder, and import `me/punctuate`. `render` can't fail. Its result has `text()`, and `spans`, from which you can write any format. For HTML, which also shows italics, `import me/punctuate/html { to_html }`, and put `may use Html` under the package's entry in your package.stet.

## What's proved
`stet prove --thorough` proves these rules for every call that returns.
- **Pairs match.** Every quote mark or bracket that the package opens is closed by its own partner, innermost first, and has words inside.
- **Verbatim text never changes.** Each `verbatim` piece comes out byte for byte, in order.
- **Combining pieces loses no words,** and keeps them in order. `group`, `joined`, `tied` and `glued` keep every `?` and `!` too.
- **An empty piece renders as nothing.** The package writes no comma, period or other such mark at the start of the text, a quotation or an aside.
- **`joined` puts its separator only between pieces with words.** This is only tested for a row with no words, or with both a blank and a mark before its first words or after its last.
- **`uppercase` builds what `group` does,** with just its own words marked for capitals. A second one changes nothing.
- **A rich text's pairs stay inside it,** and cutting it into words, marks and tags loses nothing.

The next rules are about the marks that `render` adds between one set of words and the next. They're proved for the four locales, and for yours unless its dash is one of `,;:.?!` or a special capital replaces a period.
- **An abbreviation keeps its period,** if you mark it or it's a separate word in the locale's list. So do any words that aren't the last of a quotation, a sentence or the whole text. No second period is added, except where an aside closes, as in `(etc.).`
- **A question keeps its mark.** Each `?` or `!` after words is written at least once, unless that mark is already typed there.
- **Marks don't pile up.** At most one period and one separator (a comma, dash, semicolon or colon) are added, and no mark but a period is added unless the piece has it there. A `group` or `joined` that ends with a blank field ends with no added separator.
- **A separator between words isn't lost without cause.** It's written unless a period stands in its place, or another mark there may absorb it. This leaves out the mark that closes a remark, and a separator at the end of a sentence that has another mark there.

Those four rules start from the words as the package has read them. The reading is only tested, so a mark that you type can still be stray or doubled, as [Limits](#limits) shows. A period with an invisible character after it is only tested too.

## What's only tested
`stet test --thorough --scripts` checks everything else. It runs examples, compares generated pieces with slow models of the rules, and compares rich texts with and without their tags. These jobs are only tested:
- Reading typed text. That means keeping its words, and finding its last marks, entities, invisible characters, full stops and unlisted abbreviations.
- Choosing which marks and tags of a rich text pair up, reading the words and periods that tags cut, and keeping `<code>` verbatim.
- Choosing the quote marks and italics for each depth.
- Deciding exactly which marks survive, including those that `sentence`, `quote` and the other builders pass on, and which side of a closing quote they go on.
- Giving a sentence its period, and adding none elsewhere.
- Writing capitals, spaces and HTML, without losing a letter or a typed `?` or `!`.
- Never panicking.

## Pieces
A *row* is a list of pieces. A piece with no words is *empty*, and so is any enclosure around it. One with no marks either, such as `text("")`, is *blank*.

| Piece | What it is |
|-|-|
| `text(s)` | Ordinary words. A mark that's typed at either end follows the rules below. |
| `verbatim(s)` | Text that's never trimmed, capitalized, spaced or stripped of a mark. |
| `abbreviation(s)` | Words whose own period always stays. |
| `title(s)`, `quoted_title(s)` | A title in italics, or in quote marks. |
| `rich_text(s)` | Words with their own quote marks and tags, which become quotations and italics. See [Rich text](#rich-text). |
| `comma`, `dash`, `semicolon`, `colon`, `period`, `question_mark`, `exclamation_mark`, `empty` | One mark, or a blank. |
| `sentence(row)` | Gets a capital, and a period unless a stronger mark ends it. |
| `quote(row)`, `aside(row)`, `italic(row)` | These alternate with depth: “ ‘ “, ( [ (, and italic, upright, italic. |
| `between_commas(row)`, `between_dashes(row)` | A remark, with a mark on each side that has more words. |
| `group(row)`, `tied(row)`, `glued(row)` | Pieces with a space, a nonbreaking space or nothing between them. |
| `uppercase(row)` | A `group` whose words are written in capitals. See [Capitals](#capitals). |
| `joined(separator, row)` | The pieces that aren't empty, with a separator between them. |

For a field that may be blank, use `joined`, or put it in a group with its separator, as in `group([colon, text(subtitle)])`. A row with a blank piece and no words leaves only its `?` and `!`. So `are you there` and `group([comma, text(name), question_mark])` make `Are you there?` if the name is blank.

## Locales
`american`, `british`, `german` and `french` are values of `Conventions` (conventions.stet). Change one, as in `Conventions { ..american, keeps_comma_after_question: true }` for Chicago's `“Who?,” the story`, or write your own, which needs only `quotes`.

## Limits
The package covers languages that put spaces between words and use these marks. It doesn't add Spanish `¿` and `¡`, so type them. It turns typed quote marks into the locale's only in `rich_text`, and a typed dash is just part of the words, so use the `dash` piece for the locale's.

### Periods
| Limit | Way around |
|-|-|
| As the last words, `nuts...etc.` loses its period, though `etc.` is listed. This is a known exception to rule 3 in NOTES.md, that a listed abbreviation keeps its period everywhere. | Mark it with `abbreviation`. |
| So do `J-P.`, `ACME INC.` and other unlisted abbreviations, as in `Is it in Cambridge, Mass?` | Mark them with `abbreviation`. |
| A full stop that isn't in the last words stays, so the title `Profiles.` before a comma gives `Profiles.,` | Leave it out of the field. |
| Two periods aren't an ellipsis, so `wait..` counts as having one. | Type three, or `…`. |
| A period before a typed closing bracket doesn't end a sentence, since `Smith, J. (Ed.)` needs another. So `He left. (See above.)` gets a second one too. | Build the brackets with `aside`, around a `sentence` of their own. |

### Other marks
| Limit | Way around |
|-|-|
| A name that ends in `!` or `?` takes a list's comma, as in `Yahoo! Google`. | Use `verbatim`. |
| A `text` that begins with a lone mark can lose it, as `? and the Mysterians` does. | Use `verbatim`, or a title. |
| A quotation, aside, sentence, remark or italics with no words vanishes, with any `?` or `!` in it. | Put the mark outside, or write `aside([verbatim("?")])`. |
| `S&Ls;` looks like an entity, so its `;` isn't a mark. | Use a `semicolon` piece. |

### Case
| Limit | Way around |
|-|-|
| An address, `p53` or `α-Synuclein` gets a capital at the start of a sentence, as in `Https://`. | Use `verbatim`. |
| `uppercase` changes units, so `5 µg` gives `5 ΜG`. | Use `verbatim`. |

### Tags and typed quote marks
| Limit | Way around |
|-|-|
| Pairing is a guess, so `'Tis the dogs' day` and `Rock 'N' Roll` are read as having quotations. | Type `’Tis` and `’N’`. |
| An inch mark can close a quotation, as in `"A 12" Disc"`. | Put it in `<code>`. |
| A mark alone in italics is verbatim, so `Smith<i>,</i>` ends a sentence in `,.` and `Inc.<i>.</i>` has two periods. | Remove the tags around the mark. |
| Marks beside code are punctuation, so `.<code>txt</code>, .<code>csv</code>` gives `.txt.csv`. | Put the periods inside the code. |
| Other tags are words, so a sentence of `<b>Acme Inc.</b>` gets a second period. | Remove such tags first. |
| `<i>Acme Inc.</i>. Next` keeps both periods, as it would without the tags. | Type only one. |

### Time
Size and depth have no limit, and time usually grows with the size of the text times its depth. Half a million sentences take about three seconds, and 20,000 levels of quoted sentences about ten. A rich text of half a million marks takes under a second if they never pair, and one that's 100,000 pairs deep about 13 seconds.

But time is quadratic in the marks between the last words and a blank. A hostile rich text of 2.5 MB can take about a minute, so limit the size of fields that you don't trust.

# The finer rules
You can use the package without reading these. NOTES.md has the rarest cases.

## Where marks meet
| Rule | Example |
|-|-|
| The stronger mark absorbs the weaker. From the weakest, they're `,` `—` `;:` `.` `?!` | `A,` and `.` make `A.` |
| A quotation's `?` or `!` absorbs a period, a comma or the same mark after it | `“Who?” she asked.` |
| A quotation's other last marks give way to the sentence around it | `“I am here,” he said.` |
| So a comma after a quoted sentence replaces its period, and a period there leaves just one | `“On courage.” 1956.` |
| A period that's dropped because the sentence goes on takes no other mark with it | A quotation of `Go.` and `,` makes `“Go,” he said.` |
| An abbreviation's period also ends a sentence, and absorbs nothing else | `Figs, etc., or nuts, etc.` |
| Outside verbatim text, a `,` `;` or `:` before an ellipsis doesn't stand in for one after it | `1, 2,…` and `,` make `1, 2,…, n` |
| A mark in brackets doesn't end the sentence around them | `He left (why?).` and `(apples, etc.).` |

## A period that you type
In a `text`, a title or an `abbreviation`, a last period acts as a `period` piece if, spaces aside, it follows a comma, semicolon, colon, `?`, `!`, or a single period that ends a word. What's left is read the same way. So sentences of `Acme Inc..`, `Acme Inc., .` and `Smith, , .` give `Acme Inc.`, `Acme Inc.` and `Smith.` Three or more periods, spaced or not, stay an ellipsis.

Any other period at the end of a `text` or a title stays, whatever word it follows, and acts as an abbreviation's does. It stands in for a period after it, and absorbs nothing else: `Kennedy, John F., Profiles in Courage`.

The exception is the last words of a quotation (a quoted title is one), of a sentence or of the whole text. There the period is an abbreviation's only if the word is in the locale's list, or looks like `U.S.` or `Smith, J.`. Any other is a full stop, which the rules above may remove: `“I met Ed,” she said.` Words are still last if only marks, empty pieces, or the end of italics or of a remark follow them, but not if a closing bracket does. So an aside keeps its last period, as in `(Harvard Univ. Pr.).`, unless a sentence or a quotation inside it ends there.

## Entities
In a `text`, a title, an `abbreviation` or a rich text, an entity's `;` is part of its word, and never a mark. So a sentence of `le caf&eacute;` gives `Le caf&eacute;.`, and French puts no space in `&amp;`. Entities aren't decoded.

An entity is `&`, a name or a number, and `;`. A name is an ASCII letter and one or more ASCII letters or digits, so `AT&T;` has none. A number is `#` and digits, or `#x` or `#X` and hex digits.

## Invisible characters
Pasted text often has characters that can't be seen, such as U+200E or U+FEFF. At either edge of a `text`, a title or an `abbreviation`, marks and spaces are read as if those weren't there. They aren't trimmed, since some steer right-to-left text or belong to an emoji, and they stay with the words, in order. So a sentence of `Smith,` and U+200E gives `Smith`, U+200E and a period. Text that has only such characters is empty.

## Rich text
`rich_text` reads the quotations and italics that are typed in a field, and never fails. For a title, put it in `quote` or `italic`. So a quotation of the rich text `Keats's "Ode to a Nightingale"` gives `“Keats’s ‘Ode to a Nightingale’”`.

It finds pairs like this:
1. The quote pairs are `"a"`, `'a'`, `“a”`, `‘a’`, `„a“`, `‚a‘`, `«a»` and `»a«`. Italics are `<i>a</i>` and `<em>a</em>`. Brackets, entities and other tags are just words.
2. All from `<code>` to the first `</code>` after it is verbatim, without those tags. Nothing in it is read, and to its neighbors it counts as a letter.
3. A quote mark can open if no space follows it, and it begins the text or follows a space, dash, hyphen, slash, opening bracket, or a quote mark that closed nothing. It can close if no space precedes it and no letter or digit follows it. But `« a »` may have spaces inside, and the marks of `'n'` neither open nor close. Italic tags open and close anywhere.
4. From left to right, what can close takes the nearest open partner, and leaves unpaired whatever is still open between them. Otherwise it opens, if it can. Nothing pairs with anything outside its own rich text.
5. An unpaired mark or tag stays as typed. But an unpaired `'` becomes `’`, unless a digit precedes it and no letter follows, as in `5'2"`.

Steps 3 and 5 look past italic tags and invisible characters. Then:

6. Each pair acts as a `quote` or `italic` piece, and the words around and inside it as `text`, so depth counts the pieces outside too. A mark at the start of the rich text or of a pair stays there, as in a title.
7. A typed period isn't dropped just because more words of the same rich text follow, as in `He said “Go.” She left.` There a word's period and a comma, semicolon or colon that's typed right after it both stay, as in `“Made in Mass.,” he said`. Otherwise it still gives way to other marks, so `"Go.", he said` gives `“Go,” he said`.
8. What touched a pair still touches it. A space beside one stays, and a nonbreaking one stays nonbreaking. A space just inside an italic tag counts as outside it, and one just inside quote marks goes.
9. A pair with nothing visible inside is an empty piece. One that holds only marks from `,;:.?!` holds them verbatim.
10. A word that italic tags cut is read as one word, with any periods that touch it. Whether its period stays, what that absorbs or stands in for, and whether the word gets a capital are as they would be without the tags. So `Smith <i>et al</i>.` keeps its period and a comma after it, and `<i>p</i>H` gets no capital. Each letter and period is still in or out of italics as it was typed.
11. A word that no tag cuts is read apart from what's before the last tag, so `<i>Zea mays</i> L.` ends in an initial. But a listed abbreviation of several words is found across tags, as in `<i>op.</i> cit.`
12. Where only unpaired quote marks follow an italic tag, a sentence ends as it would without the tags. So `<i>Acme Inc.</i>”` gets no second period.
13. A mark that touches the word before it, tags aside, gets the locale's space exactly when it would without the italic tags, and code counts as a letter. So French puts one in `<i>Quoi</i>?!`, and none in `10:<i>30</i>`. A pair that holds only marks is still verbatim, and gets none.

## Capitals
A `sentence` leaves its first word alone if that has a capital of its own, even after digits, as `mRNA` and `m6A` do. A hyphen ends the word, so `anti-NATO` gives `Anti-NATO`.

`uppercase` writes words in capitals at any depth, including titles and rich text, and leaves italics where they are. It uses Unicode's full capitals, so `Grüße` gives `GRÜSSE`, and `iPhone` gives `IPHONE`. Verbatim text, which includes `<code>`, keeps its case.

A locale's `special_capitals` are applied first, wherever in a word their letters stand. So with one that turns `i` into `İ`, `bilgi` gives `BİLGİ`.

Marks and spaces are those of a `group`. An abbreviation is recognized as it's typed, so `etc.` still keeps its period when it's written `ETC.`
