# Notes

## Rules that must always hold
1. Every quote mark or bracket that the package opens is closed by its own partner, innermost first, at every depth.
2. Text that I mark verbatim comes out exactly as I gave it, whatever it ends with.
3. An abbreviation at the end of a sentence has one period. One that I mark, or that's known by the locale's list or its shape, keeps its period everywhere.
4. An empty piece leaves nothing behind: no separator, no pair of quotes, no space.
5. None of my words is lost or moved, and a question never loses its question mark.
6. A line never breaks before a mark, or inside quote marks, where my locale puts a space.
7. A period that I typed is never lost, unless its words are the last of a quotation, a sentence or the whole text, or it's a last period that acts as a `period` piece. It does if, spaces aside, it follows a comma, semicolon, colon, `?`, `!`, or a single period that ends a word.
8. A mark that I put between two sets of words is never lost to a period that isn't itself written.
9. A blank field never takes the `?` or `!` from words that I wrote.
10. Invisible characters at the edges of my words change no mark or space that I can see.
11. Rich text loses and reorders none of my words. Only paired quote marks and tags, apostrophes, and the marks, spaces and capitals that the other rules govern may change.
12. A mark or tag typed in one rich text never pairs with anything outside it.
13. Rich text with no quote mark, apostrophe or tag acts just as a title's words do.
14. An abbreviation that's known by the locale's list or its shape keeps its period, wherever italic tags cut it.
15. Italic tags inside a word, or between it and its period, change no mark and no capital.
16. `uppercase` changes the case of no letter outside it.
17. An `uppercase` of an `uppercase` reads the same as one alone.
18. An entity never loses its `;`, or gets a space inside it.
19. Outside verbatim text, a comma between two sets of words is never lost to one that's typed before an ellipsis.
20. Italic tags never cause a period to be added after an abbreviation that ends a sentence.

## Other rules
- A mark is dropped if there are no words before it in its quotation, aside or sentence, or in the whole text. Any mark but `?` and `!` is also dropped if only empty pieces come before it in its row.
- The separator of `joined` isn't one of the row's marks, so it goes only between words even if it's a `?` or `!`.
- A separator at the end of a row is dropped if an empty piece follows it, and otherwise kept, as in `Dear Ann,`. Between two sets of words it stays, even beside an empty piece. A remark before a dropped separator keeps its own mark.
- Of a semicolon and a colon, the first stays. `?` and `!` both stay. A dash stays after `?`, `!` or a period that it touches, and so does a semicolon or a colon after `“Who?”`.
- A quoted or bracketed sentence loses its period if the sentence around it goes on: `“I am here” (Smith 1999).` So does a `period` piece at the end of italics, unless it follows a quotation. Neither applies between two sets of words from one rich text.
- Between two inner sentences the period stays, as in `“Go.” “Run.”`, unless one is bracketed, the other is quoted or bracketed, and both stand directly in the outer sentence: `He said (I heard him) “Go.”`
- The mark that ends a remark doesn't come back when a quoted or bracketed sentence loses its period: `“He left, of course” (Smith 1999).`
- Outside an `uppercase`, only `sentence` adds a capital. It looks past opening quotes and brackets, `¿`, `¡`, `…` and dashes, even in a text of their own. A first word that begins with a digit or a symbol, or has capitals of its own (`iPhone`, `m6A`), is left alone. A raised or lowered digit doesn't end that word either, as in `m⁶A`.
- `uppercase` finds special capitals from left to right, in the letters as they're typed, and uses the first in the locale's list that matches at each place. What that writes isn't matched again, but does get Unicode's capitals, so `Dzs` ends up as `DZS`.
- Entities and unpaired tags are words, so `uppercase` turns `&amp;` into `&AMP;`.
- An abbreviation can begin just after an entity, for `et&nbsp;al.`, so `Montr&eacute;al.` keeps its full stop too.
- An entity that italic tags cut is still one, so the `;` of `<i>S&Ls</i>;` is no mark.
- An entity is found as it's typed, past any invisible characters around its name or number. Verbatim text and code have none, so the `;` that ends `verbatim("&amp;")` still stands in for a semicolon after it.
- No comma or period moves across a bracket, or into a quotation that's all verbatim: `Type “rm x”.`
- A mark that ends verbatim text stands in for the same mark after it, and its `?`, `!`, ellipsis or dash for a period. Any other mark is added: `Yahoo!, the firm`. If it ends in a run of marks, such as `?;`, each of them counts.
- A period ends a word if it touches anything before it but a space, `…` or one of `,;:.?!`. So `(ed.)..` and `C++..` count as having one period, and so does `../..` unless it's verbatim.
- A typed ellipsis or dash at the end of a text stays, and can end a sentence. A typed run such as `?!` or `::` stays whole, but other separators at an edge are read one by one, as in `Smith, ,`.
- An abbreviation in a locale's list can have any characters in it, as `op. cit.` does. It doesn't match in the middle of a word, and a combining accent or a soft hyphen doesn't end one. An accent matches whether it's composed or combining.
- Text that's only whitespace or invisible characters is empty. Verbatim text is empty only if it has no bytes.
- An invisible character is one that Unicode calls default ignorable. The rules look past those before a text's first letter or digit, or after its last, even when they choose the marks that follow verbatim text. One between those letters counts as any other character does.
- A `text` of only marks has no words for its invisible characters to stay with, so they go.
- A locale's nonbreaking spaces also go beside marks inside ordinary text or at its edges, in place of any typed space or the one between two pieces, but not inside a word such as `10:30`, or before one such as `:memory`. `glued` texts have no space between them to replace.

In rich text:
- A tag has to be spelled exactly, so `<I>` and `<i lang="la">` are words, and `</em>` doesn't close `<i>`. The quote marks are just those of the eight pairs, so `‹` is a word too. Dashes, hyphens and opening brackets are what Unicode calls so.
- The spaces beside a pair or code become one. It's U+00A0 if any of them was U+00A0, U+2007 or U+202F.
- A run of marks that a `text` keeps as words touches a pair as a `glued` text would. So `<i>Inc.</i>., b` keeps both periods.
- A mark that touches a paired quote mark, or follows a space, is spaced as a piece or a `glued` text is. So in French, the colons of `«a»:<i>b</i>` and `a :<i>b</i>` get a space before them, and the marks of `«a»?!` get none.
- An unpaired quote mark gets the locale's space across a tag too, as in `«<i>Dune</i>`. Empty code doesn't count as a letter for spaces.
- A separator is right after a word's period even if italic tags or invisible characters come between them, but not a space or a second period. So `"Go. ," he said` gives `“Go.” he said`.
- A mark outside the quote marks replaces that separator and leaves the period, as it does for `U.S.,`. So `"Go.,"; he said` gives `“Go.”; he said`.
- A mark that a tag cuts off from the quote marks after it stands in for a period, `?` or `!`, but absorbs no separator. So `<i>Who?</i>”` keeps a comma after it, though `Who?”` doesn't. Only italic tags are looked past, so a sentence of `<code>v1.</code>”` gets a period.
- An abbreviation doesn't end its sentence if an unpaired tag, `::` or a pair of only marks follows it. So sentences of `Inc.</i>` and `Inc.<i>,</i>` get a period.
- A word that tags can cut runs up to a space, a quote pair, code, `—`, `–`, `…` or one of `,;:?!`. So `R&<i>D</i>.` and `<i>(ed.)</i>.` are cut words, and so is `al<i></i>.`, but the period of `<i>Who?</i>.` is a piece.
- A period that's all there is to see in its pair stays, even beside an empty pair. It still counts in its word, so `B<i>.</i>Sc.` is an abbreviation.
- An end tag after a word's other marks still acts as the end of an `italic` piece, so a comma piece replaces the colon of `Ham<i>let:</i>`. The same goes for the full stop of a word that's wholly inside the pair.
- A locale's special capital is shared out letter by letter among the parts of a cut word, as in the Dutch `<i>I</i>Js`. If it has too few letters for that, or replaces a period, one that a tag cuts isn't used.
- An empty pair is a blank field, and so is `<code></code>`. So `a, <i></i>` and `<i></i>, a` both give `a`.
- A pair holds only marks even if spaces or invisible characters are among them, but not if it holds another pair or code. So `«<i></i>, <i></i>»` is empty.

The owner has settled these:
- A separator at the very end of a sentence isn't "between two sets of words", even if another sentence follows, so rule 8 doesn't cover it. It goes even where a `?` ends the sentence in place of a period: a sentence of `“Who?”` and a semicolon gives `“Who?” Nobody knew.`
- A text that begins with `?!` is words, as in `by ???`. So `What` and `text("?!")` give `What ?!`.
- A typed dash is part of the words, since it may open a line of dialogue. So `is_dash_spaced` doesn't stop a line from breaking before the dash in `a – b`, and `a—` and `b` give `a— b`. Yet it stands in for a period, even in `Smith, 1950– Works.`
- A weaker mark replaces the last one of italics or a remark, as it does a quotation's. `Note:` in italics before a remark gives `Note, however,`, and upright it gives `Note: however,`.
- A blank field drops a separator even inside the quotation before it, so a quotation of `I was` and a `dash` becomes `“I was”`.
- A mark in a verbatim quotation stands in for one outside. A list of `“,”` and `x` has no comma between them, and `Type “cd ..”` gets no period.
- An abbreviation can begin after a digit, a hyphen or an apostrophe, for `12ff.` and `Karl-Marx-Str.`, so `50p.` and `co-ed.` keep their full stops too. So does `No, I.`, which looks like an initial.
- An address that begins a sentence gets a capital unless it's verbatim: `Https://`. A ligature such as `ﬁ` gets none.
- A zero-width space stays with the words, as any invisible character does. So `quoi :` and U+200B put it before the colon's nonbreaking space, where a browser may break the line. Rule 6 is about the spaces that the package writes.
- `Smith, . .` stays as it's typed, since its first period doesn't end a word. So do `Smith . .` and `Who?..`.
- In rich text, only a straight, lowercase `'n'` is exempt from pairing. So `Rock 'N' Roll` gives `Rock “N” Roll`, and the last mark of `’n’` can close a `‘`.
- Rich text drops an invisible character that has only pairs, code, marks or spaces beside it, as a `text` does. So a direction mark after a last `</i>` goes, while one inside the tag stays.
- A space between a pair and a mark goes, if a `text` would read that mark as a piece. So the French `« a » : b` gives `“a”: b` in American, and `<i>Java</i> .<i>NET</i>` also loses its space.
- A cut word is read without any of the tags before it, back to the nearest quote pair or code. So `<i>Plan</i> <i>B</i>.` ends in a full stop, but so does `<i>Zea mays</i> <i>L</i>.`, unlike `<i>Zea mays</i> L.`
- A second period after an end tag stays if more words follow, as it does without the tags. So `<i>Acme Inc.</i>. Next` keeps both.
- A lone period between a pair and an italic word goes with the pair. So `"Java" .<i>NET</i>` gives `“Java.”NET` in American, though without the tags it's `“Java” .NET`.
- Verbatim text keeps its case in an `uppercase`, since rule 2 outranks "at any depth". That goes for `verbatim("iPhone")`, and for rich text's `<code>`.
- A word in an `uppercase` is an abbreviation as it's typed, and not as it's written. So `ed.` keeps its period and `Ed.` may not, though both give `ED`.
- A special capital of several letters doesn't span two `glued` pieces, in an `uppercase` or at the start of a sentence. It can span the italic tags of one rich text.
