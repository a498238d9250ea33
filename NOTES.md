# Notes
There are no open questions.

## Rules that must always hold
1. Every quote mark or bracket that the package opens is closed by its own partner, innermost first, at every depth. A mark or tag typed in one rich text never pairs with anything outside it.
2. Text that I mark verbatim comes out exactly as I gave it, whatever it ends with.
3. An abbreviation at the end of a sentence has one period, and italic tags never cause another to be added. One that I mark, or that's known by the locale's list or its shape, keeps its period everywhere, even where italic tags cut it. README.md's limits give a known exception, `nuts...etc.`
4. An empty piece leaves nothing behind: no separator, no pair of quotes, no space.
5. None of my words is lost or moved. A question never loses its question mark, and a blank field never takes a `?` or `!` from my words. In rich text, only paired quote marks and tags, apostrophes, and the marks, spaces and capitals that the other rules govern may change.
6. A line never breaks before a mark, or inside quote marks, where my locale puts a space.
7. A period that I typed is never lost, unless its words are the last of a quotation, a sentence or the whole text, or it's a last period that README.md says acts as a `period` piece.
8. A mark that I put between two sets of words is never lost to a period that isn't itself written. Nor, outside verbatim text, is a comma there lost to one that's typed before an ellipsis.
9. Invisible characters at the edges of my words change no mark or space that I can see.
10. Rich text with no quote mark, apostrophe or tag acts just as a title's words do. Italic tags inside a word, or between it and its period, change no mark and no capital.
11. `uppercase` changes the case of no letter outside it, and a second one around it changes nothing.
12. An entity never loses its `;`, or gets a space inside it.

## Other rules
### Rows and blank fields
- A mark is dropped if there are no words before it in its quotation, aside or sentence, or in the whole text. Any mark but `?` and `!` is also dropped if only empty pieces come before it in its row.
- The separator of `joined` isn't one of the row's marks, so it goes only between words even if it's a `?` or `!`.
- A separator at the end of a row is dropped if an empty piece follows it, and otherwise kept, as in `Dear Ann,`. Between two sets of words it stays, even beside an empty piece. A remark before a dropped separator keeps its own mark.
- A blank field drops a separator even inside the quotation before it, so a quotation of `I was` and a `dash` becomes `“I was”`.
- Text that's only whitespace or invisible characters is empty. Verbatim text is empty only if it has no bytes.

### Where marks meet
- Of a semicolon and a colon, the first stays. `?` and `!` both stay. A dash stays after `?`, `!` or a period that it touches, and so does a semicolon or a colon after `“Who?”`.
- A weaker mark replaces the last one of italics or a remark, as it does a quotation's. `Note:` in italics before a remark gives `Note, however,`, and upright it gives `Note: however,`.
- A separator at the very end of a sentence isn't "between two sets of words", even if another sentence follows, so rule 8 doesn't cover it. It goes even where a `?` ends the sentence in place of a period: a sentence of `“Who?”` and a semicolon gives `“Who?” Nobody knew.`
- A quoted or bracketed sentence loses its period if the sentence around it goes on: `“I am here” (Smith 1999).` So does a `period` piece at the end of italics, unless it follows a quotation. Neither applies between two sets of words from one rich text.
- Between two inner sentences the period stays, as in `“Go.” “Run.”`, unless one is bracketed, the other is quoted or bracketed, and both stand directly in the outer sentence: `He said (I heard him) “Go.”`
- The mark that ends a remark doesn't come back when a quoted or bracketed sentence loses its period: `“He left, of course” (Smith 1999).`
- No comma or period moves across a bracket, or into a quotation that's all verbatim: `Type “rm x”.`
- A mark that ends verbatim text stands in for the same mark after it, and its `?`, `!`, ellipsis or dash for a period. Any other mark is added: `Yahoo!, the firm`. If it ends in a run of marks, such as `?;`, each of them counts.
- A mark in a verbatim quotation stands in for one outside. A list of `“,”` and `x` has no comma between them, and `Type “cd ..”` gets no period.

### Typed marks
- A period ends a word if it touches anything before it but a space, `…` or one of `,;:.?!`. So `(ed.)..` and `C++..` count as having one period, and so does `../..` unless it's verbatim.
- `Smith, . .` stays as it's typed, since its first period doesn't end a word. So do `Smith . .` and `Who?..`.
- A typed ellipsis or dash at the end of a text stays, and can end a sentence. A typed run such as `?!` or `::` stays whole, but other separators at an edge are read one by one, as in `Smith, ,`.
- A text that begins with `?!` is words, as in `by ???`. So `What` and `text("?!")` give `What ?!`.
- Since a typed dash may open a line of dialogue, it isn't read as a piece. So `is_dash_spaced` doesn't stop a line from breaking before the dash in `a – b`, and `a—` and `b` give `a— b`. Yet it stands in for a period, even in `Smith, 1950– Works.`

### Abbreviations and entities
- An abbreviation in a locale's list can have any characters in it, as `op. cit.` does, and a space in it matches only the same kind of space. It doesn't match in the middle of a word, and a combining accent or a soft hyphen doesn't end one. An accent matches whether it's composed or combining.
- An abbreviation can begin after a digit, a hyphen, an apostrophe or an entity, for `12ff.`, `Karl-Marx-Str.` and `et&nbsp;al.`, so `50p.`, `co-ed.` and `Montr&eacute;al.` keep their full stops too. So does `No, I.`, which looks like an initial.
- An entity is found as it's typed, past any invisible characters around its name or number. Verbatim text and code have none, so the `;` that ends `verbatim("&amp;")` still stands in for a semicolon after it.
- An entity that italic tags cut is still one, so the `;` of `<i>S&Ls</i>;` is no mark.

### Capitals
- Outside an `uppercase`, only `sentence` adds a capital. It looks past opening quotes and brackets, `¿`, `¡`, `…` and dashes, even in a text of their own. A first word that begins with a digit, a symbol or a ligature such as `ﬁ` is left alone. A word's own capital counts even after a raised or lowered digit, as in `m⁶A`.
- `uppercase` finds special capitals from left to right, in the letters as they're typed, and uses the first in the locale's list that matches at each place. What that writes isn't matched again, but does get Unicode's capitals, so `Dzs` ends up as `DZS`.
- A special capital of several letters doesn't span two `glued` pieces, in an `uppercase` or at the start of a sentence.
- A locale's special capital is shared out letter by letter among the parts of a cut word, as in the Dutch `<i>I</i>Js`. If it has too few letters for that, or replaces a period, one that a tag cuts isn't used.
- Entities and unpaired tags are words, so `uppercase` turns `&amp;` into `&AMP;`.

### Spaces and invisible characters
- A locale's nonbreaking spaces also go beside marks inside ordinary text or at its edges, in place of any typed space or the one between two pieces, but not inside a word such as `10:30`, or before one such as `:memory`. A space for any character but `,;:.?!` does go inside a word. `glued` texts have no space between them to replace.
- An invisible character is one that Unicode calls default ignorable. The rules look past those before a text's first letter or digit, or after its last, even when they choose the marks that follow verbatim text. One between those letters counts as any other character does.
- A `text` of only marks has no words for its invisible characters to stay with, so they go. So do those in rich text that have only pairs, code, marks or spaces beside them: a direction mark after a last `</i>` goes, while one inside the tag stays.
- A zero-width space stays with the words, as any invisible character does. So `quoi :` and U+200B put it before the colon's nonbreaking space, where a browser may break the line. Rule 6 is about the spaces that the package writes.

### Pairs in rich text
- A tag has to be spelled exactly, so `<I>` and `<i lang="la">` are words, and `</em>` doesn't close `<i>`. The quote marks are just those of the eight pairs, so `‹` is a word too. Dashes, hyphens and opening brackets are what Unicode calls so.
- Only a straight, lowercase `'n'` is exempt from pairing. So the last mark of `’n’` can close a `‘`.
- An empty pair is a blank field, and so is `<code></code>`. So `a, <i></i>` and `<i></i>, a` both give `a`.
- A pair holds only marks even if spaces or invisible characters are among them, but not if it holds another pair or code. So `«<i></i>, <i></i>»` is empty.

### Spaces in rich text
- The spaces beside a pair or code become one. It's U+00A0 if any of them was U+00A0, U+2007 or U+202F.
- A space between a pair and a mark goes, if a `text` would read that mark as a piece. So the French `« a » : b` gives `“a”: b` in American, and `<i>Java</i> .<i>NET</i>` also loses its space.
- A mark that touches a paired quote mark, or follows a space, is spaced as a piece or a `glued` text is. So in French, the colons of `«a»:<i>b</i>` and `a :<i>b</i>` get a space before them, and the marks of `«a»?!` get none.
- An unpaired quote mark gets the locale's space across a tag too, as in `«<i>Dune</i>`. Empty code doesn't count as a letter for spaces.

### Marks in rich text
- A run of marks that a `text` keeps as words touches a pair as a `glued` text would. So `<i>Inc.</i>., b` keeps both periods.
- A lone period between a pair and an italic word goes with the pair. So `"Java" .<i>NET</i>` gives `“Java.”NET` in American, though without the tags it's `“Java” .NET`.
- A separator is right after a word's period even if italic tags or invisible characters come between them, but not a space or a second period. So `"Go. ," he said` gives `“Go.” he said`.
- A mark outside the quote marks replaces that separator and leaves the period, as it does for `U.S.,`. So `"Go.,"; he said` gives `“Go.”; he said`.
- A mark that a tag cuts off from the quote marks after it stands in for a period, `?` or `!`, but absorbs no separator. So `<i>Who?</i>”` keeps a comma after it, though `Who?”` doesn't. Only italic tags are looked past, so a sentence of `<code>v1.</code>”` gets a period.
- An abbreviation doesn't end its sentence if an unpaired tag, `::` or a pair of only marks follows it. So sentences of `Inc.</i>` and `Inc.<i>,</i>` get a period.

### Words that tags cut
- A word that tags can cut runs up to a space, a quote pair, code, `—`, `–`, `…` or one of `,;:?!`. So `R&<i>D</i>.` and `<i>(ed.)</i>.` are cut words, and so is `al<i></i>.`, but the period of `<i>Who?</i>.` is a piece.
- A cut word is read without any of the tags before it, back to the nearest quote pair or code. So `<i>Plan</i> <i>B</i>.` ends in a full stop, but so does `<i>Zea mays</i> <i>L</i>.`, unlike `<i>Zea mays</i> L.`
- A period that's all there is to see in its pair stays, even beside an empty pair. It still counts in its word, so `B<i>.</i>Sc.` is an abbreviation.
- An end tag after a word's other marks acts as the end of an `italic` piece, so a comma piece replaces the colon of `Ham<i>let:</i>`. The same goes for the full stop of a word that's wholly inside the pair.
