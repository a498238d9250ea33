# Reviews

## 2027-01-08, at 3a5f020
I called the package from a program that isn't committed, and tried:
- Some 250 pieces by hand: abbreviations, blank fields, remarks, nested sentences, verbatim text, typed quote marks, capitals and HTML escaping.
- 300,000 random pieces, in the four locales and three with special capitals. None panicked, and in the four locales none lost or moved a letter.
- 200,000 more, with and without `uppercase`. Only their case differed.
- Rich text with and without tags, both inside words and around them.
- Rich texts of 40,000 repeated marks, tags or quotations, and rows of 100,000 pieces or more.

Below, stars show italics and `~` is U+00A0. Results are American unless they say otherwise.

### Bugs
1. **A comma after `,…` is lost,** in all four locales.
   - Input: `rich_text("for <i>i</i> = 1,…,<i>n</i>")`.
   - Right: `for *i* = 1,…,*n*`. The comma stays without the tags, and no rule lets an ellipsis absorb one. NOTES.md lets each mark of a last run stand in for a later one only in verbatim text.
   - Got: `for *i* = 1,…*n*`.
   - Likewise, `<i>a</i>,..., <i>z</i>` gives `*a*,... *z*`, and `group([text("1, 2,…"), comma, text("n")])` gives `1, 2,… n`. With a space before the ellipsis, the comma stays.
2. **French puts a space inside a word if a tag follows its colon.**
   - Input: `rich_text("10:<i>30</i>")`, in French.
   - Right: `10:*30*`. NOTES.md says that no such space goes "inside a word such as `10:30`", and `John <i>3</i>:16` gets none.
   - Got: `10~:*30*`.
   - Likewise, `<code>host</code>:<code>port</code>` gives `host~:port`, `doi:<code>10.1/x</code>` gives `doi~:10.1/x`, and `std::<i>vector</i>` gives `std~::*vector*`.
3. **An italic abbreviation before an unpaired quote mark ends its sentence with two periods,** in all four locales.
   - Input: a `sentence` of the rich text `he said:"see <i>Smith et al.</i>"`. Its quote marks don't pair, since no space follows the colon.
   - Right: `He said:"see *Smith et al.*"`, as it is without the tags. SPEC.md rules out the second period, and so do rules 3 and 15 in NOTES.md.
   - Got: `He said:"see *Smith et al.*".`
   - Likewise, a sentence of `<i>Acme Inc.</i>”` gives `*Acme Inc.*”.`

### For the owner to decide
These follow from a written rule or limit, or need input that's unlikely, but could still hurt a user.
- **A mark alone in italics is verbatim,** though word processors often tag text that way. A sentence of `Acme Inc.<i>.</i>` has two periods, and one of `Smith<i>,</i>` ends in `,.`. That comma also stays before a blank field. In French, a line can break before the `?` of `Quoi <i>?</i>`. These bend rules 3, 4 and 6 in NOTES.md.
- **Marks beside code are read as punctuation.** `.<code>txt</code>, .<code>csv</code>` gives `.txt.csv`, and `<code>a</code>?.<code>b</code>` gives `a?b`.
- **A name that ends in `!` or `?` takes a list's comma.** `joined` gives `Yahoo! Google, Apple` and `*Oklahoma!* *Cats*`. The rich text `Yahoo!, <i>Wired</i>` loses its typed comma, which stays without the tags.
- **An unlisted abbreviation loses its period as the last words.** That includes a listed one typed in capitals (`Is it ACME INC?`), and German compounds and ordinals (`in der Hauptstr?`, `Kam er am 3?`).
- **An aside of only a `?` vanishes,** so `born 1452` and `aside([text("?")])` give `Born 1452.`, with no doubt left.
- **A blank field can leave its colon and lose the period.** A sentence of `title("Who?")`, `colon`, a blank, `period` and `London` gives `*Who?*: London.`
- **Some French spaces are missing beside a tag,** as in `Titre<i>: suite</i>`, `(<i>Quoi</i>?)` and `<i>Quoi</i>?!`.
- **Apostrophes can pair.** `the '90s and the dogs' day` gives `the “90s and the dogs” day`, and `‘the dogs’ day’` gives `“the dogs” day’`.
- **`uppercase` changes units.** `5 µg` gives `5 ΜG`, with a Greek capital that reads as milligrams.
- **Time is quadratic in the marks that come between the last words and a blank.** README.md says that it grows with size times depth. The rich text `a`, then `<i></i>, .` repeated, then `<i></i>` took 2 s for 62,500 repeats, 11 s for 125,000 and 51 s for 250,000 (2.5 MB). Only a hostile field would have that.

## 2027-01-08, a second look, at b9642ec
The code is as it was for the review above, whose bugs aren't repeated here. From a caller that isn't committed, I tried:
- Some 350 pieces by hand: entities and other tags, odd first words, initials, remarks that meet or nest, HTML, and conventions of my own, with other quote marks, spaces and abbreviations.
- 120,000 random pieces in nine styles, again with invisible characters at their edges, with spaces around them and with combining accents. No visible mark or space changed.
- 66,000 rendered texts with commas, dashes and periods, read back by `rich_text`, and 150,000 well-formed British rich texts. All came out as they went in.
- Every row of up to six out of eleven tags, marks and letters, in three settings, and about 145,000 characters one at a time. None panicked.
- Thirty kinds of long rich text, a long HTML output, and a text that grows by one sentence 40,000 times. Each took under a second.
- Adding the package to a new project, where README.md's example prints what it says.

Stars show italics, `~` is U+00A0 and `^` is U+202F. Results are American unless they say otherwise.

### Bugs
1. **The `;` that ends an entity is read as a semicolon,** so the entity is broken, in all four locales.
   - Input: `rich_text("<i>Beyonc&eacute;</i>, 1999")`.
   - Right: `*Beyonc&eacute;*, 1999`. README.md and NOTES.md say that entities are words, and rules 5 and 11 keep my words.
   - Got: `*Beyonc&eacute*, 1999`.
   - Likewise, a sentence of the rich text `le caf&eacute;` gives `Le caf&eacute.` In a `joined` list the entity takes the comma: `Beyonc&eacute; 1999`. And French turns `Tom &amp; Jerry` into `Tom &amp^; Jerry`, with a space inside the word.
   - A `title` loses that `;` too, and rule 13 says that rich text with no tags acts as a title does. So a fix has to change titles as well, or that rule.
2. **A first word with capitals of its own gets another if a digit comes before them,** in all four locales.
   - Input: `sentence([text("m6A levels rose")])`.
   - Right: `m6A levels rose.` NOTES.md says that a first word that "has capitals of its own" is left alone, as `mRNA` is.
   - Got: `M6A levels rose.` Likewise, `p38MAPK` gives `P38MAPK`.
3. **A listed abbreviation loses its period if it touches a typed `...`,** in all four locales.
   - Input: `sentence([quote([text("figs, nuts...etc.")]), comma, text("he said")])`.
   - Right: `“Figs, nuts...etc.,” he said.` By rule 3, a listed abbreviation keeps its period everywhere, and this one isn't in the middle of a word.
   - Got: `“Figs, nuts...etc,” he said.`
   - Likewise, a sentence of `any figs, nuts...etc.` and a `question_mark` ends in `etc?`. With `nuts…etc.` or `nuts... etc.`, it ends in `etc.?`.

### For the owner to decide
These follow from a written rule or limit, or the rules don't say, but they could still hurt a user.
- **Other tags get the rules for words.** A sentence of `<b>Acme Inc.</b>` gets a second period. An attribute's quote mark can close a quotation, so `"On <a href="u">x</a>"` gives `“On <a href="u”>x</a>"`.
- **A prefix before a hyphen gets a capital.** `c-Myc` gives `C-Myc`, and `α-Synuclein` gives `Α-Synuclein`, with a Greek capital that reads as an A.
- **Some opening marks cost a sentence its capital.** One is a dash or an ellipsis in italics, so the rich text `<i>—</i> oui` gives `*—* oui.`, though `— <i>oui</i>` gives `— *Oui*.` Another is the quotation dash, U+2015, as in `― oui.`
- **Some initials aren't known by their shape,** and lose their period as the last words. Before a `question_mark`, that happens to `Sartre, J.‑P.` with a nonbreaking hyphen, to `Sartre, J-P.`, and to `Adé, Ọ̀.`, whose accents have no composed form.
- **A listed abbreviation of several words needs the very same space.** With `op. cit.` in the list, `op.~cit.` and a `question_mark` give `op.~cit?`.
- **A locale's own spaces go inside words,** unless their mark is one of `,;:.?!`. With a `space_before` for `%`, `100%ig` gives `100~%ig`, and `a%20b` gives `a~%20b`. With a `space_after` for `§`, `§§ 3` gives `§~§~3`.
- **A name that begins with a mark loses it.** `joined(comma, [text("? and the Mysterians"), text("b")])` gives `and the Mysterians, b`. After another field, its `?` replaces the comma.
- **Speech that breaks off loses its dash** before a comma or a period. A quotation of `I was` and a `dash`, followed by a `comma`, gives `“I was,” he said.`
- **Code that ends in a period takes the full stop after it.** `Run <code>cd ..</code>. Then go` gives `Run cd .. Then go`, which bends rule 7.
