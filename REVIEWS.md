# Reviews

## 2027-01-08, at 3a5f020
I called the package from a program that isn't committed, and tried:
- Some 250 pieces by hand: abbreviations, blank fields, remarks, nested sentences, verbatim text, typed quote marks, capitals and HTML escaping.
- 300,000 random pieces, in the four locales and three with special capitals. None panicked, and in the four locales none lost or moved a letter.
- 200,000 more, with and without `uppercase`. Only their case differed.
- Rich text with and without tags, both inside words and around them.
- Rich texts of 40,000 repeated marks, tags or quotations, and rows of 100,000 pieces or more.

Below, stars show italics and `~` is U+00A0. Results are American unless they say otherwise.

### Bugs
1. **A comma after `,…` is lost,** in all four locales.
   - Input: `rich_text("for <i>i</i> = 1,…,<i>n</i>")`.
   - Right: `for *i* = 1,…,*n*`. The comma stays without the tags, and no rule lets an ellipsis absorb one. NOTES.md lets each mark of a last run stand in for a later one only in verbatim text.
   - Got: `for *i* = 1,…*n*`.
   - Likewise, `<i>a</i>,..., <i>z</i>` gives `*a*,... *z*`, and `group([text("1, 2,…"), comma, text("n")])` gives `1, 2,… n`. With a space before the ellipsis, the comma stays.
2. **French puts a space inside a word if a tag follows its colon.**
   - Input: `rich_text("10:<i>30</i>")`, in French.
   - Right: `10:*30*`. NOTES.md says that no such space goes "inside a word such as `10:30`", and `John <i>3</i>:16` gets none.
   - Got: `10~:*30*`.
   - Likewise, `<code>host</code>:<code>port</code>` gives `host~:port`, `doi:<code>10.1/x</code>` gives `doi~:10.1/x`, and `std::<i>vector</i>` gives `std~::*vector*`.
3. **An italic abbreviation before an unpaired quote mark ends its sentence with two periods,** in all four locales.
   - Input: a `sentence` of the rich text `he said:"see <i>Smith et al.</i>"`. Its quote marks don't pair, since no space follows the colon.
   - Right: `He said:"see *Smith et al.*"`, as it is without the tags. SPEC.md rules out the second period, and so do rules 3 and 15 in NOTES.md.
   - Got: `He said:"see *Smith et al.*".`
   - Likewise, a sentence of `<i>Acme Inc.</i>”` gives `*Acme Inc.*”.`

### For the owner to decide
These follow from a written rule or limit, or need input that's unlikely, but could still hurt a user.
- **A mark alone in italics is verbatim,** though word processors often tag text that way. A sentence of `Acme Inc.<i>.</i>` has two periods, and one of `Smith<i>,</i>` ends in `,.`. That comma also stays before a blank field. In French, a line can break before the `?` of `Quoi <i>?</i>`. These bend rules 3, 4 and 6 in NOTES.md.
- **Marks beside code are read as punctuation.** `.<code>txt</code>, .<code>csv</code>` gives `.txt.csv`, and `<code>a</code>?.<code>b</code>` gives `a?b`.
- **A name that ends in `!` or `?` takes a list's comma.** `joined` gives `Yahoo! Google, Apple` and `*Oklahoma!* *Cats*`. The rich text `Yahoo!, <i>Wired</i>` loses its typed comma, which stays without the tags.
- **An unlisted abbreviation loses its period as the last words.** That includes a listed one typed in capitals (`Is it ACME INC?`), and German compounds and ordinals (`in der Hauptstr?`, `Kam er am 3?`).
- **An aside of only a `?` vanishes,** so `born 1452` and `aside([text("?")])` give `Born 1452.`, with no doubt left.
- **A blank field can leave its colon and lose the period.** A sentence of `title("Who?")`, `colon`, a blank, `period` and `London` gives `*Who?*: London.`
- **Some French spaces are missing beside a tag,** as in `Titre<i>: suite</i>`, `(<i>Quoi</i>?)` and `<i>Quoi</i>?!`.
- **Apostrophes can pair.** `the '90s and the dogs' day` gives `the “90s and the dogs” day`, and `‘the dogs’ day’` gives `“the dogs” day’`.
- **`uppercase` changes units.** `5 µg` gives `5 ΜG`, with a Greek capital that reads as milligrams.
- **Time is quadratic in the marks that come between the last words and a blank.** README.md says that it grows with size times depth. The rich text `a`, then `<i></i>, .` repeated, then `<i></i>` took 2 s for 62,500 repeats, 11 s for 125,000 and 51 s for 250,000 (2.5 MB). Only a hostile field would have that.
