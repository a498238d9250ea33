# Notes

## Open questions
- **Is `(apples, etc.).` "two periods"?** We say no, as the style guides do. The sentence ends with the bracket and not with the abbreviation, so it keeps its own period. Across a closing quote or the end of italics there is only ever one.
- **Does a comma count as weaker than the period of a quoted sentence?** We say no, since that would give `“I am here.” she said`. The last period inside a quotation gives way to the mark that follows the quotation.

## Rules that must always hold
1. Every quote mark or bracket that the package opens is closed by its own partner, innermost first, at every depth.
2. Text that I mark verbatim comes out exactly as I gave it.
3. An abbreviation keeps its period, and at the end of a sentence it doesn't get a second one.
4. An empty piece leaves nothing behind: no separator, no pair of quotes, no space.
5. None of my words is lost or moved, and a question never loses its question mark.
6. A line never breaks before a mark, or inside quote marks, where my locale puts a space.
