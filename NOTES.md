# Notes

## Open questions about the spec
- **Can a comma also separate chapters?** The spec gives it two jobs, and that isn't one of them.
  So `Jn 3, 16` is John 3:16, and `Ps 4, 8` is Psalm 4:8. Only consecutive numbers, as in
  `Ps 42, 43`, may be chapters. If they could be a verse too, as in `Gen 1, 2`, they're flagged.
- **Which style is the uniform one?** The spec doesn't say. It's the table's name for the book, a
  colon after the chapter, commas between verses and semicolons between chapters.

## Rules that must always hold
1. A passage that I'm given exists: its chapters and verses are in my tables.
2. Verses stay in the order that I typed them, and a verse that I skipped stays skipped.
3. An abbreviation that fits two books is flagged and left as I typed it. It's never guessed.
4. A rewritten citation reads back as exactly the same verses and half verses, both by itself and
   where it stands in my notice.
5. Nothing in my notice changes except the references, and each position points at its reference.
