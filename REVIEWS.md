# Reviews

## 2027-01-07, of 64984ad
The examples use `Rewrite` from Go, with the sample table. ⏎ is a line break.

### What was tried
- About 350 notices by hand: missal styles, half verses, brackets, psalms with two numbers, shorter
  forms, readings in words, wrapped lines, and times, dates and prose beside a reading.
- 50,000 readings built from known verses, to try joining. The 39,336 that came back as passages had
  the right ranges and positions. The rest were flagged as a choice or as ambiguous numbers, and I
  didn't check those flags. I found no bug in joining.
- 400,000 random runs of numbers, marks and brackets. None gave an error, and no rewrite changed when
  it was rewritten again.
- 48 floods, at 50 KB and 200 KB. Time grew about in step with length, and none took over 0.6 s.

### Bugs, worst first
None of these gets a flag.

**1. The next book's number is taken into the reading before it, if its chapter doesn't follow directly.**
- Input: `Is 49:3, 5-6; 1 Cor⏎1:1-3; Jn 1:29-34`, a Sunday's readings as e-mail may wrap them.
- Right: Isaiah 49:3, 5-6, or a flag, with `1 Cor` left as typed. The table lists `1 Cor`, and nothing
  but the references may change (NOTES.md, rule 5). README.md's limit is only for a break after the 1.
- Got: `Isaiah 49:3, 5-6; 1:1-31 Cor⏎1:1-3; John 1:29-34`. Isaiah gains a chapter, and the letter's
  name is spoiled.
- Likewise, `Is 6:1, 2 Cor⏎5:17` becomes `Isaiah 6:1-2 Cor⏎5:17`. It needs no line break:
  `We are studying Mark 4 and 1 Corinthians this term.` gives Mark 4 and Mark 1, and loses its "and".

**2. A verse after a range turns the range's last verse into a chapter.**
- Input: `John 1 vv. 1-5, v. 14`, `Jn 1:1-5, v. 14` or `John chapter 1, verses 1 to 5, verse 14`.
- Right: `John 1:1-5, 14`, or a flag. The 5 is a verse, and skipped verses stay skipped (SPEC.md).
  `Jn 1:1-5 and v. 14` is read rightly.
- Got: `John 1:1-5:14`, which is 180 verses in place of 6.
- Likewise, `Gen 1:1-5; v. 27` becomes `Genesis 1:1-5:27`, and `Lk 2:1-14, verse 11 is our text`
  becomes `Luke 2:1-14:11 is our text`.

**3. A psalm is given as its neighbor if the line breaks between its two numbers.**
- Input: `Ps 79⏎(80):2-3`, which is `Ps 79 (80):2-3` wrapped at a space.
- Right: Psalm 80(79):2-3, or a flag (NOTES.md, rule 11).
- Got: all of Psalm 79, and the text `Psalm 79⏎(80):2-3`.

**4. A later chapter loses its verse if its colon has a space after it and a word follows.**
- Input: `Is 7:10-14; 8: 10 is read by Anne`.
- Right: Isaiah 7:10-14; 8:10, or a flag, since "a colon always divides" (NOTES.md). It's read rightly
  if the first colon has a space too.
- Got: `Isaiah 7:10-14; 8:1-22: 10 is read by Anne`, with all of chapter 8.
- Likewise, `Gen 1:1-2: 3 is read by Anne` gives only the two verses 1:1-2.

**5. A range in words is cut short, or widened to its whole chapter.**
- Input: `Mk 1:29 up to and including verse 39`, `Mk 1:29 down to verse 39` or
  `Mk 1:29 right to the end`.
- Right: the whole range, or a flag (NOTES.md, rule 8). `Mk 1:29 up to verse 39` is flagged.
- Got: only Mark 1:29.
- `Luke chapter 2, reading from verse 1 to verse 14` gives all of Luke 2. So does
  `Luke chapter 2, verses⏎1-14`, though README.md has such a range "whole or flagged, wherever its
  line breaks".

**6. A second chapter is dropped if "vs" follows it.**
- Input: `Gen 1 vs 26 - 2 vs 3` and `Mark 1 vs 40-45; 2 vs 1-12`.
- Right: Genesis 1:26-2:3 and Mark 1:40-45; 2:1-12, as with `v`. The first "vs" is read as "verse".
- Got: only Genesis 1:26, and only Mark 1:40-45.

### For the owner to decide
These may be deliberate, but each could mislead, and gets no flag. The first four aren't among
README.md's limits.
- **A shorter form can be missed, and the rewrite then changes what it says.** `Lk 15:1-32 OR 1-10`
  becomes `Luke 15 OR 1-10`, which looks like ten chapters. A line break after "or" does the same.
  `; or 9:1` and `[or 9:1]` are missed too. Joining makes more whole chapters, so
  `Ps 23:1-3, 4-6 or 4` now becomes `Psalm 23 or 4`.
- **A list may end early.** `Ps 27:1. 4. 13-14` gives only verse 1, as NOTES.md says. The later verses
  are also lost in `Ps 51:3-4, 5-6 ab, 12-13`, `Acts 2:14(a), 36-41`, `Mk 1:1-8 and⏎12-13`,
  `Lk 2:1-14⏎[15-20]` and `Genesis chapter 2 verses 7-9; chapter 3 verses 1-7`.
- **A few verses may become whole chapters.** `Mark chapter 1, beginning at verse 29` gives all of
  Mark 1, `Jn 3. 16 is the text` all of John 3, and the slip `Jn 3;16` chapters 3 and 16.
- **A slash may hide a book's number.** `Hymn 450/1 John 3:1-3` gives the Gospel.
- **Joining makes a stray number harder to see** when you look over a rewrite.
  `Mk 1:1-8, 9 Church Street` becomes `Mark 1:1-9 Church Street`.
- **A Sunday's number is taken for the book's,** as README.md says of `Reading 1`. So
  `Advent 1 John 1:6-8` gives the letter.
