# Reviews
A finding is removed once it's fixed, and the others keep their numbers.

## 2027-01-07, of 64984ad
The examples use `Rewrite` from Go, with the sample table. ⏎ is a line break.

### What was tried
- About 350 notices by hand: missal styles, half verses, brackets, psalms with two numbers, shorter
  forms, readings in words, wrapped lines, and times, dates and prose beside a reading.
- 50,000 readings built from known verses, to try joining. The 39,336 that came back as passages had
  the right ranges and positions. The rest were flagged as a choice or as ambiguous numbers, and I
  didn't check those flags. I found no bug in joining.
- 400,000 random runs of numbers, marks and brackets. None gave an error, and no rewrite changed when
  it was rewritten again.
- 48 floods, at 50 KB and 200 KB. Time grew about in step with length, and none took over 0.6 s.

### Bugs, worst first
None of these gets a flag.

**4. A later chapter loses its verse if its colon has a space after it and a word follows.**
- Input: `Is 7:10-14; 8: 10 is read by Anne`.
- Right: Isaiah 7:10-14; 8:10, or a flag, since "a colon always divides" (NOTES.md). It's read rightly
  if the first colon has a space too.
- Got: `Isaiah 7:10-14; 8:1-22: 10 is read by Anne`, with all of chapter 8.
- Likewise, `Gen 1:1-2: 3 is read by Anne` gives only the two verses 1:1-2.

**5. A range in words is cut short, or widened to its whole chapter.**
- Input: `Mk 1:29 up to and including verse 39`, `Mk 1:29 down to verse 39` or
  `Mk 1:29 right to the end`.
- Right: the whole range, or a flag (NOTES.md, rule 8). `Mk 1:29 up to verse 39` is flagged.
- Got: only Mark 1:29.
- `Luke chapter 2, reading from verse 1 to verse 14` gives all of Luke 2. So does
  `Luke chapter 2, verses⏎1-14`, though README.md has such a range "whole or flagged, wherever its
  line breaks".

**6. A second chapter is dropped if "vs" follows it.**
- Input: `Gen 1 vs 26 - 2 vs 3` and `Mark 1 vs 40-45; 2 vs 1-12`.
- Right: Genesis 1:26-2:3 and Mark 1:40-45; 2:1-12, as with `v`. The first "vs" is read as "verse".
- Got: only Genesis 1:26, and only Mark 1:40-45.

### For the owner to decide
These may be deliberate, but each could mislead, and gets no flag. The first four aren't among
README.md's limits.
- **A shorter form can be missed, and the rewrite then changes what it says.** `Lk 15:1-32 OR 1-10`
  becomes `Luke 15 OR 1-10`, which looks like ten chapters. A line break after "or" does the same.
  `; or 9:1` and `[or 9:1]` are missed too. Joining makes more whole chapters, so
  `Ps 23:1-3, 4-6 or 4` now becomes `Psalm 23 or 4`.
- **A list may end early.** `Ps 27:1. 4. 13-14` gives only verse 1, as NOTES.md says. The later verses
  are also lost in `Acts 2:14(a), 36-41`, `Mk 1:1-8 and⏎12-13`,
  `Lk 2:1-14⏎[15-20]` and `Genesis chapter 2 verses 7-9; chapter 3 verses 1-7`.
- **A few verses may become whole chapters.** `Mark chapter 1, beginning at verse 29` gives all of
  Mark 1, `Jn 3. 16 is the text` all of John 3, and the slip `Jn 3;16` chapters 3 and 16.
- **A slash may hide a book's number.** `Hymn 450/1 John 3:1-3` gives the Gospel.
- **Joining makes a stray number harder to see** when you look over a rewrite.
  `Mk 1:1-8, 9 Church Street` becomes `Mark 1:1-9 Church Street`.
- **A Sunday's number is taken for the book's,** as README.md says of `Reading 1`. So
  `Advent 1 John 1:6-8` gives the letter.

## 2027-01-07, second review, of e52a451
The code hasn't changed since the review above, so its bugs stand and aren't repeated here. The
examples use `Rewrite` from Go, with the sample table unless they say otherwise.

### What was tried
- About 500 notices by hand: a reading and then its quotation or response, readings with only a space
  between them, and prose that isn't scripture, such as Mass times, dates and addresses.
- 60,000 notices of three readings each, built from known verses, in ten styles and with 13 separators.
  The table had 73 books, with made-up chapter lengths for those that the sample lacks. The 57,427
  notices with no flag all had the right books and ranges. I didn't check the flags on the rest.
- Other tables: empty, broken, accented, Cyrillic, Korean, and with chapters of the largest `int`.
  Also the small caller, with bad JSON, a byte order mark, CRLF and bad UTF-8. Nothing crashed.
- 32 goroutines on one Reader, `Close` during calls, and changing the table after `NewReader`. No
  answer changed.
- Twelve floods of 2 MB, with the 73 books. Time grew in step with length, up to 3.4 s. Over 160
  rewrites of 1 MB floods, memory leveled off at about 640 MB, so I saw no leak.

### Bugs, worst first
None of these gets a flag. Bugs 3 and 4 change text that's no reference, against NOTES.md's rule 5.

**3. An e-mail or a web address is broken.**
- Input: `Write to Matthew25.team@example.org`, or `Matthew25-team@example.org`.
- Right: the text as typed, since "Web and e-mail addresses are passed over" (NOTES.md).
  `Matthew25team@example.org` is left alone.
- Got: `Write to Matthew 25.team@example.org`, and Matthew 25 as a passage.
- Likewise, `example.org/Ps23.pdf` becomes `example.org/Psalm 23.pdf`. A leading `www.` protects an
  address only in lower case.

**4. The day of a date is taken for a book's number.**
- Input: `2027-01-01 Jn 1:1-5` and `2027/01/02 John 1:1-5`.
- Right: the Gospel, or a flag, with the date as typed. `2027-01-04 Jn 1:1-5` and `1/2 John 1:1` give
  the Gospel.
- Got: `2027-01-1 John 1:1-5` and `2027/01/2 John 1:1-5`. The passages are in 1 John and 2 John, and each
  date loses a digit.
- Likewise, `Heb 12:1-2 John 1:1-5` gives 2 John, since the table lacks Hebrews.

**5. Verses are lost before a word that's also a month, even if the number can't be a day.**
- Input: `Lk 1:26 - 38 May it be done to me`, and a reader's name in `Lk 2:22 – 40 June Smith`.
- Right: Luke 1:26-38 and Luke 2:22-40, as with `Let it be` or `Anne Smith`. README.md's limit is for
  `16 May`, where the text can't tell. There's no 38 May.
- Got: only Luke 1:26, and only Luke 2:22.
- Likewise, `Ps 119: 76 May your unfailing love be my comfort` gives all 176 verses.

**6. Psalm 1 or 2 vanishes before John, and the Gospel becomes a letter.**
- Input: `Acts 4:23-31 Psalm 1 John 3:1-8`, three readings with spaces between them.
- Right: Psalm 1 and John 3:1-8, or a flag. In `Psalm 1 St John 3:1` "the psalm keeps its only number,
  and John is flagged" (NOTES.md), and `Psalm 1 Luke 3:1-8` gives both readings.
- Got: Acts 4:23-31 and 1 John 3:1-8, with no psalm. The rewritten text looks right, so looking it over
  doesn't show the fault.

### For the owner to decide
These may be deliberate, but each could mislead, and gets no flag.
- **A time, a date or a count after a semicolon may add whole chapters, and is then spoiled.**
  `Mk 1:14-20; 12 Noon Mass` becomes `Mark 1:14-20; 12:1-44 Noon Mass`, though `12 noon` is a time.
  The same goes for `; 10 O'Clock Mass`, `; 10⏎am`, `; 7-Feb`, `; 10-minute talk` and `; 2-3 hymns`.
- **A psalm's second number may be missed, which gives its neighbor.** `Ps 22 / 23:1-3` and
  `Ps 22 (or 23):1-3` give all of Psalm 22. `Ps 22/23:1-3` is flagged.
- **A title that wraps gives the Gospel,** as in `Revelation of⏎John 3:1` or `1 St⏎John 3:1`. README.md
  only promises the flag on one line.
- **A wrapped range or list is cut short if a tab indents its next line.** `Is 52:13-⏎`, a tab and
  `53:12` gives only 52:13. An indent of spaces works.
- **A lower number is taken for a count, whatever the word.** `Psalms 95 and 23 are sung` gives only
  Psalm 95.
- **Hymns, churches and people may be rewritten.** `Closing Song 4` becomes `Closing Song of Songs 4`,
  `St Luke 9.30 – 10.30 am` gives Luke 9:30, and `Ask John 020 7946 0000` loses the phone number's 0.
- **A chapter and its verses with only a space between them give the whole chapter,** as in
  `John 3 1-17`. So does `Ps 23 vss. 1-4`. `Jude verses 17-23` isn't reported at all.
