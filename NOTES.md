# Notes

## Rules that must always hold
Where a rule has known exceptions, it names the table of README.md's limits that lists them.

1. A passage that I'm given exists: its chapters and verses are in my tables.
2. Verses stay in the order that I typed them, and a verse that I skipped stays skipped. The
   exceptions are under [Verses may be added][added].
3. An abbreviation that fits two books is flagged and left as I typed it. It's never guessed, even by
   which book has the verse.
4. A citation shows the ranges that my site is given. It reads back as exactly the same verses, half
   verses, optional verses and psalm numbers, both by itself and where it stands in my notice.
5. Nothing in my notice changes except the references that aren't flagged, and each position points at
   its reference. The exceptions are under [Text that's no reference may be changed][changed].
6. A reading under one of the titles that README.md lists is never given to me as a passage of the
   wrong book. A title that wraps is an exception, under [The book or the psalm may be wrong][wrong].
7. A range that I spell out with "to" and "verse", "chapter" or "the end" is given whole or flagged,
   and never cut short. The exceptions are under [Verses may be lost][lost].
8. No notice's time grows much faster than its length.
9. A verse comes back as optional exactly when I bracketed it within its reference, and none is lost
   or moved. The exceptions are under [Verses may be lost][lost].
10. A psalm with two numbers is given under my table's number or flagged, and never as its neighbor.
    In the form `79 (80)`, that holds wherever its line breaks after the first. The exceptions are
    under [The book or the psalm may be wrong][wrong].
11. Each example in README.md's first table gives its citation when my table has every book of the
    Bible, just as it does with the sample.

## Other rules
Here ⏎ is a line break.

**Flags**
- A reference gets one flag. Doubt about its book comes first, and then doubt that its numbers are all
  chapters and verses. A missing verse is next, and the other doubts are last. src/doubts.stet has the
  whole order.

**Names**
- A name has to be on the same line as its chapter. One that isn't in the table isn't reported.
- A name needs a capital, unless it has a number, or is listed, has four letters or more and is
  followed by a chapter and a colon. A table whose `Name` couldn't be found that way is refused.
- A table is also refused for a name that isn't words after an optional number, a `Name` that's
  listed for another book too, or an empty book or chapter. Two books may share an alias.
- `1. John` is flagged, since the 1 may number a list, unless the table writes its numbers that way.
  So is `1 Jhn`, if the table only lists `Jhn` for John.
- In `Ps 23—1 John 3:1` or `Is 42:1-4.1 John 3:1`, the first reference keeps the 1, since no space
  sets it apart. But it's out of place there, so John is flagged, as it is after `1 St`.
- A name that starts a line is flagged as an ambiguous book if the line before ends in a book's
  number (1, 1., I, First and so on) that belongs to no reference, and the passage exists in the
  table's book of that number and name. So is a shorter form after it.
- Bare chapters are doubtful after an abbreviation that isn't listed, or after a `Name` and a dot.
- An unlisted abbreviation that's also a month, such as `Mar`, needs a colon after its chapter.
- A number that's joined to small letters from a to f, as in `2c`, is no name unless it's listed.
- A number that's joined to a letter before it is no hour, so `R1 AM 7:12` gives Amos.
- Web and e-mail addresses are passed over. More than 64 bytes before an `@` are no address. The
  exceptions are under [Text that's no reference may be changed][changed].

**Titles**
- The number of `1 St John` is from 1 to 4, with or without a dot. So `December 27 St John 20:2` is
  the Gospel. A tab sets that number apart, but doesn't break up the rest of a title.
- After another reference, that number is the title's wherever the 1 of `1 John` would be the book's.
  So `Is 42:1; 1 St John 3:1` has no Isaiah 1, and `Ps 23:1 St John 3:16` is the Gospel. In
  `Psalm 1 St John 3:1`, the psalm keeps its only number, and John is flagged too.
- A title's flag is given in place of any other. A word that wouldn't be a name without the title,
  as in `a revelation to mark 50 years`, isn't reported.

**Numbers**
- The first mark after the chapter divides it from the verse, whether it's a colon, a dot or a
  comma. A colon always divides, apart from `8: 10` under [Verses may be added][added] and `2: 3` under
  [Verses may be lost][lost].
- A dot and a space end a reference that starts like `5:1` or `5.1`.
- Only consecutive numbers after a comma, as in `Ps 42, 43`, may be chapters. If they could be a
  verse too, as in `Gen 1, 2`, they're flagged.
- A chapter's verses may follow whole chapters, as in `Ps 42 and 43.1-4` or `Ps 42 and 43, 1-4`.
- Numbers after a semicolon are chapters, unless they only exist as later verses of the same chapter.
- A second way to read some numbers counts only if it exists and moves forwards through the book.
- In a book of one chapter, bare numbers are verses, but `Jude 1,3` is 1:3.
- `Luke chapters 1, 3` and `Jude chapter 1` are flagged, since the word disagrees with those rules.
- `Jude 1, v. 3` is flagged, since `Jude 1` is a good verse, but `Jude chapter 1, verse 3` is read.
- Half verses are letters in alphabetical order, starting from a to e. They're kept as typed, in
  lower case, and aren't checked against the table. A lone `f` adds the next verse, and may be
  typed as in `3 f.`
- After a space, letters only count as half verses if they stop at e or have no gap. So `3 ac, 5` and
  `3 cdef, 5` are flagged, and `3 Ben, 10 am` isn't.
- A later half without its number, as in `3a and b` or `3a, c`, is flagged as unreadable.
- `the end` and `the end of the chapter` are read as `end`. An em dash before them counts as a space,
  so `Mt 24:14—the end will come` is flagged.
- After a dash, `to`, `through` or `and`, a number may have a word for verse or chapter before it.
  It's then never a time, a date or a book's number. `Mk 1:40 to chapter 2` ends with all of
  chapter 2. It's flagged if it can't be what it's called (`Mt 5 to verse 7`), or if `of` follows.
- A number that would be flagged were the reference to stop there is no good verse, so
  `Mk 1:1-5; 7, v. 3` ends with 7:3. `Jn 1:5, v. 14` and `Jn 1:1-5, vv. 14-18` are unreadable.
- A range in words is flagged as unreadable if a line break, a comma or an unusual wording stops it,
  as in `Mk 1:29, to the end` or `Mk 1:29 to the last verse`. The flag covers the part that was read.
  A full stop, an empty line or a heading such as `To the end of the earth` begins something new.
- A list goes on to the next line only after a comma, a semicolon or a dash with no space before it.
  Rewriting it joins those lines. A tab's indent is an exception, under [Verses may be lost][lost].
- `Mt 5:` is flagged as unreadable if the next line starts with a number that's no time, date or
  book's. So is `Mt 5:1-6:`, unless that number looks like a count or a list's.
- A time (`10am`, `10:30 Mass`), a date (`7 January`), an ordinal or a count (`and 2 hymns`) ends a
  reference. A time like `18:30 Mass` does too, except straight after the name. A count is taken for
  a verse or a chapter after a comma, or if it's larger than the number before it. Other exceptions
  are under [Text that's no reference may be changed][changed].
- A reference is flagged if its end may belong to the words after it. That's so for the first of two
  times or days (`9 and 11 am`, `7-14 January`), a day before a bare time (`7 January 10:30`), a
  number that starts a line as a list's would (`2. Psalm 23`), and an `end` that starts a phrase
  (`- End of Mass`).
- It's flagged too if it would end in a further chapter and verse that could be a quarter hour (up to
  23, a colon or a dot, then 15, 30 or 45), with a space before it and a word straight after it on
  that line. That takes in a shorter form (`or 10:30 Sung Mass`), and a line that starts with the
  time after a comma or a semicolon. A number straight after a name or `chapter` isn't a time.
- It's flagged too if its last number has a space before it and `.` or `)` after it, and the number
  one lower stands earlier on that line, outside any reference, with the same mark. A number that's
  flagged in this way counts as the list's, so the item after it is checked too.
- The flags for a quarter hour, a list's number and the next book's number are given even if the
  numbers don't exist in the book.
- The next book's number may be a title's (`; 1 St John`), unless an apostrophe or a time makes the name
  a church's. It may be the same book's (`1 John 1:1-1 John⏎2:3`).
- `Gen 1:1-Gen 2:3` is one range, but with spaces around the dash it's two references.
  The number after the second name is a chapter.

**Optional verses**
- A bracket only counts if it holds nothing but numbers and what may join them. The comma or semicolon
  at its edge may stand inside it, and so may `vv.` after a range.
- A bracket straight after the name, as in `Mt (26:36-75) 27:1-54`, has to start with a chapter and a
  verse, or hold a range or a list in a book of one chapter. More of the reading has to follow it.
- A number straight after a bracket is read as it would be after `and`, so `[15-20] 2 hymns` ends at
  the bracket. One that's no higher than the bracket's last is also left for a book that starts the
  next line, or that isn't in the table, as in `[15-20] 1 Peter 2`.
- A bracket's neighbors are the ranges typed just before and after it, optional or not. A whole
  chapter is one that's typed without verses.
- A bracket changes chapter if any of it lies outside the chapter that it opens in. So the one in
  `2:(1-4)` doesn't, and the one in `2:(40-3:4)` does.
- A quarter hour in a bracket may end in 00 too. A bracket is also flagged if its citation would hold
  only quarter hours, as that of `Lk 2,1 (7,30-8,30)` would, since that couldn't be read back.
- A bracket that's never closed is mismatched, unless a word comes straight after its numbers.
- One bracketed number after a semicolon is a choice if it could number a list's item, as in
  `Gen 1:1-5; (2) Psalm 23`.
- A bracket's fault is reported before a missing verse, so `Jn 3:16 (1065)` is a choice. Only its
  order among its neighbors is checked afterward.

**Psalms with two numbers**
- A table's numbering may be in any case of letters.
- Any further chapter number counts as a second psalm, even the same one, as in `Ps 22(23):1; 23:4`.
  So do numbers after the bracket with no mark before them, as in `Ps 22(23) 1-3`.
- A shorter form is flagged after any pair of numbers in a book of 150 chapters or more, whether or
  not the pair could be read. A wrapped pair is flagged in any such book too, with or without a numbering.
- A wrapped pair is flagged even after another psalm, as in `Ps 23; 79⏎(80)`.

**Shorter forms**
- Where several follow each other, the longer form of each is the one with the name.
- Those that give their own chapter are flagged if they start with a comma or a dot that the longer
  form doesn't put after its chapter, as in `Lk 2:22-40 or 22, 39-40`. They're also flagged if their
  first number has a comma or a dot after it, and is one of the longer form's verses but none of its
  chapters. Neither applies in a book of one chapter. If the longer form's numbers can't be read, the
  first is taken for its chapter, and everything between the others for its verses.
- Those without one may start with `vv.` or `verses`, and their marks mean what the longer form's do.
  They're flagged if a mark could bring in a chapter, as in `Mt 13:1-23 or 1-9; 18-23`.
- The longer form has to have each half verse, so `1-9a` doesn't have all of `1-9`.
- A lone range is a count if a word in lower case follows it, as in `or 2-3 hymns`. A few words that
  nothing is counted in, such as `is`, `may`, `if` and `for`, don't make it one.

**Joining**
- The earlier range has to end with a whole verse. The later one may start with letters if the first
  is `a` and none that it skips would be filled in. So `1-2, 3ac` is `1-3ac`, but `1-2, 3ac-4` stays.
- Optional ranges join each other even from two brackets, so `[8-14] [15-20]` is `[8-20]`.
- "Unsafe to rewrite" goes by the joined citation. `Ps 23:1-3, 4-6. 4` has that flag, and
  `Jn 3,16.17 May` doesn't.

**Citations**
- A passage of only whole chapters is cited without verses, so `Ps 23:1-6` becomes `Psalm 23`.
  Beside other verses, with optional ones, or in a book of one chapter, its verses are written out.
- If leaving one reference as typed isn't enough to keep a notice's meaning, its neighbors are
  left and flagged too.

[changed]: README.md#text-thats-no-reference-may-be-changed
[wrong]: README.md#the-book-or-the-psalm-may-be-wrong
[lost]: README.md#verses-may-be-lost
[added]: README.md#verses-may-be-added
