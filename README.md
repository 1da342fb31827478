# scripture

A library for Go that finds scripture references in parish notices, checks that they exist, and
rewrites them in one consistent style. Your site supplies the books' names and chapter lengths.

| Typed | Citation |
|-|-|
| `Is 42,1-4.6-7` | `Isaiah 42:1-4, 6-7` |
| `Ps. 29:1-2, 3ac-4, 3b and 9b-10` | `Psalm 29:1-2, 3ac-4, 3b, 9b-10` |
| `Ps 51:3-4, 5-6, 12-13, 14` | `Psalm 51:3-6, 12-14` |
| `I Cor 12:31–13:13; 15:1-11` | `1 Corinthians 12:31-13:13; 15:1-11` |
| `Mark 1.29-end` | `Mark 1:29-45` |
| `Luke chapter 2, verses 1 to 14` | `Luke 2:1-14` |
| `Mk 1:29 to the end` | `Mark 1:29-45` |
| `Mk 1:40 to chapter 2 verse 12` | `Mark 1:40-2:12` |
| `Jude 17, 20f` | `Jude 1:17, 20-21` |
| `Ps 42, 43` | `Psalm 42; 43` |
| `Jn 1,1-18 or 1,1-5` | `John 1:1-18 or John 1:1-5` |
| `Mt 13:1-23 or 1-9, 18-23` | `Matthew 13:1-23 or Matthew 13:1-9, 18-23` |
| `Jn 1:(1-9) 10-18` | `John 1:[1-9], 10-18` |
| `Gen 18:1-15 (21:1-7)` | `Genesis 18:1-15; [21:1-7]` |
| `Ps 79 (80), 2-3. 15-16` | `Psalm 80(79):2-3, 15-16`, if your table is Hebrew |

A comma after a chapter divides it from the verse, so `Psalms 4, 8` is Psalm 4:8. Two psalms need a
semicolon or "and", as in `Psalms 4; 8` or `Psalms 4 and 8`.

## Try it
You need Go 1.24 or later, and a C compiler for cgo.

    stet release scripture.stet --lib c -o hosts/go/lib
    cd hosts/go
    go run ./cmd/notice sample_books.json < sample_notice.txt

That prints the rewritten notice, reports two flagged references, and exits with 1 because of them.
The sample table has only 19 books, so use your own. `go test ./...` runs the Go tests.

## Call it
Build it as above, and add `require parish/scripture v0.0.0` and
`replace parish/scripture => PATH/hosts/go` to your go.mod.

```go
package main

import (
	"fmt"
	"log"

	"parish/scripture"
)

func main() {
	reader, err := scripture.NewReader([]scripture.Book{
		{Name: "Philippians", Aliases: []string{"Php"}, ChapterLengths: []int{30, 30, 21, 23}},
		{Name: "Philemon", Aliases: []string{"Phlm"}, ChapterLengths: []int{25}},
	})
	if err != nil {
		log.Fatal(err)
	}
	defer reader.Close()

	notice := "Read Php 4,4-5a.8 and Phil 1:6."
	rewritten, references, err := reader.Rewrite(notice)
	if err != nil {
		log.Fatal(err)
	}
	fmt.Println(rewritten) // Read Philippians 4:4-5a, 8 and Phil 1:6.

	for _, reference := range references {
		if reference.Flag != nil {
			// Phil 1:6 - the book could be Philippians or Philemon
			fmt.Println(notice[reference.Start:reference.End], "-", reference.Flag.Message)
		}
	}
}
```

`Find` returns the references without rewriting. Each has its position, in bytes of the text that
you gave, and either a `Passage` (a book, its ranges in reading order, and a citation) or a `Flag`.
The text is plain UTF-8, and not HTML. Goroutines may share a Reader.

Citations use a book's `Name`. A typed name is looked up among the names and `Aliases` first, and
then as the start of one, unless it's `To` or `The`. So to settle `Phil`, list it for one book.

## Joined ranges
A range is joined to the one typed just before it if it starts at the next verse of the same chapter,
so `Jn 3:16, 17` is `John 3:16-17` and `Ps 23:1-3, 4, 5, 6` is `Psalm 23`. `Find` and `Rewrite` both
give the ranges that the citation shows, at the position of all that was typed. A reference is checked
before it's joined. These stay apart:

| Example | Why |
|-|-|
| `Ps 96:1-2, 2-3`, `Ps 23:1-3a, 3b-4` | They share a verse number. |
| `Mk 1:40-45; 2:1-12` | The second starts another chapter. |
| `Mk 1:1-8; Mk 1:9-11`, `Mt 13:1-9 or 13:10-23` | They're two passages. |
| `Is 9:1-3a, 4-6`, `Is 9:1-3b, 4-6`, `Is 9:1-3, 4b-6` | Part of a verse may be skipped between them. |
| `Lk 2:1-14 [15-20]` | Only one is optional. |
| `Lk 2:1 (7:30-40, 41-8:30)` | Joined, the bracket would be taken for times. |

## A lectionary's choices
**Optional verses** are whole items of a reference in a round or square bracket. They stay in their
passage, in the order typed, and each of their ranges has `Optional` set. A bracket is flagged as a
choice if:
- no verse is required, or it follows a whole chapter: `Mt 5:(1-12)`, `Mt 5 (vv. 1-12)`
- it doesn't fall between its neighbors, as it may be a shorter form: `Mt 13:1-23 (1-9)`
- it's last and holds one verse or half verse, as it may be a response: `Ps 34:2-7 (9a)`
- it holds only quarter hours: `Lk 2:1-14 (7.30-8.30)`
- it's nested, mismatched or splits a range: `Lk 2:1-14 [15-20)`, `Lk 2:1-14[-20]`

**A psalm with two numbers** is read if your table's book of psalms has `Numbering: scripture.Hebrew`
or `scripture.Greek`. In the small caller's JSON, that's `"numbering": "hebrew"` or `"greek"`, and
the sample table is Hebrew. Any other numbering is refused, and so is one for a book of fewer than
150 chapters. In `Ps 79(80)` or `Ps 80 (79)`, the lower number is the Greek. The ranges are in your
table's psalm, with their verses as typed, and the passage's `OtherNumber` has the other number. It's
0 for any other passage. The two have to differ by one, with the lower from 10 to 112 or from 116 to
145. Any other pair, a slash, a square bracket or a second psalm is flagged as a choice, and so is a
shorter form after a psalm with two numbers.

**A shorter form** after "or" is a passage of its own. It may leave out its chapter if it starts with
a range. The longer form then has to be a passage that's typed with verses, lies in one chapter and
has all of the shorter form's, optional or not.

## What's flagged
A flagged reference is left as it was typed. Here ⏎ is a line break.

| Reason | Example | Why |
|-|-|-|
| `AmbiguousBook` | `Phil 1:6`, `Cor 13:1` | It fits two books. |
| | `1⏎John 3:1` | The line before may end in its book's number. |
| `AmbiguousNumbers` | `Gen 1, 2`, `Is 40:1-5; 9-11` | The last numbers could be chapters or verses. |
| | `Mk 1, 7-14 January`, `Mt 5:3 - End of Mass` | Its end could belong to the words after it. |
| | `Lk 2:1-14, 10:30 Sung Mass` | It could end in a time. |
| | `1. Is 42:1-4; 2. Mk 1:1` | It could end in a list's next number. |
| | `Lk 2, 22-40 or 22, 39-40` | The shorter form could start with a verse. |
| | `Mt 13:1-23 or 24-30`, `Ps 119 or 1-8` | The numbers after "or" may not be its verses. |
| | `Gen 18:1-15 (21:1-7) 9-10` | The last verses could be in either chapter. |
| | `Mt 5 to verse 7` | A number can't be what it's called. |
| | `Is 6:1, 2 Cor⏎5:17` | It could end in the next book's number. |
| | `Jn 1:1-5, v. 14` | The 5 could be a verse or a chapter. |
| | `Lk 13, 8. 19 is read` | The 19 could be a verse or a count. |
| `AmbiguousTitle` | `letter of John 3:1` | The title may mean another book. |
| `Doubtful` | `Act 2` | It may not be scripture. |
| `NoSuchChapter`, `NoSuchVerse` | `Mk 17:1`, `Mk 16:21` | It isn't in your table. |
| `Backwards` | `Mk 1:9-3` | A range ends before it starts. |
| `OpenEnded` | `Mk 1:9ff` | It doesn't say where it ends. |
| `ChoiceOfVerses` | `Ps 9(10)`, `Mt 13:1-23 (1-9)` | It's no choice that can be read, as listed above. |
| `Unreadable` | `Mk 1:2:3` | The numbers make no sense. |
| | `Mt 5:3a and b`, `Mt 5:⏎3-12`, `Mk 1:29 to⏎the end` | It's in pieces. |
| | `Ps 79⏎(80):2-3`, `Ps 23:3 b-4` | A line break or a space has cut it short. |
| | `Jn 14:1a—Do not let` | It could end in a word. |
| `UnsafeToRewrite` | `Ps 23:1-6. 4` | Its citation would run into the text beside it. |

A name gets `AmbiguousTitle` when it directly follows one of these on the same line, in any case of
letters, and whether or not it's abbreviated:
1. "letter of" or "epistle of", if your table also has that book's name with a number before it, as
   it may have 1 John beside John.
2. A book's number (1, I, 1st, First and so on) and then "St", "St." or "Saint", on the same
   condition.
3. "Revelation", "Apocalypse" or "Lamentations", and then "of" or "to", whatever your table has.

In 1 and 3, "St", "St." or "Saint" may stand before the name. The flag covers the name and its
numbers, and a shorter form after "or" is flagged too. A whole title that your table lists, such as
the alias `Revelation of John`, is read as its book. **Other titles are read by the name that they
end with,** so `the first letter of the apostle John 3:1` gives the Gospel.

## Where a reference meets other words
These rules are guesses, so each flags some good references and misses some bad ones.

**The next book's number.** A reference gets `AmbiguousNumbers` if it would end in a number that would
be the next book's had a chapter followed that name, as in `Is 6:1, 2 Cor⏎5:17` or
`Mark 4 and 1 Corinthians this term`. So does `Ps 23:1, 2 John reads`. A reference's only number stays
its own, as in `Psalm 2 John Smith reads`, and so does one that's not set apart, as in
`Ps 23:1-2 John Smith reads`. A name that your table lacks only counts after a semicolon, and if its
chapter starts the next line. So without Peter, `Mk 4; 1 Peter this term` gives Mark 1 too. A reference
that ends in "end" or "the end" doesn't end in a number, so this rule never flags it.

**A word after a half verse's dash.** Letters straight after that dash end the range only if they come
later than the half and have no gap, as in `Jn 14:1a-c` or `1a-bc`. Any others that could be half
verses get `Unreadable`, as in `Jn 13:34a—A new commandment`, `Jn 14:1a—Do not let` or `1a-ce`, unless
the reference runs backwards. A word that passes this test is still taken, as in `Ps 130:1a—De profundis`.

**The word "The".** In any case of letters, and with or without a book's number, `The` is no book unless
your table lists that very name. It isn't reported, and leaves the reference before it alone, as in
`Ps 23:1, 2 The Lord is my shepherd`. So `1 The 5:16` has no reference, and `Is 61:1-2; 1 The 5:16` gives
Isaiah 1 too. Type `1 Th` or `1 Thes`, or list `1 The` and `2 The`, which leaves `The` by itself a word.

**Mass times.** `AM` in capitals is no book after an hour from 1 to 12, with or without minutes or a
space, unless that number belongs to a reference, as in `PS 85:9-10 AM 7:12-15`. `To`, in any case of
letters, is no book unless your table lists it. Neither is reported. So `JULY 11 AM 7:12-15` and
`JN 3:16 AM 7:12-15` have no reference, and need `Am` or `AMOS`. After a tab or a line break, `AM` is
still Amos.

**A word for verse after a verse.** If a number would be a good verse were the reference to stop there,
and a word for verse after it would make it a chapter, the reference gets `AmbiguousNumbers`, as
`Jn 1:1-5, v. 14` does. The exception is the style of `Gen 1 v 1 - 2 v 3`, where the first chapter has
such a word too, and no comma or semicolon stands just before the later word. So `Jn 1 vv. 1-5 v. 14`
runs to 5:14, and `Gen 1, v. 1 - 2, v. 3` is flagged.

**A psalm's other number on the next line.** A psalm gets `Unreadable` if its only number ends a line,
and the next starts with a neighbor's number alone in a bracket, as in `Ps 79⏎(80):2-3`. So it does if
the line breaks inside that bracket, and so does `Psalm 1⏎(2) Mk 1:1-8`. Other numbers don't count, so
`Psalm 23⏎(2) Mk 1:1-8` is two passages, and `Ps 114⏎(116)` is your table's Psalm 114. A break just after
the bracket, as in `Ps 79 (80)⏎:2-3`, gives the right psalm, but all of it.

**A verse after a dot.** A number between a spaced dot and a word in lower case is taken for a count. If
it's a later verse of the chapter that the reference ends in, the reference gets `AmbiguousNumbers`, as
in `Lk 13, 8. 10-15. 19 is read by Anne`. So it does before `20 people came`, but not `2 hymns follow` or
`50 people came`. A time or a date still ends it with no flag, and so does any spaced dot in the style
of `Lk 13:8. 19`.

**A space before half-verse letters.** A reference gets `Unreadable` if a space parts its last verse from
such letters, and a comma or a dash and then a number follow them, as in `Ps 23:1-3 a, 3 b-4`. With
anything else after the letters, it ends at that whole verse with no flag. That's right for
`Ps 23:1-3 a psalm of David`, and wrong for `Ps 23:1-3 a and 5` or `Ps 23, 1-3 a. 5`.

## Limits
The text can't always tell, and these get no flag either. So look over a rewrite before you publish it.

| Typed | Read as | If you meant otherwise, type |
|-|-|-|
| `Reading 1 John 3:16` | The letter | `Reading 1: John 3:16` |
| `Ps 23:1—2 John 4` | Two verses and the Gospel | `Ps 23:1; 2 John 4` |
| `Is 42:1-4; 1⏎John 3:1` | Isaiah 1 too, and the Gospel | `Is 42:1-4⏎1 John 3:1` |
| `Is 61:1-2; 1 The 5:16` | Isaiah 1 too, unless your table lists `1 The` | `Is 61:1-2; 1 Thes 5:16` |
| `3 John 1:4` | The Gospel, if your table lacks 3 John | The same, once 3 John is in your table |
| `Luke 4:15 Eucharist` | A time, and no reference | `Luke 4:15. Eucharist` |
| `Jn 3, 16 May` | All of John 3, and a date | `Jn 3:16. May` |
| `Ps 23 and 50 people` | Two psalms | `Ps 23, with 50 people` |
| `Jn 3:16 - 20 Church Street` | Verses 16 to 20 | `Jn 3:16 at 20 Church Street` |
| `Gen 1:1 to Gen 2:3` | Two references | `Gen 1:1-2:3` |
| `Ps 1:1-Ps 2` | To the end of Psalm 2 | `Ps 1:1-2` or `Ps 1:1; Ps 2` |
| `Mk 1:29 to⏎39`, `Mk 1:29 until 39` | Only verse 29 | `Mk 1:29-39` |
| `Is 10:30 too early?` | Isaiah, if your table lists `Is` | `Is 10:30 am too early?` |
| `Jn 3:1-5 (7-9)` | Optional verses, and not hours or pages | `Jn 3:1-5 (7-9 pm)` |
| `Lk 2:1-14 [15-20] 50 people` | Verse 50 too | `Lk 2:1-14 [15-20], with 50 people` |
| `Lk 2:1-14 (15-20 if time)` | Only 1-14 | `Lk 2:1-14 (15-20) if time` |
| `Lk 2:1-7 (8-14)⏎15-20` | Only up to verse 14 | `Lk 2:1-7 (8-14),⏎15-20` |
| `Ps 22:1-3 (23:1-3)` | Psalm 22, and optional verses of 23 | `Ps 22(23):1-3` |
| `Ps 42 (43)` | One psalm with two numbers | `Ps 42:1-11 (43:1-5)` |
| `Ps 50(51):3-4` | Your table's verses 3-4, though Bibles differ | Your table's verse numbers |
| `Ps 22 (Heb. 23)` | Your table's Psalm 22 | `Ps 22(23)` |
| `Jn 3:1-21 or 7-9` | Verses, and not hours or chapters | `or 7-9 pm`, `or Jn 7-9` |
| `Mt 13:1-23 or 1-9 tomorrow` | A count, and no shorter form | `or 13:1-9 tomorrow` |
| `Jn 3:1-21 or 16` | No shorter form, as it's no range | `or 3:16` |
| `Mt 5,1-12,14` | From 5:1 to 12:14 | `Mt 5,1-12.14` |
| `Lk 2:1-14 (15-20) 10:30` | Luke 10:30 too | `Lk 2:1-14 (15-20) at 10:30` |
| `Ps 51,12-13.14 u. 17` | Only up to verse 14 | `Ps 51,12-13.14.17` |

The flags for a time, a list's number, a wrapped name, a bracket and a shorter form are guesses. They
catch some good references, and miss some bad ones. **A reading is safest on a line of its own,** with a
colon after each chapter and a plain dash in each range, as in `1 John 3:1-3, 7`. NOTES.md has the
finer rules.

## What's proved, and what isn't
**Proved,** of the functions that Go calls, for any table and any text
- Every passage is in a book of your table. Both ends of each range exist, and it doesn't run
  backwards, even from one half of a verse to another, as 16b-16a would.
- References are in order and inside the text. None is empty, overlaps another or splits a
  character.
- A passage's ranges are the numbers and half verses that were read at its position, in the same
  order, apart from joining. Nothing is sorted or dropped, and only a dash, an `f`, a whole chapter
  or a join takes in more than one verse.
- Joining adds no verse or half verse, loses none, and doesn't change which are optional. Only ranges
  that follow straight on are joined, and required ones are joined wherever they can be.
- A range is optional exactly when its verses were read inside a bracket.
- A passage has an `OtherNumber` exactly when two psalm numbers were read for it. It then lies wholly
  in the higher if your table is Hebrew, or in the lower if it's Greek. `OtherNumber` is the one left.
- A name that fits two books never gives a passage, even in a shorter form after "or". One that fits
  a single book never gives a passage of another. A name fits the books that list it. If none does,
  and it has two or more characters, it fits those with a name or an alias that starts with it.
- Once a title is recognized, the next name is flagged, and so is each shorter form after it.
- No reference that's recognized by its name is passed over, except on the way to a title's name or
  to a shorter form, or if that name is taken for the `AM` of a time.
- A rewrite is the notice with a citation at each passage's position, and every other byte as it
  was, including the flagged references. It returns the references that `Find` does, except that a
  passage may be flagged as `UnsafeToRewrite`.
- `Find` always ends. That it ends without an error is only tested, and so is that `Rewrite` ends.

The two rules on what's recognized are proved for a title or a name that stands outside any other
reference, and starts the text or follows a plain space, a tab or a line break. Elsewhere, such as
after a bracket, they're only tested.

It's also proved that leaving out repeated chapters, as a citation does, never reads back as
different verses.

**It isn't proved that a passage is the one that you meant.** The proofs start from what was read, and
the reading is only tested. REVIEWS.md lists notices that are misread with no flag.

**Checked on every call**
- Each citation is parsed again, and has to give the same book, ranges, half verses, optional verses
  and psalm numbers, with no joining. If it didn't, the call would return an error.
- Each rewritten notice is read again, and has to give the same passages and flags as the original.

**Only tested**
- Reading names, titles, numbers, marks, brackets and a psalm's two numbers from the text. That
  includes a second name inside a range, as in `Gen 1:1-Gen 2:3`.
- Whether a comma or a dot divides a chapter from its verse, and whether a bare number is a chapter at
  the start, after a semicolon or after a whole chapter.
- That a name that fits no book gives no passage, and that one is flagged if its number is missing or
  in doubt, as in `Cor 13:1` or `1. John 3:1`.
- Telling `The`, and the `AM` and the `To` of a time, from a book.
- That each example in the first table gives its citation, with the sample and with all 73 books.
- Noticing a shorter form at all. For one that lacks its chapter, that it's given the longer form's,
  and that the longer form has its verses.
- That a good table is accepted, and that a good reference isn't flagged or held back.
- That optional ranges are joined wherever they can be, and that joining doesn't change which
  references `Find` flags.
- Exactly where a reference starts and ends, and telling it from times, dates and a list's numbers.
- Heeding "verse", "chapter" and "the end", and that a range in those words is given whole or
  flagged, wherever its line breaks.
- Noticing a book's number that the reference before it has taken, or that ends the line before.
- The other rules under "Where a reference meets other words". Every pair of neighboring psalms is
  tried with a line break at each place after its first number.
- Which brackets and pairs of psalm numbers are flagged. Generated readings with brackets, and shorter
  forms with half verses, are compared with a plain model. Every pair of neighboring psalms is tried
  in both numberings.
- That a notice's time grows in step with its length, even if it's made to be slow.
- Generated notices are compared with the positions, verses and flags that they were built from.
  They have seven styles, whole chapters, missing verses, and names that are cut short or fit two
  books. Generated titles are compared with the books that they mean.
- Forms that may mean two things, such as `5, 1-3`, are tried with every number of a small book.
- The Go package, including shared use and notices of a megabyte.
