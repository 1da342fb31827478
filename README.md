# scripture

This is a library for a parish website that's written in Go. Volunteers type the week's readings in
many styles. The library finds those references in a notice, checks that their chapters and verses
exist, and rewrites them all in one style. If it can't trust a reference, it leaves it as typed and
gives it a *flag* that says why. Your site supplies a *table* of the books' names and chapter lengths.

| Typed | Citation |
|-|-|
| `Is 42,1-4.6-7` | `Isaiah 42:1-4, 6-7` |
| `Ps. 29:1-2, 3ac-4, 3b and 9b-10` | `Psalm 29:1-2, 3ac-4, 3b, 9b-10` |
| `Ps 51:3-4, 5-6, 12-13, 14` | `Psalm 51:3-6, 12-14` |
| `I Cor 12:31–13:13; 15:1-11` | `1 Corinthians 12:31-13:13; 15:1-11` |
| `Mark 1.29-end` | `Mark 1:29-45` |
| `Luke chapter 2, verses 1 to 14` | `Luke 2:1-14` |
| `Mk 1:29 to the end` | `Mark 1:29-45` |
| `Mk 1:40 to chapter 2 verse 12` | `Mark 1:40-2:12` |
| `Jude 17, 20f` | `Jude 1:17, 20-21` |
| `Ps 42, 43` | `Psalm 42; 43` |
| `Jn 1,1-18 or 1,1-5` | `John 1:1-18 or John 1:1-5` |
| `Mt 13:1-23 or 1-9, 18-23` | `Matthew 13:1-23 or Matthew 13:1-9, 18-23` |
| `Jn 1:(1-9) 10-18` | `John 1:[1-9], 10-18` |
| `Gen 18:1-15 (21:1-7)` | `Genesis 18:1-15; [21:1-7]` |
| `Ps 79 (80), 2-3. 15-16` | `Psalm 80(79):2-3, 15-16`, if your table is Hebrew |

A citation has your table's name for the book, a colon after the chapter, commas between verses and
semicolons between chapters. Square brackets hold optional verses.

## Rewrite a notice
You need Stet, Go 1.24 or later, and a C compiler for cgo. From the top of this project, build the
library and then run the small command that comes with it:

```sh
stet release scripture.stet --lib c -o hosts/go/lib
cd hosts/go
echo 'Read Is 42,1-4.6-7 and Phil 1:6.' | go run ./cmd/notice sample_books.json
```

The last command prints this:

```text
Read Isaiah 42:1-4, 6-7 and Phil 1:6.
line 1: "Phil 1:6": the book could be Philippians or Philemon
exit status 1
```

The first line is the rewritten notice. The second, on standard error, reports the reference that was
flagged and left as typed. The command exits with 1 if there's any flag, and `go run` adds the last
line. You can try a longer notice from sample_notice.txt. The sample table has only 19 books, so use
your own on your site.

### From your own program
Build the library as above, and add `require parish/scripture v0.0.0` and
`replace parish/scripture => PATH/hosts/go` to your go.mod, where PATH is this project's folder.

```go
package main

import (
	"fmt"
	"log"

	"parish/scripture"
)

func main() {
	reader, err := scripture.NewReader([]scripture.Book{
		{Name: "Philippians", Aliases: []string{"Php"}, ChapterLengths: []int{30, 30, 21, 23}},
		{Name: "Philemon", Aliases: []string{"Phlm"}, ChapterLengths: []int{25}},
	})
	if err != nil {
		log.Fatal(err)
	}
	defer reader.Close()

	notice := "Read Php 4,4-5a.8 and Phil 1:6."
	rewritten, references, err := reader.Rewrite(notice)
	if err != nil {
		log.Fatal(err)
	}
	fmt.Println(rewritten)

	for _, reference := range references {
		if reference.Flag != nil {
			fmt.Println(notice[reference.Start:reference.End], "-", reference.Flag.Message)
		}
	}
}
```

That program prints this:

```text
Read Philippians 4:4-5a, 8 and Phil 1:6.
Phil 1:6 - the book could be Philippians or Philemon
```

`Find` returns the references without rewriting. Each has its position, in bytes of the text that
you gave, and either a `Passage` (a book, its ranges in reading order, and a citation) or a `Flag`.
The text is plain UTF-8, and not HTML. Goroutines may share a Reader.

Citations use a book's `Name`. A typed name is looked up among the names and `Aliases` first, and
then as the start of one, unless it's `To` or `The`. So to settle `Phil`, list it for one book.

## What's proved, and what's only tested
Stet's compiler proves that a passage exists and has the numbers that were read, and that a rewrite
changes nothing else. **It isn't proved that a passage is the one that you meant.** The proofs start
from what was read, and the reading is only tested. [Limits](#limits) lists the notices that are known
to be misread.

Three terms here are explained under [The finer rules](#the-finer-rules). *Joining* makes `3:16, 17`
into `3:16-17`. A *shorter form* is the reading after "or" in `Mt 13:1-23 or 1-9`. A *title* is a
phrase such as "the letter of" before a name.

**These are proved** of the functions that Go calls, for any table and any text.
- Every passage is in a book of your table. Both ends of each range exist, and it doesn't run
  backwards, even from one half of a verse to another, as 16b-16a would.
- References are in order and inside the text. None is empty, overlaps another or splits a
  character.
- A passage's ranges are the numbers and half verses that were read at its position, in the same
  order, apart from joining. Nothing is sorted or dropped, and only a dash, an `f`, a whole chapter
  or a join takes in more than one verse.
- Joining adds no verse or half verse, loses none, and doesn't change which are optional. Only ranges
  that follow straight on are joined, and required ones are joined wherever they can be.
- A range is optional exactly when its verses were read inside a bracket.
- A passage has an `OtherNumber` exactly when two psalm numbers were read for it. It then lies wholly
  in the higher if your table is Hebrew, or in the lower if it's Greek. `OtherNumber` is the one left.
- A name that fits two books never gives a passage, even in a shorter form after "or". One that fits
  a single book never gives a passage of another. A name fits the books that list it. If none does,
  and it has two or more characters, it fits those with a name or an alias that starts with it.
- Once a title is recognized, the next name is flagged, and so is each shorter form after it.
- No reference that's recognized by its name is passed over, except on the way to a title's name or
  to a shorter form, or if that name is taken for the `AM` of a time.
- A rewrite is the notice with a citation at each passage's position, and every other byte as it
  was, including the flagged references. It returns the references that `Find` does, except that a
  passage may be flagged as `UnsafeToRewrite`.
- `Find` always ends. That it ends without an error is only tested, and so is that `Rewrite` ends.

The two rules on what's recognized are proved for a title or a name that stands outside any other
reference, and starts the text or follows a plain space, a tab or a line break. Elsewhere, such as
after a bracket, they're only tested.

It's also proved that leaving out repeated chapters, as a citation does, never reads back as
different verses.

**These are checked on every call.**
- Each citation is parsed again, and has to give the same book, ranges, half verses, optional verses
  and psalm numbers, with no joining. If it didn't, the call would return an error.
- Each rewritten notice is read again, and has to give the same passages and flags as the original.

**The rest is only tested.**
- Names, titles, numbers, marks, brackets and a psalm's two numbers are read rightly from the text,
  and so is a second name inside a range, as in `Gen 1:1-Gen 2:3`.
- A comma or a dot divides a chapter from its verse where it should. A bare number is a chapter where
  it should be, at the start, after a semicolon or after a whole chapter.
- A reference starts and ends in the right place, and is told from times, dates and a list's numbers.
- A good table is accepted, and a good reference isn't flagged or held back.
- A reference with several faults gets the flag that comes first.
- Each example in the first table gives its citation, with the sample and with all 73 books.
- A name that fits no book gives no passage. One whose number is missing or in doubt is flagged, as in
  `Cor 13:1` or `1. John 3:1`.
- `The`, and the `AM` and the `To` of a time, are told from a book.
- A book's number is noticed if the reference before it has taken it, or if it ends the line before.
- A shorter form is noticed. One that lacks its chapter is given the longer form's, and the longer form
  has its verses.
- Optional ranges are joined wherever they can be, and joining doesn't change which references `Find`
  flags.
- The words "verse", "chapter" and "the end" are heeded. A range in those words is given whole or
  flagged, wherever its line breaks, apart from the exceptions under
  [Verses may be lost](#verses-may-be-lost).
- The right brackets and pairs of psalm numbers are flagged, and the rules under
  [Where a reference meets other words](#where-a-reference-meets-other-words) are followed.
- A notice's time grows in step with its length, even if it's made to be slow.
- The Go package works, even when it's shared or given notices of a megabyte.

Besides examples, the tests compare generated notices with the positions, verses and flags that they
were built from. Those have seven styles, whole chapters, missing verses, and names that are cut short
or fit two books. Generated titles are compared with the books that they mean, and brackets and the
half verses of shorter forms with a plain model. Every pair of neighboring psalms is tried in both
numberings, and with a line break at each place after its first number. Forms that may mean two
things, such as `5, 1-3`, are tried with every number of a small book.

## Limits
The library misreads the notices below, and **gives them no flag**, so look over a rewrite before you
publish it. A reading is safest on a line of its own, with a colon after each chapter and a plain dash
in each range, as in `1 John 3:1-3, 7`. Words such as "and", "to", "verse", "end" and the months are
only known in English.

Each table starts with what a parish is likeliest to meet. Here ⏎ is a line break.

### Text that's no reference may be changed
| Typed | What happens | If you meant otherwise, type |
|-|-|-|
| `Mk 1:14-20; 12 Noon Mass` | It becomes `Mark 1:14-20; 12:1-44 Noon Mass`. `10 O'Clock`, `10⏎am`, `7-Feb`, `10-minute talk` and `2-3 hymns` add chapters too. | `Mk 1:14-20. 12 Noon Mass` |
| `Closing Song 4` | It becomes `Closing Song of Songs 4`. | `Closing Song: 4` |
| `St Luke 9.30 – 10.30 am` | The church's time becomes `Luke 9:30`. | `St Luke's 9.30 – 10.30 am` |
| `Rev 10:30 bus`, `He 5:15` | With a whole Bible, `Rev`, `He` and `Tim` can be taken for names. These become Revelation and Hebrews, and `Ps 23:1, 2 Tim reads` gets a needless flag. | Another word before the number |
| `Is 10:30 too early?` | It becomes Isaiah, if your table lists `Is`. | `Is 10:30 am too early?` |
| `Meet at 10:30Am 7 January` | It becomes `Meet at 10:30Amos 7 January`. | `10:30am` or `10:30AM` |
| `Mk 1:1-8, 9 Church Street` | It becomes `Mark 1:1-9 Church Street`. `Jn 3:16 - 20 Church Street` is a range too. | `Mk 1:1-8 at 9 Church Street` |
| `Ps 23 and 50 people` | It's two psalms. `Lk 2:1-14 [15-20] 50 people` has verse 50 too. | `Ps 23, with 50 people` |
| `Lk 2:1-14, 10:20 Mass` | It has Luke 10:20 too, as that's no quarter hour. `Lk 2:1-14 (15-20) 10:30` has 10:30. | `at 10:20`, `at 10:30` |
| `2027-01-01 Jn 1:1-5` | It becomes `2027-01-1 John 1:1-5`, in 1 John. `2027/01/02 John 1:1-5` loses a digit too. | `2027-01-01: Jn 1:1-5` |
| `Ask John 020 7946 0000` | The phone number loses its first 0. | `Ask John on 020 7946 0000` |
| `example.org/Ps23.pdf` | It becomes `example.org/Psalm 23.pdf`, even after `WWW.` in capitals. | `www.` or `https://` before it |
| `Matthew25.team@example.org` | It becomes `Matthew 25.team@example.org`. A dash after the 25 does the same. | `matthew25.team@example.org` |
| `Jn 3:1-5 (7-9)`, `Jn 3:1-21 or 7-9` | They're verses, and not hours, pages or chapters. | `7-9 pm`, `or Jn 7-9` |
| `Ps 130:1a—De profundis` | `De` is taken for the half verses d and e. | `Ps 130:1a: De profundis` |

### The book or the psalm may be wrong
| Typed | Read as | If you meant otherwise, type |
|-|-|-|
| `Reading 1 John 3:16`, `Advent 1 John 1:6-8` | The letter | `Reading 1: John 3:16` |
| `the first letter of the apostle John 3:1` | The Gospel, since other titles are read by the name that they end with | `1 John 3:1` |
| `Revelation of⏎John 3:1`, `1 St⏎John 3:1` | The Gospel | The title on one line |
| `Ps 22 (Heb. 23)`, `Ps 22 (or 23):1-3`, `Ps 22 / 23:1-3` | All of your table's Psalm 22 | `Ps 22(23):1-3` |
| `Ps 50(51):3-4` | Your table's verses 3-4, though Bibles differ | Your table's verse numbers |
| `Ps 42 (43)` | One psalm with two numbers | `Ps 42:1-11 (43:1-5)` |
| `Ps 22:1-3 (23:1-3)` | Psalm 22, and optional verses of 23 | `Ps 22(23):1-3` |
| `Acts 4:23-31 Psalm 1 John 3:1-8` | The letter, and no psalm | `Psalm 1; John 3:1-8` |
| `Hymn 450/1 John 3:1-3` | The Gospel | `Hymn 450 / 1 John 3:1-3` |
| `Is 42:1-4; 1⏎John 3:1` | Isaiah 1 too, and the Gospel | `Is 42:1-4⏎1 John 3:1` |
| `Ps 23:1—2 John 4` | Two verses and the Gospel | `Ps 23:1; 2 John 4` |
| `3 John 1:4` | The Gospel, if your table lacks 3 John | The same, once 3 John is in your table |
| `Heb 12:1-2 John 1:1-5` | 2 John, if your table lacks Hebrews | The same, once Hebrews is in your table |
| `Ps 114⏎(116)` | Your table's Psalm 114 | Your table's number alone |

### Verses may be lost
| Typed | Read as | If you meant otherwise, type |
|-|-|-|
| `Ps 27:1. 4. 13-14`, `Lk 13:8. 19` | Only the first verse | `Ps 27:1, 4, 13-14` |
| `Mk 1:1-8 and⏎12-13`, `Lk 2:1-14⏎[15-20]`, `Lk 2:1-7 (8-14)⏎15-20` | Only the first line | A comma at the line's end |
| `Mk 1:29 to⏎39`, `Mk 1:29 until 39` | Only verse 29 | `Mk 1:29-39` |
| `Mk 1:29 up to and including verse 39`, `Mk 1:29 down to verse 39`, `Mk 1:29 right to the end` | Only verse 29 | `Mk 1:29-39`, `Mk 1:29-end` |
| `Luke chapter 2, verses⏎1-14`, `Luke chapter 2, reading from verse 1 to verse 14` | No range, but all of Luke 2 | `Luke 2:1-14` |
| `Genesis chapter 2 verses 7-9; chapter 3 verses 1-7` | Only chapter 2's verses | `Gen 2:7-9; 3:1-7` |
| `Gen 1 vs 26 - 2 vs 3`, `Mark 1 vs 40-45; 2 vs 1-12` | Only chapter 1's verses | `Gen 1 v 26 - 2 v 3` |
| `Lk 2:1-14 (15-20 if time)` | Only 1-14 | `Lk 2:1-14 (15-20) if time` |
| `Acts 2:14(a), 36-41` | Only verse 14 | `Acts 2:14a, 36-41` |
| `Ps 23:1-3 a and 5`, `Ps 23, 1-3 a. 5` | Only 1-3 | `Ps 23:1-3a, 5` |
| `Lk 1:26 - 38 May it be done to me`, `Lk 2:22 – 40 June Smith` | Only the first verse, and a date | `Lk 1:26-38`, with no spaces |
| `Psalms 95 and 23 are sung` | Only Psalm 95, and a count | `Ps 95 and Ps 23` |
| `Gen 1:1 to Gen 2:3` | Two verses, as two references | `Gen 1:1-2:3` |
| `Gen 1:1-2: 3 is read by Anne` | Only 1:1-2 | `Gen 1:1-2:3` |
| `Is 52:13-⏎`, a tab and `53:12` | Only 52:13 | An indent of spaces |
| `Ps 51,12-13.14 u. 17` | Only up to verse 14 | `Ps 51,12-13.14.17` |

### Verses may be added
| Typed | Read as | If you meant otherwise, type |
|-|-|-|
| `John 3 1-17`, `Ps 23 vss. 1-4`, `Mark chapter 1, beginning at verse 29` | The whole chapter | `John 3:1-17` |
| `Jn 3. 16 is the text` | All of John 3 | `Jn 3:16` |
| `Jn 3, 16 May`, `Ps 119: 76 May your unfailing love be my comfort` | The whole chapter, and a date | `Jn 3:16. May` |
| `Jn 3;16` | Chapters 3 and 16 | `Jn 3:16` |
| `Is 7:10-14; 8: 10 is read by Anne` | All of chapter 8 too | `8:10`, with no space |
| `Mt 5,1-12,14` | From 5:1 to 12:14 | `Mt 5,1-12.14` |
| `Jn 1 vv. 1-5 v. 14` | From 1:1 to 5:14 | `Jn 1:1-5, 14` |
| `Ps 1:1-Ps 2` | To the end of Psalm 2 | `Ps 1:1-2` or `Ps 1:1; Ps 2` |
| `Mk 4; 1 Peter this term`, `Is 42:1-4, 1 Peter 2` | Mark 1 or verse 1 too, if your table lacks Peter | A line break in place of the mark before the 1 |
| `Is 61:1-2; 1 The 5:16` | Isaiah 1 too, unless your table lists `1 The` | `1 Th` or `1 Thes` |
| `Ps 79 (80)⏎:2-3` | The right psalm, but all of it | The reading on one line |

### A reading may be missed
| Typed | Read as | If you meant otherwise, type |
|-|-|-|
| `Lk 15:1-32 OR 1-10`, `Lk 15:1-32 or⏎1-10` | No shorter form, and `Luke 15 OR 1-10` then looks like ten chapters | `or 1-10`, on the same line |
| `Is 8:1-4; or 9:1`, `Is 8:1-4 [or 9:1]` | No shorter form | `Is 8:1-4 or 9:1` |
| `Jn 3:1-21 or 16`, `Ps 23:1-3, 4-6 or 4` | No shorter form, as it's no range, so the second becomes `Psalm 23 or 4` | `or 3:16` |
| `Mt 13:1-23 or 1-9 tomorrow` | A count, and no shorter form | `or 13:1-9 tomorrow` |
| `Luke 4:15 Eucharist` | A time, and no reference | `Luke 4:15. Eucharist` |
| `Jude verses 17-23` | No reference | `Jude 17-23` |
| `JULY 11 AM 7:12-15`, `JN 3:16 AM 7:12-15` | A time, and no reference | `Am` or `AMOS` |
| `1 The 5:16` | No reference, unless your table lists `1 The` | `1 Th` or `1 Thes` |

## The finer rules
NOTES.md has the rules that must always hold, and the details that aren't given here.

A comma after a chapter divides it from the verse, so `Psalms 4, 8` is Psalm 4:8. Two psalms need a
semicolon or "and", as in `Psalms 4; 8` or `Psalms 4 and 8`.

### Joined ranges
A range is joined to the one typed just before it if it starts at the next verse of the same chapter,
so `Jn 3:16, 17` is `John 3:16-17` and `Ps 23:1-3, 4, 5, 6` is `Psalm 23`. `Find` and `Rewrite` both
give the ranges that the citation shows, at the position of all that was typed. A reference is checked
before it's joined. These stay apart:

| Example | Why |
|-|-|
| `Ps 96:1-2, 2-3`, `Ps 23:1-3a, 3b-4` | They share a verse number. |
| `Mk 1:40-45; 2:1-12` | The second starts another chapter. |
| `Mk 1:1-8; Mk 1:9-11`, `Mt 13:1-9 or 13:10-23` | They're two passages. |
| `Is 9:1-3a, 4-6`, `Is 9:1-3b, 4-6`, `Is 9:1-3, 4b-6` | Part of a verse may be skipped between them. No table says whether there's a 3c. |
| `Lk 2:1-14 [15-20]` | Only one is optional. |
| `Lk 2:1 (7:30-40, 41-8:30)` | Joined, the bracket would be taken for times. |

### A lectionary's choices
**Optional verses** are whole items of a reference in a round or square bracket. They stay in their
passage, in the order typed, and each of their ranges has `Optional` set. A bracket is flagged as a
choice if:
- no verse is required, or it follows a whole chapter: `Mt 5:(1-12)`, `Mt 5 (vv. 1-12)`
- it doesn't fall between its neighbors, as it may be a shorter form: `Mt 13:1-23 (1-9)`
- it's last and holds one verse or half verse, as it may be a response: `Ps 34:2-7 (9a)`
- it holds only quarter hours: `Lk 2:1-14 (7.30-8.30)`
- it's nested, mismatched or splits a range: `Lk 2:1-14 [15-20)`, `Lk 2:1-14[-20]`

**A psalm with two numbers** is read if your table's book of psalms has `Numbering: scripture.Hebrew`
or `scripture.Greek`. In the small caller's JSON, that's `"numbering": "hebrew"` or `"greek"`, and
the sample table is Hebrew. Any other numbering is refused, and so is one for a book of fewer than
150 chapters. In `Ps 79(80)` or `Ps 80 (79)`, the lower number is the Greek. The ranges are in your
table's psalm, with their verses as typed, and the passage's `OtherNumber` has the other number. It's
0 for any other passage. The two have to differ by one, with the lower from 10 to 112 or from 116 to
145. Any other pair, a slash, a square bracket or a second psalm is flagged as a choice, and so is a
shorter form after a psalm with two numbers.

**A shorter form** after "or" is a passage of its own, in the same book. It has to give its own chapter
and verse, or start with a range and name no chapter. For the second kind, the longer form has to be a
passage that's typed with verses, lies in one chapter and has all of the shorter form's, optional or not.

### What's flagged
A flagged reference is left as it was typed. Here ⏎ is a line break.

| Reason | Example | Why |
|-|-|-|
| `AmbiguousBook` | `Phil 1:6`, `Cor 13:1` | It fits two books. |
| | `1⏎John 3:1` | The line before may end in its book's number. |
| `AmbiguousNumbers` | `Gen 1, 2`, `Is 40:1-5; 9-11` | The last numbers could be chapters or verses. |
| | `Mk 1, 7-14 January`, `Mt 5:3 - End of Mass` | Its end could belong to the words after it. |
| | `Lk 2:1-14, 10:30 Sung Mass` | It could end in a time. |
| | `1. Is 42:1-4; 2. Mk 1:1` | It could end in a list's next number. |
| | `Lk 2, 22-40 or 22, 39-40` | The shorter form could start with a verse. |
| | `Mt 13:1-23 or 24-30`, `Ps 119 or 1-8` | The numbers after "or" may not be its verses. |
| | `Gen 18:1-15 (21:1-7) 9-10` | The last verses could be in either chapter. |
| | `Mt 5 to verse 7` | A number can't be what it's called. |
| | `Is 6:1, 2 Cor⏎5:17` | It could end in the next book's number. |
| | `Jn 1:1-5, v. 14` | The 5 could be a verse or a chapter. |
| | `Lk 13, 8. 19 is read` | The 19 could be a verse or a count. |
| `AmbiguousTitle` | `letter of John 3:1` | The title may mean another book. |
| `Doubtful` | `Act 2` | It may not be scripture. |
| `NoSuchChapter`, `NoSuchVerse` | `Mk 17:1`, `Mk 16:21` | It isn't in your table. |
| `Backwards` | `Mk 1:9-3` | A range ends before it starts. |
| `OpenEnded` | `Mk 1:9ff` | It doesn't say where it ends. |
| `ChoiceOfVerses` | `Ps 9(10)`, `Mt 13:1-23 (1-9)` | It's no choice that can be read, as listed above. |
| `Unreadable` | `Mk 1:2:3` | The numbers make no sense. |
| | `Mt 5:3a and b`, `Mt 5:⏎3-12`, `Mk 1:29 to⏎the end` | It's in pieces. |
| | `Ps 79⏎(80):2-3`, `Ps 23:3 b-4` | A line break or a space has cut it short. |
| | `Jn 14:1a—Do not let` | It could end in a word. |
| `UnsafeToRewrite` | `Ps 23:1-6. 4` | Its citation would run into the text beside it. |

A name gets `AmbiguousTitle` when it directly follows one of these on the same line, in any case of
letters, and whether or not it's abbreviated:
1. "letter of" or "epistle of", if your table also has that book's name with a number before it, as
   it may have 1 John beside John.
2. A book's number (1, I, 1st, First and so on) and then "St", "St." or "Saint", on the same
   condition.
3. "Revelation", "Apocalypse" or "Lamentations", and then "of" or "to", whatever your table has.

In 1 and 3, "St", "St." or "Saint" may stand before the name. The flag covers the name and its
numbers, and a shorter form after "or" is flagged too. A whole title that your table lists, such as
the alias `Revelation of John`, is read as its book.

### Where a reference meets other words
These rules are guesses, as are the flags for a time, a list's number, a wrapped name, a bracket and a
shorter form. Each flags some good references, and misses the bad ones under [Limits](#limits).

**The next book's number.** A reference gets `AmbiguousNumbers` if it would end in a number that would
be the next book's had a chapter followed that name, as in `Is 6:1, 2 Cor⏎5:17` or
`Mark 4 and 1 Corinthians this term`. So does `Ps 23:1, 2 John reads`. A reference's only number stays
its own, as in `Psalm 2 John Smith reads`, and so does one that's not set apart, as in
`Ps 23:1-2 John Smith reads`. A name that your table lacks only counts after a semicolon, and if its
chapter starts the next line. A reference that ends in "end" or "the end" doesn't end in a number, so
this rule never flags it.

**A word after a half verse's dash.** Letters straight after that dash end the range only if they come
later than the half and have no gap, as in `Jn 14:1a-c` or `1a-bc`. Any others that could be half
verses get `Unreadable`, as in `Jn 13:34a—A new commandment`, `Jn 14:1a—Do not let` or `1a-ce`, unless
the reference runs backwards.

**The word "The".** In any case of letters, and with or without a book's number, `The` is no book unless
your table lists that very name. It isn't reported, and leaves the reference before it alone, as in
`Ps 23:1, 2 The Lord is my shepherd`. If you list `1 The` and `2 The`, `The` by itself is still a word.

**Mass times.** `AM` in capitals is no book after an hour from 1 to 12, with or without minutes or a
space, unless that number belongs to a reference, as in `PS 85:9-10 AM 7:12-15`. `To`, in any case of
letters, is no book unless your table lists it. Neither is reported. After a tab or a line break, `AM` is
still Amos. Joined to a reference's own number, as in `PS 85:9-10AM`, it makes that unreadable.

**A word for verse after a verse.** If a number would be a good verse were the reference to stop there,
and a word for verse after it would make it a chapter, the reference gets `AmbiguousNumbers`, as
`Jn 1:1-5, v. 14` does. The exception is the style of `Gen 1 v 1 - 2 v 3`, where the first chapter has
such a word too, and no comma or semicolon stands just before the later word. So
`Gen 1, v. 1 - 2, v. 3` is flagged.

**A psalm's other number on the next line.** A psalm gets `Unreadable` if its only number ends a line,
and the next starts with a neighbor's number alone in a bracket, as in `Ps 79⏎(80):2-3`. So it does if
the line breaks inside that bracket, and so does `Psalm 1⏎(2) Mk 1:1-8`. Other numbers don't count, so
`Psalm 23⏎(2) Mk 1:1-8` is two passages.

**A verse after a dot.** A number between a spaced dot and a word in lower case is taken for a count. If
it's a later verse of the chapter that the reference ends in, the reference gets `AmbiguousNumbers`, as
in `Lk 13, 8. 10-15. 19 is read by Anne`. So it does before `20 people came`, but not `2 hymns follow` or
`50 people came`. A time or a date still ends it with no flag.

**A space before half-verse letters.** A reference gets `Unreadable` if a space parts its last verse from
such letters, and a comma or a dash and then a number follow them, as in `Ps 23:1-3 a, 3 b-4`. With
anything else after the letters, it ends at that whole verse with no flag, as in
`Ps 23:1-3 a psalm of David`.
