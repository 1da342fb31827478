# scripture

A library for Go that finds scripture references in parish notices, checks that they exist, and
rewrites them in one consistent style. Your site supplies the books' names and chapter lengths.

| Typed | Citation |
|-|-|
| `Is 42,1-4.6-7` | `Isaiah 42:1-4, 6-7` |
| `Ps. 29:1-2, 3ac-4, 3b and 9b-10` | `Psalm 29:1-2, 3ac-4, 3b, 9b-10` |
| `I Cor 12:31–13:13; 15:1-11` | `1 Corinthians 12:31-13:13; 15:1-11` |
| `Mark 1.29-end` | `Mark 1:29-45` |
| `Luke chapter 2, verses 1 to 14` | `Luke 2:1-14` |
| `Jude 17, 20f` | `Jude 1:17, 20-21` |
| `Ps 42, 43` | `Psalm 42; 43` |
| `Jn 1,1-18 or 1,1-5` | `John 1:1-18 or John 1:1-5` |

A comma after a chapter divides it from the verse, so `Psalms 4, 8` is Psalm 4:8. Two psalms need a
semicolon or "and", as in `Psalms 4; 8` or `Psalms 4 and 8`.

## Try it
You need Go 1.24 or later, and a C compiler for cgo.

    stet release scripture.stet --lib c -o hosts/go/lib
    cd hosts/go
    go run ./cmd/notice sample_books.json < sample_notice.txt

That prints the rewritten notice, reports two flagged references, and exits with 1 because of them.
The sample table has only 19 books, so use your own. `go test ./...` runs the Go tests.

## Call it
Build it as above, and add `require parish/scripture v0.0.0` and
`replace parish/scripture => PATH/hosts/go` to your go.mod.

```go
package main

import (
	"fmt"
	"log"

	"parish/scripture"
)

func main() {
	reader, err := scripture.NewReader([]scripture.Book{
		{Name: "Philippians", Aliases: []string{"Php"}, ChapterLengths: []int{30, 30, 21, 23}},
		{Name: "Philemon", Aliases: []string{"Phlm"}, ChapterLengths: []int{25}},
	})
	if err != nil {
		log.Fatal(err)
	}
	defer reader.Close()

	notice := "Read Php 4,4-5a.8 and Phil 1:6."
	rewritten, references, err := reader.Rewrite(notice)
	if err != nil {
		log.Fatal(err)
	}
	fmt.Println(rewritten) // Read Philippians 4:4-5a, 8 and Phil 1:6.

	for _, reference := range references {
		if reference.Flag != nil {
			// Phil 1:6 - the book could be Philippians or Philemon
			fmt.Println(notice[reference.Start:reference.End], "-", reference.Flag.Message)
		}
	}
}
```

`Find` returns the references without rewriting. Each has its position, in bytes of the text that
you gave, and either a `Passage` (a book, its ranges in reading order, and a citation) or a `Flag`.
The text is plain UTF-8, and not HTML. Goroutines may share a Reader.

Citations use a book's `Name`. A typed name is looked up among the names and `Aliases` first, and
then as the start of one. So to settle `Phil`, list it for one book.

## What's flagged
A flagged reference is left as it was typed.

| Reason | Example | Why |
|-|-|-|
| `AmbiguousBook` | `Phil 1:6`, `Cor 13:1` | It fits two books. |
| `AmbiguousNumbers` | `Gen 1, 2`, `Is 40:1-5; 9-11` | The last numbers could be chapters or verses. |
| `AmbiguousTitle` | `letter of John 3:1` | The title may mean another book. |
| `Doubtful` | `Act 2` | It may not be scripture. |
| `NoSuchChapter`, `NoSuchVerse` | `Mk 17:1`, `Mk 16:21` | It isn't in your table. |
| `Backwards` | `Mk 1:9-3` | A range ends before it starts. |
| `OpenEnded` | `Mk 1:9ff` | It doesn't say where it ends. |
| `ChoiceOfVerses` | `Ps 22(23)`, `Lk 2:1-14 [15-20]` | One citation can't hold both choices. |
| `Unreadable` | `Mk 1:2:3` | The numbers make no sense. |
| `UnsafeToRewrite` | `Ps 23:1-6. 4` | Its citation would run into the text beside it. |

A name gets `AmbiguousTitle` when it directly follows one of these on the same line, in any case of
letters, and whether or not it's abbreviated:
1. "letter of" or "epistle of", if your table also has that book's name with a number before it, as
   it may have 1 John beside John.
2. A book's number (1, I, 1st, First and so on) and then "St", "St." or "Saint", on the same
   condition.
3. "Revelation", "Apocalypse" or "Lamentations", and then "of" or "to", whatever your table has.

In 1 and 3, "St", "St." or "Saint" may stand before the name. The flag covers the name and its
numbers, and a shorter form after "or" is flagged too. A whole title that your table lists, such as
the alias `Revelation of John`, is read as its book. **Other titles are read by the name that they
end with,** so `the first letter of the apostle John 3:1` gives the Gospel.

Some prose can't be told from a reference. "Is 10:30 too early?" is read as Isaiah if your table
lists `Is`, so look over a rewrite before you publish it. NOTES.md has the finer rules.

## What's proved, and what isn't
**Proved**
- Every passage is in a book of your table. Both ends of each range exist, and it doesn't end on an
  earlier verse than it starts.
- Once a list of verses has been split into items, each item gives one range, in the same order,
  with the typed verses and half verses and the chapter that was last named. Nothing is sorted,
  merged or filled in. Splitting it, whole chapters and joining across semicolons are only tested.
- Looking up a name leaves out no book that lists it, or if none does, no book with a name or alias
  that its two or more characters start. A name that's found to fit two books is flagged. Ignoring
  case, dots and the way that a book's number is typed is only tested.
- A reference that's found to be under one of the titles above is flagged. Recognizing the title,
  and carrying it past "or", are only tested.
- A rewrite is the notice with a citation at each passage's position, and every other byte as it
  was, including the flagged references.
- Leaving out repeated chapters, as a citation does, never reads back as different verses.

**Checked on every call**
- Each citation is parsed again, and has to give the same book, verses and half verses. If it
  didn't, the call would return an error.
- Each rewritten notice is read again, and has to give the same passages and flags as the original.

**Only tested**
- Finding the references and their positions, what their punctuation means, telling them from
  times and dates, and that good ones aren't flagged. Generated readings in six styles are compared
  with a plain list of verses, and generated titles with the books that they mean.
- The Go package, including shared use and notices of a megabyte.
