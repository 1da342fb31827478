package scripture

import (
	"encoding/json"
	"errors"
	"os"
	"reflect"
	"slices"
	"strings"
	"sync"
	"testing"
)

func sampleReader(t *testing.T) (*Reader, []Book) {
	t.Helper()
	table, err := os.ReadFile("sample_books.json")
	must(t, err)
	var books []Book
	must(t, json.Unmarshal(table, &books))
	reader, err := NewReader(books)
	must(t, err)
	t.Cleanup(reader.Close)
	return reader, books
}

// numbered returns the sample table, with this numbering for one book.
func numbered(t *testing.T, name string, numbering Numbering) []Book {
	t.Helper()
	_, books := sampleReader(t)
	books[slices.IndexFunc(books, func(book Book) bool { return book.Name == name })].Numbering = numbering
	return books
}

func must(t *testing.T, err error) {
	t.Helper()
	if err != nil {
		t.Fatal(err)
	}
}

func equal(t *testing.T, got, want any) {
	t.Helper()
	if !reflect.DeepEqual(got, want) {
		t.Errorf("got %+v, want %+v", got, want)
	}
}

func TestAPassageCrossesIntoGo(t *testing.T) {
	reader, books := sampleReader(t)
	text := "Première lecture : Gn 1,26–2,4a.1bc."
	references, err := reader.Find(text)
	must(t, err)
	equal(t, len(references), 1)
	equal(t, text[references[0].Start:references[0].End], "Gn 1,26–2,4a.1bc")

	passage := references[0].Passage
	equal(t, books[passage.Book].Name, "Genesis")
	equal(t, passage.Citation, "Genesis 1:26-2:4a, 1bc")
	equal(t, passage.Ranges, []Range{
		{Verse{1, 26, ""}, Verse{2, 4, "a"}, false},
		{Verse{2, 1, "bc"}, Verse{2, 1, "bc"}, false},
	})
}

func TestOptionalVersesCrossIntoGo(t *testing.T) {
	reader, _ := sampleReader(t)
	rewritten, references, err := reader.Rewrite("Luke 2.1-14[15-20]")
	must(t, err)
	equal(t, rewritten, "Luke 2:1-14, [15-20]")
	equal(t, references[0].Passage.Ranges, []Range{
		{Verse{2, 1, ""}, Verse{2, 14, ""}, false},
		{Verse{2, 15, ""}, Verse{2, 20, ""}, true},
	})
}

func TestJoinedRangesCrossIntoGo(t *testing.T) {
	reader, _ := sampleReader(t)
	text := "Ps 51:3-4, 5-6, 12-13, 14 and 17"
	want := []Reference{{Start: 0, End: len(text), Passage: &Passage{
		Book: 2,
		Ranges: []Range{
			{Verse{51, 3, ""}, Verse{51, 6, ""}, false},
			{Verse{51, 12, ""}, Verse{51, 14, ""}, false},
			{Verse{51, 17, ""}, Verse{51, 17, ""}, false},
		},
		Citation: "Psalm 51:3-6, 12-14, 17",
	}}}

	found, err := reader.Find(text)
	must(t, err)
	equal(t, found, want)

	rewritten, references, err := reader.Rewrite(text)
	must(t, err)
	equal(t, rewritten, want[0].Passage.Citation)
	equal(t, references, want)
}

func TestAPsalmsNumbersCrossIntoGo(t *testing.T) {
	for numbering, want := range map[Numbering]*Passage{
		Hebrew: {2, []Range{{Verse{23, 1, ""}, Verse{23, 3, ""}, false}}, 22, "Psalm 23(22):1-3"},
		Greek:  {2, []Range{{Verse{22, 1, ""}, Verse{22, 3, ""}, false}}, 23, "Psalm 22(23):1-3"},
		"":     nil,
	} {
		reader, err := NewReader(numbered(t, "Psalm", numbering))
		must(t, err)
		defer reader.Close()
		references, err := reader.Find("Ps 23(22):1-3; Ps 23")
		must(t, err)
		equal(t, references[0].Passage, want)
		equal(t, references[1].Passage.OtherNumber, 0)
	}
}

func TestEachFlagCrossesIntoGo(t *testing.T) {
	reader, _ := sampleReader(t)
	for text, want := range map[string]Flag{
		"Jud 1:3":   {AmbiguousBook, "the book could be Judges or Jude", []string{"Judges", "Jude"}},
		"Gen 1, 2":  {AmbiguousNumbers, "the numbers can be read in more than one way", nil},
		"Judge 5":   {Doubtful, "it may not be a reference to scripture", nil},
		"Mk 17:1":   {NoSuchChapter, "the book has no chapter 17", nil},
		"Mk 16:21":  {NoSuchVerse, "chapter 16 has no verse 21", nil},
		"Mk 1:9-3":  {Backwards, "a range ends before it starts", nil},
		"Mk 1:9ff":  {OpenEnded, `"ff" doesn't say where the passage ends`, nil},
		"Ps 22(24)": {ChoiceOfVerses, "a bracket or a slash offers a choice of verses", nil},
		"Mk 1:2-3x": {Unreadable, "the numbers can't be read as chapters and verses", nil},
	} {
		references, err := reader.Find(text)
		must(t, err)
		equal(t, references, []Reference{{Start: 0, End: len(text), Flag: &want}})
	}
}

func TestATitlesFlagCrossesIntoGo(t *testing.T) {
	reader, _ := sampleReader(t)
	text := "The first letter of Saint John 3,1-3"
	rewritten, references, err := reader.Rewrite(text)
	must(t, err)
	equal(t, rewritten, text)
	want := Flag{AmbiguousTitle, "the title may mean another book", nil}
	equal(t, references, []Reference{{Start: 26, End: len(text), Flag: &want}})
}

func TestARewriteCrossesIntoGo(t *testing.T) {
	reader, _ := sampleReader(t)
	rewritten, references, err := reader.Rewrite("Mk 1,1.4 / Ps 23:1-6. 4")
	must(t, err)
	equal(t, rewritten, "Mark 1:1, 4 / Ps 23:1-6. 4")
	equal(t, references[1].Start, 11)
	equal(t, references[1].Flag.Reason, UnsafeToRewrite)
}

func TestOddTextIsHandled(t *testing.T) {
	reader, _ := sampleReader(t)
	_, err := reader.Find("Mk 1:1 \xff")
	equal(t, err, ErrNotUTF8)

	for text, count := range map[string]int{"": 0, "\x00Mk 1:1\x00Mk 2": 2} {
		references, err := reader.Find(text)
		must(t, err)
		equal(t, len(references), count)
	}
}

func TestABadTableIsRefused(t *testing.T) {
	for _, book := range []Book{{}, {Name: "Ruth"}, {Name: "Ruth\xff", ChapterLengths: []int{22}}} {
		_, err := NewReader([]Book{book})
		equal(t, errors.Is(err, ErrBadTable), true)
	}
	_, err := NewReader([]Book{{Name: "Ruth"}})
	equal(t, strings.Contains(err.Error(), `"Ruth" has no chapters`), true)
}

func TestABadNumberingIsRefused(t *testing.T) {
	for name, numbering := range map[string]Numbering{"Matthew": Hebrew, "Psalm": "latin"} {
		_, err := NewReader(numbered(t, name, numbering))
		equal(t, errors.Is(err, ErrBadTable), true)
		equal(t, strings.Contains(err.Error(), `"`+name+`" has a numbering`), true)
	}
}

func TestGoroutinesShareAReaderUntilItCloses(t *testing.T) {
	reader, _ := sampleReader(t)
	text := strings.Repeat("Mt 5,1-3a.7; Phil 2:1; ", 20)
	want, err := reader.Find(text)
	must(t, err)

	var group sync.WaitGroup
	for worker := range 8 {
		group.Add(1)
		go func() {
			defer group.Done()
			for round := range 200 {
				if worker == 0 && round == 100 {
					reader.Close()
				}
				if got, err := reader.Find(text); err != ErrClosed {
					equal(t, err, nil)
					equal(t, got, want)
				}
			}
		}()
	}
	group.Wait()
	_, err = reader.Find(text)
	equal(t, err, ErrClosed)
}
