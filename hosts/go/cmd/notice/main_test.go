package main

import (
	"os"
	"strings"
	"testing"
)

const table = "../../sample_books.json"

func expectRun(t *testing.T, args []string, notice string, code int, stdout, stderr string) {
	t.Helper()
	var out, errs strings.Builder
	got := run(args, strings.NewReader(notice), &out, &errs)
	if got != code || out.String() != stdout || errs.String() != stderr {
		t.Errorf("exited with %d, and printed\n%.2000s\nand\n%.2000s", got, out.String(), errs.String())
	}
}

func TestTheSampleNotice(t *testing.T) {
	notice, err := os.ReadFile("../../sample_notice.txt")
	if err != nil {
		t.Fatal(err)
	}
	expectRun(t, []string{table}, string(notice), 1, `The Baptism of the Lord, 10 January

First reading: Isaiah 42:1-4, 6-7
Responsorial: Psalm 29:1-2, 3ac-4, 3b, 9b-10
Second reading: Acts 10:34-38 or Phil 2:6-11
Gospel: Matthew 3:13-17

Bible study: 1 Corinthians 12:31-13:13; 15:1-11, 7.30 pm in the hall.
Next week: Jn 1:29-54; Jude 1:17, 20b-25
`, `line 5: "Phil 2:6-11": the book could be Philippians or Philemon
line 9: "Jn 1:29-54": chapter 1 has no verse 54
`)
}

func TestTheReadmesNotice(t *testing.T) {
	expectRun(t, []string{table}, "Read Is 42,1-4.6-7 and Phil 1:6.\n", 1,
		"Read Isaiah 42:1-4, 6-7 and Phil 1:6.\n",
		"line 1: \"Phil 1:6\": the book could be Philippians or Philemon\n")
}

func TestTheTableSaysHowItsPsalmsAreNumbered(t *testing.T) {
	expectRun(t, []string{table}, "Ps 79 (80), 2-3", 0, "Psalm 80(79):2-3", "")
}

func TestNothingIsPrintedIfItCannotRun(t *testing.T) {
	expectRun(t, nil, "", 2, "", "usage: notice BOOKS.json < notice.txt\n")
	expectRun(t, []string{table}, "\xff", 2, "", "notice: scripture: the text isn't UTF-8\n")
}

// Each of these is about a megabyte, which is years of notices. Work that grew with the square of
// the size would outlast the tests' time limit.
func TestLargeNotices(t *testing.T) {
	for _, c := range []struct{ start, typed, wantStart, want string }{
		{"", "Gospel: Mt 5,1-3a.7\n", "", "Gospel: Matthew 5:1-3a, 7\n"},
		{"Mt 5,1.2", ".2", "Matthew 5:1-2", ", 2"},
		{"Mt 5,9", ".1.2 (3.4) 5.6", "Matthew 5:9", ", 1-2, [3-4], 5-6"},
		{"Mt 5,1", "; 6,2; 5,1", "Matthew 5:1", "; 6:2; 5:1"},
		{"1 Jn 5,1", "; 1,1-1 Jn 2,3", "1 John 5:1", "; 1:1-2:3"},
		{"Mt 5,1", " (2-3) 4.1", "Matthew 5:1", ", [2-3], 4, 1"},
		{"", "Ps 22(23),1-3\n", "", "Psalm 23(22):1-3\n"},
		{"Mt 5,1-9", " or 2-3", "Matthew 5:1-9", " or Matthew 5:2-3"},
		{"", "Song of ", "", "Song of "},
		{"", "1 letter of St ", "", "1 letter of St "},
		{"", "a", "", "a"},
		{"", "1.", "", "1."},
		{"Mt 5", " ", "Matthew 5", " "},
	} {
		count := 1 << 20 / len(c.typed)
		notice := c.start + strings.Repeat(c.typed, count)
		expectRun(t, []string{table}, notice, 0, c.wantStart+strings.Repeat(c.want, count), "")
	}
}

func TestALargeListOfTitles(t *testing.T) {
	const typed = "1 St John 3:1; "
	count := 1 << 20 / len(typed)
	notice := strings.Repeat(typed, count)
	flags := strings.Repeat("line 1: \"John 3:1\": the title may mean another book\n", count)
	expectRun(t, []string{table}, notice, 1, notice, flags)
}
