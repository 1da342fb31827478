package scripture

import (
	"strings"
	"testing"
	"time"
)

// rewriteInTime searches and rewrites a notice. A call can't be interrupted, so if that takes longer
// than the limit, it ends all the tests.
func rewriteInTime(t *testing.T, reader *Reader, notice string, limit time.Duration) string {
	t.Helper()
	alarm := time.AfterFunc(limit, func() { panic(t.Name() + " is out of time") })
	defer alarm.Stop()

	_, err := reader.Find(notice)
	must(t, err)
	rewritten, _, err := reader.Rewrite(notice)
	must(t, err)
	return rewritten
}

func TestAChainOfOrdinaryWordsDoesNotStall(t *testing.T) {
	reader, _ := sampleReader(t)
	notice := strings.Repeat("is 1-", 200_000)
	equal(t, rewriteInTime(t, reader, notice, 10*time.Second) == notice, true)
}

// A quarter of a megabyte takes a few seconds at most, and would take minutes if any of it were read
// again at each name.
const floodSize, floodLimit = 1 << 18, 20 * time.Second

func flood(piece string) string { return strings.Repeat(piece, floodSize/len(piece)) }

// Each name is in a chain that may be given up at its start or at its end. "To" is also Tobit.
func TestNoChainIsReadAgainAtEachName(t *testing.T) {
	_, books := sampleReader(t)
	reader, err := NewReader(append(books, Book{Name: "Tobit", Aliases: []string{"To"}, ChapterLengths: []int{22, 14}}))
	must(t, err)
	defer reader.Close()

	for _, name := range []string{"is ", "Is", "john ", "Mar ", "1 Jn ", "1 St John ", "to ", "To "} {
		for _, numbers := range []string{
			"1-", "1:", "1:2-\n", "1 ", "1 to verse 2 or ", "1 (1 ", "(1:1) ", "(1:1) (1 ", "1:1 or 1-",
		} {
			for _, end := range []string{"", name + "1@"} {
				t.Run(name+numbers+"..."+end, func(t *testing.T) {
					rewriteInTime(t, reader, flood(name+numbers)+end, floodLimit)
				})
			}
		}
	}
}

// What's kept from the start of each of these bears on every reference after it.
func TestNothingEarlierIsReadAgainAtEachReference(t *testing.T) {
	reader, _ := sampleReader(t)
	for name, notice := range map[string]string{
		"list":          flood("1. ") + flood("Mk 1:1, 2. "),
		"wrapped names": flood("1 ") + flood("1\nJn 3:1 "),
		"shorter forms": "Ps 1,1" + flood("; 1-150") + flood(" or 2,1"),
		"joined lines":  "1. Mt 5:1-\n3 " + flood("Jn 1,1 ") + flood("Ps 2. "),
		"bare verses":   "Ps 119:1" + flood(", 3a, 5-170") + flood(" or 5-9"),
		"verse words":   "Mk 1:1" + flood(", 40-2, v. 12, 1:40"),
		"mass times":    flood("1.") + flood(" 10 AM 7"),
		"cramped times": flood("1.") + flood("10:30AM 7.") + flood("1.1AM"),
		"open brackets": flood("Mk 1:1 (2; Ann ") + flood("Mk 1:1 (2, ") + flood("(") + flood(")"),
	} {
		t.Run(name, func(t *testing.T) { rewriteInTime(t, reader, notice, floodLimit) })
	}
}
