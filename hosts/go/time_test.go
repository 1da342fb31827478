package scripture

import (
	"strings"
	"testing"
	"time"
)

// rewriteInTime searches and rewrites a notice. A call can't be interrupted, so if that takes more
// than 10 seconds, it ends all the tests.
func rewriteInTime(t *testing.T, reader *Reader, notice string) string {
	t.Helper()
	alarm := time.AfterFunc(10*time.Second, func() { panic(t.Name() + " is out of time") })
	defer alarm.Stop()

	_, err := reader.Find(notice)
	must(t, err)
	rewritten, _, err := reader.Rewrite(notice)
	must(t, err)
	return rewritten
}

func TestAChainOfOrdinaryWordsDoesNotStall(t *testing.T) {
	reader, _ := sampleReader(t)
	notice := strings.Repeat("is 1-", 200_000)
	equal(t, rewriteInTime(t, reader, notice) == notice, true)
}
