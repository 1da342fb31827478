// Notice rewrites the references in a notice on standard input, and reports each flagged one on
// standard error. It exits with 1 if any was flagged, and with 2 if it couldn't run.
//
//	notice BOOKS.json < notice.txt
package main

import (
	"encoding/json"
	"fmt"
	"io"
	"os"
	"strings"

	"parish/scripture"
)

func main() {
	os.Exit(run(os.Args[1:], os.Stdin, os.Stdout, os.Stderr))
}

func run(args []string, stdin io.Reader, stdout, stderr io.Writer) int {
	if len(args) != 1 {
		fmt.Fprintln(stderr, "usage: notice BOOKS.json < notice.txt")
		return 2
	}
	flags, err := rewriteNotice(args[0], stdin, stdout)
	if err != nil {
		fmt.Fprintln(stderr, "notice:", err)
		return 2
	}
	for _, flag := range flags {
		fmt.Fprintln(stderr, flag)
	}
	if len(flags) > 0 {
		return 1
	}
	return 0
}

// rewriteNotice returns a line for each flag.
func rewriteNotice(tablePath string, in io.Reader, out io.Writer) ([]string, error) {
	reader, err := openReader(tablePath)
	if err != nil {
		return nil, err
	}
	defer reader.Close()

	input, err := io.ReadAll(in)
	if err != nil {
		return nil, err
	}
	notice := string(input)
	rewritten, references, err := reader.Rewrite(notice)
	if err != nil {
		return nil, err
	}
	_, err = io.WriteString(out, rewritten)
	return describeFlags(notice, references), err
}

func openReader(tablePath string) (*scripture.Reader, error) {
	table, err := os.ReadFile(tablePath)
	if err != nil {
		return nil, err
	}
	var books []scripture.Book
	if err := json.Unmarshal(table, &books); err != nil {
		return nil, fmt.Errorf("%s: %w", tablePath, err)
	}
	return scripture.NewReader(books)
}

func describeFlags(notice string, references []scripture.Reference) []string {
	var flags []string
	line, counted := 1, 0
	for _, reference := range references {
		if reference.Flag == nil {
			continue
		}
		line += strings.Count(notice[counted:reference.Start], "\n")
		counted = reference.Start
		typed := notice[reference.Start:reference.End]
		flags = append(flags, fmt.Sprintf("line %d: %q: %s", line, typed, reference.Flag.Message))
	}
	return flags
}
