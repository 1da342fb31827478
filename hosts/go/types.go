package scripture

// A Book is one row of the site's table.
type Book struct {
	// Name is what citations use, such as "1 Corinthians" or "1 Cor".
	Name string `json:"name"`
	// Aliases are other names and abbreviations that mean this book.
	Aliases []string `json:"aliases"`
	// ChapterLengths has the number of verses in each chapter, starting with chapter 1.
	ChapterLengths []int `json:"chapterLengths"`
	// Numbering is only for the book of psalms. Without it, a psalm with two numbers is flagged.
	Numbering Numbering `json:"numbering,omitempty"`
}

// A Numbering is a way to number the psalms.
type Numbering string

const (
	// Hebrew makes "The Lord is my shepherd" Psalm 23.
	Hebrew Numbering = "hebrew"
	// Greek makes it Psalm 22.
	Greek Numbering = "greek"
)

// A Reference is text[Start:End]. It has either a Passage or a Flag.
type Reference struct {
	Start, End int
	Passage    *Passage
	Flag       *Flag
}

// A Passage is verses that exist, in one book.
type Passage struct {
	// Book is an index into the table.
	Book int
	// Ranges are in the order that they're to be read, and joined as the Citation shows them.
	Ranges []Range
	// OtherNumber is the number that isn't the table's, for a psalm that was typed with two. It's 0
	// for any other passage.
	OtherNumber int
	Citation    string
}

// A Range is everything from First to Last, inclusive. They're equal for a single verse.
type Range struct {
	First, Last Verse
	// Optional says that it was typed in a bracket, and may be left out.
	Optional bool
}

// A Verse is a whole verse, or the parts of it that Parts names, as in 12a or 4bc.
type Verse struct {
	Chapter, Number int
	Parts           string
}

// A Flag says why a reference has to be left as it was typed.
type Flag struct {
	Reason Reason
	// Message is a sentence for the webmaster.
	Message string
	// Books has the names that an ambiguous abbreviation fits.
	Books []string
}

// A Reason is a kind of Flag. README.md has an example of each.
type Reason string

const (
	AmbiguousBook    Reason = "ambiguous_book"
	AmbiguousNumbers Reason = "ambiguous_numbers"
	AmbiguousTitle   Reason = "ambiguous_title"
	Doubtful         Reason = "doubtful"
	NoSuchChapter    Reason = "no_such_chapter"
	NoSuchVerse      Reason = "no_such_verse"
	Backwards        Reason = "backwards"
	OpenEnded        Reason = "open_ended"
	ChoiceOfVerses   Reason = "choice_of_verses"
	Unreadable       Reason = "unreadable"
	UnsafeToRewrite  Reason = "unsafe_to_rewrite"
)
