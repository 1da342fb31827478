// Why a reference is flagged and left as it was typed.

pub type Problem =
  // This holds the names of the books that the abbreviation fits.
  | ambiguous_book(List<Text>)
  // As in Number 5, which may not be scripture.
  | doubtful
  | no_such_chapter(Int)
  // This holds the chapter and the verse.
  | no_such_verse(Int, Int)
  | backwards
  | unreadable
  // As in Gen 1, 2, which may be two chapters or one verse.
  | ambiguous_numbers
  // As in 5:3ff.
  | open_ended
  // As in Psalm 22/23, or Matthew 13:1-23 (1-9).
  | choice_of_verses
  // Only a rewrite gives this.
  | unsafe_to_rewrite
  // As in "the first letter of John 3:1", where John isn't the Gospel.
  | ambiguous_title

// Whether it's about a reference's numbers, and not its name or its place in the notice.
//
// The functions that read numbers claim that they fail in no other way. That's how it's proved that
// only a title gets :ambiguous_title. `heed_titles` needs this, since it has just the flag to tell
// it which references have a title, and so which shorter forms have to be flagged too.
pub spec fn Problem.is_of_numbers(self) -> Bool {
  self is not :ambiguous_title | :ambiguous_book(_) | :doubtful | :unsafe_to_rewrite
}

Problem is Shown {
  fn text(self) -> Text {
    match self {
      :ambiguous_book(names) => "the book could be {names.join(" or ")}"
      :doubtful => "it may not be a reference to scripture"
      :no_such_chapter(chapter) => "the book has no chapter {chapter}"
      :no_such_verse(chapter, verse) => "chapter {chapter} has no verse {verse}"
      :backwards => "a range ends before it starts"
      :unreadable => "the numbers can't be read as chapters and verses"
      :ambiguous_numbers => "the numbers can be read in more than one way"
      :open_ended => "\"ff\" doesn't say where the passage ends"
      :choice_of_verses => "a bracket or a slash offers a choice of verses"
      :unsafe_to_rewrite => "rewriting it here would change how the notice reads"
      :ambiguous_title => "the title may mean another book"
    }
  }
}
