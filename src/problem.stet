// Why a reference is flagged and left as it was typed.

pub type Problem =
  | no_such_chapter(Int)
  // This holds the chapter and the verse.
  | no_such_verse(Int, Int)
  | backwards
  | unreadable

Problem is Shown {
  fn text(self) -> Text {
    match self {
      :no_such_chapter(chapter) => "the book has no chapter {chapter}"
      :no_such_verse(chapter, verse) => "chapter {chapter} has no verse {verse}"
      :backwards => "a range ends before it starts"
      :unreadable => "the numbers can't be read as chapters and verses"
    }
  }
}
