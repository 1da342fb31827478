// Every reason to distrust a reference, the flag that each gives, and which flag wins.
//
// A reference gets one flag. It's checked in four stages, and the first stage with a doubt gives
// the flag of its highest row below. Looking the verses up comes between the last two stages, and
// that's when a missing verse, a backwards range or an "ff" is flagged.

import ./problem { Problem }

pub type Stage =
  // Which book and chapter is it in? Until that's known, nothing can be said of its numbers.
  | book
  // Could all that was typed be read? If not, its steps aren't worth a closer look.
  | reading
  // Are its numbers all chapters and verses? If one may not be, "no such verse" would mislead.
  | numbers
  // Are the verses that were found just the ones that were meant? A missing verse is a sure fault,
  // so it comes before these guesses.
  | verses

// Moving a row past one with another flag changes what users see. Here ⏎ is a line break.
pub table Doubt            | stage: Stage | problem: Problem {
  // "letter of John 3:1". It's first, so that no other flag hides that the book may be wrong.
  title                    | :book        | :ambiguous_title
  // The shorter form of "Ps 79(80):2-19 or 79:2-3", which could be in either numbering.
  after_two_numbers        | :book        | :choice_of_verses
  // The shorter form of "Lk 22:14-23:56 or 1-49".
  no_chapter_to_carry      | :book        | :ambiguous_numbers
  // "Phil 1:6" or "1⏎John 3:1". The books' names are filled in when it's flagged.
  several_books            | :book        | :ambiguous_book([])
  // "Act 2", which may not be scripture.
  weak_name                | :book        | :doubtful

  // "Ps 22/23" or "Lk 2:1-14 [15-20)". The run's steps leave that slash or bracket out.
  unread_choice            | :reading     | :choice_of_verses
  // "Ps 9(10)", or any pair if the table has no numbering.
  unknown_pair             | :reading     | :choice_of_verses
  // "Mt 5:3a and b".
  half_without_number      | :reading     | :unreadable
  // "Mt 5:⏎3-12".
  wrapped_verses           | :reading     | :unreadable

  // "Jn 14:1a—Do not let".
  word_read_as_half        | :numbers     | :unreadable
  // "Jn 1:1-5, v. 14".
  verse_read_as_chapter    | :numbers     | :ambiguous_numbers
  // "Ps 23:3 b-4".
  half_after_space         | :numbers     | :unreadable
  // "Lk 2:1-14, 10:30 Sung Mass".
  ends_in_time             | :numbers     | :ambiguous_numbers
  // "Mark 4 and 1 Corinthians".
  ends_in_book_number      | :numbers     | :ambiguous_numbers
  // "1. Is 42:1-4; 2. Mk 1:1".
  ends_in_list_number      | :numbers     | :ambiguous_numbers
  // The shorter form of "Lk 2, 22-40 or 22, 39-40".
  starts_with_verse        | :numbers     | :ambiguous_numbers

  // "Luke chapters 1, 3".
  chapters_read_as_verses  | :verses      | :ambiguous_numbers
  // The shorter form of "Lk 2:1-14 or 22, 39-40", whose comma isn't this writer's mark.
  other_style              | :verses      | :ambiguous_numbers
  // "Mt 5:3 - End of Mass" or "Mk 1, 7-14 January".
  step_starts_prose        | :verses      | :ambiguous_numbers
  // "Lk 13, 8. 19 is read".
  verse_read_as_count      | :verses      | :ambiguous_numbers
  // "Ps 22(23):1; 23:4".
  second_psalm             | :verses      | :choice_of_verses
  // "Mt 13:1-23 (1-9)", whose bracket may be a shorter form.
  bracket_out_of_place     | :verses      | :choice_of_verses
  // "Gen 18:1-15 (21:1-7) 9-10".
  verses_of_either_chapter | :verses      | :ambiguous_numbers
  // "Mk 1:29 to⏎the end".
  range_cut_short          | :verses      | :unreadable
  // "Ps 79⏎(80):2-3".
  wrapped_psalm_number     | :verses      | :unreadable
}

// Returns the doubt that gives the flag at this stage, if there's any.
pub fn first_doubt(doubts: [Doubt], stage: Stage) -> Doubt? {
  doubts.filter(doubt => doubt.stage == stage).min_by(doubt => Int(doubt))
}
