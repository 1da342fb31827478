// Gives one reference several doubts or faults, and expects the flag that comes first.

import /src/doubts { Doubt }
import /src/problem { Problem }
import ./helpers { expect_flag }
import ./tables { sample_reader }

test "doubt about the name comes first" {
  expect_flag(each("Act 99", "Act 2 (3)"), :doubtful, "")
  expect_flag("Phil 9:99ff", :ambiguous_book(["Philippians", "Philemon"]), "")
}

test "some doubts come before a missing chapter" {
  expect_flag("Mk 17:1, 10:30", :ambiguous_numbers, " Sung Mass")
  expect_flag("Mk 17:3a and b", :unreadable, "")
}

test "other doubts come after a missing chapter" {
  expect_flag("Mk 17:1 - End", :no_such_chapter(17), " of Mass")
  expect_flag("Mk 17:1", :no_such_chapter(17), " to\nthe end")
}

test "two doubts give one flag" {
  expect_flag("Mk 1:1-23 (1-9), 10:30", :ambiguous_numbers, " Sung Mass")
  expect_flag("Mk 1:1-23 (1-9)", :choice_of_verses, " to\nthe end")
  expect_flag("Mk 1:3a and b, 10:30", :unreadable, " Sung Mass")
}

test "a range that names its book twice keeps a doubt from either end" {
  expect_flag(each("Gen 1:3a and b-Gen 2:3", "Gen 1:1-Gen 2:3a and b"), :unreadable, "")
  expect_flag("Gen 1:1-Gen 2:3, 10:30", :ambiguous_numbers, " Sung Mass")
  expect_flag("Gen 1,1-Gen 2,3", :ambiguous_numbers, ". 19 is read by Anne")
}

test "only the last number of such a range may be the next book's" {
  expect_flag("Gen 1:1, 2Jn-Gen 2:3", :unreadable, "")
}

// A notice whose last reference has that doubt. A new doubt doesn't compile without a row here.
table example_of(doubt: Doubt) -> Str {
  :title                    => "letter of John 3:1"
  :after_two_numbers        => "Ps 79(80):2-19 or 79:2-3"
  :no_chapter_to_carry      => "Lk 22:14-23:56 or 1-49"
  :several_books            => "Phil 1:6"
  :weak_name                => "Act 2"
  :unread_choice            => "Ps 22/23"
  :unknown_pair             => "Ps 9(10)"
  :half_without_number      => "Mt 5:3a and b"
  :wrapped_verses           => "Mt 5:\n3-12"
  :word_read_as_half        => "Jn 14:1a—Do not let"
  :verse_read_as_chapter    => "Jn 1:1-5, v. 14"
  :half_after_space         => "Ps 23:3 b-4"
  :ends_in_time             => "Lk 2:1-14, 10:30 Sung Mass"
  :ends_in_book_number      => "Mark 4 and 1 Corinthians"
  :ends_in_list_number      => "1. Is 42:1-4; 2. Amen"
  :starts_with_verse        => "Lk 2, 22-40 or 22, 39-40"
  :chapters_read_as_verses  => "Luke chapters 1, 3"
  :other_style              => "Lk 2:1-14 or 22, 39-40"
  :step_starts_prose        => "Mt 5:3 - End of Mass"
  :verse_read_as_count      => "Lk 13, 8. 19 is read"
  :second_psalm             => "Ps 22(23):1; 23:4"
  :bracket_out_of_place     => "Mt 13:1-23 (1-9)"
  :verses_of_either_chapter => "Gen 18:1-15 (21:1-7) 9-10"
  :range_cut_short          => "Mk 1:29 to\nthe end"
  :wrapped_psalm_number     => "Ps 79\n(80):2-3"
}

test "each doubt gives the flag that its row has" {
  doubt = each(Doubt.all)
  names: List<Text> = ["Philippians", "Philemon"]
  problem = if doubt is :several_books { Problem.ambiguous_book(names) } else { doubt.problem }
  expect sample_reader.find(example_of(doubt)).last()?.outcome == :flagged(problem)
}

test "the doubts are listed stage by stage, so that the table shows which flag wins" {
  expect Doubt.all.map(doubt => Int(doubt.stage)).is_sorted()
}
