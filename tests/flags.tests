// Gives one reference several doubts or faults, and expects the flag that comes first.

import ./helpers { expect_flag }

test "doubt about the name comes first" {
  expect_flag(each("Act 99", "Act 2 (3)"), :doubtful, "")
  expect_flag("Phil 9:99ff", :ambiguous_book(["Philippians", "Philemon"]), "")
}

test "some doubts come before a missing chapter" {
  expect_flag("Mk 17:1, 10:30", :ambiguous_numbers, " Sung Mass")
  expect_flag("Mk 17:3a and b", :unreadable, "")
}

test "other doubts come after a missing chapter" {
  expect_flag("Mk 17:1 - End", :no_such_chapter(17), " of Mass")
  expect_flag("Mk 17:1", :no_such_chapter(17), " to\nthe end")
}

test "two doubts give one flag" {
  expect_flag("Mk 1:1-23 (1-9), 10:30", :ambiguous_numbers, " Sung Mass")
  expect_flag("Mk 1:1-23 (1-9)", :choice_of_verses, " to\nthe end")
  expect_flag("Mk 1:3a and b, 10:30", :unreadable, " Sung Mass")
}

test "a range that names its book twice keeps a doubt from either end" {
  expect_flag(each("Gen 1:3a and b-Gen 2:3", "Gen 1:1-Gen 2:3a and b"), :unreadable, "")
  expect_flag("Gen 1:1-Gen 2:3, 10:30", :ambiguous_numbers, " Sung Mass")
  expect_flag("Gen 1,1-Gen 2,3", :ambiguous_numbers, ". 19 is read by Anne")
}

test "only the last number of such a range may be the next book's" {
  expect_flag("Gen 1:1, 2Jn-Gen 2:3", :unreadable, "")
}
