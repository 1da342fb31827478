// Reads ranges and lists that name their book twice, or that wrap onto another line.

import ./helpers { found, unreadable_flag }

test "a range may name its book at both ends" {
  expect found("Gen 1:1–Gn 2:3") == ["Gen 1:1–Gn 2:3 = Genesis 1:1-2:3"]
  expect found("Php 1:6-Phil 2:1")[1] == "Phil 2:1 ! the book could be Philippians or Philemon"
  expect found("Ps 23 - Ps 100") == ["Ps 23 = Psalm 23", "Ps 100 = Psalm 100"]
  expect found("Ps 23-Jn 10") == ["Ps 23 = Psalm 23", "Jn 10 = John 10"]
}

test "a range that names its book twice may wrap after its dash" {
  expect found("Gen 1:1-\nGen 2:3") == ["Gen 1:1-\nGen 2:3 = Genesis 1:1-2:3"]
  expect found("Ps 23-\n\nPs 100") == ["Ps 23 = Psalm 23", "Ps 100 = Psalm 100"]
}

test "a range may name a numbered book at both ends" {
  (typed, citation) = each(
    ("1 John 1:1-1 John 2:3", "1 John 1:1-2:3"),
    ("1 Jn 1,5–1 Jn 2,2", "1 John 1:5-2:2"),
    ("2 Cor 5:1-2 Cor 6:2", "2 Corinthians 5:1-6:2"),
    ("2 John 1-2 John 6", "2 John 1:1-6"),
  )
  expect found(typed) == ["{typed} = {citation}"]
}

expect found("1 John 3:1-2 John 4:7") == ["1 John 3:1-2 = 1 John 3:1-2", "John 4:7 = John 4:7"]

test "each range of a list may name its book at both ends" {
  typed = "Gen 1:1-Gen 2:3; 3:1-Gen 4:2"
  expect found(typed) == ["{typed} = Genesis 1:1-2:3; 3:1-4:2"]
  expect found("Gen 1:1 or 1:26-Gen 2:3")[1] == "1:26-Gen 2:3 = Genesis 1:26-2:3"
}

test "the number after a repeated name is a chapter, however the range starts" {
  (typed, citation) = each(
    ("Ps 1:3-Ps 2", "Psalm 1:3-2:12"),
    ("Ps 1,1-Ps 2; 8", "Psalm 1-2; 8"),
    ("Gen 1:1-Gen 2,3", "Genesis 1:1-2:3"),
    ("Ps 1-Ps 2 and 8", "Psalm 1-2; 8"),
    ("Ps 1-Ps 2:3, 5-Ps 6", "Psalm 1:1-2:3, 5-6:10"),
    ("Jude 1:3-Jude 5", "Jude 1:3-5"),
  )
  expect found(typed) == ["{typed} = {citation}"]
}

test "a passage isn't cut short by an invisible mark or a word" {
  typed = each("Mt 5:1\u{2060}-\u{200b}12", "Mt 5:1 through 12", "Mt 5; vv. 1-12")
  expect found(typed) == ["{typed} = Matthew 5:1-12"]
}

test "a list of verses may still wrap" {
  expect found("Mt 5:1,\n7{each(".", ".\nThen", " is read", ")")}")
    == ["Mt 5:1,\n7 = Matthew 5:1, 7"]
  expect found("Mt 5:1;\n6.1-3. Then") == ["Mt 5:1;\n6.1-3 = Matthew 5:1; 6:1-3"]
  expect found("Mt 5:1-\n7. Then") == ["Mt 5:1-\n7 = Matthew 5:1-7"]
}

test "a chapter whose verses start the next line is flagged" {
  expect found("Mt 5:\n3-12") == ["Mt 5:\n3-12 {unreadable_flag}"]
  expect found("Mt 5:\nThe Beatitudes") == ["Mt 5 = Matthew 5"]
}

test "a colon may still introduce a next line that has no verses" {
  line =
    each("10:30 Mass", "7 January", "3rd Sunday", "1 Cor 13", "1 Peter 2:4", "Chapter 6", "\n3")
  expect found("Mt 5:\n{line}")[0] == "Mt 5 = Matthew 5"
  expect found("Mt 5:1-12:\n{each("1. Who is blessed?", "3 questions")}")
    == ["Mt 5:1-12 = Matthew 5:1-12"]
  expect found("Mt 5:3:\n4") == ["Mt 5:3 = Matthew 5:3"]
}
