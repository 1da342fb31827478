fn key_of(text: Str) -> Text? { (try read_name(text, 3)).key() }

test "a book's number may be typed in many ways" {
  typed = each("1 Cor", "1Cor", "I Cor", "1st Cor.", "1ST COR", "First Cor", "1. Cor", "1\u{a0}Cor")
  expect key_of(typed) == "1 cor"
}

expect key_of("III John") == "3 john"
expect key_of("1Thess") == "1 thess"
expect key_of("1Th") == "1 th"
expect key_of("Is") == "is"
expect key_of("I") == "i"
expect key_of("Song  of Sol.") == "song of sol"
expect key_of("Mát-thêu") == "mát thêu"
expect key_of("E\u{301}xodo") == key_of("ÉXODO")
expect key_of("one word too many") is none
expect key_of("12") is none and key_of("") is none

test "a name ends at its last letter, and doesn't cross a tab or a line" {
  after = each(". 5:1", " 5", "5", "\nMark", "\tMark", ", Mark", "")
  text = "Matt{after}"
  expect read_name(text, 3)?.rest == after
}
