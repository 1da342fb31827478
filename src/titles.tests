// The text from the last place where the name could start.
fn after_title(text: Str) -> Text? { copy try (try read_title(text)).names.last() }

test "a title is read in any case, with or without its saint" {
  words = each("Letter of", "Epistle of", "Revelation to", "Apocalypse of", "Lamentations\tto")
  title = each(words.lower_ascii(), words.upper_ascii())
  saint = each(" ", "\t", " St ", " ST. ", " st.", "\u{a0}Saint\u{a0}")
  expect after_title("{title}{saint}Stephen") == "Stephen"
}

test "a book's number starts a title only with a saint" {
  typed =
    each("1", "2.", "3", "4", "I", "II", "III", "IV", "1st", "First", "Second", "Third", "Fourth")
  number = each(typed.lower_ascii(), typed.upper_ascii())
  expect after_title("{number} {each("St", "St.", "SAINT")} John") == "John"
  expect after_title("{number} John") is none
}

test "other words aren't a title" {
  text = each("letter to", "letters of", "letter often", "letter\nof", "5 St", "1\tSt", "St", "")
  expect after_title("{text} John") is none
}
