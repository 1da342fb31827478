import ./numbers { NoNames, read_run }
import ./sample { spelled_out }

fn read(name: Str, text: Str) -> Text {
  book = sample.books.first_where(book => book.name == name) else panic("no such sample book")
  run = read_run(text, NoNames {}) else panic("no number")
  expect run.rest == ""
  spelled_out(read_ranges(run.steps, book.chapter_lengths))
}

test "each style of a list gives the same verses" {
  typed = each(
    "5:1-3a, 7, 9-10",
    "5:1-3a,7,9-10",
    "5.1-3a, 7, 9-10",
    "5,1-3a.7.9-10",
    "5, 1-3a. 7. 9-10",
    "5, 1-3a, 7, 9-10",
    "5,1-3a, 7 and 9f",
    "5:1-3a.7.9-10",
    "5 vv 1 to 3A & 7, 9-10",
  )
  expect read("Matthew", typed) == "5:1-5:3a 5:7-5:7 5:9-5:10"
}

test "each style of a range that crosses chapters gives the same verses" {
  typed = each("52:13-53:12", "52.13—53.12", "52,13-53,12", "52, 13 – 53, 12", "52:13-53:end")
  expect read("Isaiah", typed) == "52:13-53:12"
}

expect read("Genesis", "1,1-2,4a") == "1:1-2:4a"
expect read("Genesis", "1-2:3") == "1:1-2:3"
expect read("John", "3, 16") == "3:16-3:16"
expect read("John", "3:16,18") == "3:16-3:16 3:18-3:18"
expect read("John", "3:16, 4:2, 5") == "3:16-3:16 4:2-4:2 4:5-4:5"
expect read("John", "3:16; 1,2") == "3:16-3:16 1:2-1:2"
expect read("John", "3, 16; 4, 5") == "3:16-3:16 4:5-4:5"
expect read("Psalm", "3; 4, 8") == "3:1-3:8 4:8-4:8"
expect read("Psalm", "104:24ac, 1ab-2, 3a-c") == "104:24ac-104:24ac 104:1ab-104:2 104:3a-104:3c"

test "bare numbers are chapters" {
  expect read("Psalm", each("42; 43", "42, 43", "42 and 43")) == "42:1-42:11 43:1-43:5"
  expect read("Psalm", "1-3, 5") == "1:1-3:8 5:1-5:12"
  expect read("John", "3:16; 4") == "3:16-3:16 4:1-4:54"
}

test "a chapter's verses may follow a whole chapter" {
  expect read("Psalm", "42 and 43{each(":", ".", ",", ", ")}1-4") == "42:1-42:11 43:1-43:4"
  expect read("Psalm", "1-3, 5{each(":", ".", ",")}1-4") == "1:1-3:8 5:1-5:4"
}

expect read("Psalm", "1 and 3-4, 6, 5") == "1:1-1:6 3:1-4:8 6:1-6:10 5:1-5:12"

test "in a book of one chapter, bare numbers are verses" {
  expect read("Jude", each("17, 20b-25", "17,20b-25", "17.20b-25", "1:17, 20b-25", "1,17.20b-25"))
    == "1:17-1:17 1:20b-1:25"
  expect read("Jude", "1") == "1:1-1:1"
  expect read("Jude", "1-3, 5; 7") == "1:1-1:3 1:5-1:5 1:7-1:7"
  expect read("Jude", "2:1") fails :no_such_chapter(2)
}

test "a semicolon separates verses if they can't be chapters" {
  expect read("Luke", "2:1-14; 25-30") == "2:1-2:14 2:25-2:30"
  expect read("Luke", "2:1; 25; 30") == "2:1-2:1 2:25-2:25 2:30-2:30"
  expect read("Psalm", "23:1-3a; 3b-4") == "23:1-23:3a 23:3b-23:4"
}

test "numbers that exist under two readings are never guessed" {
  expect read(
    "Genesis",
    each("1, 2", "1, 1-2, 4a", "1-2,3", "1:1; 3", "1:1-2.3"),
  ) fails :ambiguous_numbers
  expect read("Isaiah", "40:1-5; 9-11") fails :ambiguous_numbers
  expect read("Jude", "1, 3") fails :ambiguous_numbers
}

test "a verse that doesn't exist isn't taken for a chapter" {
  expect read("Matthew", "1, 26") fails :no_such_verse(1, 26)
  expect read("Psalm", "23,24") fails :no_such_verse(23, 24)
}

test "numbers that make no sense are refused" {
  typed = each(
    "5:1:2",
    "5:1-2-3",
    "5a:1",
    "5:1x",
    "5:1ba",
    "5:1aa",
    "5:1a-2a:c",
    "5:1a,c",
    "5:1f-4",
    "5:99999999999999999999",
  )
  expect read("Matthew", typed) fails :unreadable
  expect read("Matthew", "5:3ff") fails :open_ended
  expect read("Matthew", "5:12-3") fails :backwards
}
