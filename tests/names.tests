// Tells the names of books from ordinary words and addresses.

import /scripture { Reader }
import /src/canon { Book }
import /src/sample
import ./helpers { found, numbers_flag }
import ./readings { Style }
import ./tables { all_books, made_up_book, whole_bible, with_thessalonians }

test "the longest name wins" {
  expect found("First John 3:1") == ["First John 3:1 = 1 John 3:1"]
  expect found("The Gospel of St John 3:1") == ["John 3:1 = John 3:1"]
  expect found("21 John 3:1") == ["John 3:1 = John 3:1"]
  expect found("Song of Solomon 2:8") == ["Song of Solomon 2:8 = Song of Songs 2:8"]
  expect found("Read by Mark 1 Cor 13") == ["1 Cor 13 = 1 Corinthians 13"]
}

test "an abbreviation isn't settled by which book has the verse" {
  expect found("Jud 20:1") == ["Jud 20:1 ! the book could be Judges or Jude"]
}

test "a name needs a capital, unless it has a number or four letters" {
  expect found("1 cor 13") == ["1 cor 13 = 1 Corinthians 13"]
  expect found(each("gen 1:1", "john 3,16", "matth 5:1")) == []
}

test "a colon makes up for a weak name" {
  expect found("john 3:16") == ["john 3:16 = John 3:16"]
  expect found("Mar 5:1") == ["Mar 5:1 = Mark 5:1"]
  expect found("John. 3:16") == ["John. 3:16 = John 3:16"]
}

test "a weak name with only a chapter is flagged" {
  expect found("Act 2 begins") == ["Act 2 ! it may not be a reference to scripture"]
  expect found("Thanks to John. 12 came") == ["John. 12 ! it may not be a reference to scripture"]
  expect found("Gen. 12") == ["Gen. 12 = Genesis 12"]
}

test "ordinary words, dates and addresses aren't references" {
  text = each(
    "The service is 10:30.",
    "Please mark 3 dates.",
    "Mar 5, 12 and 19",
    "https://example.org/Mt5.1?q=John+3",
    "www.example.org/Ps23",
    "Mark2@example.org",
    "office@John3.example",
  )
  expect found(text) == []
}

test "an address ends at a space of any kind" {
  expect found("www.example.org{each(" ", "\n", "\t", "\u{a0}")}Mk 1,1") == ["Mk 1,1 = Mark 1:1"]
}

test "a reference that's too long to be an e-mail address is read, though an @ follows it" {
  mailbox = "Mk1.1{"+2".repeat(28)}+12"
  expect mailbox.size == 64 and found("{mailbox}@example.org") == []
  expect found("{mailbox}a@example.org") == found("{mailbox}a")
}

test "The is no book, with or without a number" {
  notice = each(
    "The 12 days of Christmas",
    "THE 10:30 CHOIR",
    "1. The 5:15 bus",
    "May 2 The 3 choirs sing.",
    "1 The 5:16-24",
  )
  expect found(notice, with_thessalonians) == []
}

test "The doesn't flag the reference before it" {
  (notice, rewritten) = each(
    ("Ps 23:1, 2 The Lord is my shepherd", "Psalm 23:1-2 The Lord is my shepherd"),
    ("Read Genesis 1 and 2. The group meets at 7.", "Read Genesis 1; 2. The group meets at 7."),
  )
  expect with_thessalonians.rewrite(notice).text == rewritten
}

test "other abbreviations of Thessalonians are still names" {
  expect with_thessalonians.rewrite("1 {each("Th", "Thes")} 5:16-24").text
    == "1 Thessalonians 5:16-24"
  expect found("Thess 5:16-24", with_thessalonians)
    == ["Thess 5:16-24 ! the book could be 1 Thessalonians or 2 Thessalonians"]
}

test "The is only a book under the very name that the table lists" {
  var letters = sample.thessalonians
  letters[0].aliases.push("1 The")
  letters[1].aliases.push("2 The")
  listing = Reader.new(sample.books + letters)
  expect listing.rewrite("1 The 5:16-24").text == "1 Thessalonians 5:16-24"
  expect listing.rewrite("Is 61:1-2; 2 The 3:1").text == "Isaiah 61:1-2; 2 Thessalonians 3:1"
  expect found("Is 61:1-2; 2 The\n3:1", listing) == ["Is 61:1-2; 2 {numbers_flag}"]
  expect listing.rewrite("Mk 1:29 to the end").text == "Mark 1:29-45"
  expect found("The 12 days of Christmas", listing) == []
}

expect found("Is 61:1-2; 1 The 5:16", with_thessalonians)
  == ["Is 61:1-2; 1 = Isaiah 61:1-2; 1:1-31"]

const after_the: List<Text> = ["", " Lord is", " 3 choirs", " 2:15 bus", " 1.3", ". 2", "\n2:15"]

test "a notice whose only name is an unlisted The has no reference" {
  number = each("", "1", "1 ", "2 ", "3 ", "1. ", "II ", "2nd ", "First ", "1\n", "1 St ")
  (before, word) = (each("", "May ", "(", "Revelation of "), each("The", "THE", "the", "tHe"))
  for rest in after_the + [" chapter 2"] {
    notice = "{before}{number}{word}{rest}"
    expect (notice, whole_bible.find(notice).size) == (notice, 0)
  }
}

test "an unlisted The changes nothing in the reading before it" {
  style = each(Style.all)
  (at, to) = (style.divider, style.dash)
  start = each("Mk 4", "Is 6{at}1", "Lk 2{at}1 [3{to}7]", "Jn 1{at}1{to}18 or 1{at}3{to}5")
  reading = "{start}{each(", ", ",", "; ", " and ", " - ", ".")}{each(1..=3)}"
  expected = whole_bible.find(reading)
  for word in [" The", " THE", ". The"] {
    for rest in after_the {
      notice = "{reading}{word}{rest}"
      expect (notice, whole_bible.find(notice)) == (notice, expected)
    }
  }
}

test "listing The by itself doesn't make it a book with a number" {
  listing = Reader.new(all_books + [Book { ..made_up_book("Thecla"), aliases: ["The"] }])
  before = each("", "1 ", "2. ", "1\n")
  expect listing.rewrite("{before}The 2:15").text == "{before}Thecla 2:15"
}
