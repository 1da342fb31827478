// The readers that more than one file of tests uses.

import /scripture { Reader }
import /src/canon { Book }
import /src/sample

pub fn reader_of(books: [Book]) -> Reader {
  Reader.new(books) catch _ { panic("the table is refused") }
}

pub const sample_reader = reader_of(sample.books)

pub const with_thessalonians = reader_of(sample.books + sample.thessalonians)

const other_names: List<Text> = [
  "Exodus", "Leviticus", "Numbers", "Deuteronomy", "Joshua", "Ruth", "1 Samuel", "2 Samuel",
  "1 Kings", "2 Kings", "1 Chronicles", "2 Chronicles", "Ezra", "Nehemiah", "Tobit", "Judith",
  "Esther", "1 Maccabees", "2 Maccabees", "Job", "Proverbs", "Ecclesiastes", "Wisdom", "Sirach",
  "Jeremiah", "Lamentations", "Baruch", "Ezekiel", "Daniel", "Hosea", "Joel", "Obadiah", "Micah",
  "Nahum", "Habakkuk", "Zephaniah", "Haggai", "Zechariah", "Malachi", "Romans", "Galatians",
  "Ephesians", "Colossians", "1 Timothy", "2 Timothy", "Titus", "Hebrews", "James", "1 Peter",
  "2 Peter", "3 John", "Revelation",
]

// Only its name matters, so its chapters are made up.
pub fn made_up_book(name: Str) -> Book {
  Book { name, aliases: [], chapter_lengths: List.filled(12, 30) }
}

pub const all_books: List<Book> =
  sample.books + sample.thessalonians + other_names.map(name => made_up_book(name))

expect all_books.size == 73

// More words start a name here than in the sample.
pub const whole_bible = reader_of(all_books)

// Every time of day is a verse of the first book.
pub const long_chapters = reader_of([
  Book { name: "Esdras", aliases: [], chapter_lengths: List.filled(30, 60) },
  Book { name: "Clement", aliases: [], chapter_lengths: List.filled(9, 4) },
  Book { name: "1 Clement", aliases: [], chapter_lengths: [3, 4] },
  Book { name: "2 Clement", aliases: [], chapter_lengths: [4] },
])

// No verse could be a quarter hour.
pub const short_chapters =
  reader_of([Book { name: "Esdras", aliases: [], chapter_lengths: List.filled(9, 12) }])
