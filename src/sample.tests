// Some books of an English Bible, and helpers for the other tests to share.

import ./canon { Book }
import ./verses { Range, Verse }

pub const books: List<Book> = [
  Book {
    name: "Genesis",
    aliases: ["Gen", "Gn"],
    chapter_lengths: [
      31, 25, 24, 26, 32, 22, 24, 22, 29, 32, 32, 20, 18, 24, 21, 16, 27, 33, 38, 18, 34, 24, 20,
      67, 34, 35, 46, 22, 35, 43, 55, 32, 20, 31, 29, 43, 36, 30, 23, 23, 57, 38, 34, 34, 28, 34,
      31, 22, 33, 26,
    ],
  },
  Book {
    name: "Judges",
    aliases: ["Judg", "Jgs"],
    chapter_lengths: [
      36, 23, 31, 24, 31, 40, 25, 35, 57, 18, 40, 15, 25, 20, 20, 31, 13, 31, 30, 48, 25,
    ],
  },
  Book {
    name: "Psalm",
    aliases: ["Psalms", "Ps", "Pss"],
    chapter_lengths: [
      6, 12, 8, 8, 12, 10, 17, 9, 20, 18, 7, 8, 6, 7, 5, 11, 15, 50, 14, 9, 13, 31, 6, 10, 22, 12,
      14, 9, 11, 12, 24, 11, 22, 22, 28, 12, 40, 22, 13, 17, 13, 11, 5, 26, 17, 11, 9, 14, 20, 23,
      19, 9, 6, 7, 23, 13, 11, 11, 17, 12, 8, 12, 11, 10, 13, 20, 7, 35, 36, 5, 24, 20, 28, 23, 10,
      12, 20, 72, 13, 19, 16, 8, 18, 12, 13, 17, 7, 18, 52, 17, 16, 15, 5, 23, 11, 13, 12, 9, 9, 5,
      8, 28, 22, 35, 45, 48, 43, 13, 31, 7, 10, 10, 9, 8, 18, 19, 2, 29, 176, 7, 8, 9, 4, 8, 5, 6,
      5, 6, 8, 8, 3, 18, 3, 3, 21, 26, 9, 8, 24, 13, 10, 7, 12, 15, 21, 10, 20, 14, 9, 6,
    ],
    numbering: "hebrew",
  },
  Book {
    name: "Song of Songs",
    aliases: ["Song of Solomon", "Song"],
    chapter_lengths: [17, 17, 11, 16, 16, 13, 13, 14],
  },
  Book {
    name: "Isaiah",
    aliases: ["Isa", "Is"],
    chapter_lengths: [
      31, 22, 26, 6, 30, 13, 25, 22, 21, 34, 16, 6, 22, 32, 9, 14, 14, 7, 25, 6, 17, 25, 18, 23, 12,
      21, 13, 29, 24, 33, 9, 20, 24, 17, 10, 22, 38, 22, 8, 31, 29, 25, 28, 28, 25, 13, 15, 22, 26,
      11, 23, 15, 12, 17, 13, 12, 21, 14, 21, 22, 11, 12, 19, 12, 25, 24,
    ],
  },
  Book { name: "Amos", aliases: ["Am"], chapter_lengths: [15, 16, 15, 13, 27, 14, 17, 14, 15] },
  Book { name: "Jonah", aliases: ["Jon"], chapter_lengths: [17, 10, 10, 11] },
  Book {
    name: "Matthew",
    aliases: ["Matt", "Mt"],
    chapter_lengths: [
      25, 23, 17, 25, 48, 34, 29, 34, 38, 42, 30, 50, 58, 36, 39, 28, 27, 35, 30, 34, 46, 46, 39,
      51, 46, 75, 66, 20,
    ],
  },
  Book {
    name: "Mark",
    aliases: ["Mk"],
    chapter_lengths: [45, 28, 35, 41, 43, 56, 37, 38, 50, 52, 33, 44, 37, 72, 47, 20],
  },
  Book {
    name: "Luke",
    aliases: ["Lk"],
    chapter_lengths: [
      80, 52, 38, 44, 39, 49, 50, 56, 62, 42, 54, 59, 35, 35, 32, 31, 37, 43, 48, 47, 38, 71, 56,
      53,
    ],
  },
  Book {
    name: "John",
    aliases: ["Jn", "Jhn"],
    chapter_lengths: [
      51, 25, 36, 54, 47, 71, 53, 59, 41, 42, 57, 50, 38, 31, 27, 33, 26, 40, 42, 31, 25,
    ],
  },
  Book {
    name: "Acts",
    aliases: [],
    chapter_lengths: [
      26, 47, 26, 37, 42, 15, 60, 40, 43, 48, 30, 25, 52, 28, 41, 40, 34, 28, 41, 38, 40, 30, 35,
      27, 27, 32, 44, 31,
    ],
  },
  Book {
    name: "1 Corinthians",
    aliases: ["1 Cor"],
    chapter_lengths: [31, 16, 23, 21, 13, 20, 40, 13, 27, 33, 34, 31, 13, 40, 58, 24],
  },
  Book {
    name: "2 Corinthians",
    aliases: ["2 Cor"],
    chapter_lengths: [24, 17, 18, 18, 21, 18, 16, 24, 15, 18, 33, 21, 14],
  },
  Book { name: "Philippians", aliases: ["Php"], chapter_lengths: [30, 30, 21, 23] },
  Book { name: "Philemon", aliases: ["Phlm"], chapter_lengths: [25] },
  Book { name: "1 John", aliases: ["1 Jn"], chapter_lengths: [10, 29, 24, 21, 21] },
  Book { name: "2 John", aliases: ["2 Jn"], chapter_lengths: [13] },
  Book { name: "Jude", aliases: [], chapter_lengths: [25] },
]

// The sample lacks these two, whose names start with an ordinary word.
pub const thessalonians: List<Book> = [
  Book { name: "1 Thessalonians", aliases: ["1 Thess"], chapter_lengths: [10, 20, 13, 18, 28] },
  Book { name: "2 Thessalonians", aliases: ["2 Thess"], chapter_lengths: [12, 17, 18] },
]

// Spells out both ends of each range, so that a test needn't trust the code that writes citations.
pub fn spelled_out(ranges: [Range]) -> Text {
  spelled_ranges = ranges.map(range => {
    ends = "{spelled(range.first)}-{spelled(range.last)}"
    if range.is_optional { "[{ends}]" } else { ends }
  })

  spelled_ranges.join(" ")
}

fn spelled(verse: Verse) -> Text { "{verse.chapter}:{verse.number}{verse.parts}" }
