// Reads notices with every book of the Bible, where more words start a name than in the sample.

import /scripture { Reader }
import /src/sample
import ./tables { whole_bible }

test "each example in README.md's first table gives its citation, with the sample or every book" {
  (typed, citation) = each(
    ("Is 42,1-4.6-7", "Isaiah 42:1-4, 6-7"),
    ("Ps. 29:1-2, 3ac-4, 3b and 9b-10", "Psalm 29:1-2, 3ac-4, 3b, 9b-10"),
    ("Ps 51:3-4, 5-6, 12-13, 14", "Psalm 51:3-6, 12-14"),
    ("I Cor 12:31–13:13; 15:1-11", "1 Corinthians 12:31-13:13; 15:1-11"),
    ("Mark 1.29-end", "Mark 1:29-45"),
    ("Luke chapter 2, verses 1 to 14", "Luke 2:1-14"),
    ("Mk 1:29 to the end", "Mark 1:29-45"),
    ("Mk 1:40 to chapter 2 verse 12", "Mark 1:40-2:12"),
    ("Jude 17, 20f", "Jude 1:17, 20-21"),
    ("Ps 42, 43", "Psalm 42; 43"),
    ("Jn 1,1-18 or 1,1-5", "John 1:1-18 or John 1:1-5"),
    ("Mt 13:1-23 or 1-9, 18-23", "Matthew 13:1-23 or Matthew 13:1-9, 18-23"),
    ("Jn 1:(1-9) 10-18", "John 1:[1-9], 10-18"),
    ("Gen 18:1-15 (21:1-7)", "Genesis 18:1-15; [21:1-7]"),
    ("Ps 79 (80), 2-3. 15-16", "Psalm 80(79):2-3, 15-16"),
  )
  expect Reader.new(sample.books).rewrite(typed).text == citation
  expect whole_bible.rewrite(typed).text == citation
}
