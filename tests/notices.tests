// Builds whole notices from readings whose meaning is known, some with faults, and expects every
// position, passage and flag.

import random
import /src/canon { Book }
import /src/problem { Problem }
import /src/references { Reference }
import /src/sample
import ./readings { Draw, Place, Style, every_verse, typed_reading, verses_read }
import ./tables { reader_of }

// This site lists Jn for Jonah as well as for John.
const books: List<Book> = sample.books.map(book => if book.name == "Jonah" {
  Book { ..book, aliases: ["Jon", "Jn"] }
} else {
  book
})

const reader = reader_of(books)

table Numeral | one: Str | two: Str {
  spaced      | "1 "     | "2 "
  joined      | "1"      | "2"
  roman       | "I "     | "II "
  ordinal     | "1st "   | "2nd "
  worded      | "First " | "Second "
  left_out    | ""       | ""
}

// A name is one of its book's spellings, which may be cut short.
data NameDraw { spelling: u8, letters: u8?, numeral: Numeral, is_upper: Bool, has_dot: Bool }

type Numbers =
  | verses(Draw, List<Draw>)
  // As in 5, 1-3.
  | spaced_verses(Draw, List<Draw>)
  // Each is a start and a length. In a book of one chapter, they're verses.
  | bare((u8, u8), List<(u8, u8)>)

type Fault = missing_verse | missing_end | missing_chapter | backwards | backwards_halves

data Reading { name: NameDraw, style: Style, numbers: Numbers, fault: (Fault, u8)? }

type Meaning = passage(Int, List<Place>) | flagged(Problem) | not_a_reference

data Expected { start: Int, end: Int, meaning: Meaning }

// What may stand between two readings.
const gaps: List<Text> = [
  "; ",
  ", ",
  " and ",
  " or ",
  " – ",
  " / ",
  "\n",
  ",\r\n",
  "\t",
  ". Évangile : ",
  "), (",
  ", 10.30am in St Mark's. ",
  "; 7 January 2027: ",
  "\nHymn 450, ",
  ". See www.example.org/Mt5.1 ",
]

fn spellings(book: Book) -> List<Text> { [book.name] + book.aliases }

fn without_number(name: Str) -> Str { name.trim_prefix("1 ").trim_prefix("2 ") }

// Returns the name as it's typed, and as the table would list it.
fn typed_name(book: Book, draw: NameDraw) -> (Text, Text) {
  choices = spellings(book)
  spelling = choices[Int(draw.spelling) % choices.size]
  whole = without_number(spelling)
  word = if draw.letters is some(count) { whole.first_bytes(2 + count % 6).trim() } else { whole }
  number = if draw.numeral is :left_out { "" } else { spelling[..spelling.size - whole.size] }
  numeral = match number {
    "1 " => draw.numeral.one
    "2 " => draw.numeral.two
    else => ""
  }

  dot = if draw.has_dot and not book.name.ends_with(word) { "." } else { "" }
  typed = "{numeral}{word}{dot}"
  (if draw.is_upper { typed.upper_ascii() } else { typed }, "{number}{word}")
}

fn books_where(fits: fn(Str) -> Bool) -> List<Int> {
  var found = List<Int>()
  for index, book in books {
    if spellings(book).any(spelling => fits(spelling)) { found.push(index) }
  }

  found
}

fn books_fitting(name: Str) -> List<Int> {
  listed = books_where(spelling => spelling == name)
  if not listed.is_empty() { return listed }
  started = books_where(spelling => spelling.starts_with(name))
  if not started.is_empty() { return started }
  books_where(spelling => without_number(spelling).starts_with(name))
}

fn typed_numbers(book: Int, numbers: Numbers, style: Style) -> (Text, List<Place>) {
  match numbers {
    :verses(first, others) => typed_reading(book, [first] + others.first_items(3), style)
    :bare(first, others) => typed_bare_numbers(book, [first] + others.first_items(3), style)
    :spaced_verses(first, others) => {
      (text, to_read) = typed_reading(book, [first] + others.first_items(3), :german)

      // These may have two meanings, which small_book.tests goes through.
      (chapter, verse, _) = to_read[0]
      if verse == chapter + 1 or books[book].chapter_lengths.size == 1 { return (text, to_read) }
      (text.split_text("; ").map(with_space_after_chapter).join("; "), to_read)
    }
  }
}

fn with_space_after_chapter(segment: Str) -> Text {
  (chapter, verses) = segment.cut(',')
  "{chapter}, {verses else panic("no verses")}"
}

fn typed_bare_numbers(book: Int, spans: [(u8, u8)], style: Style) -> (Text, List<Place>) {
  lengths = books[book].chapter_lengths
  has_chapters = lengths.size > 1
  limit = if has_chapters { lengths.size } else { lengths[0] }
  var items = List<Text>(), to_read = List<Place>()
  for (start, length) in spans {
    first = 1 + Int(start) % limit
    last = min(first + Int(length) % 3, limit)
    items.push(if first == last { "{first}" } else { "{first}{style.dash}{last}" })
    to_read.append(
      every_verse(book)
        .filter(place => first <= (if has_chapters { place.0 } else { place.1 }) <= last)
    )
  }

  (items.join(if style is :spoken { " and " } else { "; " }), to_read)
}

fn typed_fault(book: Int, fault: Fault, pick: u8, style: Style) -> (Text, Problem) {
  lengths = books[book].chapter_lengths
  chapter = 1 + Int(pick) % lengths.size
  length = lengths[chapter - 1]
  (at, dash) = ("{chapter}{style.divider}", style.dash)
  match fault {
    :missing_verse => ("{at}{length + 1}", :no_such_verse(chapter, length + 1))
    :missing_end => ("{at}1{dash}{length + 1}", :no_such_verse(chapter, length + 1))
    // Jude 2,1 would be two verses.
    :missing_chapter if lengths.size == 1 => ("{at}0", :no_such_verse(1, 0))
    :missing_chapter => ("{lengths.size + 1}{style.divider}1", :no_such_chapter(lengths.size + 1))
    :backwards => ("{at}{length}{dash}{length - 1}", :backwards)
    :backwards_halves => ("{at}{length}b{dash}{length}a", :backwards)
  }
}

fn typed(book: Int, reading: Reading) -> (Text, Meaning) {
  (name, plain_name) = typed_name(books[book], reading.name)
  fitting = books_fitting(plain_name)

  // A name without its number may be another book's, so that's the one whose verses are drawn.
  meant = if fitting.size == 1 { fitting[0] } else { book }
  style = if reading.numbers is :spaced_verses(_, _) { Style.german } else { reading.style }
  (good, to_read) = typed_numbers(meant, reading.numbers, style)
  var numbers = good, meaning = Meaning.passage(meant, to_read)
  if reading.fault is some((fault, pick)) {
    (bad, problem) = typed_fault(meant, fault, pick, style)
    numbers = if pick % 2 == 0 { "{good}; {bad}" } else { "{bad}; {good}" }

    // The 1 of "Jude 5; 1 vv. 3" would be a good verse.
    may_be_verse = books[meant].chapter_lengths.size == 1
      and reading.numbers is :bare(_, _)
      and numbers.contains("; 1 vv.")
    meaning = :flagged(if may_be_verse { :ambiguous_numbers } else { problem })
  }

  is_listed = books.any(each => spellings(each).has(plain_name))
  if reading.numbers is :bare(_, _) and reading.fault is none and not is_listed {
    meaning = :flagged(:doubtful)
  }

  if fitting.size > 1 {
    meaning = :flagged(:ambiguous_book(fitting.map(each => books[each].name)))
  }

  // Mar is a month too.
  after_chapter = numbers.trim_chars(digits)
  has_colon = after_chapter.starts_with(":") or after_chapter.starts_with(" vv")
  if plain_name == "Mar" and not has_colon { meaning = :not_a_reference }

  ("{name} {numbers}", meaning)
}

const digits = ascii_set("0123456789")

// Whether a reading ends in a further chapter and verse that the next word could make a time of.
fn could_end_in_time(reading: Str, rest: Str) -> Bool {
  [.., before, last] = reading.split_text(" ") else return false
  (hour, minutes) = last.cut_in(ascii_set(":."))
  (before.ends_with(";") or before.ends_with(","))
    and hour.to_int() is some(0..=23)
    and minutes is some("15" | "30" | "45")
    and rest.trim_start_chars(ascii_set(" \t")).get(0) is some('A'..='Z' | 'a'..='z')
}

// Flags each reading that the text beside it casts doubt on, unless its name is already in doubt.
fn heed_neighbors(edit expected: List<Expected>, notice: Str) {
  for edit each in expected {
    if each.meaning is :flagged(:ambiguous_book(_) | :doubtful) { continue }
    if could_end_in_time(notice[each.start..each.end], notice[each.end..]) {
      each.meaning = :flagged(:ambiguous_numbers)
    }
  }
}

test "each reading of a notice is found where it stands, and is read or flagged" (
  seed: u64,
  readings: List<Reading>,
) {
  // The book and the gap are random, since generated numbers lean toward the first few.
  var rng = random.new(seed), notice = "", expected = List<Expected>()
  for reading in readings.first_items(6) {
    (text, meaning) = typed(rng.below(books.size), reading)
    if meaning is not :not_a_reference {
      expected.push(Expected { start: notice.size, end: notice.size + text.size, meaning })
    }

    notice.add("{text}{try rng.choice(gaps)}")

    // A date's numbers may be taken for a list's or a book's, which have tests of their own.
    if meaning is :not_a_reference { notice.add("\n\n") }
  }

  heed_neighbors(edit expected, notice)
  references = reader.find(notice)
  found = references.map(reference => {
    meaning: Meaning = match reference.outcome {
      :passage(passage) => :passage(passage.book, verses_read(passage))
      :flagged(problem) => :flagged(problem)
    }

    Expected { start: reference.start, end: reference.end, meaning }
  })

  expect found == expected

  // None of these gaps runs into a citation, so one is only held back if it would look like a time.
  rewritten = reader.rewrite(notice)
  expect rewritten.references == references.map(each => match each.outcome {
    :passage(passage) if could_end_in_time(passage.citation, notice[each.end..]) => Reference {
      ..each,
      outcome: :flagged(:unsafe_to_rewrite),
    }
    else => each
  })

  expect reader.find(rewritten.text).map(each => each.outcome)
    == references.map(each => each.outcome)
}
