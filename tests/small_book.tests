// Tries every small number in the forms that can mean two things, against a list of their meanings.

import /src/canon { Book }
import /src/references { Reference }
import /src/verses { Range, Verse }
import ./readings { joined }
import ./tables { reader_of }

const lengths: List<Int> = [4, 5, 2, 5]

const reader = reader_of([Book { name: "1 Esdras", aliases: [], chapter_lengths: lengths }])

// A chapter and a verse.
type Place = (Int, Int)
type Span = (Place, Place)

fn exists(place: Place) -> Bool { 1 <= place.1 <= (lengths.get(place.0 - 1) else 0) }

fn end_of(chapter: Int) -> Place { (chapter, lengths.get(chapter - 1) else 0) }

fn chapters(first: Int, last: Int) -> Span { ((first, 1), end_of(last)) }

fn only(place: Place) -> Span { (place, place) }

fn verse(place: Place) -> Verse { Verse { chapter: place.0, number: place.1 } }

// Expects the one meaning that the book has, and a flag if it has none or several.
fn expect_only_meaning(numbers: Str, meanings: [List<Span>]) {
  existing = meanings.filter(
    spans => spans.all(((first, last)) => exists(first) and exists(last) and first <= last)
  )
  text = "1 Esdras {numbers}"
  [Reference { start: 0, end, outcome }] = reader.find(text) else panic("not one reference: {text}")
  expect end == text.size
  match existing {
    [] => expect outcome is :flagged(:no_such_chapter(_) | :no_such_verse(_, _) | :backwards)
    [spans] => {
      :passage(passage) = outcome else panic("{text} is flagged")
      expect passage.ranges
        == joined(spans.map(((first, last)) => Range { first: verse(first), last: verse(last) }))
    }
    else => expect outcome == :flagged(:ambiguous_numbers)
  }
}

test "a comma and a space divide a chapter from its verse, unless the next chapter follows" {
  (a, b, c) = (each(0..7), each(0..7), each(0..7))
  var meanings: List<List<Span>> = [[((a, b), (a, c))]]
  if b == a + 1 { meanings.push([chapters(a, a), chapters(b, c)]) }
  expect_only_meaning("{a}, {b}-{c}", meanings)
  expect_only_meaning("{a},{b}-{c}", meanings[..1])
}

test "a second comma and space may cross a chapter, or start another item" {
  (a, b, c, d) = (each(1..5), each(1..7), each(1..7), each(1..7))
  var meanings: List<List<Span>> = [[((a, b), (c, d))]]
  if c < d { meanings.push([((a, b), (a, c)), only((a, d))]) }
  if c < d and b == a + 1 {
    meanings.push([chapters(a, a), chapters(b, c), chapters(d, d)])
  }

  expect_only_meaning("{a}, {b}-{c}, {d}", meanings)
}

test "a number after a semicolon is a chapter, or a later verse" {
  (a, b, c) = (each(1..5), each(0..7), each(0..7))
  var meanings: List<List<Span>> = [[only((a, b)), chapters(c, c)]]
  if b < c { meanings.push([only((a, b)), only((a, c))]) }
  expect_only_meaning("{a}:{b}; {c}", meanings)
}

test "whole chapters before a chapter's verses don't make those chapters too" {
  (a, b, c, d) = (each(1..5), each(1..6), each(1..6), each(1..6))
  (lead, span) = each(("{a} and", chapters(a, a)), ("1-{a},", chapters(1, a)))
  var meanings: List<List<Span>> = [[span, ((b, c), (b, d))]]
  expect_only_meaning("{lead} {b}{each(":", ".")}{c}-{d}", meanings)

  // A comma could also go on with the list of chapters, if they're in order.
  if lead.ends_with("and") {
    if a < b < c { meanings.push([span, chapters(b, b), chapters(c, d)]) }
    expect_only_meaning("{lead} {b}{each(",", ", ")}{c}-{d}", meanings)
  }
}

test "a range that names its book twice has one meaning" {
  (a, b, c, d) = (each(1..5), each(1..4), each(1..6), each(1..4))
  mark = each(":", ".", ",")
  expect_only_meaning("{a}:{b}-1 Esdras {c}{mark}{d}", [[((a, b), (c, d))]])
  expect_only_meaning("{a}{mark}{b}-1 Esdras {c}", [[((a, b), end_of(c))]])
  expect_only_meaning("{a}-1 Esdras {c}", [[chapters(a, c)]])
}

test "a line break after a dash never changes a range" {
  (first, last) = (each("1", "1:2", "1,2", "1.2a"), each("2", "2:3", "2,3", "2.3", "3:9"))
  (dash, name) = (each("-", "–", "--"), each("", "1 Esdras ", "I Esd. "))
  line_break = each("\n", "\r\n", " \n  ")
  whole = reader.find("1 Esdras {first}{dash}{name}{last}")
  wrapped = reader.find("1 Esdras {first}{dash}{line_break}{name}{last}")
  expect wrapped.map(each => each.outcome) == whole.map(each => each.outcome)
}

test "a line break after a chapter's colon is flagged, wherever the chapter stands" {
  before = each("2", "chapter 2", "1:1; 2", "1:1, 2", "1:1-2", "1 and 2", "1:1-1 Esdras 2")
  line_break = each("\n", "\r\n", " \n  ", "\n\t")
  typed = "1 Esdras {before}:{line_break}{each("3", "3-4", "3a, 5", "vv. 3-4")}"
  expect reader.find("{typed}.")
    == [Reference { start: 0, end: typed.size, outcome: :flagged(:unreadable) }]
}
