import ./sample { spelled_out }

fn resolved(items: [Item], chapter: Int? = none) -> Text {
  spelled_out(resolve(items, chapter, [10, 20, 5]))
}

fn at(chapter: Int, number: Int, parts: Str = "") -> Point { Point { chapter, number, parts } }

fn bare(number: Int, parts: Str = "") -> Point { Point { chapter: none, number, parts } }

fn item(start: Point, extent: Extent = :alone) -> Item { Item { start, extent } }

test "a chapter is carried along a list, which keeps its order, its gaps and its repeats" {
  items = [item(at(2, 7), :to(bare(9, "a"))), item(bare(1)), item(bare(1)), item(bare(15, "bc"))]
  expect resolved(items) == "2:7-2:9a 2:1-2:1 2:1-2:1 2:15bc-2:15bc"
}

test "a range that crosses into a chapter carries that one on" {
  expect resolved([item(at(1, 9), :to(at(2, 3))), item(bare(12))]) == "1:9-2:3 2:12-2:12"
  expect resolved([item(bare(1), :to(at(2, 3))), item(bare(12))]) == "1:1-2:3 2:12-2:12"
}

test "a bare number is a whole chapter until there's a chapter to carry" {
  expect resolved([item(bare(3)), item(bare(1), :to(bare(2)))]) == "3:1-3:5 1:1-2:20"
  expect resolved([item(bare(3))], 1) == "1:3-1:3"
}

test "a range may end without a number" {
  expect resolved([item(at(1, 4), :to_end(none))]) == "1:4-1:10"
  expect resolved([item(at(1, 4), :to_end(3))]) == "1:4-3:5"
  expect resolved([item(at(1, 4), :to_next)]) == "1:4-1:5"
  expect resolved([item(bare(2), :to_end(3))]) == "2:1-3:5"
  expect resolved([item(bare(1), :to_next)]) == "1:1-2:20"
  expect resolved([item(at(1, 4, "a"), :to_parts("c"))]) == "1:4a-1:4c"
}

test "one bad item refuses the list" {
  expect resolved([item(at(1, 1)), item(bare(11))]) fails :no_such_verse(1, 11)
  expect resolved([item(at(1, 10), :to_next)]) fails :no_such_verse(1, 11)
  expect resolved([item(bare(2), :to(bare(4)))]) fails :no_such_chapter(4)
  expect resolved([item(bare(2, "a"))]) fails :unreadable
  expect resolved([
    item(bare(2), each(:to(bare(3, "a")), :to_parts("b"), :to_end(none))),
  ]) fails :unreadable
  expect resolved([item(at(1, Int.max_value()), :to_next)]) fails :unreadable
}
