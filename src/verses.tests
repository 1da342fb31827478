const lengths = [10, 20, 5]

fn check(first: (Int, Int, Str), last: (Int, Int, Str)) {
  check_range(lengths, Range {
    first: Verse { chapter: first.0, number: first.1, parts: first.2 },
    last: Verse { chapter: last.0, number: last.1, parts: last.2 },
  })
}

test "a range may reach from a book's first verse to its last" {
  check((1, 1, ""), (3, 5, ""))
  check((2, 20, ""), (2, 20, ""))
  check((1, 10, "b"), (2, 1, "a"))
}

test "both ends of a range have to exist" {
  expect check((0, 1, ""), (1, 1, "")) fails :no_such_chapter(0)
  expect check((1, 1, ""), (4, 1, "")) fails :no_such_chapter(4)
  expect check((1, 0, ""), (1, 1, "")) fails :no_such_verse(1, 0)
  expect check((1, 11, ""), (2, 1, "")) fails :no_such_verse(1, 11)
  expect check((2, 1, ""), (3, 6, "")) fails :no_such_verse(3, 6)
}

test "a range has to run forwards, even inside one verse" {
  check((1, 3, "a"), (1, 3, "c"))
  expect check((2, 1, ""), (1, 9, "")) fails :backwards
  expect check((1, 4, ""), (1, 3, "")) fails :backwards
  expect check((1, 3, "b"), (1, 3, "a")) fails :backwards
  expect check((1, 3, "ac"), (1, 3, "b")) fails :backwards
  expect check((1, 3, "b"), (1, 3, "")) fails :backwards
  expect check((1, 3, ""), (1, 3, "b")) fails :backwards
  expect check((1, 3, "ab"), (1, 3, "b")) fails :backwards
}
