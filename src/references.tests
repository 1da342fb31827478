import ./sample

// Every call checks its citations with this, so it mustn't accept one that it only partly read.
test "a citation is read only if it's one whole passage" {
  canon = Canon.new(sample.books)
  selection = read_citation(canon, "Mark 1:1-3a, 7") else panic("it isn't read")
  expect sample.books[selection.book].name == "Mark"
  expect sample.spelled_out(selection.ranges) == "1:1-1:3a 1:7-1:7"
  expect read_citation(canon, each("Mark 1:1 7", "Mark 1:1,", " Mark 1:1", "Mark 17:1", "")) is none
}
