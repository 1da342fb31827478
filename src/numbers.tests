import ./book_runs { read_numbers }
import ./canon { Canon }
import ./sample

const sample_canon = Canon.new(sample.books) catch _ { panic("the sample table is refused") }

table symbol(joint: Joint) -> Str {
  :start       => ""
  :colon       => ":"
  :dot         => "."
  :comma       => ","
  :semicolon   => ";"
  :conjunction => "&"
  :dash        => "-"
}

// Shows the steps, with _ for a spaced joint, and then | and the text that's left.
fn shown(text: Str) -> Text {
  run = read_numbers(sample_canon, sample_canon.books_named("matthew"), text) else return "none"
  steps = run.steps.map(step => {
    space = if step.is_spaced { "_" } else { "" }
    "{symbol(step.joint)}{space}{step.digits}{step.letters}"
  })

  "{steps.join("")}|{run.rest}"
}

expect shown("5:1-3a, 7; 6,2.4") == "5:1-3a,_7;_6,2.4|"
expect shown("5 : 1 – 12A") == "5:_1-_12a|"
expect shown("1:1—2:2--3") == "1:1-2:2-3|"
expect shown("five") == "none"

test "words may join numbers" {
  expect shown(each("3v16", "3 v. 16", "3, verse 16", "3: vv 16")) == "3:16|"
  expect shown("3:1 to 4, and 7 & 9; and 4") == "3:1-_4&_7&_9;_4|"
}

test "a step may be only letters" {
  expect shown("1.29-end") == "1.29-end|"
  expect shown("1:3a-c") == "1:3a-c|"
  expect shown("1:3 ff.") == "1:3ff|."
  expect shown("1:3a, a psalm") == "1:3a|, a psalm"
  expect shown("1:3,end of Mass") == "1:3|,end of Mass"
  expect shown("1,3. End of Mass") == "1,3|. End of Mass"
  expect shown("1:3, end of Mass") == "1:3|, end of Mass"
}

test "punctuation that leads to no number is left in the text" {
  rest = each(".", ", and then", "; ", " - Gospel", ": The Lord", " and", " to be read", " 7")
  expect shown("5:1{rest}") == "5:1|{rest}"
}

test "a list wraps onto the next line only after a dangling mark" {
  expect shown("5:1,\r\n  7-\n9") == "5:1,_7-_9|"
  rest = each("\n7", ".\n7", ",\n\n7", " -\n7", "\n- 7")
  expect shown("5:1{rest}") == "5:1|{rest}"
}

test "the next book keeps its number" {
  joint = each(", ", ",", "; ", ";", " and ", " - ", ". ")
  expect shown("5:1{joint}2 Cor 3") == "5:1|{joint}2 Cor 3"
  expect shown("2 Cor 3") == "none"
}

test "a verse isn't taken for the next book's number" {
  joint = each(":", ",", ".", "-")
  expect shown("5{joint}2 Cor 3") == "5{joint}2| Cor 3"
}

test "a full stop ends a reference, unless its style spaces its dots" {
  expect shown("5:1. 3") == "5:1|. 3" and shown("5.1. 3") == "5.1|. 3"
  expect shown("5,1. 3") == "5,1._3|" and shown("5. 1-6. 2") == "5._1-6._2|"
}
