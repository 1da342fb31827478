// Looks at the words after a reference, for the rest of a range that couldn't be read with it. A
// line break or an unusual wording leaves some, as in "1:29 through to the last verse".

import unicode
import ./lexing { is_space, skip_spaces, skip_token, split_word, starts_with_digit }
import ./numbers { Run }
import ./wording { read_label, skip_words }

// The words that a range is spelled out with. A bare "end" stands in for a number.
type Word = to | also | of | number | label | the_end

// That's enough for "and from the verse 3 on through to the very last verse".
const max_words = 12

// `has_chapter_word` says whether the word "chapter" stands before the run.
pub fn stops_short(run: Run, has_chapter_word: Bool) -> Bool {
  words = range_words(run.rest)
  first = words.first() else return false

  // As in "to 12 of chapter 2", which has more to say of where it ends.
  if words is [:of, :label, ..] | [:label, :number, ..] and run.ends_worded_range() { return true }

  has_range = any at in 1..words.size {
    words[at - 1] is :to and words[at] is :number | :label | :the_end
  }

  // A number that starts a line or follows a comma may be a time, as in "9 to 11 am".
  is_run_worded = has_chapter_word or run.steps.any(step => step.label is not none)
  has_range
    and (words.has(:label) or words.has(:the_end) or (is_run_worded and first is not :number))
}

// Returns the words at the start of the text that could be a range's, up to the end of a sentence.
fn range_words(text: Str) -> List<Word> {
  var words = List<Word>(), rest = text, has_the = false
  for _ in 0..max_words {
    (gap, at_word) = unicode.split_prefix_where(rest, is_gap)
    after = skip_token(at_word)
    word = at_word[..at_word.size - after.size]
    line_breaks = gap.count("\n")
    if line_breaks > 1 or (line_breaks == 1 and starts_heading(at_word)) { break }

    rest = after
    match word.lower_ascii() {
      "to" | "through" => words.push(:to)
      "and" => words.push(:also)
      "end" => words.push(if has_the { :the_end } else { :number })
      "the" => has_the = true
      // As in "in the chapter house".
      "in" if skip_words(after, "the chapter") is not none => break
      "of" | "in" => words.push(:of)
      "from" | "up" | "on" | "next" | "last" | "very" => {}
      other if read_label(other) is not none => {
        words.push(:label)
        rest = after.trim_prefix(".")
      }
      else => if is_number(word) { words.push(:number) } else { break }
    }
  }

  words
}

// As in "To the end of the earth", but not "To the end of chapter 2".
fn starts_heading(line: Str) -> Bool {
  if not line.starts_with("To") { return false }
  rest = skip_words(line, "to the end of") else return false
  noun = split_word(skip_spaces(skip_words(rest, "the") else rest)).0
  read_label(noun.lower_ascii()) is none
}

// As in 12, 3a or 2:12, but not 1Cor.
fn is_number(word: Str) -> Bool {
  starts_with_digit(word) and word.bytes.all(byte => byte is '0'..='9' | ':' | '.' | 'a'..='f')
}

fn is_gap(c: Char) -> Bool {
  is_space(c) or c is '\t' | '\r' | '\n' | ',' | ';' | '(' | '[' | '-' | '–' | '—'
}
