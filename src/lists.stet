// Follows the numbers of a list along a line, as in "1. Is 42:1-4; 2. Mk 1:1", to tell when a
// reference has taken the next one.

import unicode
import ./lexing { is_space, skip_token, split_digits }

// Each number that has stood outside the references on this line, with the "." or ")" after it.
pub type ListNumbers { seen: Set<(Int, u8)> = Set() }

pub fn ListNumbers.new() -> ListNumbers { ListNumbers {} }

// Reads on through text that has no reference.
pub fn ListNumbers.pass_prose(edit self, text: Str) {
  var rest = @last_line(text)
  while not rest.is_empty() {
    if read_list_number(rest) is some(item) { @seen.add(item) }
    rest = skip_token(rest)
  }
}

// Reads on through the reference that's the first `size` bytes of the text, and returns whether its
// last number may be the list's next.
pub fn ListNumbers.pass_reference(edit self, text: Str, size: Size) -> Bool {
  (before, digits) = unicode.split_suffix_where(@last_line(text[..size]), c => c.is_digit())
  (number, mark) = read_list_number(text[size - digits.size..]) else return false
  is_spaced = not unicode.split_suffix_where(before, is_space).1.is_empty()
  if not is_spaced or not @seen.has((number - 1, mark)) { return false }

  // The item after it mustn't join its reference either.
  @seen.add((number, mark))
  true
}

// Returns the text's last line, and forgets the numbers if that's a new one.
fn ListNumbers.last_line(edit self, text: Str) -> Str {
  from text

  line = text.cut_last('\n').1 else return text
  @seen = Set()
  line
}

fn read_list_number(text: Str) -> (Int, u8)? {
  (digits, rest) = split_digits(text)
  mark = try rest.get(0)

  // The 1 of 1.5 isn't a token by itself.
  if mark is not '.' | ')' or skip_token(text).size < rest.size { return none }
  (try digits.to_int(), mark)
}
