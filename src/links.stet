// Reads one step of a run: the marks or the words that link it to the step before, and then its
// number and its letters.

part of numbers

// All that stands between one step's number and the next, and the text from the next.
data Link {
  joint: Joint = :start,
  is_spaced: Bool = false,
  label: Label? = none,
  is_set_off: Bool = false,
  rest: Str,
}

fn read_link(text: Str) -> Link? {
  claim if result is some(link) { link.rest.size < text.size }

  at_mark = skip_spaces(text)
  (mark, after_mark) = split_mark(at_mark)
  var next = skip_spaces(after_mark)

  // A list may wrap onto the next line, if its last mark shows that there's more.
  is_dangling =
    mark is some(:comma | :semicolon) or (mark is some(:dash) and at_mark.size == text.size)
  if is_dangling { next = skip_line_break(next) else next }

  (word, after_word) = split_word(next)
  match worded_joint(mark, word.lower_ascii()) {
    some(:colon) => Link {
      joint: :colon,
      label: :verse,
      is_set_off: mark is some(:comma | :semicolon),
      rest: skip_spaces(after_word.trim_prefix(".")),
    }
    some(joint) => {
      (label, rest) = split_label(skip_spaces(after_word))
      Link { joint, is_spaced: true, label, rest }
    }
    none => {
      joint = try mark
      (label, rest) = if joint is :dash | :conjunction { split_label(next) } else { (none, next) }

      // A long dash sets a phrase apart as a space would, as in "24:14—the end will come".
      is_spaced = at_mark.size < text.size
        or next.size < after_mark.size
        or (at_mark.starts_with("—") and skip_the_end(next) is not none)
      Link { joint, is_spaced, label, rest }
    }
  }
}

fn skip_link(text: Str) -> Str? {
  link = try read_link(text)
  if link.joint is :dash | :conjunction { link.rest } else { none }
}

fn read_step(link: Link) -> (Step, Str) {
  claim result.1.size <= link.rest.size
  claim if starts_with_digit(link.rest) { result.1.size < link.rest.size }

  Link { joint, is_spaced, label, is_set_off, rest: text } = link
  (digits, after_digits) = split_digits(text)
  if digits.is_empty() and skip_the_end(text) is some(rest) {
    return (Step { joint, is_spaced, digits, letters: "end" }, rest)
  }

  (letters, rest) = split_suffix(after_digits)
  (Step { joint, is_spaced, label, is_set_off, digits, letters: letters.lower_ascii() }, rest)
}

// Splits off the letters that belong to a number.
fn split_suffix(text: Str) -> (Str, Str) {
  (word, after_word) = split_word(skip_spaces(text))

  // A capital F by itself is more often an initial.
  if word is "f" | "ff" | "FF" {
    has_own_dot = [".,", ".;", ". and ", ". &", ". or "].any(start => after_word.starts_with(start))
    return (word, if has_own_dot { after_word.trim_prefix(".") } else { after_word })
  }

  if not starts_with_letter(text) { return ("", text) }

  // The v of 3v16 is a link.
  if read_link(text) is some(link) and link.joint is :colon and starts_with_digit(link.rest) {
    return ("", text)
  }

  unicode.split_prefix_where(text, c => c is 'a'..='z' | 'A'..='Z')
}

// Parts are lettered in order, as in 4bcd. They start early in the alphabet, since f means "and the
// following verse".
pub fn is_parts(letters: Str) -> Bool {
  letters.get(0) is some('a'..='e')
    and letters != "am"
    and every i in 1..letters.size { letters[i - 1] < letters[i] }
}

// Skips a dash, and the line break after it if there's one.
pub fn skip_dash(text: Str) -> Str? {
  (mark, rest) = split_mark(text)
  if mark is some(:dash) { skip_line_break(skip_spaces(rest)) else rest } else { none }
}

// Whether the text starts with a comma or a dash and then a number, which may be on the next line.
pub fn starts_with_further_number(text: Str) -> Bool {
  (mark, after_mark) = split_mark(skip_spaces(text))
  next = skip_spaces(after_mark)
  mark is some(:comma | :dash) and starts_with_digit(skip_line_break(next) else next)
}

// Skips the next line's indent too.
fn skip_line_break(text: Str) -> Str? {
  skip_spaces(try (text.strip_prefix("\r\n") else text.strip_prefix("\n")))
}

// Skips the spaces and tabs on both sides of the break too.
fn skip_to_next_line(text: Str) -> Str? { skip_blanks(try skip_line_break(skip_blanks(text))) }

fn split_mark(text: Str) -> (Joint?, Str) {
  if text.strip_prefix("--") is some(rest) { return (:dash, rest) }
  if first_char(text) is some(c) and marked_joint(c) is some(joint) {
    return (joint, text[c.utf8_size()..])
  }

  (none, text)
}

table marked_joint(mark: Char) -> Joint? {
  ':'        => :colon
  '.'        => :dot
  ','        => :comma
  ';'        => :semicolon
  '&' or '+' => :conjunction
  '-' or '\u{2010}'..='\u{2015}' or '\u{2212}' => :dash
  else       => none
}

fn worded_joint(mark: Joint?, word: Str) -> Joint? {
  match (mark, word) {
    (none | some(:comma | :colon | :semicolon), _) if read_label(word) is some(:verse) => :colon
    (none | some(:comma), "and") => :conjunction
    (some(:semicolon), "and") => :semicolon
    (none, "to" | "through") => :dash
    else => none
  }
}
