// Recognizes the other numbers that a parish notice is full of: times, dates and counts.

import unicode
import ./lexing {
  first_char, is_letter, is_space, skip_blanks, skip_spaces, split_digits, split_word,
  starts_with_letter,
}
import ./wording { read_label }

// Only a time with minutes can be past 12.
pub table Dial     | last_hour: Int {
  twelve_hour      | 12
  twenty_four_hour | 23
}

// Services start at the quarter hours.
pub type Quarter = on_the_hour | past_the_hour

pub table read_quarter(minutes: Str) -> Quarter? {
  "00"                 => :on_the_hour
  "15" or "30" or "45" => :past_the_hour
  else                 => none
}

// The quarter hour that a time or a range of times ends in.
fn last_quarter(clock: Str) -> Quarter? {
  minutes = clock.last_bytes(3)
  read_quarter(try (minutes.strip_prefix(":") else minutes.strip_prefix(".")))
}

// As in 10am, 9.30 a.m., 7-8:30 pm or 10:30 Mass. A bare 10:30 can't be told from a verse.
pub fn starts_with_time(text: Str, dial: Dial) -> Bool {
  var rest = skip_clock(text, dial) else return false
  if (rest.strip_prefix("-") else rest.strip_prefix("–")) is some(after_dash) {
    rest = skip_clock(after_dash, dial) else return false
  }

  unit = skip_spaces(rest)
  if split_word(unit).0.lower_ascii() is "mass" | "service" | "eucharist" {
    return last_quarter(text[..text.size - rest.size]) is not none
  }

  // Am isn't here, since it's Amos.
  split_word(unit).0 is "am" | "pm" | "AM" | "PM" | "noon"
    or ["a.m", "p.m", "A.M", "P.M", "o'clock", "o’clock"].any(start => unit.starts_with(start))
}

// Whether the text ends with an hour from 1 to 12, and any minutes and spaces.
pub fn ends_with_hour(text: Str) -> Bool {
  trimmed = unicode.split_suffix_where(text, is_space).0
  token = unicode.split_suffix_where(trimmed, c => c.is_digit() or c is ':' | '.').1
  clock = unicode.split_prefix_where(token, c => not c.is_digit()).1

  // The 1 of R1 is no hour.
  letters = unicode.split_suffix_where(trimmed.trim_suffix(clock), is_letter).1
  letters.is_empty()
    and split_digits(clock).0.to_int() != 0
    and skip_clock(clock, :twelve_hour) is some("")
}

pub fn skip_clock(text: Str, dial: Dial) -> Str? {
  from text

  (digits, rest) = split_digits(text)
  hour = try digits.to_int()
  if hour <= dial.last_hour and skip_minutes(rest) is some(after_minutes) { return after_minutes }
  if hour <= 12 { rest } else { none }
}

// Skips what could be a service's time, which is a quarter hour with a word after it. One that's on
// the hour needs no doubt, since it's flagged anyway for its verse 0.
pub fn skip_quarter_hour(text: Str) -> Str? {
  rest = try skip_clock(text, :twenty_four_hour)
  is_quarter = last_quarter(text[..text.size - rest.size]) is some(:past_the_hour)
  if is_quarter and starts_with_letter(skip_blanks(rest)) { rest } else { none }
}

fn skip_minutes(text: Str) -> Str? {
  (minutes, rest) = split_digits(try (text.strip_prefix(":") else text.strip_prefix(".")))
  if minutes.size == 2 { rest } else { none }
}

// As in 3rd, which is no verse whatever follows it.
pub fn starts_with_ordinal(text: Str) -> Bool {
  split_word(split_digits(text).1).0.lower_ascii() is "st" | "nd" | "rd" | "th"
}

// As in 7 January. In "7 January 10", the month has a day of its own.
pub fn starts_with_date(text: Str) -> Bool {
  after_month = skip_day_and_month(text) else return false
  split_digits(after_month).0.size is not 1 | 2 or starts_with_time(after_month, :twenty_four_hour)
}

// This also takes in "7 January 10:30", which can't be told from the "7 Mar 10:30" of Mark.
pub fn may_start_date(text: Str) -> Bool {
  after_month = skip_day_and_month(text) else return false
  starts_with_date(text) or skip_minutes(split_digits(after_month).1) is not none
}

fn skip_day_and_month(text: Str) -> Str? {
  (month, rest) = split_word(skip_spaces(split_digits(text).1))
  if is_month(month) { skip_spaces(rest.trim_prefix(".")) } else { none }
}

const months: List<Text> = [
  "January", "February", "March", "April", "May", "June", "July", "August", "September", "October",
  "November", "December",
]

pub fn is_month(word: Str) -> Bool {
  word.size >= 3
    and months.any(month => month.starts_with(word) or month.upper_ascii().starts_with(word))
}

// What stands before a word that may be counted.
pub type Amount = number | range

// As in 2 hymns.
pub fn starts_with_count(text: Str) -> Bool {
  after_number = split_digits(text).1
  first_char(after_number) is some(c) and is_space(c) and starts_with_counted(after_number, :number)
}

// Whether the text after an amount says what it counts, as in "2-3 hymns" but not "1-9 is read".
pub fn starts_with_counted(text: Str, amount: Amount) -> Bool {
  at_word = skip_spaces(text)
  first_char(at_word) is some(c)
    and unicode.is_lower(c)
    and may_be_counted(split_word(at_word).0, amount)
}

fn may_be_counted(word: Str, amount: Amount) -> Bool {
  match word {
    "and" | "or" | "to" | "through" => false
    // It may be "versus", so it's the one word for verse that always makes a count.
    "vs" => true
    // A reference goes on with these after a number, but "2-3 verses" is a count.
    "f" | "ff" => amount is :range
    _ if read_label(word) is some(:verse) => amount is :range
    // These say something of a shorter form, as in "or 1-9 if it's late".
    "is" | "are" | "may" | "can" | "will" | "if" | "when" | "for" | "instead" | "only" =>
      amount is :number
    else => true
  }
}
