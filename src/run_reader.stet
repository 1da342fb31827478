// Reads a run from left to right, one slash, bracket or step at a time.

part of numbers

// What a run's reader has to ask of the table, to leave the next reference its name and its number.
pub trait Names {
  // Whether the text starts with a book's name and its chapter, as "2 Cor 5" does.
  starts_reference(self, text: Str) -> Bool { false }

  // Whether it does so with the book that this run is of.
  repeats_book(self, text: Str) -> Bool { false }

  // Whether a line would start a reference, if this number stood before it.
  starts_reference_after(self, number: Int, line: Str) -> Bool { false }

  // Whether the text is just a name, such as "2 Cor", that would start one if a chapter followed.
  is_name(self, text: Str) -> Bool { false }

  // Whether it's just a name of the book that this run is of.
  is_own_name(self, text: Str) -> Bool { false }
}

// For reading numbers as if no word were a book's name.
pub data NoNames {}

pub NoNames is Names

type RunReader<Table: Names> {
  names: Table,
  // Whether a first number by itself is a chapter.
  has_chapters: Bool,
  // For verses that lack their chapter, the mark that would follow it.
  carried_mark: Mark?,
  run: Run,
  // Straight after a bracket, the joint for a number with no mark before it.
  edge: Joint?,
  // How many brackets are still open.
  unclosed: Int = 0,
  // The text from the last step that was read outside a bracket.
  at_last: Str,
  // How much text follows the last chapter and verse that could be a time.
  after_time: Int? = none,
}

// Reads as many steps as belong to one reference, and returns none if there's no number. With
// `max_steps`, it only reads how the reference opens.
pub fn read_run<Table: Names>(
  text: Str,
  take names: Table,
  max_steps: Int? = none,
  has_chapters: Bool = true,
  carried_mark: Mark? = none,
) -> Run? {
  claim if result is some(run) { run.rest.size < text.size }

  (opening, edge) = try start_run(text, has_chapters)
  after_opening = opening.rest.size
  var reader = RunReader { names, has_chapters, carried_mark, run: opening, edge, at_last: text }
  while reader.run.steps.size < (max_steps else Int.max_value()) {
    decreases reader.run.rest.size

    has_moved =
      reader.take_slash() or reader.take_closer() or reader.take_bracket() or reader.take_step()
    if not has_moved { break }
  }

  // A bracket after a name is only a reading's if more follows, unlike that of "John (9.30) 11am".
  if max_steps is none and edge is not none and reader.run.rest.size == after_opening {
    return none
  }

  reader.doubt_ending(text)
  var run = take reader.run
  if run.steps.any(step => step.is_called_chapter()) { run.mark_chapters() }
  run
}

// Reads a run's first number, or else its first bracket and the joint at that one's edge.
fn start_run(text: Str, has_chapters: Bool) -> (Run, Joint?)? {
  claim if result is some((run, _)) { run.rest.size < text.size }

  if not starts_with_digit(text) {
    bracket = try read_first_bracket(text)
    if has_chapters and first_mark(bracket.steps) is not some(:colon | :dot | :comma) {
      return none
    }

    doubts: List<Doubt> = if bracket.may_be_optional() { [] } else { [:unread_choice] }
    edge = bracket.last_joint else :conjunction
    return (Run { steps: bracket.steps, doubts, rest: bracket.rest }, edge)
  }

  // Straight after a name, the 22:15 of "Luke 22:15 Eucharist" is more likely a verse than a time.
  if is_time_or_ordinal(text, :twelve_hour) { return none }
  (first, rest) = read_step(Link { rest: text })
  (Run { steps: [first], rest }, none)
}

// The mark that shows the run's style.
fn RunReader.mark(self) -> Mark? { @carried_mark else @run.mark() }

// Takes the other number of Psalm 22/23. Like each `take_` method, it returns whether it has moved
// on.
fn RunReader.take_slash(edit self) -> Bool {
  claim if result { @run.rest.size < old @run.rest.size } else { @run.rest == old @run.rest }

  next = @run.rest.strip_prefix("/") else return false
  if not starts_with_digit(next) or @names.starts_reference(next) { return false }

  rest = read_step(Link { rest: next }).1
  @run.raise(:unread_choice)
  if @has_chapters and may_end_in_chapter(@run.steps, rest) { @run.has_two_numbers = true }
  @run.rest = rest
  @edge = none
  true
}

// Takes the end of a bracket that had another inside it.
fn RunReader.take_closer(edit self) -> Bool {
  claim if result { @run.rest.size < old @run.rest.size } else { @run.rest == old @run.rest }

  if @unclosed <= 0 { return false }
  (last_joint, _, rest) = read_closer(@run.rest) else return false
  @unclosed -= 1
  @run.rest = rest
  @edge = last_joint else :conjunction
  true
}

fn RunReader.take_bracket(edit self) -> Bool {
  claim if result { @run.rest.size < old @run.rest.size } else { @run.rest == old @run.rest }

  (outer, bracket) = read_next_bracket(@run.steps, @mark(), @run.rest) else return false
  @run.add_bracket(outer, bracket, @edge else :conjunction, @has_chapters)
  @unclosed += bracket.unclosed
  @run.rest = bracket.rest
  @edge = bracket.last_joint else :conjunction
  true
}

// Takes the next step, unless it belongs to what follows the reference.
fn RunReader.take_step(edit self) -> Bool {
  claim if result { @run.rest.size < old @run.rest.size } else { @run.rest == old @run.rest }

  text = @run.rest
  wrapped = @read_wrapped_colon(text)
  link = wrapped else @read_next_link(text) else return false
  (step, after) = read_step(link)
  is_half = is_lone_half(@run.last_step(), step, link.rest)
  if wrapped is none and not is_half and not continues(@run.last_step(), step) { return false }
  if ends_sentence(@mark(), link) or @starts_next_book(step, link.rest) { return false }
  if @stop_at_prose(step, link.rest) { return false }

  @doubt_step(step, link.rest, after)
  if wrapped is not none { @run.raise(:wrapped_verses) }
  if is_half { @run.raise(:half_without_number) }
  @run.steps.push(step)
  @run.rest = after
  @at_last = link.rest
  @edge = none
  true
}

fn RunReader.read_next_link(self, text: Str) -> Link? {
  from text

  edge = @edge else return read_link(text)
  read_link_after_bracket(@run.last_step(), edge, text)
}

// Reads a colon that ends its line, if the next line may start with the last number's verses.
fn RunReader.read_wrapped_colon(self, text: Str) -> Link? {
  from text
  claim if result is some(link) { link.rest.size < text.size }

  previous = @run.last_step()
  if previous.joint is :colon or not previous.letters.is_empty() { return none }
  after_colon = try skip_spaces(text).strip_prefix(":")
  (label, line) = split_label(try skip_to_next_line(after_colon))
  if not starts_with_digit(line) or label is some(:chapter | :chapters) { return none }

  link = Link { joint: :colon, label, rest: line }
  (step, after) = read_step(link)

  // After "5:1-12", the colon more likely introduces a list.
  may_be_verse = previous.joint is not :start | :semicolon
  is_apart = @names.starts_reference(line)
    or @starts_unknown_book(line, needs_verse: true)
    or is_time_or_date(line)
    or (may_be_verse and (prose.starts_with_count(line) or @may_number_item(step, after)))
  if is_apart { none } else { link }
}

fn continues(previous: Step, step: Step) -> Bool {
  if not step.digits.is_empty() { return true }
  if step.is_end() {
    return step.joint is :dash or (step.joint is :colon | :dot and not step.is_spaced)
  }

  not step.is_spaced and is_parts(previous.letters) and is_parts(step.letters)
}

// Whether a step, which `text` starts with, is a later half of the verse before, as in "3a and b".
fn is_lone_half(previous: Step, step: Step, text: Str) -> Bool {
  if not step.digits.is_empty() or not step.is_spaced { return false }

  // A capital is more often an initial, as in "3a, B. Smith".
  word = split_word(text).0
  half = match step.joint {
    :conjunction => word.lower_ascii()
    :comma | :dash => "{word}"
    else => return false
  }

  is_parts(previous.letters)
    and is_parts(half)
    and half != "be"
    and half.bytes.all(letter => previous.letters[previous.letters.size - 1] < letter <= 'e')
}
