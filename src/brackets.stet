// Reads the brackets among a reference's numbers, such as the other number of Psalm 22(23), or the
// optional verses of Luke 2:1-14 [15-20].

part of numbers

// A bracket that holds only steps. The marks that join it to its list may be inside it.
data Bracket {
  // The first has the joint :start, unless a mark stands before it inside the bracket.
  steps: List<Step>,
  // The mark that may stand after the last.
  last_joint: Joint?,
  // It's closed by a bracket of its own kind, and has no other inside it.
  is_matched: Bool = false,
  // How many are still open, if it's nested or never closed.
  unclosed: Int,
  is_round: Bool,
  rest: Str,
}

const bracket_marks = ascii_set("()[]")

// Reads the bracket that the text goes on with after these steps, and the link before it.
fn read_next_bracket(steps: [Step], mark: Mark?, text: Str) -> (Link?, Bracket)? {
  from text
  claim if result is some((_, bracket)) { bracket.rest.size < text.size }

  link = read_link(text)
  if link is some(outer) and ends_sentence(mark, outer) { return none }
  bracket = try read_bracket(link?.rest else skip_spaces(text))

  // It starts with a number, unless it splits a range that ends in letters, as in "1:29[-end]".
  first = bracket.steps[0]
  (joint, is_spaced) = (link?.joint else first.joint, link?.is_spaced else first.is_spaced)
  ends_range =
    joint is :dash and not is_spaced and continues(steps[steps.size - 1], Step { ..first, joint })
  if first.digits.is_empty() and not ends_range { none } else { (link, bracket) }
}

// Whether a text starts with a bracket of steps and then a number, as "(26:36-75) 27:1-54" does.
pub fn starts_with_optional_verses(text: Str) -> Bool { read_first_bracket(text) is not none }

fn read_first_bracket(text: Str) -> Bracket? {
  claim if result is some(bracket) { bracket.rest.size < text.size }

  bracket = try read_bracket(text)
  [first, _, ..] = bracket.steps else return none
  next = read_link(bracket.rest)?.rest else skip_spaces(bracket.rest)
  is_followed = bracket.unclosed == 0 and starts_with_digit(skip_opener(next) else next)
  if first.joint is :start and not first.digits.is_empty() and is_followed { bracket } else { none }
}

fn read_bracket(text: Str) -> Bracket? {
  claim if result is some(bracket) { bracket.rest.size < text.size }

  var inside = try skip_opener(text), depth = 1
  while skip_opener(skip_spaces(inside)) is some(deeper) {
    decreases inside.size

    inside = deeper
    depth += 1
  }

  var link = read_link(inside) else Link { rest: skip_spaces(inside) }
  is_round = text.starts_with("(")
  var steps = List<Step>(), rest = inside
  loop {
    decreases link.rest.size

    (step, after) = read_step(link)
    is_step = match step.letters[..] {
      "" => not step.digits.is_empty()
      "f" | "ff" | "end" => true
      else => is_parts(step.letters)
    }

    if not is_step { break }
    steps.push(Step { ..step, bracketing: if steps.is_empty() { :opening } else { :inside } })
    rest = after

    if read_closer(rest) is some((last_joint, closer, after_closer)) {
      is_matched = depth == 1 and is_round == (closer == ')')
      return Bracket {
        steps,
        last_joint,
        is_matched,
        unclosed: depth - 1,
        is_round,
        rest: after_closer,
      }
    }

    link = read_link(rest) else break
  }

  // It's prose if words follow its numbers, or if it's closed after something else.
  if steps.is_empty() or starts_with_letter(skip_spaces(rest)) { return none }
  if rest.find_in(bracket_marks) is some(at) and rest[at] is ')' | ']' { return none }
  Bracket { steps, last_joint: none, unclosed: depth, is_round, rest }
}

// Reads a number that's alone in a bracket, if a line breaks before that or inside it.
pub fn read_wrapped_bracket(text: Str) -> (Int, Str)? {
  inside = try skip_opener(skip_to_next_line(text) else skip_spaces(text))
  (digits, after) = split_digits(skip_to_next_line(inside) else skip_spaces(inside))
  (none, _, rest) = try read_closer(skip_to_next_line(after) else after) else return none
  if text[..text.size - rest.size].has('\n') { (try digits.to_int(), rest) } else { none }
}

fn skip_opener(text: Str) -> Str? { text.strip_prefix("(") else text.strip_prefix("[") }

// Reads a closing bracket, and the mark that may stand before it.
fn read_closer(text: Str) -> (Joint?, u8, Str)? {
  claim if result is some((_, _, rest)) { rest.size < text.size }

  (mark, after_mark) = split_mark(skip_spaces(text))
  at_closer = skip_spaces(after_mark)
  rest = try (at_closer.strip_prefix(")") else at_closer.strip_prefix("]"))
  (mark, at_closer[0], rest)
}

fn Bracket.may_be_optional(self) -> Bool {
  @is_matched and @last_joint is not some(:colon | :dash) and not has_only_times(@steps)
}

// Takes a bracket for optional verses, for a psalm's other number or for some other choice.
fn Run.add_bracket(
  edit self,
  outer: Link?,
  take bracket: Bracket,
  edge: Joint,
  has_chapters: Bool,
) {
  previous = @steps[@steps.size - 1]
  if has_chapters and outer is none {
    if bracket.steps[0].joint is :start and may_end_in_chapter(@steps, bracket.rest) {
      @has_two_numbers = true
    }

    // After a whole chapter, it can only be the other number.
    if @steps.size == 1 {
      if @pair is none and previous.letters.is_empty() and bracket.lone_number() is some(other) {
        @pair = (previous.digits, other)
      } else {
        @raise(:unread_choice)
      }

      return
    }
  }

  match bracket.joined_steps(previous, outer, edge) {
    some(steps) => @steps.extend(steps)
    none => @raise(:unread_choice)
  }
}

// Whether the last step may be a chapter. `rest` follows the bracket or the slash that's after it.
fn may_end_in_chapter(steps: [Step], rest: Str) -> Bool {
  joint = steps[steps.size - 1].joint
  joint is :start | :semicolon
    or (steps.size == 2 and joint is :dash | :conjunction)
    or rest.starts_with(":")
}

// The number in a round bracket that has nothing else.
fn Bracket.lone_number(take self) -> Str? {
  [Step { joint: :start, digits, letters: "", .. }] = @steps else return none
  if @is_round and @is_matched and @last_joint is none { digits } else { none }
}

// Returns a bracket's steps, joined to the step before it. `outer` is the link between them, and
// `edge` is the joint if there's none. It returns none if they can't be a part of that list.
fn Bracket.joined_steps(take self, previous: Step, outer: Link?, edge: Joint) -> List<Step>? {
  from self

  if not @may_be_optional() { return none }

  var steps = take @steps
  edit first = steps[0]
  if outer is some(link) {
    if first.joint is not :start and not first.is_divided_by_word() { return none }

    first.joint = joint_at_edge(previous, link.joint, link.label)
    first.is_spaced = link.is_spaced
    first.is_set_off = link.is_set_off
    first.label = first.label else link.label
  } else if first.joint is :start {
    first.joint = edge
    first.is_spaced = true
  } else {
    first.joint = joint_at_edge(previous, first.joint, first.label)
    if first.joint is :colon { return none }
  }

  steps
}

// The "vv." of "2:1-14 (vv. 15-20)" starts an item, since the number before it is no chapter.
fn joint_at_edge(previous: Step, joint: Joint, label: Label?) -> Joint {
  starts_item = joint is :colon and label is some(:verse) and previous.joint is :colon | :dash
  if starts_item { :conjunction } else { joint }
}

// Reads the link after a bracket. Its `edge` is the joint for a number that has no mark before it.
fn read_link_after_bracket(previous: Step, edge: Joint, text: Str) -> Link? {
  from text
  claim if result is some(link) {
    link.rest.size < text.size or (link.rest.size == text.size and starts_with_digit(link.rest))
  }

  if read_link(text) is some(link) {
    return Link { ..link, joint: joint_at_edge(previous, link.joint, link.label) }
  }

  rest = skip_spaces(text)
  if starts_with_digit(rest) { Link { joint: edge, is_spaced: true, rest } } else { none }
}

// Whether the steps could all be quarter hours, as in 7.30-8.30.
fn has_only_times(steps: [Step]) -> Bool {
  steps.chunks(2).all(
    time => time is [hour, minutes]
      and hour.digits.to_int() is some(0..=23)
      and minutes.joint is :colon | :dot
      and not minutes.is_spaced
      and prose.read_quarter(minutes.digits) is not none
      and time.all(step => step.letters.is_empty() and step.label is none)
  )
}

// Whether any of a citation's brackets would be flagged for holding only quarter hours.
pub fn has_bracket_of_times(citation: Str) -> Bool {
  any at in 0..citation.size {
    citation[at] == '['
      and read_bracket(citation[at..]) is some(bracket)
      and has_only_times(bracket.steps)
  }
}
