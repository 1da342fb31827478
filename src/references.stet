// Finds every reference in a notice.

part promises

import ./canon { Canon }
import ./citation { cite }
import ./joining { are_joined_from, are_required_joined, have_same_verses, join }
import ./lexing { is_blank_at, is_rest, skip_token }
import ./lists { ListNumbers }
import ./mention {
  Mention, Selection, read_alternative, read_mention, read_overlapping_title, read_titled_mention,
  typed_key, read_typed_run,
}
import ./numbers { Mark, Step, has_bracket_of_times }
import ./ordinary_words { is_am_of_time }
import ./problem { Problem }
import ./typed { spell_ranges }
import ./verses { Range }

pub data Passage {
  // The book's place in the table, from 0.
  book: Size,
  // In the order that they're to be read, and joined as the citation shows them.
  ranges: List<Range>,
  // For a psalm that was typed with two numbers, the one that isn't the table's.
  other_number: Int?,
  citation: Text,
}

pub type Outcome = passage(Passage) | flagged(Problem)

// The reference is the bytes of the text from `start` up to `end`.
pub data Reference { start: Size, end: Size, outcome: Outcome }

pub fn find(canon: Canon, text: Str) -> List<Reference> {
  claim terminates
  claim are_in_place(result, text)
  claim has_no_guessed_book(result, canon, text)
  claim heed_titles(result, canon, text)
  claim is_plain(canon, text, end_before(result, result.size), text.size)
  claim every reference in result { reference.is_faithful(canon, text) }

  var references = List<Reference>(), list = ListNumbers(), next = next_mention(canon, text, 0)
  while next is some(bare) {
    decreases text.size - end_before(references, references.size)

    // Each promise holds of the references so far, and the next mention can't break it.
    invariant are_in_place(references, text)
    invariant has_no_guessed_book(references, canon, text) and heed_titles(references, canon, text)
    invariant every reference in references { reference.is_faithful(canon, text) }
    invariant match next {
      some(coming) => may_follow(coming, references, canon, text)
      none => is_plain(canon, text, end_before(references, references.size), text.size)
    }

    start = text.size - bare.text.size
    end = text.size - bare.run.rest.size
    mention = in_context(canon, bare, text[(references.last()?.end else 0)..start], edit list)
    prove text.slice(start, text.size) == mention.text
    prove key_at(canon, text, start) == typed_key(canon, mention.text)
    references.push(Reference { start, end, outcome: outcome(canon, mention) })
    next = read_alternative(canon, mention, text[end..])
      else read_overlapping_title(canon, mention, text, end)
      else next_mention(canon, text, end)
        .map(coming => Mention { ..coming, rivals: mention.rivals_of(canon, coming, text, end) })
  }

  references
}

// Adds the doubts that come from earlier in the notice. `gap` is the text since the last reference.
fn in_context(canon: Canon, take mention: Mention, gap: Str, edit list: ListNumbers) -> Mention {
  from mention

  mention.rivals.extend(mention.wrapped_rivals(canon, gap))
  list.pass_prose(gap)
  if list.pass_reference(mention.text, mention.text.size - mention.run.rest.size) {
    mention.doubts.push(:ends_in_list_number)
  }

  mention
}

fn next_mention(canon: Canon, text: Str, start: Size) -> Mention? {
  claim if result is none { is_plain(canon, text, start, text.size) }
  claim if result is some(mention) {
    mention.is_in(text) and start <= text.size - mention.text.size and mention.has_own_books(canon)
  }

  claim if result is some(mention) and not mention.is_titled() {
    mention.has_own_numbers(canon) and is_plain(canon, text, start, text.size - mention.text.size)
  }

  var rest = text[start..]
  while not rest.is_empty() {
    spec at = text.size - rest.size

    invariant is_rest(rest, text) and start <= at and is_plain(canon, text, start, at)

    // A name comes first, since the table may list a whole title.
    if not is_am_of_time(text[start..text.size - rest.size], rest)
        and (read_mention(canon, rest) else read_titled_mention(canon, rest)) is some(mention) {
      return mention
    }

    rest = skip_token(rest)
  }

  none
}

// Reads a text that's one reference and nothing else. Its ranges are as it shows them, unjoined.
pub fn read_citation(canon: Canon, citation: Str) -> Selection? {
  mention = try read_mention(canon, citation)
  if not mention.run.rest.is_empty() { return none }
  mention.selection(canon) catch _ { return none }
}

fn outcome(canon: Canon, mention: Mention) -> Outcome {
  claim if result is :passage(passage) { mention.books == [passage.book] }
  claim mention.is_titled() == (result == :flagged(:ambiguous_title))
  claim if result is :passage(passage) { canon.has_verses(passage.book, passage.ranges) }
  claim if result is :passage(passage) { passage.reads_back(canon) }
  claim if result is :passage(passage) and mention.has_own_numbers(canon) {
    passage.is_typed(canon, mention.text, mention.text.size - mention.run.rest.size)
  }

  typed = mention.selection(canon) catch problem { return :flagged(problem) }
  selection = Selection { ..typed, ranges: join(canon.books[typed.book], typed.ranges) }
  Selection { book, ranges, other_number } = selection
  citation = cite(canon.books[book], ranges, other_number)
  if has_bracket_of_times(citation) { return :flagged(:choice_of_verses) }
  if read_citation(canon, citation) != selection { panic("a citation doesn't read back") }
  passage = Passage { book, ranges, other_number, citation }
  prove if mention.has_own_numbers(canon) {
    size = mention.text.size - mention.run.rest.size
    passage.is_typed_after(mention.carried_mark, canon, mention.text, size)
  }

  :passage(passage)
}
