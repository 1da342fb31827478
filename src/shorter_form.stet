// Reads the shorter form after "or", which takes its book from the mention before it.

part of mention

// Reads the shorter form that may follow, as in "Jn 1:1-18 or 1:1-5". It's a mention of its own,
// since the two aren't read one after the other. It has to give its own chapter and verse, or
// start with a range of verses.
pub fn read_alternative(canon: Canon, previous: Mention, after: Str) -> Mention? {
  from after, canon
  claim if result is some(mention) { mention.is_in(after) and mention.has_own_numbers(canon) }
  claim if result is some(mention) {
    typed_key(canon, mention.text) is none
      and mention.books == previous.books
      and mention.is_titled() == previous.is_titled()
  }

  at_word = skip_spaces(after.trim_prefix(",")).trim_prefix("(")
  text = skip_spaces(try at_word.strip_prefix("or"))
  if read_heading(canon, text) is not none { return none }  // As in "or 1 Cor 13".
  if not starts_with_digit(skip_verse_label(text)) and not starts_with_optional_verses(text) {
    return none
  }

  (longer, chapter) = match previous.longer {
    some(known) => (known, previous.chapter)
    none => {
      form = previous.as_longer_form(canon)
      (Frozen.of(form), form.chapter)
    }
  }

  var mention = read_with_chapter(canon, previous, longer, text)
    else try read_without_chapter(canon, previous.books, longer, text)

  // Bare verses after "1:1-18 or 2:1-11" could be of either chapter.
  keeps_chapter = mention.carried_mark is not none
    or mention.run.steps[0].digits.to_int() == chapter
    or not canon.has_chapters(previous.books)
  mention.chapter = if keeps_chapter { chapter } else { none }
  mention.longer = longer
  mention.rivals = previous.rivals
  if previous.is_titled() { mention.doubts.push(:title) }
  if previous.doubts.has(:weak_name) { mention.doubts.push(:weak_name) }
  if previous.has_psalm_with_two_numbers(canon) { mention.doubts.push(:after_two_numbers) }
  if stops_short(mention.run, has_chapter_word: false) { mention.doubts.push(:range_cut_short) }
  mention
}

fn Mention.as_longer_form(self, canon: Canon) -> LongerForm {
  ranges = @selection(canon).ranges catch _ { [] }
  LongerForm(@run, canon.books[@books[0]].chapter_lengths, ranges)
}

// Reads a shorter form such as "1:1-5".
fn read_with_chapter(canon: Canon, previous: Mention, longer: LongerForm, text: Str) -> Mention? {
  from text, canon

  run = try read_whole_run(canon, previous.books, text)
  mark = (try run.steps.get(1)).joint
  if mark is not :colon | :dot | :comma { return none }

  var doubts = List<Doubt>()
  if prose.skip_quarter_hour(text)?.size == run.rest.size { doubts.push(:ends_in_time) }

  // It may have left out its chapter.
  if mark is not :colon and canon.has_chapters(previous.books) {
    if not previous.may_divide_by(mark) { doubts.push(:other_style) }
    if run.steps[0].digits.to_int() is some(first) and longer.has_only_as_verse(first) {
      doubts.push(:starts_with_verse)
    }
  }

  Mention { text, books: previous.books, run, doubts }
}

// Whether its writer may put this mark after a chapter. No mark is trusted if its own is in doubt.
fn Mention.may_divide_by(self, mark: Joint) -> Bool {
  own = @carried_mark?.joint else @run.verse_mark() else mark
  own == mark and not @doubts.any(doubt => doubt is :chapters_read_as_verses | :other_style)
}

// Reads a shorter form such as "1-9, 18-23".
fn read_without_chapter(canon: Canon, books: [Size], longer: LongerForm, text: Str) -> Mention? {
  from text, canon

  numbers = skip_verse_label(text)
  run = try read_whole_run(canon, books, numbers, longer.mark)
  if not run.is_bare_range() or run.is_prose_range(numbers) { return none }
  Mention { text, books, run, carried_mark: longer.mark }
}

// Whether it has one or follows one, even if that's flagged.
fn Mention.has_psalm_with_two_numbers(self, canon: Canon) -> Bool {
  @doubts.has(:after_two_numbers)
    or (@run.has_two_numbers and @books.any(book => canon.books[book].may_be_psalms()))
}
