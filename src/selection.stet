// Turns a mention into its verses, or else its flag. doubts.stet says which flag wins.

part of mention

// What a mention means: a book, by its place in the table, and its verses in reading order.
pub data Selection { book: Size, ranges: List<Range>, other_number: Int? = none }

// It has another number just if two were typed. Then it lies in the higher of them if the table is
// Hebrew, or in the lower if it's Greek, and the other number is the one that's left.
pub spec fn Selection.has_typed_psalm(self, canon: Canon, run: Run) -> Bool {
  (first, second) = run.pair else return @other_number is none
  (some(a), some(b)) = (parsed_int(first), parsed_int(second)) else return false
  numbering = canon.books.get(@book)?.psalm_numbering() else return false
  (own, other) = if numbering is :hebrew { (max(a, b), min(a, b)) } else { (min(a, b), max(a, b)) }
  @other_number == other
    and every range in @ranges { range.first.chapter == own and range.last.chapter == own }
}

pub fn Mention.selection(self, canon: Canon) -> Selection fails Problem {
  claim if succeeds {
    @books == [result.book] and not @is_titled() and not @run.doubts.has(:unread_choice)
  }

  claim if fails problem { (problem is :ambiguous_title) == @is_titled() }
  claim if succeeds { canon.has_verses(result.book, result.ranges) }
  claim if succeeds {
    spell_ranges(
      @run.steps,
      result.ranges,
      @lead()?.chapter,
      canon.books[result.book].chapter_lengths,
    )
  }

  claim if succeeds { result.has_typed_psalm(canon, @run) }

  // Bare verses are only given in the chapter that's carried to them.
  claim if succeeds and @carried_mark is not none {
    @chapter is some(chapter)
      and not result.ranges.is_empty()
      and every range in result.ranges { range.is_in_chapter(chapter) }
  }

  var doubts = copy @doubts
  if @carried_mark is not none and @chapter is none { doubts.push(:no_chapter_to_carry) }
  if @books.size != 1 or not @rivals.is_empty() { doubts.push(:several_books) }
  @check(canon, doubts, :book)

  psalm = read_psalm(canon, @books, @run)
  doubts.extend(@run.doubts)
  if @run.pair is not none and psalm is none { doubts.push(:unknown_pair) }
  @check(canon, doubts, :reading)

  book = @books[0]
  lengths = canon.books[book].chapter_lengths
  doubts.extend(doubt_steps(@run, lengths, @lead(), @has_chapter_word))
  @check(canon, doubts, :numbers)

  listing = match @lead() {
    some(lead) => @list_bare_verses(lead, lengths)
    none => @list_verses(psalm, lengths)
  }

  doubts.extend(@doubt_verses(canon.books[book], psalm, listing))
  @check(canon, doubts, :verses)
  Selection { book, ranges: listing.ranges, other_number: psalm?.other_number }
}

// Fails with the flag of the first doubt of this stage.
fn Mention.check(self, canon: Canon, doubts: [Doubt], stage: Stage) fails Problem {
  doubt = first_doubt(doubts, stage) else return
  if doubt is not :several_books { fail doubt.problem }
  fail Problem.ambiguous_book((@rivals + @books).map(book => canon.books[book].name))
}

fn Mention.doubt_verses(self, book: Book, psalm: Psalm?, listing: Listing) -> List<Doubt> {
  var doubts = List<Doubt>()
  if may_lose_later_verse(@run, listing, book.chapter_lengths) { doubts.push(:verse_read_as_count) }
  if psalm is some(own) and not listing.keeps_to(own.number) { doubts.push(:second_psalm) }
  if doubt_brackets(listing) is some(doubt) { doubts.push(doubt) }
  if book.may_be_psalms() and may_lose_other_number(@run, listing) {
    doubts.push(:wrapped_psalm_number)
  }

  doubts
}

fn Mention.lead(self) -> Lead? {
  Lead { chapter: try @chapter, mark: (try @carried_mark).joint }
}

fn Mention.list_verses(self, psalm: Psalm?, lengths: [Int]) -> Listing fails Problem {
  read_listing(@run.steps, lengths) catch problem {
    if psalm is some(own) and may_have_second_psalm(own, @run.steps, problem) {
      fail :choice_of_verses
    }

    fail blame_brackets(problem, @run.steps, lengths)
  }
}

// Numbers that the longer form doesn't have may not be its verses at all.
fn Mention.list_bare_verses(self, lead: Lead, lengths: [Int]) -> Listing fails Problem {
  listing = read_listing(@run.steps, lengths, lead) catch problem {
    fail if problem is :choice_of_verses { problem } else { :ambiguous_numbers }
  }

  is_shorter = @longer is some(longer)
    and listing.keeps_to(lead.chapter)
    and listing.ranges.all(range => longer.has(range))
  if not is_shorter { fail :ambiguous_numbers }
  listing
}
