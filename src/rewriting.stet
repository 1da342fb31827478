// Puts each passage's citation in place of what was typed.

import ./canon { Canon }
import ./references { Reference, are_in_place, end_before, find }

pub data Rewritten {
  text: Text,
  // Their positions are in the text that was given, and not in the rewritten one.
  references: List<Reference>,
}

// A citation that's right by itself may run into the words beside it. "Ps 23:1-6. 4" would become
// "Psalm 23. 4", which is one verse. So each draft is read again, and the references that it would
// change are left as typed. If that isn't enough, so are more and more of their neighbors, which
// ends at worst with the notice as it was.
pub fn rewrite(canon: Canon, text: Str) -> Rewritten {
  claim every reference in result.references { reference.is_faithful(canon, text) }
  claim are_kept_or_held_back(result.references, find(canon, text))
  claim is_spliced(result, text)

  // This holds because it's checked below.
  claim have_same_outcomes(find(canon, result.text), find(canon, text))

  found = find(canon, text)
  var references = copy found, reach = 0, is_all_held = false
  loop {
    invariant are_kept_or_held_back(references, found)

    draft = splice(text, references)
    expected = moved(found, references)
    reread = find(canon, draft)
    if reread == expected { return Rewritten { text: draft, references } }

    if is_all_held { panic("a notice that's left as typed doesn't read the same") }

    // Neighborhoods overlap, so each starts where the one before it ended.
    var done = 0
    for position in (
      unmatched_starts(expected, reread) + unmatched_starts(reread, expected)
    ).sorted() {
      nearest =
        min(expected.partition_point(reference => reference.end <= position), found.size - 1)
      end = min(found.size, nearest + reach + 1)
      for index in max(done, nearest - reach)..end { hold_back(edit references[index], text) }
      done = end
    }

    is_all_held = reach >= found.size

    // Each draft costs a whole search. This way, a million references need at most eight.
    reach = reach * reach + reach + 1
  }
}

pub spec fn have_same_outcomes(a: [Reference], b: [Reference]) -> Bool {
  a.size == b.size and every at in 0..a.size { a[at].outcome == b[at].outcome }
}

// Each reference is as it was found, except that a passage may be flagged as unsafe to rewrite.
pub spec fn are_kept_or_held_back(references: [Reference], found: [Reference]) -> Bool {
  references.size == found.size and every at, reference in references {
    reference.start == found[at].start
      and reference.end == found[at].end
      and (reference.outcome == found[at].outcome
        or (found[at].outcome is :passage(_) and reference.outcome == :flagged(:unsafe_to_rewrite)))
  }
}

// Only the passages are replaced.
pub spec fn is_spliced(rewritten: Rewritten, text: [u8]) -> Bool {
  references = rewritten.references
  are_in_place(references, text)
    and rewritten.text.bytes
      == spliced(text, references, references.size)
        + text[end_before(references, references.size)..]
}

// The text to the end of its first `count` references, with a citation in place of each passage.
spec fn spliced(text: [u8], references: [Reference], count: Int) -> [u8] {
  require are_in_place(references, text) and 0 <= count <= references.size

  if count == 0 { return [] }
  last = references[count - 1]
  before =
    spliced(text, references, count - 1) + text[end_before(references, count - 1)..last.start]
  match last.outcome {
    :passage(passage) => before + passage.citation.bytes
    :flagged(_) => before + text[last.start..last.end]
  }
}

fn splice(text: Str, references: [Reference]) -> Text {
  proved require are_in_place(references, text)
  claim result.bytes
    == spliced(text, references, references.size) + text[end_before(references, references.size)..]

  var draft = "", done = 0
  for at, reference in references {
    invariant done <= end_before(references, at)
    invariant spliced(text, references, at)
      == draft.bytes + text.bytes[done..end_before(references, at)]

    :passage(passage) = reference.outcome else continue
    draft.add(text[done..reference.start])
    draft.add(passage.citation)
    done = reference.end
  }

  draft.add(text[done..])
  draft
}

// Returns what was found, at the positions that it has once `written` is spliced into the text.
fn moved(found: [Reference], written: [Reference]) -> List<Reference> {
  claim have_same_outcomes(result, found)

  var references = List<Reference>(), shift = 0
  for index, reference in found {
    start = reference.start + shift
    if written[index].outcome is :passage(passage) {
      shift += passage.citation.size - (reference.end - reference.start)
    }

    references.push(Reference { start, end: reference.end + shift, outcome: reference.outcome })
  }

  references
}

// Returns where each reference starts that `others` doesn't have. Both lists are in order.
fn unmatched_starts(references: [Reference], others: [Reference]) -> List<Size> {
  references
    .filter(
      reference => others.get(others.partition_point(other => other.start < reference.start))
        != reference
    )
    .map(reference => reference.start)
}

// A reference that was typed in the uniform style changes nothing, so it needs no flag.
fn hold_back(edit reference: Reference, text: Str) {
  if reference.outcome is :passage(passage)
      and passage.citation != text[reference.start..reference.end] {
    reference.outcome = :flagged(:unsafe_to_rewrite)
  }
}
