// Puts each passage's citation in place of what was typed.

import ./canon { Canon }
import ./references { Reference, find }

pub data Rewritten {
  text: Text,
  // Their positions are in the text that was given, and not in the rewritten one.
  references: List<Reference>,
}

// A citation that's right by itself may run into the words beside it. "Ps 23:1-6. 4" would become
// "Psalm 23. 4", which is one verse. So each draft is read again, and the references that it would
// change are left as typed. If that isn't enough, so are more and more of their neighbors, which
// ends at worst with the notice as it was.
pub fn rewrite(canon: Canon, text: Str) -> Rewritten {
  claim every reference in result.references {
    if reference.outcome is :passage(passage) { canon.has_verses(passage.book, passage.ranges) }
  }

  found = find(canon, text)
  var references = copy found, reach = 0
  loop {
    draft = splice(text, references)
    expected = moved(found, references)
    reread = find(canon, draft)
    if reread == expected { return Rewritten { text: draft, references } }

    if reach > 2 * found.size { panic("a notice that's left as typed doesn't read the same") }
    for position in unmatched_starts(expected, reread) + unmatched_starts(reread, expected) {
      nearest =
        min(expected.partition_point(reference => reference.end <= position), found.size - 1)
      for index in max(0, nearest - reach)..min(found.size, nearest + reach + 1) {
        hold_back(edit references[index], text)
      }
    }

    reach = 2 * reach + 1
  }
}

fn splice(text: Str, references: [Reference]) -> Text {
  var draft = "", done = 0
  for reference in references {
    draft.add(text[done..reference.start])
    draft.add(match reference.outcome {
      :passage(passage) => passage.citation
      :flagged(_) => text[reference.start..reference.end]
    })

    done = reference.end
  }

  draft.add(text[done..])
  draft
}

// Returns what was found, at the positions that it has once `written` is spliced into the text.
fn moved(found: [Reference], written: [Reference]) -> List<Reference> {
  var references = List<Reference>(), shift = 0
  for index, reference in found {
    start = reference.start + shift
    if written[index].outcome is :passage(passage) {
      shift += passage.citation.size - (reference.end - reference.start)
    }

    references.push(Reference { start, end: reference.end + shift, outcome: reference.outcome })
  }

  references
}

// Returns where each reference starts that `others` doesn't have. Both lists are in order.
fn unmatched_starts(references: [Reference], others: [Reference]) -> List<Size> {
  references
    .filter(
      reference => others.get(others.partition_point(other => other.start < reference.start))
        != reference
    )
    .map(reference => reference.start)
}

// A reference that was typed in the uniform style changes nothing, so it needs no flag.
fn hold_back(edit reference: Reference, text: Str) {
  if reference.outcome is :passage(passage)
      and passage.citation != text[reference.start..reference.end] {
    reference.outcome = :flagged(:unsafe_to_rewrite)
  }
}
