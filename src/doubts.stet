// Doubts a reference whose numbers could be read, but may have taken in a word or left out a verse.

import ./notation { Lead, read_listing }
import ./numbers { Run, Step, is_parts }
import ./problem { Problem }

pub fn check_doubts(run: Run, lengths: [Int], lead: Lead?) fails Problem {
  claim if fails problem { problem is not :ambiguous_title }

  steps = run.steps
  if may_take_word_for_half(steps) and fault(steps, lengths, lead) is not some(:backwards) {
    fail :unreadable
  }
}

fn fault(steps: [Step], lengths: [Int], lead: Lead?) -> Problem? {
  _ = read_listing(steps, lengths, lead) catch problem { return problem }
  none
}

// As in "34a—A new commandment" or "1a—Do not let".
fn may_take_word_for_half(steps: [Step]) -> Bool {
  any at in 1..steps.size {
    (half, step) = (steps[at - 1].letters[..], steps[at])
    step is Step { joint: :dash, is_spaced: false, digits: "", .. }
      and is_parts(half)
      and is_parts(step.letters)
      and (step.letters[0] <= half[half.size - 1] or has_gap(step.letters))
  }
}

fn has_gap(parts: Str) -> Bool {
  any at in 1..parts.size { parts[at] != parts[at - 1] + 1 }
}
