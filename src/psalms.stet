// The two ways to number the psalms, as in Psalm 22(23).

pub type Numbering = hebrew | greek

// A book with fewer chapters isn't the book of psalms.
pub const psalm_count = 150

// A psalm's number in the table, and its number in the other numbering.
pub data Psalm { number: Int, other_number: Int }

// Returns the psalm that has these two numbers, in either order. The psalms that one numbering
// joins or splits have none, since their verses don't line up.
pub fn Numbering.psalm(self, first: Int, second: Int) -> Psalm? {
  (greek, hebrew) = (min(first, second), max(first, second))
  if greek is not 10..=112 | 116..=145 or hebrew != greek + 1 { return none }
  match self {
    :hebrew => Psalm { number: hebrew, other_number: greek }
    :greek => Psalm { number: greek, other_number: hebrew }
  }
}
