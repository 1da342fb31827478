// The two ways to number the psalms, as in Psalm 22(23).

pub type Numbering = hebrew | greek

// A book with fewer chapters isn't the book of psalms.
pub const psalm_count = 150
