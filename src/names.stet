// Text that says which thing is meant.

// A strain, a disease or any other name. Two cells that were left unfilled would match each other,
// so it's never blank. The files don't count the same characters as blank that `is_blank` does.
pub type Name = Text
  where not it.chars.all(char => char is ' ' | '\u{a0}' | '\t' | '\r' | '\n'), "can't be blank"
