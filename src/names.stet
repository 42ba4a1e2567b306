// Text that says which thing is meant.

// A strain, a disease or any other name. Two cells that were left unfilled would match each other,
// so it's never blank. The files count fewer characters as blank than `is_blank` and `trim` do.
pub type Name = Text
  where not it.bytes.all(byte => byte is ' ' | '\t' | '\r' | '\n'), "can't be blank"
