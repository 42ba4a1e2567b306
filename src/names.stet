// Text that says which thing is meant.

// A strain, a disease or any other name. Two cells that were left unfilled would match each other,
// so it's never blank. The files don't count the same characters as blank that `is_blank` does.
pub type Name = Text
  where not it.chars.all(char => char is ' ' | '\u{a0}' | '\t' | '\r' | '\n'), "can't be blank"

// The runs of characters between a name's blanks, in order. This shares no code with the library.
pub spec fn words_in(name: Str) -> [[Char]] {
  name.chars.remaining()
    .split_where(
      char => char == ' ' or char == '\u{a0}' or char == '\t' or char == '\r' or char == '\n'
    )
    .filter(word => word.size > 0)
}
