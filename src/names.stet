// Text that says which thing is meant.

// A strain, a disease or any other name. Two cells that were left unfilled would match each other,
// so it's never blank: it has some character besides the five that count as blank.
pub type Name = Text where not it.chars.all(char => counts_as_blank(char)), "can't be blank"

fn counts_as_blank(char: Char) -> Bool { char is ' ' | '\u{a0}' | '\t' | '\r' | '\n' }

// The runs of characters between a name's blanks, in order.
pub spec fn words_in(name: Str) -> [[Char]] {
  name.chars.remaining()
    .split_where(
      char => char == ' ' or char == '\u{a0}' or char == '\t' or char == '\r' or char == '\n'
    )
    .filter(word => word.size > 0)
}

// What's left to tell a name by, for a reader who can't see which blanks it has or how many.
pub fn split_into_words(name: Str) -> List<List<Char>> {
  claim result == words_in(name)

  name.char_list().split_where(counts_as_blank).filter(word => word.size > 0).map(word => copy word)
}
