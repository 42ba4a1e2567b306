# Reviews

## 2027-01-09, at 9fc7e98

**No bug found.**

### What was tried
- 6,000 random rivers and plans against a separate model, with loops, parallel channels, ties, nested
  mixes and certificates that lapse around a leap day. `check`, `--lines`, `waters` and `sites` all
  agreed with it. Blocking the listed screens kept the fish from every objector, and each was needed.
- Files that were cut short, doubled, swapped, or not in UTF-8; repeated keys, nulls, wrong types and
  misspelled fields; dates from 0000 to 9999; and names with line breaks, escapes and direction marks.
- About 30 ways to write `--lines`, before and after the files; a full disk; and closed output.
- 100,000 reaches as a chain, a star and a tree; 100,000 mixes, nested and in a ring; a mix of 20,000
  lots; and a lot with 6,000 certificates.
- The library, from a new project, without JSON.

### For the owner to decide
Each of these was seen in the program. None is counted as a bug.

1. **An invisible strain can pass for native.** Give a population and a fertile lot a strain that's
   just U+200B, U+202F, U+3000 or U+FEFF, as an empty-looking spreadsheet cell might be. Releasing the
   lot into that population's reach is ALLOWED, with exit code 0. NOTES.md's rule 10 counts only five
   characters as blank. Should these count too?
2. **The library doesn't notice a release from another river.** Resolve a release into a closed reach,
   Sanctuary, with the reaches listed as Sanctuary, Pond. Decide it with the same survey listed as
   Pond, Sanctuary. The verdict goes from refused to allowed, and is about Pond. README.md warns of
   this, but a caller who reloads an edited survey gets no error. The command can't do it.
3. **`--lines N` can print more than N + 1 lines,** since it keeps every "Screen first" line. With two
   screens, `--lines 2` printed five. The ticket asks for just N and a count, so the slip may overflow,
   but following it would hide crossings that have to be screened. This is NOTES.md's open question.
4. **`sites` can take minutes for a large mix on a very large river.** The river was a tree of 100,000
   reaches that each require six certificates, with one native population. The mix had fertile lots of
   another strain, each with six certificates issued on scattered days. A year took 2 s for 5 lots,
   22 s for 20 and 135 s for 60, though every site is simply refused all year. On 400 reaches, 60 lots
   took 0.5 s. The size that was asked for, one lot with six certificates, took 0.4 s. README.md's
   account of the time for `sites` leaves out the number of sources and of conditions.
5. **`Lot.mix` accepts two different sources with one name,** which a plan can't have. Mixing a rainbow
   "A" and a brown "A" for a lake that requires IPN gives "To clear: certify A for IPN" twice, with
   nothing to tell them apart. The verdict is right.
