# Reviews

## 2027-01-09, at 9fc7e98

**No bug found.**

### What was tried
- 6,000 random rivers and plans against a separate model, with loops, parallel channels, ties, nested
  mixes and certificates that lapse around a leap day. `check`, `--lines`, `waters` and `sites` all
  agreed with it. Blocking the listed screens kept the fish from every objector, and each was needed.
- Files that were cut short, doubled, swapped, or not in UTF-8; repeated keys, nulls, wrong types and
  misspelled fields; dates from 0000 to 9999; and names with line breaks, escapes and direction marks.
- About 30 ways to write `--lines`, before and after the files; a full disk; and closed output.
- 100,000 reaches as a chain, a star and a tree; 100,000 mixes, nested and in a ring; a mix of 20,000
  lots; and a lot with 6,000 certificates.
- The library, from a new project, without JSON.

### For the owner to decide
Each of these was seen in the program. None is counted as a bug.

1. **An invisible strain can pass for native.** Give a population and a fertile lot a strain that's
   just U+200B, U+202F, U+3000 or U+FEFF, as an empty-looking spreadsheet cell might be. Releasing the
   lot into that population's reach is ALLOWED, with exit code 0. NOTES.md's rule 10 counts only five
   characters as blank. Should these count too?
2. **The library doesn't notice a release from another river.** Resolve a release into a closed reach,
   Sanctuary, with the reaches listed as Sanctuary, Pond. Decide it with the same survey listed as
   Pond, Sanctuary. The verdict goes from refused to allowed, and is about Pond. README.md warns of
   this, but a caller who reloads an edited survey gets no error. The command can't do it.
3. **`--lines N` can print more than N + 1 lines,** since it keeps every "Screen first" line. With two
   screens, `--lines 2` printed five. The ticket asks for just N and a count, so the slip may overflow,
   but following it would hide crossings that have to be screened. This is NOTES.md's open question.
4. **`sites` can take minutes for a large mix on a very large river.** The river was a tree of 100,000
   reaches that each require six certificates, with one native population. The mix had fertile lots of
   another strain, each with six certificates issued on scattered days. A year took 2 s for 5 lots,
   22 s for 20 and 135 s for 60, though every site is simply refused all year. On 400 reaches, 60 lots
   took 0.5 s. The size that was asked for, one lot with six certificates, took 0.4 s. README.md's
   account of the time for `sites` leaves out the number of sources and of conditions.
5. **`Lot.mix` accepts two different sources with one name,** which a plan can't have. Mixing a rainbow
   "A" and a brown "A" for a lake that requires IPN gives "To clear: certify A for IPN" twice, with
   nothing to tell them apart. The verdict is right.

## 2027-01-09, second review, at c40e0c9

**No bug found.** This one looked where the review above didn't.

### What was tried
- 2,600 copies of the example files, each with one value or key changed, at every position. Each was
  either valid, or refused with one line that names the file. A byte-order mark, CRLF, half a surrogate
  pair, a key repeated in escapes and nesting a million deep were handled rightly too.
- Every Unicode character in a name. None added a line to what `waters` prints.
- Files reached through links, slow named pipes and standard input; the command piped into itself and
  appended to its own plan; a slow non-blocking reader; a limit on file size; and a closed or full
  standard error. A `check` that's stopped by a signal midway dies of it, and doesn't exit with 0.
- Odd commands, and reach names that look like options or like `help`.
- `sites` against `check` on 300 shuffled grids of up to 196 reaches, with many long ties. They agreed
  on the verdict and the deciding reach for all 109,184 releases.
- 100,000 each of populations, parallel channels, screens, lots and releases; ten years of weekly
  renewals on 100,000 reaches; and 5,000 mixes that share their parts. Each took under 4 s. Sixty
  releases of a mix of 60 lots, on 100,000 reaches that each require six certificates, took 20 s.
- The library: saving a survey and a plan as JSON and reading them back, mixes of overlapping mixes,
  and a window of every possible date.

### For the owner to decide
Each of these was seen in the program. None is counted as a bug. All but the last start from the files
in examples/, where RB-2 into Reservoir on 2027-04-15 is CONDITIONAL, to protect Spring Creek.

1. **A survey that lost rows clears a release without warning.** Delete Spring Creek's one connection,
   or empty `populations`, and that release is ALLOWED, with exit code 0. It's the same if a second
   reach is named "Spring Creek " with a trailing space, and the population lists that one. README.md
   says that a missing connection can't be noticed, and that names aren't trimmed. But a plan that lost
   all its rows is refused. Should there be a warning for a protected reach with no connections, or
   for two names that differ only in spaces?
2. **A caller of the library can read a survey in a way that drops protections.** Have RB-1's IPN
   certificate start on 2027-06-01, so that its release into Upper Alder on 2027-04-15 is refused. Then
   write Reservoir's `certificates` as `null`, or misspell it as `certificats`. `River.from_json`
   refuses both, but `River.new(json.decode<Survey>(text))` accepts them, and the release is allowed.
   The caller chose the lenient reader, yet README.md doesn't say that NOTES.md's rules 7 and 10 depend
   on `from_json`. The command can't do it.
3. **Two crossings to screen can read alike.** List the Mill Weir connection twice, as for two channels
   over one weir. That release then has the same "Screen first" line twice, with nothing to say that
   they're two places. A crew could take it for a repeat, and leave one open.
4. **A certificate may lapse before the fish arrive.** RB-1 into Upper Alder on 2027-12-31 is ALLOWED,
   though its IPN certificate ends that day, and Reservoir, which requires one, is two reaches away.
   NOTES.md has this as a rule, but neither SPEC.md nor README.md mentions travel time.
5. **`Lot.mix` accepts a blank name,** which a plan can't have. `Lot.mix("", parts)` gives a report
   that starts "REFUSED:  into Upper Alder", which nobody could file. The verdict is right.
