# Notes

## Rules that must always hold
1. A release is allowed exactly when every source of its lot meets the conditions of every reach
   that the fish could get to, at normal level or in a flood. No other reach ever holds it back.
2. A barrier that blocks upstream travel never blocks downstream travel unless it's marked so.
3. Every reported path starts at the release site, ends at the deciding reach, and uses only real
   connections, in a direction that fish can swim.
4. Once a conditional release's crossings are screened, its fish can't get to any reach whose
   conditions they don't meet. The report has a "Screen first" line for each of those crossings, and
   no two of them are printed alike.
5. A misspelled field, a null, a blank or a name that matches nothing never drops a protection
   silently, and a null or a blank never satisfies one. Text is blank if it has nothing but spaces,
   no-break spaces, tabs, carriage returns and line feeds. In the library, it's `from_json` that
   refuses misspelled fields and nulls.
6. No accepted survey has two reaches whose names have the same words in the same order. Words are
   separated by the characters that count as blank.
7. Each decision is about what the manager wrote: every population, connection and barrier of the
   survey, and the release's own reach, date and sources. A river that doesn't have that reach's
   name at the release's position gives no verdict and no report.
8. `check` exits with 0 only if it decided at least one release, and allowed them all. Asking for
   its help isn't a check.
9. `--lines` never leaves out a "Screen first" line, and never changes a verdict, the order of the
   decisions or the exit code. It may cut off other lines, even a path's, and its count is exactly
   the number that it left out.
10. In `sites`, a site's periods cover each day of the window exactly once, and each day has the
    verdict that `check` would give.
11. Getting every certificate under "To clear" makes the release allowed, and leaving any one out
    doesn't.

## Other rules
- Each release is decided by itself. Any error in the files stops the run before it decides any.
- A missing or lapsed certificate is a breach like any other.
- "Nearest" counts connections. A tie goes to the connection that's listed first, counting from the
  release site.
- The screens that a conditional release needs are at the edge of the waters that the fish get to at
  normal level, even if fewer screens farther away would do.
- Two populations may share a name. A population or a required disease that's listed twice gives
  the same "Not met" line twice.
- In `Lot.mix`, two sources with one name are different unless all their fields are equal, down to
  the order of their certificates. A mix that's made there may have the name of one of its parts.
- A control character in a name is printed as U+FFFD, so names that differ only in those are printed
  alike. "Screen first" lines are compared as they're printed, byte for byte, spaces included. But
  `sites` tells periods and "To clear" lines apart by the real names in them.
- With `--lines N`, "Screen first" lines that are past the first N come after the count, and aren't
  counted as left out. If nothing else is past the first N, the decision is printed whole. The count
  has no commas, as in "... and 1200 more lines".
- For a river with no reaches, `sites` prints only its last line, with "0 of 0".
