# Notes

## Open questions about the spec
- Should a `Site` and a `Decision` carry their reaches' names, as a release does? Rule 18 covers
  releases. A library caller who finds sites with one river, and describes them with a reordered one,
  still gets the wrong names. Adding the names would break callers who build or compare those records,
  so for now README.md only warns of it. The command can't do it.

## Rules that must always hold
1. No release is allowed if its fish could get to a reach whose conditions they don't meet, at
   normal level or in a flood.
2. No release is held back by a reach that its fish can't get to, or whose conditions they meet.
3. A barrier that blocks upstream travel never blocks downstream travel unless it's marked so.
4. Every reported path starts at the release site, ends at the deciding reach, and uses only real
   connections, in a direction that fish can swim. `--lines` may cut off a path's printed lines, and
   then counts them as left out.
5. A mixed lot qualifies only if all its sources do.
6. Once a conditional release's crossings are screened, its fish can't get to any reach whose
   conditions they don't meet.
7. A misspelled field, or a name that matches nothing, never drops a protection silently.
8. Each decision is about what the manager wrote: every population, connection and barrier of the
   survey, and the release's own site, date and sources.
9. The report lists every crossing that a conditional release has to screen, even with `--lines`.
10. A null or a blank never drops a protection, and never satisfies one. Text is blank if it has
    nothing but spaces, no-break spaces, tabs, carriage returns and line feeds.
11. `check` exits with 0 only if it decided at least one release, and allowed them all.
    Asking for its help isn't a check, and exits with 0.
12. In `sites`, a site's periods cover each day of the window exactly once.
13. `sites` never disagrees with `check` about a day's verdict.
14. Getting every certificate under "To clear" makes the release allowed, and leaving any one out
    doesn't.
15. `--lines` never changes a verdict, the order of the decisions or the exit code of a check.
16. The count in a short decision is exactly the number of lines that were left out.
17. No accepted survey has two reaches whose names have the same words in the same order. Words are
    separated by the characters that count as blank.
18. A verdict is always about the reach that the release was made for. A river that doesn't have that
    name at the release's position gives no verdict and no report.
19. No two "Screen first" lines of a decision are printed alike.

## Other rules
- A release is conditional only where a flood alone leads to a reach that objects. It isn't cleared
  until the flood crossings that the decision lists are screened.
- A missing or lapsed certificate is a breach like any other.
- A protected population always keeps out fertile fish of any strain but its own. Sterile fish may
  reach it unless its own conditions say otherwise.
- An allowed release is decided by the nearest reach that has any conditions, looking at normal level
  first and then in flood. If there's none, it's decided by the release site.
- Names of reaches, lots, strains and diseases are compared exactly, including case and spaces.
- A reach can't be connected to itself, and a population has to live in at least one reach.
- Only reaches are refused for having the same words. Lots "A" and "A " are two lots.
- The screens that a conditional release needs are at the edge of the waters that the fish get to at
  normal level, even if fewer screens farther away would do.
- "Nearest" counts connections. A tie goes to the connection that's listed first, counting from the
  release site.
- Two populations may share a name. A population or a required disease that's listed twice gives
  the same "Not met" line twice.
- In a plan, lots and mixes can't share a name, and a mix can't be empty or contain itself.
- In `Lot.mix`, two sources with one name are different unless all their fields are equal, down to the
  order of their certificates. A mix that's made there may have the name of one of its parts.
- Certificates are judged on the day of the release, however long the fish would take to travel.
- Each release is decided by itself. Any error in the files stops the run before it decides any.
- `sites` tells periods and "To clear" lines apart by the real names in them. Two names that differ
  only in control characters are printed alike, but are still two names.
- For a river with no reaches, `sites` prints only its last line, with "0 of 0", and exits with 1.
- "Screen first" lines are alike if they're printed as the same bytes. So names that differ only in
  control characters are alike, and barriers' names that differ in their spaces aren't.
- In a short decision, "Screen first" lines that are past the first N come after the count, and
  aren't counted as left out. If nothing else is past the first N, the decision is printed whole.
- The count of lines that were left out has no commas, as in "... and 1200 more lines".
