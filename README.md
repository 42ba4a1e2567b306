# Trout Stocking Clearance

Fish that are released in one stream rarely stay there. This program tells a hatchery's manager
which fish may be released into which waters. It follows the river from the release site, at normal
level and in flood, and applies the conditions of every reach (a stretch of water) that the fish
could get to. It's a library written in Stet, with a small command that drives it.

## Checking a plan
You give the command two files. One is a survey of the river, with its barriers and its protected
native fish. The other is a plan, with the hatchery's lots of fish and the releases that you
propose. Run `stet build` in this folder, and then check the example:

```console
$ tmp/main check examples/river.json examples/plan.json
ALLOWED: RB-1 into Upper Alder on 2027-04-15
  Deciding reach: Reservoir, at normal level
  Path: Upper Alder
    downstream to Mill Pool
    downstream to Reservoir

CONDITIONAL: RB-2 into Reservoir on 2027-04-15
  Deciding reach: Spring Creek, in a flood
  Path: Reservoir
    upstream to Mill Pool
    upstream past Mill Weir (flood only) to Spring Creek
  Not met: RB-2 is fertile and not of the native strain (protecting Alder cutthroat)
  Screen first: from Mill Pool upstream past Mill Weir (flood only) to Spring Creek

REFUSED: Raceway 4 into Upper Alder on 2027-05-15
  Deciding reach: Reservoir, at normal level
  Path: Upper Alder
    downstream to Mill Pool
    downstream to Reservoir
  Not met: RB-2 has no current certificate for IPN
```

Each release gets one of three verdicts, with the path to the reach that decided it.

| Verdict | Meaning |
|-|-|
| allowed | The lot qualifies for every reach that it can get to, even in a flood. |
| conditional | It qualifies at normal level, but a flood could take it to a reach that objects. Don't release it until the listed crossings are screened. Then mark them `blocked`, and check again. |
| refused | It can get to a reach that objects, even at normal level. |

If some of a decision's "Screen first" lines would be printed alike, as for two channels over one
weir, each of those gives its connection's position in the survey, counting from 1. Such a line
begins like "Screen first: connection 3, from Mill Pool".

`check` exits with 0 if every release is allowed, 1 if any isn't, 2 for bad input and 3 if output
was lost. A plan with no releases is bad input, though the library accepts it and gives an empty
schedule. `--help` decides nothing and exits with 0, or with 3 if the help was lost.

`check --lines N` keeps each decision short. A longer decision has its first N lines, and then a
count of those left out, such as "... and 3 more lines". "Screen first" lines are never left out,
since the release isn't safe without every one of them, so allow room for them on a printed slip. N
is from 2 through 1000, and the option may come before or after the files. If it's given twice, each
value is checked, and the last counts.

## What it can't notice
- A population that's missing from the survey can't be noticed, any more than a missing connection.
  Nothing here can tell whether the survey matches the real river, so review it with `waters`.
- Certificates are judged on the day of release, however long the fish take to travel.
- Unknown fields and nulls are refused only by `from_json`, which the command uses. A caller of the
  library who decodes a survey leniently and passes it to `River.new` can lose a protection.

## Reviewing a survey
`waters RIVER REACH` lists the reaches that fish can get to from one reach, with the protected
populations that live in them:

```console
$ tmp/main waters examples/river.json "Mill Pool"
At normal level:
  Mill Pool
  Upper Alder, from Mill Pool upstream
  Reservoir, from Mill Pool downstream
  Tailwater, from Reservoir downstream past High Dam
Only in a flood:
  Spring Creek (Alder cutthroat), from Mill Pool upstream past Mill Weir (flood only)
```

## Finding where and when a lot may go
`sites RIVER PLAN LOT FIRST LAST` takes every reach as a release site for a lot or a mix, in the
river's order. It divides the days from FIRST through LAST into periods:

```console
$ tmp/main sites examples/river.json examples/plan.json RB-1 2027-12-01 2028-01-31
ALLOWED: RB-1 into Alder Headwaters from 2027-12-01 through 2027-12-31
REFUSED: RB-1 into Alder Headwaters from 2028-01-01 through 2028-01-31
  Deciding reach: Alder Headwaters, at normal level
  To clear: certify RB-1 for IPN
  To clear: certify RB-1 for whirling disease
ALLOWED: RB-1 into Upper Alder from 2027-12-01 through 2027-12-31
REFUSED: RB-1 into Upper Alder from 2028-01-01 through 2028-01-31
  Deciding reach: Reservoir, at normal level
  To clear: certify RB-1 for IPN
  To clear: certify RB-1 for whirling disease
ALLOWED: RB-1 into Spring Creek from 2027-12-01 through 2027-12-31
REFUSED: RB-1 into Spring Creek from 2028-01-01 through 2028-01-31
  Deciding reach: Spring Creek, at normal level
  To clear: certify RB-1 for IPN
  To clear: certify RB-1 for whirling disease
ALLOWED: RB-1 into Mill Pool from 2027-12-01 through 2027-12-31
REFUSED: RB-1 into Mill Pool from 2028-01-01 through 2028-01-31
  Deciding reach: Reservoir, at normal level
  To clear: certify RB-1 for IPN
  To clear: certify RB-1 for whirling disease
ALLOWED: RB-1 into Reservoir from 2027-12-01 through 2027-12-31
REFUSED: RB-1 into Reservoir from 2028-01-01 through 2028-01-31
  Deciding reach: Reservoir, at normal level
  To clear: certify RB-1 for IPN
  To clear: certify RB-1 for whirling disease
ALLOWED: RB-1 into Tailwater from 2027-12-01 through 2028-01-31
ALLOWED: RB-1 into Quarry Pond from 2027-12-01 through 2028-01-31
Reaches allowed on at least one day: 7 of 7
```

A period is a longest run of days with the same verdict and the same lines under it. The verdict and
the deciding reach are those that `check` would give, and `check` has the path and the screens.
"To clear" lists every certificate that's missing for any water that the fish could get to, even in
a flood, in the order of the plan's lots and then of the diseases' bytes. There are no such lines if
any of those waters objects to a source's strain or fertility, since no certificate would help.

It exits with 0 if any reach is allowed on any day, 1 if none is, 2 for bad input and 3 if output
was lost. The plan's releases have no effect on the answer, and there may be none, but a slip in one
is still bad input. So are an unknown LOT, an impossible date and a LAST that's before FIRST.

## The files
The survey and the plan are JSON, and examples/ has one of each. A field that's marked `?` may be
left out. An unknown field is an error, and so is a name of a reach or a lot that matches none. So
is a null, except that `"barrier": null` means no barrier.

A blank name, strain or disease is an error too, even where no release uses it. Text is blank if
it's empty, or has nothing but spaces, no-break spaces (U+00A0), tabs, carriage returns and line
feeds. Other text is never trimmed.

Two reaches can't have names with the same words in the same order, where those five characters
separate words. So a survey with both "Spring Creek" and "Spring Creek " is an error. Other near
twins go unnoticed: names that differ in case, in spelling, in where a word ends or in some other
invisible character are different reaches. Names, strains and diseases are always matched exactly as
they're written, and are printed that way apart from any control characters.

A survey has three lists:
- Each of the `reaches` has a `name` and `conditions?`.
- In each of the `connections`, water flows `from` one reach `to` another, past a `barrier?`.
  Channels may split, rejoin and loop.
- Each of the `populations` has a `name`, its native `strain`, the `reaches` that it lives in and
  `conditions?`. Fertile fish of any other strain may never get to those reaches. Sterile fish may,
  unless the conditions say otherwise.

A barrier is a dam or a waterfall, with a `name`. `upstream` and `downstream?` say when fish can
pass each way: `passable`, `flood_only` or `blocked`. Downstream is passable unless you say
otherwise. Mark a fish ladder that only works at normal level as `passable`.

Conditions are `strains?` (the only ones permitted, so `[]` closes the water), `sterile_only?`
(true or false) and `certificates?` (the diseases that fish have to be certified free of).

A plan has three lists too:
- Each of the `lots` has a `name`, a `strain`, a `fertility` (`fertile` or `sterile`) and
  `certificates`. A certificate has a `disease`, and counts from the day it's `issued` through the
  day it `expires`.
- Each of the `mixes?` has a `name`, and is made `of` lots or other mixes. The lots that end up in
  it are its sources.
- Each of the `releases` has a `lot` (or a mix), a `reach` and a `date`, such as `2027-04-15`.

## The library
The library reads no files and prints nothing. clearance.stet lists what it offers. To use it in
another project, run `stet add DIR hatchery/clearance` there, where DIR is this folder:

```stet
import hatchery/clearance { Plan, River, Verdict, decide }

pub fn verdicts(river_json: Str, plan_json: Str) -> List<Verdict> {
  river = River.from_json(river_json)
  schedule = Plan.from_json(plan_json).resolve(river)
  List.filled_by(schedule.size(), index => decide(river, schedule.release(index)).verdict)
}
```

To do without JSON, pass a `Survey` to `River.new`, and make lots with `Lot.of` and `Lot.mix`. A
`Decision` holds the path, the breaches and the screens as data. `Spread.new` finds the reachable
waters alone, and `describe_decision` and `describe_waters` give the command's reports.
`describe_short_decision(river, release, decision, limit)` gives the text of `--lines`. Its limit is
a `LineLimit`, so a number outside 2 through 1000 panics. `LineLimit.of(n)` returns none for one.

`find_sites(river, schedule.lot(name), Window { first, last })` gives the answer of `sites` as data:
a `Site` for each reach, with its periods. `describe_sites` gives the report, and `write_sites`
passes it on in pieces, since it can be very long. What's to clear follows the order of the lot's
sources, and has their names. `Schedule.lot` puts them in the plan's order, while a release's lot
has them in the order of its mixes. A window whose last day is before its first panics as it's made.

Each name, strain and disease in a `Survey`, a `Plan` or a `Source` is a `Name`, which is text that
isn't blank. Putting blank text there panics at once, so there's never a verdict on it. For text
that comes from outside, call `Name.of(text)`, which returns none if it's blank.

`Lot.mix` panics if its name is blank, if it has no parts, or if two different sources have one name
at any depth. A source that several parts share is kept once.

A reach's id is its position in the survey, so a release has its reach's name too. To make one by
hand, write `Release { lot, site: river.find(name), site_name: name, date }`. It can be decided with
any river that has that name at that position, even if barriers or conditions have been edited. With
any other river, deciding or describing it panics. `release.fits(river)` tells you beforehand, and
resolving the plan again gives releases that fit.

A `Decision` and a `Site` have only ids. So use them only with the river that they came from, since
another river would read their ids as other reaches.

## How long it takes
Each release is searched by itself, so the time is mostly the number of releases times the reaches
and connections that their fish can get to. Each release also pays a little for every other reach in
the river, and more if its lot has many sources or mixes, or the reaches have many conditions. Each
reach that the fish get to looks at the strain and fertility of every source.

With 100,000 reaches and 200 releases, it took about 0.2 seconds where barriers kept each release to
a few reaches. On branching rivers with no barriers, where every release gets to every reach, it
took from 2 to 11 seconds, depending on the river's shape and how busy the machine was.

`sites` searches for all the sites together, and again only on a day when a source starts or stops
being certified for a disease. So the time is mostly the number of those days times the size of the
river, plus the size of the report. The window's length alone costs nothing. With 100,000 reaches,
no barriers and six certificates that divide a year into 13 periods, it took 1 to 2 seconds and
under 250 MB, and the report was 350 MB.

A mix takes longer mainly because it has more of those days, though there's never more than one
search a day. Each reach looks at the sources' strains and fertility just at the start, and on each
of those days the certificates are read once for the whole river. On 100,000 reaches that each
require six certificates, a year took 3 seconds for a mix of 60 lots and 6 for one of 1,000, where
each lot had six certificates issued on scattered days and every site was refused throughout. Where
certificates could clear a mix, each of those days also costs as much as the sites' "To clear"
lines, even if they haven't changed. With 60 such lines for every site, that year took 8 seconds.

## What's proved, and what's only tested
Each rule below says how it's checked. A proof covers every input, but it's about the answers that
the program gives, so it doesn't rule out a panic or a hang. The proofs start at the survey and the
plan as they come out of the JSON reader. Where a rule is tested "against the model", the program is
compared with a slow, separate version of it on 500 or more small random rivers and plans. To run
all of the checks, use `stet prove --thorough` and then `stet test --thorough --scripts`.

- **Verdicts.** It's proved that a release is allowed exactly when every source of its lot qualifies
  for every reach that its fish can get to, at either level. It's refused exactly when a source
  fails a reach that they can get to at normal level. It's also proved that fertile fish of an
  allowed release never get to a protected population of another strain. Which breaches and other
  objectors are listed is only tested, against the model.
- **Barriers and paths.** It's proved that a barrier lets fish downstream unless it's marked
  otherwise. It's proved that the path leads from the site to the deciding reach, along real
  connections that fish can swim in that direction at the stated level, and that there's no shorter
  one at that level. How a tie is broken is only tested, against the model.
- **The deciding reach.** If a release isn't allowed, it's proved that the deciding reach objects to
  it, and that no reach that objects is nearer at the stated level. If it's allowed, the deciding
  reach is proved to be the nearest one with conditions, looking first at normal level and then in a
  flood, or the site if fish can get to none. How a tie is broken is only tested, against the model.
- **Screens.** For a conditional release, it's proved that every path to a reach that objects goes
  through a listed screen, and that each screen is on a crossing that only a flood opens. It's
  proved that the report has a line for each screen, even when it's kept short. It's only tested,
  against the model, that every screen is needed, that its line names the right crossing, and that
  no two of those lines are printed alike.
- **Mixes.** It's proved that a lot which is released or looked up has just the sources that the
  plan gives it, however deeply the mixes are nested, and that looking one up succeeds exactly when
  the plan has that name. A lot from `Lot.mix` is proved to qualify for a reach exactly when all its
  parts do. Every call checks that a mix has parts, and that no two of its sources have one name.
  Finding a mix that contains itself is only tested, in every way that three mixes can contain each
  other and against the model. If one went unnoticed, it would keep all its sources, or panic if it
  had none.
- **The survey.** It's proved that the river has just what the survey says. Each reach keeps its
  conditions, each population is in every reach that it lists and in no other, and each connection
  keeps its direction and its barrier. A survey is proved to be refused exactly when two reaches'
  names have the same words in the same order, or it uses a name that no reach has, connects a reach
  to itself or has a population with no reaches. Which message each slip gets is only tested.
- **The plan.** It's proved that each release has its own site and date. A plan is proved to be
  refused exactly when it gives two lots or mixes one name, has an empty mix, names a lot or a reach
  that doesn't exist, or has a mix that's found to contain itself. Which message each slip gets is
  only tested. Whenever a release is decided or described, the call checks that the river has that
  release's own reach at its position.
- **Blanks, nulls and unknown fields.** Each `Name` is checked for being blank when it's made. Given
  that check, it's proved that no strain or disease in any river or release is blank, and no lot's
  name, with or without JSON. Reading JSON is only tested. Examples cover the defaults, unknown
  fields and impossible dates, and a null or a blank is tried in every field of generated files.
- **Periods.** It's proved that `sites` takes every reach in the river's order, and that a site's
  periods have each day of the window exactly once, and no other day. They're earliest first, and
  each differs from the one before. On each of its days, a period is proved to have the verdict that
  `decide` gives. It's proved to have a deciding reach exactly when it isn't allowed, which objects
  on each day and which fish can get to, at normal level if the period is refused. That this is the
  reach that `check` names is only tested, against the model.
- **What's to clear.** It's proved that getting every listed certificate makes the release allowed,
  and that leaving any one out doesn't. An allowed release has none listed. Any other has none only
  if no certificates would make it allowed. The order of the list, and that nothing in it repeats,
  are only tested, against the model.
- **The printed reports.** The text of one decision or one period is proved to have the right number
  of lines, so no name can add one. For `waters` that's only tested. A short decision is proved to
  be the whole one, except that any lines between the first N and the screens are replaced by one
  line. What the lines say is only tested, against the model, and that includes the verdict and the
  counts. It's also only tested that the command prints every decision or period, in order.
- **Exit codes.** Once `check` has decided and printed a plan's releases, it's proved to count that
  as a success exactly when all of them are allowed, with or without `--lines`. A plan with no
  releases is never a success. Reading the files and the arguments, writing the output and turning
  the outcome into an exit code are only tested.
- **A caller's mistakes.** Every call checks that a site and each connection name reaches of the
  river, that a window doesn't run backward, that a `LineLimit` is in range, and that a schedule has
  the release that's asked for. A caller of the library who fails any check on a call gets a panic,
  where the command reports bad input.
- **Time and memory.** It's only tested that the command finishes without a panic, that a large mix
  on a river of 100,000 reaches takes seconds, and that memory is in proportion to the plan, however
  its lots are mixed.

The claims stand beside the code in src/. src/proved.stet restates those about verdicts and paths in
the names of the survey and the plan, and src/proved_sites.stet has those about periods and what's
to clear. The model is in src/model_tests/, and the command's tests are in src/command_tests/ and
test/.
