# Trout Stocking Clearance

Decides which hatchery fish may be released into which waters. It follows the river from the release
site, at normal level and in flood, and applies the conditions of every reach that the fish could get
to. It's a library, with a small command that drives it.

| Verdict | Meaning |
|-|-|
| allowed | The lot qualifies for every reach that it can get to, even in a flood. |
| conditional | It qualifies at normal level, but a flood could take it to a reach that objects. Don't release it until the listed crossings are screened. Then mark them `blocked`, and check again. |
| refused | It can get to a reach that objects, even at normal level. |

## The command

    stet build
    tmp/main check examples/river.json examples/plan.json
    tmp/main waters examples/river.json "Mill Pool"

`check` decides each release in a plan, and prints decisions like this one:

    CONDITIONAL: RB-2 into Reservoir on 2027-04-15
      Deciding reach: Spring Creek, in a flood
      Path: Reservoir
        upstream to Mill Pool
        upstream past Mill Weir (flood only) to Spring Creek
      Not met: RB-2 is fertile and not of the native strain (protecting Alder cutthroat)
      Screen first: from Mill Pool upstream past Mill Weir (flood only) to Spring Creek

It exits with 0 if every release is allowed, 1 if any isn't, 2 for bad input and 3 if output was lost.

`waters` lists the reaches that fish can get to from one reach. Use it to review a survey, since no
program can notice a connection that was left out.

## The files
Both are JSON, and examples/ has one of each. A field that's marked `?` may be left out. An unknown
field is an error, and so is a name of a reach or a lot that matches none.

**The river**
- `reaches`: each has a `name` and `conditions?`.
- `connections`: water flows `from` one reach `to` another, past a `barrier?`. Channels may split,
  rejoin and loop.
- A barrier is a dam or a waterfall, with a `name`. `upstream` and `downstream?` say when fish can
  pass each way: `passable`, `flood_only` or `blocked`. Downstream is passable unless you say
  otherwise. Mark a fish ladder that only works at normal level as `passable`.
- `populations`: each has a `name`, its native `strain`, the `reaches` that it lives in and
  `conditions?`. Fertile fish of any other strain may never get to those reaches.
- Conditions are `strains?` (the only ones permitted, so `[]` closes the water), `sterile_only?`
  (true or false) and `certificates?` (the diseases that fish have to be certified free of).

**The plan**
- `lots`: each has a `name`, a `strain`, a `fertility` (`fertile` or `sterile`) and `certificates`.
  A certificate has a `disease`, and counts from the day it's `issued` through the day it `expires`.
- `mixes?`: each has a `name`, and is made `of` lots or other mixes.
- `releases`: each has a `lot` (or a mix), a `reach` and a `date`, such as `2027-04-15`.

## The library
Everything in src/ but main.stet is the library, which reads no files and prints nothing. From a
module beside it:

```stet
import ./clearance { Verdict, decide }
import ./plan { Plan }
import ./river { River }

pub fn verdicts(river_json: Str, plan_json: Str) -> List<Verdict> {
  river = River.from_json(river_json)
  releases = Plan.from_json(plan_json).resolve(river)
  releases.map(release => decide(river, release).verdict)
}
```

To do without JSON, pass a `Survey` to `River.new`, and make lots with `Lot.of` and `Lot.mix`. A
`Decision` holds the path, the breaches and the screens as data. `Spread.new` finds the reachable
waters alone.

## How far you can trust it
**Proved,** of every decision that `decide` returns, for any river and lot:
- A release is allowed exactly when the lot qualifies for every reach that its fish can get to, at
  either level. It's refused exactly when it fails one that they can get to at normal level.
- Fertile fish of an allowed release never get to a protected population of another strain.
- The path leads from the site to the deciding reach, along real connections that fish can swim in
  that direction at the stated level. Unless the release is allowed, that reach does object.
- A barrier lets fish downstream unless it's marked otherwise.
- A lot that's made by `Lot.mix` qualifies for a reach exactly when all its parts do.
- For a conditional release, every path to a reach that objects goes through a listed screen, and
  each screen is on a crossing that only a flood opens.

**Only tested,** by examples, and most of it against a slow model on 2,000 random rivers:
- Reading the files: looking up names, placing populations, putting mixes together and refusing slips.
- That the deciding reach is the nearest, the path is the shortest and every listed screen is needed.
- Which breaches and other objectors are listed, the printed text and the exit codes.
- That it finishes without a panic. A river of 100,000 reaches with 200 releases takes about a second.

**Checked at run time:** that a site and each connection name reaches of the river, and that a mix
has parts. A caller of the library who breaks one of these gets a panic. The command reports them as
bad input.
