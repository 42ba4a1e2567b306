// The hatchery's lots, and the releases that it proposes.
import graph
import json { Json }
import time { Date }
import ./clearance { Release }
import ./lots { Lot, Source }
import ./river { River }

// The plan as the manager writes it, with lots and reaches given by name.
pub data Plan is Json { lots: List<Source>, mixes: List<Mix> = [], releases: List<Proposal> }

// A lot that's made of other lots, which may be mixes too.
pub data Mix { name: Text, of: List<Text> }
pub data Proposal { lot: Text, reach: Text, date: Date }

pub type PlanError =
  | duplicate_lot(name: Text)
  | unknown_lot(name: Text)
  | empty_mix(name: Text)
  | mix_contains_itself(name: Text)

PlanError is Shown {
  fn text(self) -> LogLine {
    match self {
      :duplicate_lot(name) => "two lots are named {name}"
      :unknown_lot(name) => "no lot is named {name}"
      :empty_mix(name) => "the mix {name} has no sources"
      :mix_contains_itself(name) => "the mix {name} contains itself"
    }
  }
}

// How many mixes there may be on the way down to a source. Unlike an Int, it has no limit.
pub spec data Nesting { depth: Int }

// Whether the source is the lot with this name, or is in the mix with this name at any depth.
pub spec fn Plan.has_in_lot(self, name: Str, source: Source) -> Bool {
  any nesting: Nesting { @has_within(name, source, nesting) }
}

pub spec fn Plan.has_within(self, name: Str, source: Source, nesting: Nesting) -> Bool {
  decreases max(nesting.depth, 0)

  if @lots.has(source) and source.name == name { return true }
  inner = Nesting { depth: nesting.depth - 1 }
  nesting.depth > 0 and any mix in @mixes {
    mix.name == name and any part in mix.of { @has_within(part, source, inner) }
  }
}

// Whether the lot has this name, and all the sources that the plan gives it, and no others.
pub spec fn Plan.describes(self, name: Str, lot: Lot) -> Bool {
  lot.name == name and every source: Source { lot.sources.has(source) == @has_in_lot(name, source) }
}

// Whether the release has the proposal's own lot, site and date.
pub spec fn Plan.proposes(self, proposal: Proposal, river: River, release: Release) -> Bool {
  @describes(proposal.lot, release.lot)
    and release.site < river.reaches.size
    and river.reaches[release.site].name == proposal.reach
    and release.date == proposal.date
}

// Whether no name is given twice, among the lots and the mixes together.
pub spec fn Plan.has_distinct_names(self) -> Bool {
  names = @names()
  every at, name in names {
    every earlier in 0..at { names[earlier] != name }
  }
}

// Whether every mix has parts, and each of them is a lot or a mix of the plan.
pub spec fn Plan.has_all_parts(self) -> Bool {
  every mix in @mixes {
    not mix.of.is_empty() and every part in mix.of { @names().has(part) }
  }
}

pub spec fn Plan.names(self) -> [Text] { @lots.map(lot => lot.name) + @mixes.map(mix => mix.name) }

// Reads a plan in JSON. An unknown field is an error.
pub fn Plan.from_json(text: [u8]) -> Plan { json.decode_strict<Plan>(text) }

// Looks up the lot and the reach of each proposal, in order.
pub fn Plan.resolve(self, river: River) -> List<Release> {
  claim if succeeds { @has_distinct_names() and @has_all_parts() }
  claim if succeeds {
    result.size == @releases.size
      and every index, proposal in @releases { @proposes(proposal, river, result[index]) }
  }

  lots = @lots_by_name()
  @releases.map(proposal => {
    lot = lots.get(proposal.lot) else fail PlanError.unknown_lot(proposal.lot)
    Release { lot, site: river.find(proposal.reach), date: proposal.date }
  })
}

fn Plan.lots_by_name(self) -> Map<Text, Frozen<Lot>> {
  claim if succeeds {
    @has_distinct_names()
      and @has_all_parts()
      and every name, lot in result { @describes(name, lot) }
  }

  @check_names()
  var lots = Map.of(@lots, source => (source.name, Frozen.of(Lot.of(source))))
  prove every source in @lots {
    every other: Source { @has_in_lot(source.name, other) == (other == source) }
  } by {
    lot_has_only_itself(self, source, other)
  }

  for mix in parts_first(@mixes) {
    invariant every name, lot in lots { @describes(name, lot) }

    parts: List<Lot> = mix.of.map(name => lots.get(name) else panic("a part comes before its mix"))
    proof mix_is_described(self, mix, parts)
    lots[mix.name] = Frozen.of(Lot.mix(mix.name, parts))
  }

  lots
}

fn Plan.check_names(self) {
  claim succeeds == (@has_distinct_names() and @has_all_parts())

  var names = Set<Text>()
  for done, name in @lots.map(lot => lot.name) + @mixes.map(mix => mix.name) {
    invariant every other: Text { names.has(other) == @names()[..done].has(other) }
    invariant every at in 0..done {
      every earlier in 0..at { @names()[earlier] != @names()[at] }
    }

    if not names.add(name) { fail PlanError.duplicate_lot(name) }
  }

  for mix in @mixes {
    if mix.of.is_empty() { fail PlanError.empty_mix(mix.name) }
    if mix.of.first_where(part => not names.has(part)) is some(part) {
      fail PlanError.unknown_lot(part)
    }
  }
}

// Orders the mixes so that each comes after those that it contains.
fn parts_first(mixes: [Mix]) -> List<Mix> {
  claim if succeeds {
    every mix in result { mixes.has(mix) }
  }

  by_name = Map.of(mixes, mix => (mix.name, mix))
  edges =
    mixes.flat_map(mix => mix.of.filter(part => by_name.has(part)).map(part => (mix.name, part)))
  match graph.dependency_order(by_name.keys(), edges) {
    :sorted(names) => names.map(name => by_name.get(name) else panic("only mixes are sorted"))
    :cycle(names) => fail PlanError.mix_contains_itself(names[0])
  }
}

// A lot that isn't a mix has one source.
proof fn lot_has_only_itself(plan: Plan, source: Source, other: Source) {
  require plan.has_distinct_names() and plan.lots.has(source)
  claim plan.has_in_lot(source.name, other) == (other == source)
}

// Lots that match a mix's parts have just the sources that the plan gives the mix.
proof fn mix_is_described(plan: Plan, mix: Mix, parts: [Lot]) {
  require plan.has_distinct_names() and plan.mixes.has(mix)
  require parts.size == mix.of.size and every at, part in parts { plan.describes(mix.of[at], part) }
  claim every source: Source {
    plan.has_in_lot(mix.name, source) == any part in parts { part.sources.has(source) }
  } by {
    mix_has_what_its_parts_have(plan, mix, source)
  }
}

// A source is in a mix exactly when it's in one of the parts, with one less level of nesting.
proof fn mix_has_what_its_parts_have(plan: Plan, mix: Mix, source: Source) {
  require plan.has_distinct_names() and plan.mixes.has(mix)
  claim plan.has_in_lot(mix.name, source) == any part in mix.of { plan.has_in_lot(part, source) }

  prove every nesting: Nesting {
    if any part in mix.of { plan.has_within(part, source, nesting) } {
      plan.has_in_lot(mix.name, source)
    }
  } by {
    prove plan.has_within(mix.name, source, Nesting { depth: max(nesting.depth, 0) + 1 })
  }
}
