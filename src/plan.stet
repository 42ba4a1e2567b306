// The hatchery's lots, and the releases that it proposes.
part proofs/plan_lemmas

import graph
import json { Json }
import time { Date }
import ./decisions { Release }
import ./lots { Lot, Source }
import ./names { Name }
import ./network { ReachId }
import ./river { River, RiverError }

// The plan as the manager writes it, with lots and reaches given by name.
pub data Plan is Json { lots: List<Source>, mixes: List<Mix> = [], releases: List<Proposal> }

// A lot that's made of other lots, which may be mixes too.
pub data Mix { name: Name, of: List<Name> }
pub data Proposal { lot: Name, reach: Name, date: Date }

pub type PlanError =
  | duplicate_lot(name: Text)
  | unknown_lot(name: Text)
  | empty_mix(name: Text)
  | mix_contains_itself(name: Text)

PlanError is Shown {
  fn text(self) -> LogLine {
    match self {
      :duplicate_lot(name) => "two lots are named {name}"
      :unknown_lot(name) => "no lot is named {name}"
      :empty_mix(name) => "the mix {name} has no sources"
      :mix_contains_itself(name) => "the mix {name} contains itself"
    }
  }
}

// Reads a plan in JSON. An unknown field is an error.
pub fn Plan.from_json(text: [u8]) -> Plan fails json.Error { json.decode_strict<Plan>(text) }

// A plan whose names have all been matched. Its releases are put together one at a time, since
// mixes share their sources, and so all the lots at once could be far larger than the plan.
pub type Schedule {
  pub readonly plan: Plan,
  // The site of each proposal.
  pub readonly sites: List<ReachId>,
  positions: Map<Text, Size>,
}
  claim @plan.has_distinct_names() and @plan.has_all_parts() and @plan.is_indexed_by(@positions)
  claim @sites.size == @plan.releases.size
  claim every proposal in @plan.releases { @positions.has(proposal.lot) }

// Checks the whole plan, and looks up the reach of each proposal.
pub fn Plan.resolve(self, river: River) -> Schedule fails PlanError | RiverError {
  claim succeeds == (@has_matched_names(river) and mix_on_cycle(@mixes) is none)
  claim if succeeds {
    result.plan == self and every index, site in result.sites {
      site < river.reaches.size and river.reaches[site].name == @releases[index].reach
    }
  }

  positions = @positions_by_name()
  @check_parts(positions)
  if mix_on_cycle(@mixes) is some(name) { fail PlanError.mix_contains_itself(name) }

  sites = @releases.map(proposal => {
    if not positions.has(proposal.lot) { fail PlanError.unknown_lot(proposal.lot) }
    river.find(proposal.reach)
  })

  Schedule { plan: self, sites, positions }
}

pub fn Schedule.size(self) -> Size {
  claim result == @plan.releases.size

  @sites.size
}

// The release that the plan proposes at this position.
pub fn Schedule.release(self, index: Size) -> Release {
  require index < @size()
  claim @plan.describes(@plan.releases[index].lot, result.lot)
  claim result.site == @sites[index] and result.site_name == @plan.releases[index].reach
  claim result.date == @plan.releases[index].date

  Proposal { lot: name, reach, date } = @plan.releases[index]
  lot = Lot.mix(name, @sources_of(name).map(source => Lot.of(source)))
  Release { lot: Frozen.of(lot), site: @sites[index], site_name: reach, date }
}

// The lot or the mix with this name, with its sources in the order of the plan's lots.
pub fn Schedule.lot(self, name: Str) -> Lot fails PlanError {
  claim succeeds == @plan.names().has(name)
  claim if succeeds { @plan.describes(name, result) }

  if not @positions.has(name) { fail PlanError.unknown_lot(name) }
  sources = Set.of(@sources_of(name))
  Lot.mix(name, @plan.lots.filter(source => sources.has(source)).map(source => Lot.of(source)))
}

// A lot's sources, in the order that its mixes list them. It searches depth first.
fn Schedule.sources_of(self, name: Str) -> List<Source> {
  proved require @positions.has(name)
  claim every source: Source { result.has(source) == @plan.has_in_lot(name, source) }
  claim every source in result { @plan.lots.has(source) }

  var sources = List<Source>(), seen = Set<Text>(), pending: List<Text> = [name]
  while pending.pop() is some(next) {
    invariant every part in pending { @positions.has(part) and @plan.is_inside(part, name) }
    invariant every source in sources { @plan.has_in_lot(name, source) and @plan.lots.has(source) }
    invariant seen.has(name) or pending.has(name)
    invariant @plan.is_explored(seen, pending, sources)

    if not seen.add(next) { continue }
    at = @positions.get(next) else panic("the plan has each part")
    if at < @plan.lots.size {
      proof lot_has_only_itself(@plan, @plan.lots[at], @plan.lots[at])
      sources.push(@plan.lots[at])
    } else {
      mix = @plan.mixes[at - @plan.lots.size]
      proof parts_are_inside(@plan, mix)
      pending.append(mix.of.reversed())
    }
  }

  prove every source: Source {
    every nesting: Nesting {
      if @plan.has_within(name, source, nesting) { sources.has(source) }
    }
  } by {
    no_source_is_missed(@plan, seen, sources, name, source, nesting)
  }

  sources
}

fn Plan.positions_by_name(self) -> Map<Text, Size> {
  claim succeeds == @has_distinct_names()
  claim if succeeds { @is_indexed_by(result) }

  var positions = Map<Text, Size>()
  for at, name in @lots.map(lot => lot.name) + @mixes.map(mix => mix.name) {
    invariant every other, earlier in positions { earlier < at and @names()[earlier] == other }
    invariant every earlier in 0..at { positions.get(@names()[earlier]) == earlier }

    if positions.has(name) { fail PlanError.duplicate_lot(name) }
    positions[name] = at
  }

  positions
}

fn Plan.check_parts(self, positions: Map<Text, Size>) {
  proved require @is_indexed_by(positions)
  claim succeeds == @has_all_parts()

  for mix in @mixes {
    if mix.of.is_empty() { fail PlanError.empty_mix(mix.name) }
    if mix.of.first_where(part => not positions.has(part)) is some(part) {
      fail PlanError.unknown_lot(part)
    }
  }
}

// The name of a mix that contains itself, if there is one.
fn mix_on_cycle(mixes: [Mix]) -> Text? {
  names = Set.of(mixes.map(mix => mix.name))
  edges =
    mixes.flat_map(mix => mix.of.filter(part => names.has(part)).map(part => (mix.name, part)))
  if graph.dependency_order(names.keys(), edges) is :cycle(cycle) { cycle[0] } else { none }
}

// The rest of this file defines the terms that the claims above use.

// How many mixes there may be on the way down to a source. Unlike an Int, it has no limit.
spec data Nesting { depth: Int }

// Whether the source is the lot with this name, or is in the mix with this name at any depth.
pub spec fn Plan.has_in_lot(self, name: Str, source: Source) -> Bool {
  any nesting: Nesting { @has_within(name, source, nesting) }
}

spec fn Plan.has_within(self, name: Str, source: Source, nesting: Nesting) -> Bool {
  decreases max(nesting.depth, 0)

  if @lots.has(source) and source.name == name { return true }
  inner = Nesting { depth: nesting.depth - 1 }
  nesting.depth > 0 and any mix in @mixes {
    mix.name == name and any part in mix.of { @has_within(part, source, inner) }
  }
}

// Whether the lot has this name, and all the sources that the plan gives it, and no others.
pub spec fn Plan.describes(self, name: Str, lot: Lot) -> Bool {
  lot.name == name and every source: Source { lot.sources.has(source) == @has_in_lot(name, source) }
}

// Whether the release has the proposal's own lot, site and date.
pub spec fn Plan.proposes(self, proposal: Proposal, river: River, release: Release) -> Bool {
  @describes(proposal.lot, release.lot)
    and release.site < river.reaches.size
    and river.reaches[release.site].name == proposal.reach
    and release.site_name == proposal.reach
    and release.date == proposal.date
}

// Whether no name is given twice, among the lots and the mixes together.
pub spec fn Plan.has_distinct_names(self) -> Bool {
  names = @names()
  every at, name in names {
    every earlier in 0..at { names[earlier] != name }
  }
}

// Whether every mix has parts, and each of them is a lot or a mix of the plan.
pub spec fn Plan.has_all_parts(self) -> Bool {
  every mix in @mixes {
    not mix.of.is_empty() and every part in mix.of { @names().has(part) }
  }
}

// Whether each name that the plan uses means exactly one lot or reach, and no mix is empty.
pub spec fn Plan.has_matched_names(self, river: River) -> Bool {
  @has_distinct_names() and @has_all_parts() and every proposal in @releases {
    @names().has(proposal.lot) and any reach in river.reaches { reach.name == proposal.reach }
  }
}

pub spec fn Plan.names(self) -> [Text] { @lots.map(lot => lot.name) + @mixes.map(mix => mix.name) }
