// The hatchery's lots, and the releases that it proposes.
import graph
import json { Json }
import time { Date }
import ./clearance { Release }
import ./lots { Lot, Source }
import ./river { River }

// The plan as the manager writes it, with lots and reaches given by name.
pub data Plan is Json { lots: List<Source>, mixes: List<Mix> = [], releases: List<Proposal> }

// A lot that's made of other lots, which may be mixes too.
pub data Mix { name: Text, of: List<Text> }
pub data Proposal { lot: Text, reach: Text, date: Date }

pub type PlanError =
  | duplicate_lot(name: Text)
  | unknown_lot(name: Text)
  | empty_mix(name: Text)
  | mix_contains_itself(name: Text)

PlanError is Shown {
  fn text(self) -> LogLine {
    match self {
      :duplicate_lot(name) => "two lots are named {name}"
      :unknown_lot(name) => "no lot is named {name}"
      :empty_mix(name) => "the mix {name} has no sources"
      :mix_contains_itself(name) => "the mix {name} contains itself"
    }
  }
}

// Reads a plan in JSON. An unknown field is an error.
pub fn Plan.from_json(text: [u8]) -> Plan { json.decode_strict<Plan>(text) }

// Looks up the lot and the reach of each proposal, in order.
pub fn Plan.resolve(self, river: River) -> List<Release> {
  lots = @lots_by_name()
  @releases.map(proposal => {
    lot = lots.get(proposal.lot) else fail PlanError.unknown_lot(proposal.lot)
    Release { lot, site: river.find(proposal.reach), date: proposal.date }
  })
}

fn Plan.lots_by_name(self) -> Map<Text, Frozen<Lot>> {
  var names = Set<Text>()
  for name in @lots.map(lot => lot.name) + @mixes.map(mix => mix.name) {
    if not names.add(name) { fail PlanError.duplicate_lot(name) }
  }

  var lots = Map.of(@lots, source => (source.name, Frozen.of(Lot.of(source))))
  for mix in parts_first(@mixes) {
    if mix.of.is_empty() { fail PlanError.empty_mix(mix.name) }
    parts: List<Lot> = mix.of.map(name => lots.get(name) else fail PlanError.unknown_lot(name))
    lots[mix.name] = Frozen.of(Lot.mix(mix.name, parts))
  }

  lots
}

// Orders the mixes so that each comes after those that it contains.
fn parts_first(mixes: [Mix]) -> List<Mix> {
  by_name = Map.of(mixes, mix => (mix.name, mix))
  edges =
    mixes.flat_map(mix => mix.of.filter(part => by_name.has(part)).map(part => (mix.name, part)))
  match graph.dependency_order(by_name.keys(), edges) {
    :sorted(names) => names.map(name => by_name.get(name) else panic("only mixes are sorted"))
    :cycle(names) => fail PlanError.mix_contains_itself(names[0])
  }
}
