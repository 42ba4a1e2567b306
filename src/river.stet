// A river system, built from the manager's survey of it.
import json { Json }
import ./conditions { Conditions, Population, Reach }
import ./network { Barrier, Connection, Network, ReachId }

// The river as the manager writes it, with reaches given by name. None of the lists has a default,
// so that leaving one out can't pass for a river with nothing to protect.
pub data Survey is Json {
  reaches: List<SurveyedReach>,
  connections: List<SurveyedConnection>,
  populations: List<SurveyedPopulation>,
}

pub data SurveyedReach { name: Text, conditions: Conditions = Conditions {} }

// Water flows out of the reach `from`, and into the reach `to`.
pub data SurveyedConnection { from: Text, to: Text, barrier: Barrier? = none }

pub data SurveyedPopulation {
  name: Text,
  strain: Text,
  reaches: List<Text>,
  conditions: Conditions = Conditions {},
}

pub type RiverError =
  | duplicate_reach(name: Text)
  | unknown_reach(name: Text)
  | flows_into_itself(name: Text)
  | population_has_no_reach(name: Text)

RiverError is Shown {
  fn text(self) -> LogLine {
    match self {
      :duplicate_reach(name) => "two reaches are named {name}"
      :unknown_reach(name) => "no reach is named {name}"
      :flows_into_itself(name) => "the reach {name} is connected to itself"
      :population_has_no_reach(name) => "the population {name} has no reaches"
    }
  }
}

pub type River {
  pub readonly reaches: List<Reach>,
  pub readonly network: Network,
  ids: Map<Text, ReachId>,
}
  claim @reaches.size == @network.exits.size

pub fn River.new(survey: Survey) -> River {
  var ids = Map<Text, ReachId>()
  for id, reach in survey.reaches {
    if ids.has(reach.name) { fail RiverError.duplicate_reach(reach.name) }
    ids[reach.name] = id
  }

  var reaches = survey.reaches.map(each => Reach { name: each.name, conditions: each.conditions })
  for surveyed in survey.populations { settle(edit reaches, surveyed, ids) }
  connections = survey.connections.map(surveyed => connect(surveyed, ids))
  River { network: Network.new(reaches.size, connections), reaches, ids }
}

// Reads a survey in JSON. An unknown field is an error, since it may be a misspelled condition.
pub fn River.from_json(text: [u8]) -> River { River.new(json.decode_strict<Survey>(text)) }

pub fn River.find(self, name: Str) -> ReachId { find_in(@ids, name) }

pub fn River.name_of(self, id: ReachId) -> Str { @reaches[id].name }

fn find_in(ids: Map<Text, ReachId>, name: Str) -> ReachId {
  ids.get(name) else fail RiverError.unknown_reach(name)
}

// Adds a population to each of the reaches that it lives in.
fn settle(edit reaches: [Reach], surveyed: SurveyedPopulation, ids: Map<Text, ReachId>) {
  SurveyedPopulation { name, strain, reaches: homes, conditions } = surveyed
  if homes.is_empty() { fail RiverError.population_has_no_reach(name) }

  population = Frozen.of(Population { name, strain, conditions })
  for home in Set.of(homes) { reaches[find_in(ids, home)].populations.push(population) }
}

fn connect(surveyed: SurveyedConnection, ids: Map<Text, ReachId>) -> Connection {
  // One of the two names must be a slip, and so a real connection is missing.
  if surveyed.from == surveyed.to { fail RiverError.flows_into_itself(surveyed.from) }

  Connection {
    upstream: find_in(ids, surveyed.from),
    downstream: find_in(ids, surveyed.to),
    barrier: surveyed.barrier,
  }
}
