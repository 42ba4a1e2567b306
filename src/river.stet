// A river system, built from the manager's survey of it.
import json { Json }
import ./conditions { Conditions, Population, Reach }
import ./names { Name, split_into_words, words_in }
import ./network { Barrier, Connection, Network, ReachId }

// The river as the manager writes it, with reaches given by name. None of the lists has a default,
// so that leaving one out can't pass for a river with nothing to protect.
pub data Survey is Json {
  reaches: List<SurveyedReach>,
  connections: List<SurveyedConnection>,
  populations: List<SurveyedPopulation>,
}

pub data SurveyedReach { name: Name, conditions: Conditions = Conditions {} }

// Water flows out of the reach `from`, and into the reach `to`.
pub data SurveyedConnection { from: Name, to: Name, barrier: Barrier? = none }

pub data SurveyedPopulation {
  name: Name,
  strain: Name,
  reaches: List<Name>,
  conditions: Conditions = Conditions {},
}

pub type RiverError =
  | duplicate_reach(name: Text)
  | twin_reaches(earlier: Text, later: Text)
  | unknown_reach(name: Text)
  | flows_into_itself(name: Text)
  | population_has_no_reach(name: Text)

RiverError is Shown {
  fn text(self) -> LogLine {
    match self {
      :duplicate_reach(name) => "two reaches are named {name}"
      :twin_reaches(earlier, later) =>
        "the reaches {earlier} and {later} have the same words in their names"
      :unknown_reach(name) => "no reach is named {name}"
      :flows_into_itself(name) => "the reach {name} is connected to itself"
      :population_has_no_reach(name) => "the population {name} has no reaches"
    }
  }
}

pub type River {
  pub readonly reaches: List<Reach>,
  pub readonly network: Network,
  ids: Map<Text, ReachId>,
}
  claim @reaches.size == @network.exits.size
  // A name leads to the one reach that has it.
  claim every name, id in @ids { id < @reaches.size and @reaches[id].name == name }
  claim every id, reach in @reaches { @ids.get(reach.name) == id }
  // No reach can be taken for another whose name only has other blanks.
  claim every id, reach in @reaches {
    every earlier in 0..id { words_in(@reaches[earlier].name) != words_in(reach.name) }
  }

// Whether the river has all that the survey says, in the same order, and nothing else.
pub spec fn River.is_of(self, survey: Survey) -> Bool {
  survey.is_settled(@reaches, survey.populations)
    and @network.connections.size == survey.connections.size
    and every index, connection in @network.connections {
      @reaches[connection.upstream].name == survey.connections[index].from
        and @reaches[connection.downstream].name == survey.connections[index].to
        and connection.barrier == survey.connections[index].barrier
    }
}

// Whether these are the surveyed reaches, with these populations in them.
pub spec fn Survey.is_settled(self, reaches: [Reach], populations: [SurveyedPopulation]) -> Bool {
  reaches.size == @reaches.size and every id, reach in reaches {
    reach.name == @reaches[id].name
      and reach.conditions == @reaches[id].conditions
      and has_its_populations(reach, populations)
  }
}

// Whether the reach has each population that lists it, and no other.
pub spec fn has_its_populations(reach: Reach, populations: [SurveyedPopulation]) -> Bool {
  (every surveyed in populations {
    if surveyed.reaches.has(reach.name) {
      any population in reach.populations { surveyed.describes(population) }
    }
  })
    and every population in reach.populations {
      any surveyed in populations {
        surveyed.reaches.has(reach.name) and surveyed.describes(population)
      }
    }
}

pub spec fn SurveyedPopulation.describes(self, population: Population) -> Bool {
  population.name == @name and population.strain == @strain and population.conditions == @conditions
}

pub spec fn Survey.has_reach(self, name: Str) -> Bool {
  any reach in @reaches { reach.name == name }
}

// Whether each name that the survey uses means exactly one reach, and no entry is pointless.
pub spec fn Survey.is_valid(self) -> Bool {
  @has_no_twins()
    and (every connection in @connections {
      @has_reach(connection.from) and @has_reach(connection.to) and connection.from != connection.to
    })
    and every population in @populations { @has_homes_of(population) }
}

// Whether no two reaches' names have the same words in the same order.
pub spec fn Survey.has_no_twins(self) -> Bool {
  every id, reach in @reaches {
    every earlier in 0..id { words_in(@reaches[earlier].name) != words_in(reach.name) }
  }
}

pub spec fn Survey.has_homes_of(self, population: SurveyedPopulation) -> Bool {
  not population.reaches.is_empty() and every home in population.reaches { @has_reach(home) }
}

pub fn River.new(survey: Survey) -> River fails RiverError {
  claim succeeds == survey.is_valid()
  claim if succeeds { result.is_of(survey) }

  survey.check_for_twins()
  ids = survey.ids_by_name()
  reaches = survey.settled_reaches(ids)
  connections = survey.connections.map(surveyed => connect(surveyed, ids))
  River { network: Network.new(reaches.size, connections), reaches, ids }
}

// Reads a survey in JSON. An unknown field is an error, since it may be a misspelled condition.
pub fn River.from_json(text: [u8]) -> River fails RiverError | json.Error {
  claim if succeeds {
    json.decode_strict<Survey>(text) returns survey and result.is_of(survey)
  }

  River.new(json.decode_strict<Survey>(text))
}

pub fn River.find(self, name: Str) -> ReachId fails RiverError {
  claim succeeds == any reach in @reaches { reach.name == name }
  claim if succeeds { result < @reaches.size and @reaches[result].name == name }

  find_in(@ids, name)
}

pub fn River.name_of(self, id: ReachId) -> Str { @reaches[id].name }

fn find_in(ids: Map<Text, ReachId>, name: Str) -> ReachId {
  ids.get(name) else fail RiverError.unknown_reach(name)
}

// Whether the map leads from the name of each surveyed reach to its position, and has nothing else.
spec fn Survey.is_indexed_by(self, ids: Map<Text, ReachId>) -> Bool {
  (every name, id in ids { id < @reaches.size and @reaches[id].name == name })
    and every id, reach in @reaches { ids.get(reach.name) == id }
}

// Refuses the first reach whose name is an earlier one's, or has the same words. A reader couldn't
// tell such twins apart, so a population could be listed in one while the river runs by the other.
fn Survey.check_for_twins(self) {
  claim succeeds == @has_no_twins()

  var ids_by_words = Map<List<List<Char>>, ReachId>()
  for id, reach in @reaches {
    invariant every words, earlier in ids_by_words {
      earlier < id and words_in(@reaches[earlier].name) == words
    }

    invariant every earlier in 0..id {
      ids_by_words.get(split_into_words(@reaches[earlier].name)) == earlier
    }

    first = ids_by_words.get_or_insert(split_into_words(reach.name), id)
    if first == id { continue }
    if @reaches[first].name == reach.name { fail RiverError.duplicate_reach(reach.name) }
    fail RiverError.twin_reaches(@reaches[first].name, reach.name)
  }
}

fn Survey.ids_by_name(self) -> Map<Text, ReachId> {
  proved require @has_no_twins()
  claim @is_indexed_by(result)

  var ids = Map<Text, ReachId>()
  for id, reach in @reaches { ids[reach.name] = id }

  ids
}

// The reaches, each with the populations that live in it.
fn Survey.settled_reaches(self, ids: Map<Text, ReachId>) -> List<Reach> {
  proved require @is_indexed_by(ids)
  claim succeeds == every population in @populations { @has_homes_of(population) }
  claim if succeeds { @is_settled(result, @populations) }

  var reaches = @reaches.map(each => Reach { name: each.name, conditions: each.conditions })
  for done, surveyed in @populations {
    invariant @is_settled(reaches, @populations[..done])

    settle(edit reaches, surveyed, ids)
  }

  reaches
}

// Adds a population to each of the reaches that it lives in.
fn settle(edit reaches: [Reach], surveyed: SurveyedPopulation, ids: Map<Text, ReachId>) {
  proved require every name, id in ids { id < reaches.size and reaches[id].name == name }
  proved require every id, reach in reaches { ids.get(reach.name) == id }
  claim succeeds
    == (not surveyed.reaches.is_empty() and every home in surveyed.reaches { ids.has(home) })
  claim if succeeds {
    every id, before in old reaches {
      is_joined(before, reaches[id], surveyed, surveyed.reaches.has(before.name))
    }
  }

  SurveyedPopulation { name, strain, reaches: homes, conditions } = surveyed
  if homes.is_empty() { fail RiverError.population_has_no_reach(name) }

  population = Frozen.of(Population { name, strain, conditions })
  distinct_homes = Set.of(homes)
  for home in distinct_homes {
    invariant every id, before in old reaches {
      is_joined(
        before,
        reaches[id],
        surveyed,
        homes.has(before.name) and not _rest.has(before.name),
      )
    }

    reaches[find_in(ids, home)].populations.push(population)
  }
}

// Whether the reach has gained the population if it should have, and is otherwise as it was.
spec fn is_joined(
  before: Reach,
  after: Reach,
  surveyed: SurveyedPopulation,
  is_home: Bool,
) -> Bool {
  after.name == before.name
    and after.conditions == before.conditions
    and if is_home {
      after.populations.last() is some(last)
        and surveyed.describes(last)
        and after.populations == before.populations + [last]
    } else {
      after.populations == before.populations
    }
}

fn connect(surveyed: SurveyedConnection, ids: Map<Text, ReachId>) -> Connection {
  // One of the two names must be a slip, and so a real connection is missing.
  if surveyed.from == surveyed.to { fail RiverError.flows_into_itself(surveyed.from) }

  Connection {
    upstream: find_in(ids, surveyed.from),
    downstream: find_in(ids, surveyed.to),
    barrier: surveyed.barrier,
  }
}
