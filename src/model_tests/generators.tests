// Small random surveys and plans.
import random { Rng }
import time { Date }
import ../conditions { Conditions }
import ../lots { Certificate, Fertility, Source }
import ../names { Name }
import ../network { Barrier, Passage }
import ../plan { Mix, Plan, Proposal }
import ../river { Survey, SurveyedConnection, SurveyedPopulation, SurveyedReach }
import ../samples { day }
import ../windows { Window }

// There are few of each thing, so that they often overlap.
pub const reach_names: List<Text> = ["a", "b", "c", "d", "e", "f", "g"]
const strains: List<Name> = ["rainbow", "cutthroat"]
const diseases: List<Name> = ["IPN", "VHS"]
pub const dates: List<Date> = [day("2027-04-01"), day("2027-04-02"), day("2027-04-03")]

fn pick<T: Copy + Owned>(edit rng: Rng, choices: [T]) -> T { choices[rng.below(choices.size)] }

fn some_of(edit rng: Rng, choices: [Name]) -> List<Name> { choices.filter(_ => rng.below(2) == 0) }

fn random_conditions(edit rng: Rng) -> Conditions {
  var conditions = Conditions { sterile_only: rng.below(20) == 0 }
  if rng.below(20) == 0 { conditions.strains = some_of(edit rng, strains) }
  if rng.below(10) == 0 { conditions.certificates = some_of(edit rng, diseases) }
  conditions
}

fn random_connection(edit rng: Rng, number: Int) -> SurveyedConnection {
  from = pick(edit rng, reach_names)
  to = pick(edit rng, reach_names.filter(name => name != from))
  if rng.below(6) == 0 { return SurveyedConnection { from, to } }

  upstream = pick(edit rng, Passage.all)
  downstream = pick(edit rng, Passage.all)
  SurveyedConnection { from, to, barrier: Barrier { name: "dam {number}", upstream, downstream } }
}

pub fn random_survey(edit rng: Rng) -> Survey {
  reaches = reach_names.map(name => SurveyedReach { name, conditions: random_conditions(edit rng) })
  connections = List.filled_by(rng.below(12), number => random_connection(edit rng, number))
  populations = List.filled_by(rng.below(3), number => SurveyedPopulation {
    name: "natives {number}",
    strain: pick(edit rng, strains),
    reaches: List.filled_by(1 + rng.below(4), _ => pick(edit rng, reach_names)),
    conditions: random_conditions(edit rng),
  })

  Survey { reaches, connections, populations }
}

// Only certificates make one day differ from the next, so more reaches ask for them here.
pub fn random_survey_for_sites(edit rng: Rng) -> Survey {
  var survey = random_survey(edit rng)
  for edit reach in survey.reaches {
    if rng.below(3) == 0 {
      reach.conditions.certificates.append(some_of(edit rng, diseases))
    }
  }

  survey
}

// Names that are printed alike, and names that run together with the words around them.
const lookalikes: List<Name> = ["x", "x\u{1}", "x\t1", "x\u{1}1", "x (flood only) to x"]

// Each reach but the site is closed, and only a flood opens any of the weirs that lead to them.
pub fn survey_of_lookalikes(edit rng: Rng) -> Survey {
  closed = lookalikes.map(name => SurveyedReach { name, conditions: Conditions { strains: [] } })
  connections = List.filled_by(1 + rng.below(15), _ => SurveyedConnection {
    from: pick(edit rng, lookalikes),
    to: "site",
    barrier: Barrier { name: pick(edit rng, lookalikes), upstream: :flood_only },
  })

  Survey { reaches: closed + [SurveyedReach { name: "site" }], connections, populations: [] }
}

fn random_certificate(edit rng: Rng) -> Certificate {
  one = pick(edit rng, dates)
  other = pick(edit rng, dates)
  Certificate {
    disease: pick(edit rng, diseases),
    issued: min(one, other),
    expires: max(one, other),
  }
}

pub fn random_plan(edit rng: Rng) -> Plan {
  names: List<Name> = ["lot 1", "lot 2", "lot 3", "lot 4", "mix 1", "mix 2", "mix 3"]
  lots = names[..4].map(name => Source {
    name,
    strain: pick(edit rng, strains),
    fertility: pick(edit rng, Fertility.all),
    certificates: List.filled_by(rng.below(5), _ => random_certificate(edit rng)),
  })

  // A mix is made of lots that come before it in `names`, so there's no cycle.
  var mixes = List<Mix>()
  for at in 4..names.size {
    of = List.filled_by(1 + rng.below(5), _ => pick(edit rng, names[..at]))
    mixes.push(Mix { name: names[at], of })
  }

  rng.shuffle(edit mixes)
  releases = List.filled_by(1 + rng.below(3), _ => Proposal {
    lot: pick(edit rng, names),
    reach: pick(edit rng, reach_names),
    date: pick(edit rng, dates),
  })

  Plan { lots, mixes, releases }
}

pub fn random_window(edit rng: Rng) -> Window {
  Window {
    first: pick(edit rng, [day("2027-03-31"), dates[0], dates[1]]),
    last: pick(edit rng, [dates[1], dates[2], day("2027-04-04")]),
  }
}
