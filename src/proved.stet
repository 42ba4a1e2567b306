// What the verdicts mean for the survey and the plan as the manager wrote them. The rules here use
// only the names in those, so they also cover the code that builds a River and its Releases.
part proofs/route_lemmas

import time { Date }
import ./conditions { Conditions, meets }
import ./decisions { Decision, Release, decide, does_harm, is_harmless }
import ./lots { Lot, Source }
import ./network { Level, Passage, ReachId, Step }
import ./plan { Plan, Proposal }
import ./river { River, Survey }
import ./spread { Swim, is_path }

// A route of any length: the reaches that fish leave behind, in order, and the one they end in.
pub spec data Route { passed: List<Text>, end: Text }

pub spec fn is_route(survey: Survey, level: Level, site: Str, passed: [Text], end: Str) -> Bool {
  last = passed.last() else return site == end
  can_cross(survey, level, last, end)
    and is_route(survey, level, site, passed[..passed.size - 1], last)
}

// Whether some connection lets fish swim from one reach straight into the other.
pub spec fn can_cross(survey: Survey, level: Level, from: Str, to: Str) -> Bool {
  any link in survey.connections {
    (link.from == from and link.to == to and is_passed(link.barrier?.downstream, level))
      or (link.to == from and link.from == to and is_passed(link.barrier?.upstream, level))
  }
}

// The passage is none where there's no barrier.
pub spec fn is_passed(passage: Passage?, level: Level) -> Bool {
  passage != :blocked and (passage != :flood_only or level is :flood)
}

// Whether the source meets the conditions of the named reach, and of each population that lists it.
pub spec fn accepts(survey: Survey, name: Str, source: Source, date: Date) -> Bool {
  (every reach in survey.reaches {
    if reach.name == name { meets(source, reach.conditions, date) }
  })
    and every natives in survey.populations {
      if natives.reaches.any(home => home == name) {
        meets(source, natives.conditions, date)
          and (source.fertility is :sterile or source.strain == natives.strain)
      }
    }
}

// One proposal as it's written, beside what the library makes of it.
pub spec data Case {
  survey: Survey,
  plan: Plan,
  proposal: Proposal,
  river: River,
  release: Release,
}

// Whether the river and the release say just what was written.
pub spec fn Case.is_faithful(self) -> Bool {
  @river.is_of(@survey) and @plan.proposes(@proposal, @river, @release)
}

pub spec fn Case.is_accepted_at(self, reach: Str) -> Bool {
  every source: Source {
    if @plan.has_in_lot(@proposal.lot, source) { accepts(@survey, reach, source, @proposal.date) }
  }
}

// Whether every reach that the fish can get to accepts every source of the lot.
pub spec fn Case.is_safe(self, level: Level) -> Bool {
  every route: Route {
    if is_route(@survey, level, @proposal.reach, route.passed, route.end) {
      @is_accepted_at(route.end)
    }
  }
}

// The laws below apply to every proposal of every survey and plan that the library accepts.
pub proof fn every_case_is_faithful(survey: Survey, plan: Plan) {
  claim if River.new(survey) returns river and plan.resolve(river) returns schedule {
    every index, proposal in plan.releases {
      if schedule.release(index) returns release {
        Case { survey, plan, proposal, river, release }.is_faithful()
      }
    }
  }
}

// Each proposal gets the verdict that the two files call for.
pub proof fn verdict_follows_the_files(case: Case) {
  require case.is_faithful()
  claim if decide(case.river, case.release) returns decision {
    (decision.verdict is :allowed) == (case.is_safe(:normal) and case.is_safe(:flood))
      and (decision.verdict is :refused) == not case.is_safe(:normal)
  }

  safe_means_harmless(case, :normal)
  safe_means_harmless(case, :flood)
}

// The harm that matters most, stated without the conditions: no fertile source of an allowed lot,
// however deep in a mix, can get to any reach that a population of another strain lists.
pub proof fn listed_natives_are_never_hybridized(
  case: Case,
  level: Level,
  route: Route,
  source: Source,
) {
  require case.is_faithful() and decide(case.river, case.release).verdict is :allowed
  require case.plan.has_in_lot(case.proposal.lot, source) and source.fertility is :fertile
  require is_route(case.survey, level, case.proposal.reach, route.passed, route.end)
  claim every natives in case.survey.populations {
    if natives.reaches.any(home => home == route.end) { natives.strain == source.strain }
  }

  verdict_follows_the_files(case)
}

// The reported path leads from the proposed site to the deciding reach, by surveyed connections.
pub proof fn path_follows_the_survey(case: Case, decision: Decision) {
  require case.is_faithful() and decision == decide(case.river, case.release)
  claim is_route(
    case.survey,
    decision.level,
    case.proposal.reach,
    names_passed(case.river, decision.path),
    name_at(case.river, decision.deciding_reach),
  )

  path_is_a_route(
    case.survey, case.river, decision.level, case.release.site, decision.path,
    decision.deciding_reach,
  )
}

// A proof needs a name for any id, though a path only has the river's own.
pub spec fn name_at(river: River, id: ReachId) -> Text { river.reaches.get(id)?.name else "" }

pub spec fn names_passed(river: River, steps: [Step]) -> [Text] {
  steps.map(step => name_at(river, step.from))
}

// Whether the text has anything but spaces, no-break spaces, tabs, carriage returns and line feeds.
pub spec fn is_filled(text: Str) -> Bool {
  any char in text.chars {
    char != ' ' and char != '\u{a0}' and char != '\t' and char != '\r' and char != '\n'
  }
}

pub spec fn has_no_blank(conditions: Conditions) -> Bool {
  (if conditions.strains is some(strains) {
    every strain in strains { is_filled(strain) }
  }) and every disease in conditions.certificates { is_filled(disease) }
}

// No verdict rests on a blank strain or disease, however the river and the release were made.
pub proof fn no_blank_gets_a_verdict(river: River, release: Release) {
  claim every source in release.lot.sources {
    is_filled(source.strain) and every held in source.certificates { is_filled(held.disease) }
  }

  claim every reach in river.reaches {
    has_no_blank(reach.conditions) and every natives in reach.populations {
      is_filled(natives.strain) and has_no_blank(natives.conditions)
    }
  }
}

// Every report can say which lot it's about, however the lot was made.
pub proof fn no_lot_is_nameless(lot: Lot) {
  claim is_filled(lot.name) and every source in lot.sources { is_filled(source.name) }
}
