// Lemmas that carry the claims about reach ids over to the names in the survey.
part of proved

// The rule in names and the rule that `decide` claims agree, since routes and paths correspond.
proof fn safe_means_harmless(case: Case, level: Level) {
  require case.is_faithful()
  claim case.is_safe(level) == is_harmless(case.river, case.release, level)

  Case { survey, proposal, river, release, .. } = case

  prove every swim: Swim {
    if does_harm(river, release, level, swim) { not case.is_safe(level) }
  } by {
    path_is_a_route(survey, river, level, release.site, swim.steps, swim.end)
  }

  prove every route: Route {
    if is_harmless(river, release, level)
        and is_route(survey, level, proposal.reach, route.passed, route.end) {
      case.is_accepted_at(route.end)
    }
  } by {
    route_is_a_path(survey, river, level, release.site, route.passed, route.end)
  }
}

// The river has no way through that the survey lacks.
proof fn path_is_a_route(
  survey: Survey,
  river: River,
  level: Level,
  site: ReachId,
  steps: [Step],
  end: ReachId,
) {
  require river.is_of(survey) and is_path(river.network, level, site, steps, end)
  claim is_route(
    survey,
    level,
    name_at(river, site),
    names_passed(river, steps),
    name_at(river, end),
  )

  if steps.last() is some(last) {
    path_is_a_route(survey, river, level, site, steps[..steps.size - 1], last.from)
  }
}

spec fn ends_in(river: River, level: Level, site: ReachId, swim: Swim, end: Str) -> Bool {
  is_path(river.network, level, site, swim.steps, swim.end)
    and swim.end < river.reaches.size
    and river.reaches[swim.end].name == end
}

// The river lacks no way through that the survey has.
proof fn route_is_a_path(
  survey: Survey,
  river: River,
  level: Level,
  site: ReachId,
  passed: [Text],
  end: Str,
) {
  require river.is_of(survey) and site < river.reaches.size
  require is_route(survey, level, river.reaches[site].name, passed, end)
  claim any swim: Swim { ends_in(river, level, site, swim, end) }

  if passed.last() is some(last) {
    route_is_a_path(survey, river, level, site, passed[..passed.size - 1], last)
    crossing_is_a_step(survey, river, level, last, end)
    prove every earlier: Swim {
      every step: Step {
        if ends_in(river, level, site, earlier, last) and joins(river, level, step, last, end) {
          any swim: Swim { ends_in(river, level, site, swim, end) }
        }
      }
    } by {
      prove ends_in(river, level, site, Swim { steps: earlier.steps + [step], end: step.to }, end)
    }
  } else {
    prove ends_in(river, level, site, Swim { steps: [], end: site }, end)
  }
}

spec fn joins(river: River, level: Level, step: Step, from: Str, to: Str) -> Bool {
  river.network.can_swim(step, level)
    and river.reaches[step.from].name == from
    and river.reaches[step.to].name == to
}

// The step is along the connection at the same position, one way or the other.
proof fn crossing_is_a_step(survey: Survey, river: River, level: Level, from: Str, to: Str) {
  require river.is_of(survey) and can_cross(survey, level, from, to)
  claim any step: Step { joins(river, level, step, from, to) }

  prove every index, link in survey.connections {
    if (link.from == from and link.to == to and is_passed(link.barrier?.downstream, level))
        or (link.to == from and link.from == to and is_passed(link.barrier?.upstream, level)) {
      any step: Step { joins(river, level, step, from, to) }
    }
  } by {
    spec connection = river.network.connections[index]
    spec down = Step {
      from: connection.upstream,
      to: connection.downstream,
      connection: index,
      direction: :downstream,
    }

    prove joins(river, level, down, from, to) or joins(river, level, down.reversed(), from, to)
  }
}
