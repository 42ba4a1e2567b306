// What the claims need to know about paths, to follow a search that goes back from their ends.
import ./network { Level, Network, ReachId, Step }
import ./spread { Swim, is_path }

pub spec fn can_get_to(network: Network, level: Level, site: ReachId, end: ReachId) -> Bool {
  any swim: Swim {
    swim.end == end and is_path(network, level, site, swim.steps, swim.end)
  }
}

pub proof fn can_stay(network: Network, level: Level, site: ReachId) {
  claim can_get_to(network, level, site, site)

  spec swim = Swim { steps: [], end: site }
  prove is_path(network, level, site, swim.steps, swim.end)
}

pub proof fn can_step_first(network: Network, level: Level, step: Step, end: ReachId) {
  require network.can_swim(step, level) and can_get_to(network, level, step.to, end)
  claim can_get_to(network, level, step.from, end)

  prove every swim: Swim {
    if is_path(network, level, step.to, swim.steps, swim.end) {
      can_get_to(network, level, step.from, swim.end)
    }
  } by {
    path_can_start_earlier(network, level, step, swim.steps, swim.end)
  }
}

// Fish that can take a step can get to all that they could from its end.
pub proof fn every_step_leads_on(network: Network, level: Level) {
  claim every step: Step {
    every end: ReachId {
      if network.can_swim(step, level) and can_get_to(network, level, step.to, end) {
        can_get_to(network, level, step.from, end)
      }
    }
  } by {
    can_step_first(network, level, step, end)
  }
}

proof fn path_can_start_earlier(
  network: Network,
  level: Level,
  step: Step,
  steps: [Step],
  end: ReachId,
) {
  require network.can_swim(step, level) and is_path(network, level, step.to, steps, end)
  claim is_path(network, level, step.from, [step] + steps, end)

  if steps.last() is some(last) {
    path_can_start_earlier(network, level, step, steps[..steps.size - 1], last.from)
  }
}

// If each step into a marked reach comes from another, so does each path.
pub proof fn marks_spread_back(network: Network, level: Level, is_marked: [Bool]) {
  require is_marked.size == network.exits.size
  require every step: Step {
    if network.can_swim(step, level) and is_marked[step.to] { is_marked[step.from] }
  }

  claim every site in 0..is_marked.size {
    every end in 0..is_marked.size {
      if is_marked[end] and can_get_to(network, level, site, end) { is_marked[site] }
    }
  }

  prove every site in 0..is_marked.size {
    every swim: Swim {
      if is_path(network, level, site, swim.steps, swim.end) and is_marked.get(swim.end) == true {
        is_marked[site]
      }
    }
  } by {
    path_starts_marked(network, level, is_marked, site, swim.steps, swim.end)
  }
}

proof fn path_starts_marked(
  network: Network,
  level: Level,
  is_marked: [Bool],
  site: ReachId,
  steps: [Step],
  end: ReachId,
) {
  require is_marked.size == network.exits.size
  require every step: Step {
    if network.can_swim(step, level) and is_marked[step.to] { is_marked[step.from] }
  }

  require is_path(network, level, site, steps, end) and is_marked.get(end) == true
  claim is_marked.get(site) == true

  if steps.last() is some(last) {
    path_starts_marked(network, level, is_marked, site, steps[..steps.size - 1], last.from)
  }
}
