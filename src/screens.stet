// Which flood crossings have to be screened, to keep fish out of the reaches that object to them.
import ./network { Network, ReachId, Step }
import ./spread { Spread, Swim, is_path }

// Returns the steps by which a flood first takes fish out of their normal waters and on toward an
// objector. It searches back from the objectors, and so leaves out crossings to harmless waters.
pub fn find_screens(network: Network, normal: Spread, objectors: [ReachId]) -> List<Step> {
  proved require normal.level is :normal and normal.is_of(network)
  proved require every id in objectors { id < network.exits.size and not normal.has(id) }
  claim every screen in result {
    normal.has(screen.from)
      and network.can_swim(screen, :flood)
      and not network.can_swim(screen, :normal)
  }

  claim every swim: Swim {
    if is_path(network, :flood, normal.start, swim.steps, swim.end) and objectors.has(swim.end) {
      any step in swim.steps { result.has(step) }
    }
  }

  // The reaches outside the normal waters from which fish could get to an objector.
  var at_risk = copy objectors, is_at_risk = List.filled(network.reach_count(), false)
  for id in objectors { is_at_risk[id] = true }

  var screens = List<Step>(), next = 0
  while next < at_risk.size {
    reach = at_risk[next]
    for done, exit in network.exits[reach] {
      // Each way into a finished reach is screened, or comes from another that's at risk.
      invariant is_search(network, normal, at_risk, is_at_risk, screens)
      invariant every rank in 0..next { is_sealed(network, at_risk, screens, at_risk[rank]) }
      invariant every tried in network.exits[reach][..done] {
        is_covered(network, at_risk, screens, tried.reversed())
      }

      entry = exit.reversed()
      if is_at_risk[entry.from] or not network.is_open(entry, :flood) { continue }
      if normal.has(entry.from) {
        screens.push(entry)
      } else {
        is_at_risk[entry.from] = true
        at_risk.push(entry.from)
      }
    }

    next += 1
  }

  prove every step: Step {
    if at_risk.has(step.to) { is_covered(network, at_risk, screens, step) }
  } by {
    prove if network.can_swim(step, :flood) { network.exits[step.to].has(step.reversed()) }
  }

  prove every swim: Swim {
    if is_path(network, :flood, normal.start, swim.steps, swim.end) and at_risk.has(swim.end) {
      any step in swim.steps { screens.has(step) }
    }
  } by {
    paths_meet_a_screen(network, at_risk, screens, normal.start, swim.steps, swim.end)
  }

  screens
}

// What holds all through the search.
spec fn is_search(
  network: Network,
  normal: Spread,
  at_risk: [ReachId],
  is_at_risk: [Bool],
  screens: [Step],
) -> Bool {
  is_at_risk.size == network.exits.size
    and (every id in at_risk { id < network.exits.size and not normal.has(id) })
    and (every id in 0..is_at_risk.size {
      if is_at_risk[id] { at_risk.has(id) }
    })
    and every screen in screens {
      normal.has(screen.from) and not normal.has(screen.to) and network.can_swim(screen, :flood)
    }
}

// Whether a step can't be swum, or is screened, or starts in a reach that's at risk already.
spec fn is_covered(network: Network, at_risk: [ReachId], screens: [Step], step: Step) -> Bool {
  not network.can_swim(step, :flood) or screens.has(step) or at_risk.has(step.from)
}

spec fn is_sealed(network: Network, at_risk: [ReachId], screens: [Step], reach: ReachId) -> Bool {
  reach < network.exits.size and every exit in network.exits[reach] {
    is_covered(network, at_risk, screens, exit.reversed())
  }
}

// A path from outside the reaches at risk has to enter them somewhere, and that step is screened.
proof fn paths_meet_a_screen(
  network: Network,
  at_risk: [ReachId],
  screens: [Step],
  start: ReachId,
  steps: [Step],
  end: ReachId,
) {
  require every step: Step {
    if at_risk.has(step.to) { is_covered(network, at_risk, screens, step) }
  }

  require is_path(network, :flood, start, steps, end)
    and at_risk.has(end)
    and not at_risk.has(start)
  claim any step in steps { screens.has(step) }

  if steps.last() is some(last) and not screens.has(last) {
    paths_meet_a_screen(network, at_risk, screens, start, steps[..steps.size - 1], last.from)
  }
}
