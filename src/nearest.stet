// The nearest of some reaches that fish can get to, from every site at once.
import ./network { Level, Network, ReachId, Step }
import ./paths { can_get_to, can_stay, can_step_first, marks_spread_back }

// Where a site's shortest path to a goal ends. `connection` is the first on that path, and means
// nothing at a goal.
data Lead { goal: ReachId, distance: Size, connection: Size = 0 }

// For each site, the first goal in its Spread, or none if its fish can't get to one. It searches
// back from the goals, breadth first, so all the sites together cost as much as one Spread.
pub fn nearest_goals(network: Network, level: Level, is_goal: [Bool]) -> List<ReachId?> {
  require is_goal.size == network.reach_count()
  claim result.size == is_goal.size
  claim every site, nearest in result {
    if nearest is some(goal) {
      goal < is_goal.size and is_goal[goal] and can_get_to(network, level, site, goal)
    }
  }

  claim every site, nearest in result {
    every goal in 0..is_goal.size {
      if is_goal[goal] and can_get_to(network, level, site, goal) { nearest is not none }
    }
  }

  var leads = List<Lead?>.filled(is_goal.size, none), found = List<ReachId>()
  for goal in 0..is_goal.size {
    invariant every earlier in 0..goal {
      if is_goal[earlier] { has_lead(leads, earlier) }
    }

    if is_goal[goal] {
      proof can_stay(network, level, goal)
      leads[goal] = Lead { goal, distance: 0 }
      found.push(goal)
    }
  }

  var next = 0
  while next < found.size {
    reach = found[next]
    Lead { goal, distance, .. } = leads[reach] else panic("a reach that's been found has a lead")
    for done, exit in network.exits[reach] {
      // Each open step into a finished reach comes from one that has a lead.
      invariant is_search(network, level, is_goal, found, leads)
      invariant every rank in 0..next { is_explored(network, level, leads, found[rank]) }
      invariant every tried in network.exits[reach][..done] {
        if network.can_swim(tried.reversed(), level) { has_lead(leads, tried.to) }
      }

      entry = exit.reversed()
      if not network.is_open(entry, level) { continue }

      proof can_step_first(network, level, entry, goal)
      lead = Lead { goal, distance: distance + 1, connection: entry.connection }
      if leads[entry.from] is some(known) {
        if lead.wins_tie_with(known) { leads[entry.from] = lead }
      } else {
        leads[entry.from] = lead
        found.push(entry.from)
      }
    }

    next += 1
  }

  spec has_leads = leads.map(lead => lead is not none)
  prove every step: Step {
    if network.can_swim(step, level) and has_leads[step.to] { has_leads[step.from] }
  } by {
    prove if network.can_swim(step, level) { network.exits[step.to].has(step.reversed()) }
  }

  proof marks_spread_back(network, level, has_leads)
  leads.map(lead => lead?.goal)
}

spec fn has_lead(leads: [Lead?], reach: ReachId) -> Bool {
  reach < leads.size and leads[reach] is not none
}

// What holds all through the search.
spec fn is_search(
  network: Network,
  level: Level,
  is_goal: [Bool],
  found: [ReachId],
  leads: [Lead?],
) -> Bool {
  leads.size == is_goal.size
    and (every reach in found { has_lead(leads, reach) })
    and every reach in 0..leads.size {
      if leads[reach] is some(Lead { goal, .. }) {
        found.has(reach)
          and goal < is_goal.size
          and is_goal[goal]
          and can_get_to(network, level, reach, goal)
      }
    }
}

spec fn is_explored(network: Network, level: Level, leads: [Lead?], reach: ReachId) -> Bool {
  reach < network.exits.size and every exit in network.exits[reach] {
    if network.can_swim(exit.reversed(), level) { has_lead(leads, exit.to) }
  }
}

// A Spread tries each reach's connections in the order that they're listed. A site's ties are all
// settled before the search goes on from it, since the reaches that it leads to are nearer.
fn Lead.wins_tie_with(self, other: Lead) -> Bool {
  @distance == other.distance and @connection < other.connection
}
