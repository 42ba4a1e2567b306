// The nearest of some reaches that fish can get to, from every site at once.
import ./network { Level, Network, ReachId }

// Where a site's shortest path to a goal ends. `connection` is the first on that path, and means
// nothing at a goal.
data Lead { goal: ReachId, distance: Size, connection: Size = 0 }

// For each site, the first goal in its Spread, or none if its fish can't get to one. It searches
// back from the goals, breadth first, so all the sites together cost as much as one Spread.
pub fn nearest_goals(network: Network, level: Level, is_goal: [Bool]) -> List<ReachId?> {
  require is_goal.size == network.reach_count()

  var leads = List<Lead?>.filled(is_goal.size, none), found = List<ReachId>()
  for goal in 0..is_goal.size {
    if is_goal[goal] {
      leads[goal] = Lead { goal, distance: 0 }
      found.push(goal)
    }
  }

  var next = 0
  while next < found.size {
    reach = found[next]
    Lead { goal, distance, .. } = leads[reach] else panic("a reach that's been found has a lead")
    for exit in network.exits[reach] {
      entry = exit.reversed()
      if not network.is_open(entry, level) { continue }

      lead = Lead { goal, distance: distance + 1, connection: entry.connection }
      if leads[entry.from] is some(known) {
        if lead.wins_tie_with(known) { leads[entry.from] = lead }
      } else {
        leads[entry.from] = lead
        found.push(entry.from)
      }
    }

    next += 1
  }

  leads.map(lead => lead?.goal)
}

// A Spread tries each reach's connections in the order that they're listed. A site's ties are all
// settled before the search goes on from it, since the reaches that it leads to are nearer.
fn Lead.wins_tie_with(self, other: Lead) -> Bool {
  @distance == other.distance and @connection < other.connection
}
