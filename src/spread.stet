// Where released fish can get to, and by which path.
import ./network { Level, Network, ReachId, Step }

// The waters that fish can get to from one reach, at one level.
pub type Spread {
  pub readonly start: ReachId,
  pub readonly level: Level,
  // The reaches that they get to, nearest first.
  pub readonly reaches: List<ReachId>,
  // How they first get to each reach of the network, or none if they can't.
  arrivals: List<Arrival?>,
}
  claim is_tree(@start, @arrivals)
  claim is_nearest_first(@reaches, @arrivals)
  claim every reach in @reaches { has_arrived(@arrivals, reach) }
  claim every reach in 0..@arrivals.size {
    if has_arrived(@arrivals, reach) { @reaches.has(reach) }
  }

// `rank` is the reach's position in the order of arrival. Only the start has no step.
// `distance` counts the steps from the start.
data Arrival { rank: Size, step: Step?, distance: ProofOnly<Int> }

spec fn distance_in(arrivals: [Arrival?], reach: ReachId) -> Int {
  if reach < arrivals.size and arrivals[reach] is some(arrival) { arrival.distance } else { 0 }
}

spec fn is_nearest_first(reaches: [ReachId], arrivals: [Arrival?]) -> Bool {
  every later in 0..reaches.size {
    every earlier in 0..later {
      distance_in(arrivals, reaches[earlier]) <= distance_in(arrivals, reaches[later])
    }
  }
}

spec fn has_arrived(arrivals: [Arrival?], reach: ReachId) -> Bool {
  reach < arrivals.size and arrivals[reach] is not none
}

// Fish come to each reach from one that they got to earlier, so the steps lead back to the start.
spec fn is_tree(start: ReachId, arrivals: [Arrival?]) -> Bool {
  has_arrived(arrivals, start)
    and distance_in(arrivals, start) == 0
    and every reach in 0..arrivals.size {
      if arrivals[reach] is some(arrival) {
        if arrival.step is some(step) {
          step.to == reach
            and step.from < arrivals.size
            and arrivals[step.from] is some(earlier)
            and earlier.rank < arrival.rank
            and earlier.distance + 1 == arrival.distance
        } else {
          reach == start and arrival.distance == 0
        }
      }
    }
}

// A path of any length, with the reach that it ends at.
pub spec data Swim { steps: List<Step>, end: ReachId }

// Whether fish can take these steps one after another, and so get from one reach to the other.
pub spec fn is_path(
  network: Network,
  level: Level,
  from: ReachId,
  steps: [Step],
  to: ReachId,
) -> Bool {
  last = steps.last() else return from == to
  last.to == to
    and network.can_swim(last, level)
    and is_path(network, level, from, steps[..steps.size - 1], last.from)
}

// Whether the spread takes only steps that fish can swim, and leaves none of those out.
pub spec fn Spread.is_of(self, network: Network) -> Bool {
  @arrivals.size == network.exits.size
    and (every arrival in @arrivals {
      if arrival is some(Arrival { step: some(step), .. }) { network.can_swim(step, @level) }
    })
    and every step: Step {
      if network.can_swim(step, @level) and @has(step.from) {
        @has(step.to) and @distance_to(step.to) <= @distance_to(step.from) + 1
      }
    }
}

// Searches breadth first.
pub fn Spread.new(network: Network, start: ReachId, level: Level) -> Spread {
  require start < network.reach_count()
  claim result.start == start and result.level == level and result.is_of(network)

  var arrivals = List<Arrival?>.filled(network.reach_count(), none)
  arrivals[start] = Arrival { rank: 0, step: none, distance: proof_only(0) }
  var reaches: List<ReachId> = [start], next = 0
  while next < reaches.size {
    from = reaches[next]
    for done, step in network.exits[from] {
      // Each open step out of a finished reach leads to a reach that's been found.
      invariant is_search(network, level, start, reaches, arrivals)
      invariant every rank in 0..next { is_explored(network, level, arrivals, reaches[rank]) }
      invariant every tried in network.exits[from][..done] {
        if network.can_swim(tried, level) { has_arrived(arrivals, tried.to) }
      }

      invariant is_nearest_first(reaches, arrivals)
      invariant every reach in reaches {
        distance_in(arrivals, reach) <= distance_in(arrivals, from) + 1
      }

      if arrivals[step.to] is none and network.is_open(step, level) {
        arrivals[step.to] = Arrival {
          rank: reaches.size,
          step,
          distance: proof_only(distance_in(arrivals, from) + 1),
        }

        reaches.push(step.to)
      }
    }

    next += 1
  }

  Spread { start, level, reaches, arrivals }
}

// What holds all through the search.
spec fn is_search(
  network: Network,
  level: Level,
  start: ReachId,
  reaches: [ReachId],
  arrivals: [Arrival?],
) -> Bool {
  arrivals.size == network.exits.size
    and is_tree(start, arrivals)
    and (every reach in reaches { has_arrived(arrivals, reach) })
    and every reach in 0..arrivals.size {
      if arrivals[reach] is some(arrival) {
        arrival.rank < reaches.size
          and 0 <= arrival.distance <= arrival.rank
          and reaches[arrival.rank] == reach
          and if arrival.step is some(step) { network.can_swim(step, level) }
      }
    }
}

spec fn is_explored(network: Network, level: Level, arrivals: [Arrival?], reach: ReachId) -> Bool {
  reach < network.exits.size and every step in network.exits[reach] {
    if network.can_swim(step, level) {
      has_arrived(arrivals, step.to)
        and distance_in(arrivals, step.to) <= distance_in(arrivals, reach) + 1
    }
  }
}

pub fn Spread.has(self, reach: ReachId) -> Bool {
  claim result == @reaches.has(reach)

  reach < @arrivals.size and @arrivals[reach] is not none
}

// The last step of the path to a reach that the fish get to. The start has none.
pub fn Spread.step_into(self, reach: ReachId) -> Step? { @arrivals[reach]?.step }

// A path with the fewest steps from the start to a reach that the fish get to.
pub fn Spread.path_to(self, reach: ReachId) -> List<Step> {
  require @has(reach)
  claim result == @traced(reach)

  var backward = List<Step>(), at = reach
  while @step_into(at) is some(step) {
    invariant has_arrived(@arrivals, at) and @traced(reach) == @traced(at) + backward.reversed()

    backward.push(step)
    at = step.from
  }

  backward.reversed()
}

// The path to a reach, as the claims see it.
pub spec fn Spread.traced(self, reach: ReachId) -> [Step] {
  decreases @rank_of(reach)

  if reach >= @arrivals.size { return [] }
  some(Arrival { step: some(step), .. }) = @arrivals[reach] else return []
  @traced(step.from) + [step]
}

// The fewest steps in which fish can get to a reach of the spread.
pub spec fn Spread.distance_to(self, reach: ReachId) -> Int { distance_in(@arrivals, reach) }

spec fn Spread.rank_of(self, reach: ReachId) -> Int {
  if reach < @arrivals.size and @arrivals[reach] is some(arrival) { arrival.rank } else { 0 }
}

// Every reach in the spread is one that fish can really get to, by the path that's given for it.
pub proof fn paths_are_real(spread: Spread, network: Network, reach: ReachId) {
  require spread.is_of(network) and spread.has(reach)

  about spread.is_of(network), spread.traced(reach)
  claim is_path(network, spread.level, spread.start, spread.traced(reach), reach)
  claim spread.traced(reach).size == spread.distance_to(reach)

  decreases spread.rank_of(reach)

  if spread.step_into(reach) is some(step) { paths_are_real(spread, network, step.from) }
}

// No path leads out of the spread, or gets to one of its reaches in fewer steps.
pub proof fn no_reach_is_missed(spread: Spread, network: Network, steps: [Step], reach: ReachId) {
  require spread.is_of(network) and is_path(network, spread.level, spread.start, steps, reach)
  claim spread.has(reach) and spread.distance_to(reach) <= steps.size

  if steps.last() is some(last) {
    no_reach_is_missed(spread, network, steps[..steps.size - 1], last.from)
  }
}
