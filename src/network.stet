// How reaches are joined, and which way fish can swim between them.
import json { Json }
import ./names { Name }

// A reach's position in the river's list of reaches.
pub type ReachId = Size

pub type Level = normal | flood
pub type Direction = upstream | downstream

// When fish can get past a barrier in one direction. There's no case for "only at normal level",
// since fish that cross then are still on the far side when the flood comes.
pub type Passage = passable | flood_only | blocked

// A dam or a waterfall. Fish wash down over most of those that they can't climb.
pub data Barrier is Json { name: Name, upstream: Passage, downstream: Passage = :passable }

// Water flows from the `upstream` reach into the `downstream` one.
pub data Connection { upstream: ReachId, downstream: ReachId, barrier: Barrier? = none }

// A swim along one connection, which is given by its position in the network's list.
pub data Step { from: ReachId, to: ReachId, connection: Size, direction: Direction }

// Channels may split, rejoin and form loops, and a pair of reaches may have several connections.
pub type Network {
  pub readonly connections: List<Connection>,
  // The steps that lead out of each reach, including those that a barrier blocks.
  pub readonly exits: List<List<Step>>,
}
  claim every connection in @connections {
    connection.upstream < @exits.size and connection.downstream < @exits.size
  }
  claim every reach, steps in @exits {
    every step in steps { step.from == reach and follows(@connections, step) }
  }
  claim every step: Step {
    if follows(@connections, step) { @exits[step.from].has(step) }
  }

// Whether the step's connection exists, and joins its two reaches in the direction that it says.
pub spec fn follows(connections: [Connection], step: Step) -> Bool {
  connection = connections.get(step.connection) else return false
  match step.direction {
    :downstream => step.from == connection.upstream and step.to == connection.downstream
    :upstream => step.from == connection.downstream and step.to == connection.upstream
  }
}

// Whether the step is real, and no barrier stops it. Every claim about where fish go rests on this.
pub spec fn Network.can_swim(self, step: Step, level: Level) -> Bool {
  if not follows(@connections, step) { return false }
  barrier = @connections[step.connection].barrier else return true
  passage = if step.direction is :upstream { barrier.upstream } else { barrier.downstream }
  passage is :passable or (passage is :flood_only and level is :flood)
}

pub fn Network.new(reach_count: Size, take connections: List<Connection>) -> Network {
  require connections.all(each => each.upstream < reach_count and each.downstream < reach_count)
  claim result.exits.size == reach_count and result.connections == old connections

  var exits = List.filled(reach_count, List<Step>())
  for index, connection in connections {
    down = Step {
      from: connection.upstream,
      to: connection.downstream,
      connection: index,
      direction: :downstream,
    }

    exits[down.from].push(down)
    exits[down.to].push(down.reversed())
  }

  Network { connections, exits }
}

pub fn Network.reach_count(self) -> Size { @exits.size }

// The same connection, swum the other way.
pub fn Step.reversed(self) -> Step {
  direction: Direction = if @direction is :upstream { :downstream } else { :upstream }
  Step { from: @to, to: @from, connection: @connection, direction }
}

pub fn Network.barrier_on(self, step: Step) -> read Barrier? {
  @connections[step.connection].barrier
}

// Whether fish can take a step, which has to be one of this network's.
pub fn Network.is_open(self, step: Step, level: Level) -> Bool {
  claim if follows(@connections, step) { result == @can_swim(step, level) }

  barrier = @barrier_on(step) else return true
  match step.direction {
    :upstream => lets_through(barrier.upstream, level)
    :downstream => lets_through(barrier.downstream, level)
  }
}

table lets_through(passage: Passage, level: Level) -> Bool {
  :passable   | _       => true
  :flood_only | :flood  => true
  :flood_only | :normal => false
  :blocked    | _       => false
}

// However a barrier treats fish that swim up, they can swim down unless it's marked otherwise.
pub proof fn unmarked_barrier_lets_fish_down(
  network: Network,
  step: Step,
  level: Level,
  name: Name,
  upstream: Passage,
) {
  require follows(network.connections, step) and step.direction is :downstream
  require network.connections[step.connection].barrier == Barrier { name, upstream }
  claim network.can_swim(step, level) and network.is_open(step, level)
}
