import ./network { Barrier, Connection, Passage }

fn open(upstream: ReachId, downstream: ReachId) -> Connection {
  Connection { upstream, downstream }
}

fn falls(upstream: ReachId, downstream: ReachId, climb: Passage) -> Connection {
  Connection { upstream, downstream, barrier: Barrier { name: "falls", upstream: climb } }
}

test "fish go down one fork and up the other" {
  spread = Spread.new(Network.new(4, [open(0, 2), open(1, 2)]), 0, :normal)
  expect spread.reaches == [0, 2, 1] and not spread.has(3)
  expect spread.path_to(1).map(step => step.direction) == [:downstream, :upstream]
  expect spread.path_to(0) == []
}

test "a flood opens the waters above a weir, but not above a waterfall" {
  network = Network.new(4, [falls(0, 1, :blocked), open(1, 2), falls(2, 3, :flood_only)])
  expect Spread.new(network, 3, :normal).reaches == [3]
  expect Spread.new(network, 3, :flood).reaches == [3, 2, 1]
  expect Spread.new(network, 0, :normal).reaches == [0, 1, 2, 3]
}

test "a side channel takes fish around a waterfall" {
  network = Network.new(3, [falls(0, 1, :blocked), open(0, 2), open(2, 1)])
  expect Spread.new(network, 1, :normal).path_to(0).map(step => step.to) == [2, 0]
}

test "of two connections between the same reaches, the path names the open one" {
  network = Network.new(2, [falls(0, 1, :blocked), open(0, 1)])
  expect Spread.new(network, 1, :normal).path_to(0).map(step => step.connection) == [1]
}

test "the path takes the short way around a loop" {
  network = Network.new(5, [open(0, 1), open(1, 2), open(2, 3), open(3, 4), open(4, 0)])
  expect Spread.new(network, 0, :normal).path_to(3).map(step => step.to) == [4, 3]
}
