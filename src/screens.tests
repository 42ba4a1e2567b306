import ./network { Barrier, Connection }

// A flood lets fish climb from the lower reach to the upper one.
fn weir(lower: ReachId, upper: ReachId) -> Connection {
  barrier = Barrier { name: "weir", upstream: :flood_only }
  Connection { upstream: upper, downstream: lower, barrier }
}

// The screens for a release into reach 0, as pairs of reaches.
fn screens_for(connections: [Connection], objectors: [ReachId]) -> List<(ReachId, ReachId)> {
  network = Network.new(4, copy connections)
  find_screens(network, Spread.new(network, 0, :normal), objectors)
    .map(step => (step.from, step.to))
}

test "a crossing into harmless water needs no screen" {
  expect screens_for([weir(0, 1), weir(0, 2)], [2]) == [(0, 2)]
}

test "of two weirs in a row, the first is screened" {
  expect screens_for([weir(0, 1), weir(1, 2)], [2]) == [(0, 1)]
}

test "every way around is screened, and not just the shortest" {
  expect screens_for([weir(0, 1), weir(0, 2), weir(2, 3), weir(3, 1)], [1]) == [(0, 1), (0, 2)]
}

test "a crossing between two normal waters needs no screen" {
  around = [Connection { upstream: 0, downstream: 3 }, Connection { upstream: 3, downstream: 1 }]
  expect screens_for([weir(0, 1), weir(1, 2)] + around, [2]) == [(1, 2)]
}
