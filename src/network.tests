const down = Step { from: 0, to: 1, connection: 0, direction: :downstream }
const up = Step { from: 1, to: 0, connection: 0, direction: :upstream }

fn two_reaches(barrier: Barrier?) -> Network {
  Network.new(2, [Connection { upstream: 0, downstream: 1, barrier }])
}

test "open water can be swum both ways" {
  network = two_reaches(none)
  expect network.exits[0] == [down] and network.exits[1] == [up]
  expect network.is_open(each(up, down), each(Level.all))
}

test "a waterfall stops fish going up, but not going down" {
  network = two_reaches(Barrier { name: "falls", upstream: :blocked })
  level = each(Level.all)
  expect network.is_open(down, level) and not network.is_open(up, level)
}

test "a dam that's marked so stops fish going down" {
  network = two_reaches(Barrier { name: "dam", upstream: :passable, downstream: :blocked })
  level = each(Level.all)
  expect network.is_open(up, level) and not network.is_open(down, level)
}

test "a flood drowns a weir" {
  network = two_reaches(Barrier { name: "weir", upstream: :flood_only })
  expect network.is_open(up, :flood) and not network.is_open(up, :normal)
}
