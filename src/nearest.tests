import random
import ./network { Barrier, Connection, Passage }
import ./spread { Spread }

test "a tie goes to the connection that's listed first, counting from the site" {
  // Reach 4 has the goal 0 behind reach 2, and the goal 1 behind reach 3.
  pairs = [(2, 0), (3, 1), (4, 3), (4, 2)]
  network =
    Network.new(6, pairs.map(((upstream, downstream)) => Connection { upstream, downstream }))
  is_goal = [true, true, false, false, false, false]
  expect nearest_goals(network, :normal, is_goal) == [0, 1, 0, 1, 1, none]
}

// These networks are larger than the model's, so that ties are often several steps from the site.
test "each site gets the first goal in its spread" (seed: u64, level: Level) {
  var rng = random.new(seed)
  size = 1 + rng.below(40)
  connections = List.filled_by(rng.below(3 * size), _ => Connection {
    upstream: rng.below(size),
    downstream: rng.below(size),
    barrier: Barrier {
      name: "dam",
      upstream: Passage.all[rng.below(3)],
      downstream: Passage.all[rng.below(2)],
    },
  })

  network = Network.new(size, connections)
  is_goal = List.filled_by(size, _ => rng.below(8) == 0)
  expect nearest_goals(network, level, is_goal) == List.filled_by(
    size,
    site => Spread.new(network, site, level).reaches.first_where(id => is_goal[id]),
  )
}
