import shading { vec2 }

// Cabins 0 and 1 are joined by trail 3, and by way of cabin 2 by trails 4 and 5.
fn triangle() -> Network {
  var network = Network()
  for at in [vec2(60, 50), vec2(100, 50), vec2(80, 35)] { _ = network.add_cabin(at, "Cabin") }
  for (from, to) in [(0, 1), (0, 2), (2, 1)] { _ = network.add_trail(from, [], to) }
  network
}

test "mail takes the shortest way that has dogs" {
  expect Routes(triangle(), [Team(0, 0, 8), Team(1, 2, 8)], [1]).next_trail(0, 1) == 3
  expect Routes(triangle(), [Team(1, 2, 8)], [1]).next_trail(0, 1) == 4
  expect Routes(triangle(), [], [1]).next_trail(1, 1) is none
}

test "mail goes round a closed trail, and out of a closing cabin but not through it" {
  var network = triangle()
  network.close_trail(3)
  expect Routes(network, [], [1]).next_trail(0, 1) == 4

  network.set_cabin_closing(2, true)
  expect Routes(network, [], [1]).next_trail(0, 1) is none
  expect Routes(network, [], [1]).next_trail(2, 1) == 5
}
