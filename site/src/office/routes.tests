import shading { direction, vec2 }

// Cabins 0 and 1 are joined by trail 3, and by way of cabin 2 by trails 4 and 5.
fn triangle() -> Network {
  var network = Network()
  for at in [vec2(60, 50), vec2(100, 50), vec2(80, 35)] { _ = network.add_cabin(at, "Cabin") }
  for (from, to) in [(0, 1), (0, 2), (2, 1)] { _ = network.add_trail(from, [], to) }
  network
}

test "mail takes the shortest way that has dogs" {
  expect Routes(triangle(), [Team(0, 0, 8, "Togo"), Team(1, 2, 8, "Togo")], [1]).next_trail(0, 1)
    == 3
  expect Routes(triangle(), [Team(1, 2, 8, "Togo")], [1]).next_trail(0, 1) == 4
  expect Routes(triangle(), [], [1]).next_trail(1, 1) is none
}

test "mail goes round a closed trail, and out of a closing cabin but not through it" {
  var network = triangle()
  network.close_trail(3)
  expect Routes(network, [], [1]).next_trail(0, 1) == 4

  network.set_cabin_closing(2, true)
  expect Routes(network, [], [1]).next_trail(0, 1) is none
  expect Routes(network, [], [1]).next_trail(2, 1) == 5
}

// ## Against a plain search

type Corner = Int where 0 <= it < 6
type Pairs = List<(Corner, Corner)> where it.size <= 15

// What a trail costs the mail, in miles: its length, a change of teams, and more if it has no dogs.
fn toll(trail: Trail, homes: [Corner]) -> Int {
  trail.miles + 8 + (if homes.any(home => trail.touches(home)) { 0 } else { 1000 })
}

// Tries every way that doesn't come to a cabin twice.
fn cheapest_way(way: [CabinId], town: CabinId, network: Network, homes: [Corner]) -> Int? {
  at = way[way.size - 1]
  if at == town { return 0 }
  var costs = List<Int>()
  for _, trail in network.trails {
    next = trail.other_end(at)
    if not trail.touches(at) or trail.is_closing or way.has(next) { continue }
    if network.cabin(next).is_closing { continue }
    rest = cheapest_way(way + [next], town, network, homes) else continue
    costs.push(toll(trail, homes) + rest)
  }

  costs.min()
}

test "a route is the cheapest open way, and there's one wherever there's a way" (
  open: Pairs,
  closed: Pairs,
  closing: Corner?,
  homes: List<Corner>,
) {
  var network = Network()
  for k in 0..6 {
    _ = network.add_cabin(vec2(80, 42) + direction(F32(k) * 1.05) * 19, "Cabin")
  }

  for (from, to) in closed {
    network.close_trail(network.add_trail(from, [], to)) catch _ { continue }
  }

  for (from, to) in open {
    _ = network.add_trail(from, [], to) catch _ { continue }
  }

  if closing is some(cabin) { network.set_cabin_closing(cabin, true) }

  routes = Routes(network, homes.map(home => Team(0, home, 8, "Togo")), [0])
  for from in 1..6 {
    var at = from, cost = 0
    while routes.next_trail(at, 0) is some(id) {
      expect not network.trail(id).is_closing
      (at, cost) = (network.trail(id).other_end(at), cost + toll(network.trail(id), homes))
    }

    expect (if at == 0 { some(cost) } else { none }) == cheapest_way([from], 0, network, homes)
  }
}
