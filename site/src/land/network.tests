import shading { direction, vec2 }

test "a cabin needs dry land and room" {
  var network = Network()
  first = network.add_cabin(vec2(100, 40), "First")
  expect network.add_cabin(vec2(152, 58), "Lake") fails Refusal.on_ice
  expect network.add_cabin(vec2(110, 40), "Near") fails Refusal.too_close
  expect network.add_cabin(vec2(100, -10), "Sky") fails Refusal.off_the_map
  expect network.cabins.keys() == [first]
  expect network.cabin_near(vec2(103, 40), 4) == first
    and network.cabin_near(vec2(105, 40), 4) is none
}

test "two cabins have at most one open trail, and it's within a team's reach" {
  var network = Network()
  (west, east) = (network.add_cabin(vec2(70, 45), "West"), network.add_cabin(vec2(100, 45), "East"))
  expect network.add_trail(west, [vec2(85, 100)], east) fails Refusal.too_long
  expect network.add_trail(west, [vec2(85, 50)], west) fails Refusal.too_close

  trail = network.add_trail(west, [], east)
  expect network.leg(trail, east).far_end == west and network.leg(trail, west).far_end == east
  expect network.add_trail(east, [], west) fails Refusal.already_joined

  network.close_trail(trail)
  expect network.add_trail(east, [], west) succeeds
}

test "a cabin's trails go with it" {
  var network = Network()
  (west, east) = (network.add_cabin(vec2(70, 45), "West"), network.add_cabin(vec2(100, 45), "East"))
  trail = network.add_trail(west, [], east)
  expect network.trail_near(vec2(85, 46), 2) == trail
  network.remove_cabin(east)
  expect network.trails.is_empty() and network.cabins.keys() == [west]
}

// The pairs of cabins that open trails join, each with the lower id first.
fn joins(network: Network) -> List<(CabinId, CabinId)> {
  network.trails.values()
    .filter(trail => not trail.is_closing)
    .map(trail => (min(trail.from, trail.to), max(trail.from, trail.to)))
    .sorted()
}

test "a cabin that's built where two trails fork divides both, whichever way they were drawn" {
  var network = Network()
  [west, north, south] = [vec2(126, 20), vec2(176, 14), vec2(176, 32)].map(
    at => network.add_cabin(at, "Cabin")
  ) else panic("there are three")
  _ = network.add_trail(west, [vec2(150, 20)], north)
  (from, to) = each((west, south), (south, west))
  _ = network.add_trail(from, [vec2(150, 21)], to)

  fork = network.add_cabin(vec2(148, 20), "Fork")
  expect joins(network) == [(west, fork), (north, fork), (south, fork)]
}

// Each half is smoothed again, which draws this one in from its bend.
test "a cabin is refused if half of the trail that it divides would then run through another yard" {
  var network = Network()
  for x in [60, 78, 115] { _ = network.add_cabin(vec2(F32(x), 30), "Cabin") }
  _ = network.add_trail(0, [vec2(78, 34.8), vec2(96, 30)], 2)
  before = copy network
  expect network.add_cabin(vec2(96, 30), "Relay") fails Refusal.passes_a_cabin
  expect network == before
}

// ## A tangle of trails

type Corner = Int where 0 <= it < 6
type Bend = Int where -12 <= it <= 12
type Tangle = List<(Corner, Corner, Bend, Bend)> where it.size <= 10
type Sites = List<(Bend, Bend)> where 1 <= it.size <= 3

const hub = vec2(80, 36)

// Six cabins in a ring, whose trails all bend toward the middle, where they cross and run together.
fn tangled(tangle: Tangle) -> Network {
  var network = Network()
  for k in 0..6 {
    _ = network.add_cabin(hub + direction(F32(k) * 1.05) * 26, "Cabin")
  }

  for (from, to, x, y) in tangle {
    _ = network.add_trail(from, [hub + vec2(F32(x), F32(y))], to) catch _ { continue }
  }

  network
}

test "a new cabin takes the place of each trail through its yard with a way through the cabin" (
  tangle: Tangle,
  sites: Sites,
) {
  var network = tangled(tangle)
  for (x, y) in sites {
    (before, at) = (copy network, hub + vec2(F32(x), F32(y)))
    id = network.add_cabin(at, "New") catch _ {
      expect network == before
      continue
    }

    var wanted = Set<(CabinId, CabinId)>()
    for _, trail in before.trails {
      if trail.is_closing { continue }
      if trail.path.distance_to(at) < yard_radius {
        wanted.add((trail.from, id))
        wanted.add((trail.to, id))
      } else {
        wanted.add((min(trail.from, trail.to), max(trail.from, trail.to)))
      }
    }

    expect Set.of(joins(network)) == wanted and joins(network).size == wanted.size
    expect_no_cabin_is_passed(network)
  }
}

fn expect_no_cabin_is_passed(network: Network) {
  for _, trail in network.trails {
    for id, cabin in network.cabins {
      expect trail.is_closing
        or trail.touches(id)
        or trail.path.distance_to(cabin.at) >= yard_radius
    }
  }
}

// ## Saving

test "any map is restored with the same cabins and trails, in the same order" (
  tangle: Tangle,
  sites: Sites,
) {
  var network = tangled(tangle)
  for (x, y) in sites {
    _ = network.add_cabin(hub + vec2(F32(x), F32(y)), "New") catch _ { continue }
  }

  restored = Network.restore(network.saved()) else panic("it was refused")
  expect restored.cabins.map((id, cabin) => (id, cabin))
    == network.cabins.map((id, cabin) => (id, cabin))
  expect restored.trails.map((id, trail) => (id, trail))
    == network.trails.map((id, trail) => (id, trail))
  expect restored.next_id == network.next_id
}

type Flaw =
  | cabin_on_ice
  | cabin_off_the_map
  | cabins_too_close
  | cabin_on_a_trail
  | missing_end
  | trail_to_itself
  | trail_too_long
  | wild_bend
  | joined_twice
  | id_used_twice
  | id_still_to_come
  | too_many_trails

test "a saved map that couldn't have been built is refused" {
  var network = Network()
  (west, east) = (network.add_cabin(vec2(60, 45), "West"), network.add_cabin(vec2(100, 45), "East"))
  id = network.add_trail(west, [], east)
  var saved = SavedNetwork { ..network.saved(), next_id: 20_000 }
  expect Network.restore(saved) is not none

  trail = SavedTrail { from: west, to: east, via: [], is_closing: false }
  closed = SavedTrail { ..trail, is_closing: true }
  match Flaw.all[each(0..Flaw.all.size)] {
    :cabin_on_ice => saved.cabins[9] = Cabin { at: vec2(152, 58), name: "Lake" }
    :cabin_off_the_map => saved.cabins[9] = Cabin { at: vec2(F32.nan(), 20), name: "Nowhere" }
    :cabins_too_close => saved.cabins[9] = Cabin { at: vec2(60, 35), name: "Near" }
    :cabin_on_a_trail => saved.cabins[9] = Cabin { at: vec2(80, 45), name: "Between" }
    :missing_end => _ = saved.cabins.swap_remove(east)
    :trail_to_itself => saved.trails[id] = SavedTrail { ..closed, to: west }
    :trail_too_long => saved.trails[9] = SavedTrail { ..closed, via: [vec2(85, 100)] }
    :wild_bend => saved.trails[id] = SavedTrail { ..trail, via: [vec2(1e30, 45)] }
    :joined_twice => saved.trails[9] = trail
    :id_used_twice => saved.trails[east] = closed
    :id_still_to_come => saved.next_id = id
    :too_many_trails => for k in 0..most_saved_trails { saved.trails[9 + k] = closed }
  }

  expect Network.restore(saved) is none
}
