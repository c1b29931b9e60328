import ../land/towns { Town }

fn drawn(from: Town, line: [Vec2]) -> Sketch {
  var sketch = Sketch(from.cabin(), from.at)
  for point in line { sketch.extend(point) }
  sketch
}

test "letting go in open snow builds a cabin, and letting go on a cabin joins it" {
  var world = World.empty(1)
  relay = drawn(:ravensby, [vec2(145, 22), vec2(165, 30)]).build(edit world)
  expect world.network.cabin(relay).at == vec2(165, 30) and not world.is_served(:kettle_creek)

  expect drawn(:kettle_creek, [vec2(185, 36), vec2(167, 28)]).build(edit world) == relay
  expect world.network.cabins.size == 8 and world.is_served(:kettle_creek)
}

test "a sketch that's refused builds nothing" {
  var world = World(1)
  revision = world.network.revision
  expect drawn(:ravensby, [Town.kettle_creek.at]).build(edit world) fails Refusal.too_long
  expect drawn(:ravensby, [vec2(150, 56)]).build(edit world) fails Refusal.on_ice
  expect drawn(:ravensby, [vec2(138, 20)]).build(edit world) fails Refusal.too_close
  expect drawn(:ravensby, [vec2(160, -30)]).build(edit world) fails Refusal.off_the_map
  expect drawn(:ravensby, [vec2(104, 48)]).build(edit world) fails Refusal.already_joined
  expect drawn(:ansel, [vec2(69, 54), vec2(86, 64)]).build(edit world) fails Refusal.passes_a_cabin
  expect world.network.revision == revision
}

test "going back over the line rubs it out" {
  sketch = drawn(:ravensby, [vec2(140, 20), vec2(150, 20), vec2(160, 20), vec2(150.5, 20)])
  expect sketch.points == [vec2(140, 20), vec2(150, 20)]
}

test "the caption says how large a team the trail needs" {
  network = World.empty(1).network
  expect drawn(:ravensby, [vec2(156, 20)]).plan(network).caption()
    == "32 miles, for teams of 4 or more"
  expect drawn(:ravensby, [vec2(186, 20)]).plan(network).caption()
    == "62 miles, for teams of 8 or more"
}

test "letting go on a cabin's own trail divides that trail" {
  var world = World(1)
  relay = drawn(:tamarack, [vec2(100, 92)]).build(edit world)
  expect world.network.trails.count((_, trail) => trail.touches(relay)) == 2
}
