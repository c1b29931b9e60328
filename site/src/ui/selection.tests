import shading { vec2 }

test "a click on a sled that's waiting in Ravensby's yard picks the sled" {
  valley = Valley(1)
  sled = valley.world.service.waiting.first_where(sled => sled.at == 1) else panic("two are there")
  expect under(vec2(126, 20), valley) == :sled(sled.id)
}

test "at any moment, a click on any sled picks it, and one on any building picks its cabin" (
  seed: u8,
  seconds: u8,
) {
  var valley = Valley(seed)
  valley.advance(F64(seconds) / 8)
  sleds = valley.scenery.troupe.sleds
  for _, sled in sleds {
    // Two that are passing each other are too close to tell apart.
    if sleds.count((_, other) => (other.at - sled.at).length() < 1.5) > 1 { continue }
    expect under(sled.at - vec2(0, 0.5), valley) is some(:sled(id)) and sleds.get(id) == sled
  }

  for id, cabin in valley.world.network.cabins {
    wall = cabin.at - vec2(0, 4.5)
    if sleds.any((_, sled) => (sled.at - wall).length() < 2) { continue }
    expect under(wall, valley) == :cabin(id)
  }
}
