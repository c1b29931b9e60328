import shading { vec2 }

test "a click on a sled that's waiting in Ravensby's yard picks the sled" {
  valley = Valley(1)
  sled = valley.world.service.waiting.first_where(sled => sled.at == 1) else panic("two are there")
  expect under(vec2(126, 20), valley) == :sled(sled.id)
}
