fn run(edit world: World, seconds: Int) {
  for _ in 0..seconds * ticks_per_second { _ = world.tick() }
}

test "left alone, the first three towns exchange mail, and most of it keeps moving" (seed: u8) {
  var world = World(seed)
  run(edit world, 240)
  expect Town.all.filter(town => world.is_served(town)) == [Town.ansel, :ravensby, :tamarack]
  expect world.received.map(bags => bags > 0) == [true, true, true, false, false, false, false]
  expect world.received.sum() == world.service.delivered > 80
  expect world.service.swaps > 3 and world.share_moving > 0.4
}

test "with no dogs, the towns stop posting once three sleds are waiting each way" {
  var world = World.empty(1)
  middle = world.build_cabin(vec2(80, 44))
  world.build_trail(Town.ansel.cabin(), [], middle)
  world.build_trail(middle, [], Town.ravensby.cabin())
  run(edit world, 200)
  expect world.service.waiting.size == 6 and world.share_moving < 0.01
}

test "a cabin has room for six teams" {
  var world = World.empty(1)
  for _ in 0..6 { expect world.form_team(Town.ansel.cabin(), 4) }
  expect not world.form_team(Town.ansel.cabin(), 4)
}

test "a team that's told to stand down finishes its round first" {
  var world = World(1)
  while not world.service.teams[0].is_running() { _ = world.tick() }
  id = world.service.teams[0].id
  world.set_leaving(id, true)
  run(edit world, 2)
  expect world.service.teams[0].id == id

  run(edit world, 60)
  expect world.service.teams.all(team => team.id != id) and world.service.dogs_in_teams() == 84
}
