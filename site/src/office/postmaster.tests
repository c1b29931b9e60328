fn manage(edit world: World, minutes: Int) {
  for _ in 0..minutes * 3600 {
    _ = world.tick()
    if world.service.now % ticks_between_orders == 0 { give_order(edit world) }
  }
}

test "in twenty minutes the postmaster reaches every town, and the mail keeps moving" {
  set_time_limit(5m)
  var world = World(1)
  manage(edit world, 20)
  expect world.received.all(bags => bags > 20)
  expect world.share_moving > 0.5
}

test "she joins the towns up again after the player has closed every trail" {
  set_time_limit(5m)
  var world = World(1)
  manage(edit world, 3)
  for id in world.network.trails.keys() { world.close_trail(id) }
  manage(edit world, 25)
  expect Town.all.all(town => world.is_served(town)) and world.network.cabins.size < 30
  expect world.service.waiting.all(sled => world.routes.trail_for(sled) is not none)
}
