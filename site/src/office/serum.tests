import shading { vec2 }
import ../world { World }

fn pass(edit world: World, ticks: Int) {
  for _ in 0..ticks { _ = world.tick() }
}

// The world that the page opens on.
fn opening() -> World {
  var world = World(1)
  pass(edit world, 75 * ticks_per_second)
  world
}

// Runs until the serum is delivered, and returns it.
fn finish(edit world: World) -> Sled {
  for _ in 0..600 * ticks_per_second {
    for event in world.tick() {
      if event is :delivered(sled) and sled.is_serum { return sled }
    }
  }

  panic("it never came")
}

test "each run's limits are met exactly, and missed by a second" {
  (run, on_time, gold): (Run, Int, Int) = each(
    (:ravensby, 45, 35),
    (:tamarack, 42, 30),
    (:coldfoot, 30, 26),
    (:kettle_creek, 70, 50),
    (:wolverine, 110, 90),
    (:last_chance, 110, 75),
  )
  expect run.town.name == run.name
  expect [gold, gold + 1, on_time, on_time + 1].map(seconds => run.verdict(seconds).words)
    == ["gold", "on time", "on time", "late"]
}

test "serum is refused for want of a route or while some is out, and nothing is posted" {
  var world = opening()
  expect world.send_serum(:kettle_creek) fails SendRefusal.no_route
  expect world.service.posted == 57
  world.send_serum(:ravensby)
  expect world.service.posted == 63
  expect world.send_serum(:tamarack) fails SendRefusal.already_out
  expect world.service.posted == 63
}

test "serum is delivered as mail is, and sets a best time for its own town" {
  var world = opening()
  world.send_serum(:tamarack)
  sent_at = world.service.now
  _ = finish(edit world)
  expect world.best_times.keys() == [Run.tamarack]
  expect world.best_times.get(:tamarack) == (world.service.now - sent_at + 59) / 60
  expect world.received.sum() == world.service.delivered
  world.send_serum(:ravensby)
}

// Port Ansel and Ravensby are joined through a relay, by trails of 53 and 61 miles, with no teams.
fn bare_line() -> World {
  var world = World.empty(1)
  relay = world.build_cabin(vec2(80, 44))
  for town in Town.all[..2] { world.build_trail(town.cabin(), [], relay) }
  world
}

test "serum takes none of the three places between two towns, and doesn't need one" {
  var world = bare_line()
  if each(true, false) { world.send_serum(:ravensby) }
  pass(edit world, 200 * ticks_per_second)
  if world.service.serum() is none { world.send_serum(:ravensby) }
  expect world.sleds_at(depot.cabin()) == 4
  expect World.restore(world.saved()) is not none
}
