import ../helpers/worlds {
  ansel, birch_point, halfway_house, moose_lick, opening, pass, ravensby, relay, round_a_relay,
}
import ../rules/sled { CabinId, TeamId }
import ../rules/team { Dogs }
import ../world { Resize, World }
import ./postmaster

// Runs until the serum is delivered, and returns it.
fn finish(edit world: World) -> Sled {
  for _ in 0..600 * ticks_per_second {
    for event in world.tick() {
      if event is :delivered(sled) and sled.is_serum { return sled }
    }
  }

  panic("it never came")
}

test "each run's limits are met exactly, and missed by a second" {
  (run, on_time, gold): (Run, Int, Int) = each(
    (:ravensby, 45, 35),
    (:tamarack, 42, 30),
    (:coldfoot, 30, 26),
    (:kettle_creek, 70, 50),
    (:wolverine, 110, 90),
    (:last_chance, 110, 75),
  )
  expect run.town.name == run.name
  expect [gold, gold + 1, on_time, on_time + 1].map(seconds => run.verdict(seconds).words)
    == ["gold", "on time", "on time", "late"]
}

test "serum is refused for want of a route or while some is out, and nothing is posted" {
  var world = opening()
  expect world.send_serum(:kettle_creek) fails SendRefusal.no_route
  expect world.service.posted == 57
  world.send_serum(:ravensby)
  expect world.service.posted == 63
  expect world.send_serum(:tamarack) fails SendRefusal.already_out
  expect world.service.posted == 63
}

test "serum is delivered as mail is, and sets a best time for its own town" {
  var world = opening()
  world.send_serum(:tamarack)
  sent_at = world.service.now
  _ = finish(edit world)
  expect world.best_times.keys() == [Run.tamarack]
  expect world.best_times.get(:tamarack) == (world.service.now - sent_at + 59) / 60
  expect world.received.sum() == world.service.delivered
  world.send_serum(:ravensby)
}

test "serum takes none of the three places between two towns, and doesn't need one" {
  var world = round_a_relay([:ansel, :ravensby])
  if each(true, false) { world.send_serum(:ravensby) }
  pass(edit world, seconds: 200)
  if world.service.serum() is none { world.send_serum(:ravensby) }
  expect world.sleds_at(depot.cabin()) == 4
  expect World.restore(world.saved()) is not none
}

// ## Holds

fn add_held_team(edit world: World, home: CabinId, dogs: Dogs) -> TeamId {
  expect world.form_team(home, dogs)
  id = world.service.teams[world.service.teams.size - 1].id
  world.set_held(id, true)
  id
}

fn teams_of(home: CabinId, world: World) -> List<TeamId> {
  world.service.teams.filter(team => team.home == home).map(team => team.id)
}

fn holds(world: World) -> List<TeamId> {
  world.service.teams.filter(team => team.is_held).map(team => team.id)
}

fn send_to_ravensby_by_held_teams() -> World {
  var world = opening()
  for home in [ansel, halfway_house, birch_point] { _ = add_held_team(edit world, home, 8) }
  world.send_serum(:ravensby)
  world
}

test "three held teams of 8 take serum to Ravensby in turn, in 40 seconds" {
  expect opening().cabins_unready_for(:ravensby) == [ansel, halfway_house, birch_point]
  var world = send_to_ravensby_by_held_teams(), legs = List<(TeamId, Int)>()
  expect world.cabins_unready_for(:ravensby) == [] and world.service.spare_dogs == 17

  var watched = copy world
  while watched.service.serum() is not none {
    _ = watched.tick()
    team = watched.service.teams.first_where(team => team.has_serum()) else continue
    expect team.duty is :outbound(_)
    leg = (team.id, Int(team.leg()?.miles else 0))
    if legs.last() != leg { legs.push(leg) }
  }

  expect legs.map(leg => leg.0) == holds(world) and legs.map(leg => leg.1) == [39, 46, 47]
  expect finish(edit world).ticks_hauled == 2376
  expect world.best_times.get(:ravensby) == 40 and holds(world).is_empty()
}

test "held teams take serum to Ravensby at the pace of the size that they've been given" {
  (formed, step, spare, seconds): (Dogs, Resize, Int, Int) =
    each((6, :more, 17, 40), (8, :fewer, 23, 45))
  var world = opening()
  ids = [ansel, halfway_house, birch_point].map(home => add_held_team(edit world, home, formed))
  for id in ids { expect world.resize_team(id, step) }
  expect holds(world) == ids and world.service.spare_dogs == spare
  world.send_serum(:ravensby)
  _ = finish(edit world)
  expect world.best_times.get(:ravensby) == seconds
}

test "stranded serum waits for a new trail, while its clock runs on" {
  var world = send_to_ravensby_by_held_teams()
  pass(edit world, seconds: 5)
  world.close_trail(world.routes.next_trail(birch_point, ravensby) else panic("they're joined"))
  pass(edit world, seconds: 55)
  sled = world.service.serum() else panic("it's never cancelled")
  expect world.service.waiting.has(sled) and sled.at == halfway_house
  expect seconds_out(sled, world.service.now) == 60 and world.cabins_unready_for(:ravensby) is none
  expect world.send_serum(:tamarack) fails SendRefusal.already_out

  world.build_trail(birch_point, [], ravensby)
  _ = finish(edit world)
  expect world.best_times.get(:ravensby) == 88
}

test "a cabin is ready only if a held team is home, rested and large enough for the next trail" {
  var world = opening()
  _ = add_held_team(edit world, ansel, 4)
  _ = add_held_team(edit world, halfway_house, 4)
  expect world.form_team(birch_point, 8)
  expect world.cabins_unready_for(:ravensby) == [halfway_house, birch_point]

  tired = world.service.teams.find_where(it => it.home == birch_point and it.is_running())
    else panic("one is out")
  world.set_held(world.service.teams[tired].id, true)
  while world.service.teams[tired].duty is not :home or world.service.teams[tired].rest_left > 0 {
    expect world.cabins_unready_for(:ravensby) == [halfway_house, birch_point]
    _ = world.tick()
  }

  expect world.cabins_unready_for(:ravensby) == [halfway_house]
}

test "the postmaster leaves a held team alone, and its hold ends when the player stands it down" {
  set_time_limit(5m)
  var world = opening()
  id = teams_of(moose_lick, world)[each(0, 1)]
  world.set_held(id, true)
  for _ in 0..600 * ticks_per_second {
    _ = world.tick()
    if world.service.now % postmaster.ticks_between_orders == 0 {
      postmaster.give_order(edit world)
    }

    expect holds(world) == [id] and world.service.serum() is none
  }

  world.set_leaving(id, true)
  expect holds(world).is_empty()
  world.set_held(id, true)
  expect holds(world).is_empty()
  working = world.service.dogs_in_teams()
  pass(edit world, ticks: 4)
  expect not teams_of(moose_lick, world).has(id) and world.service.dogs_in_teams() == working - 6
}

test "closing a cabin ends its holds, and it clears and goes as it would have without them" {
  var world = opening(), unheld = opening()
  for id in teams_of(moose_lick, world) { world.set_held(id, true) }
  world.set_cabin_closing(moose_lick, false)
  expect holds(world).size == 2

  world.set_cabin_closing(moose_lick, true)
  unheld.set_cabin_closing(moose_lick, true)
  for id in teams_of(moose_lick, world) { world.set_held(id, true) }
  expect holds(world).is_empty()
  for _ in 0..120 * ticks_per_second { expect world.tick() == unheld.tick() }
  expect world.service == unheld.service and not world.network.cabins.has(moose_lick)
}

test "a town can't be closed, so asking for that ends no hold" {
  var world = opening()
  id = add_held_team(edit world, ansel, 8)
  world.set_cabin_closing(ansel, true)
  expect holds(world) == [id]
}

// The serum waits at Port Ansel until fresh teams are formed, at just the tick that makes the time.
fn run_to_ravensby_in(edit world: World, ticks: Int) -> Int {
  // The legs take 954 and 1,098 ticks, and the dispatcher looks in every 4.
  wait = ticks - 956 - 1098
  while (world.service.now + wait) % 4 != 0 { _ = world.tick() }
  world.send_serum(:ravensby)
  pass(edit world, ticks: wait - 1)
  ids = [ansel, relay].map(home => add_held_team(edit world, home, 8))
  sled = finish(edit world)
  expect world.service.now - sled.posted_at == ticks

  for id in ids { world.set_leaving(id, true) }
  while not world.service.teams.is_empty() { _ = world.tick() }
  seconds_out(sled, sled.arrived_at)
}

test "a time is rounded up, a limit that's met exactly counts, and the best time only falls" {
  var world = round_a_relay([:ansel, :ravensby])
  for (ticks, seconds, verdict, best) in [
    (45 * 60 + 1, 46, Verdict.late, 46),
    (45 * 60, 45, :on_time, 45),
    (35 * 60, 35, :gold, 35),
    (50 * 60, 50, :late, 35),
  ] {
    expect run_to_ravensby_in(edit world, ticks) == seconds
    expect Run.ravensby.verdict(seconds) == verdict and world.best_times.get(:ravensby) == best
  }
}
