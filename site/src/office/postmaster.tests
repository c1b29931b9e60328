import random
import shading { vec2 }
import ../helpers/worlds { ansel, halfway_house, opening, pass }
import ../land/network { TrailId }
import ../rules/sled { Sled }

fn manage(edit world: World, minutes: Int = 0, seconds: Int = 0) {
  for _ in 0..(minutes * 60 + seconds) * ticks_per_second {
    _ = world.tick()
    if world.service.now % ticks_between_orders == 0 { give_order(edit world) }
  }
}

test "in twenty minutes the postmaster reaches every town, and the mail keeps moving" {
  set_time_limit(5m)
  var world = World(1)
  manage(edit world, minutes: 20)
  expect world.received.all(bags => bags > 20)
  expect world.share_moving > 0.5
}

test "she joins the towns up again after the player has closed every trail" {
  set_time_limit(5m)
  var world = World(1)
  manage(edit world, minutes: 3)
  for id in world.network.trails.keys() { world.close_trail(id) }
  manage(edit world, minutes: 25)
  expect Town.all.all(town => world.is_served(town)) and world.network.cabins.size < 30
  expect world.service.waiting.all(sled => world.routes.trail_for(sled) is not none)
}

// ## Putting things right

// Leaves her to it until something is so, for at most forty minutes. Returns whether it came to be.
fn manages_until(edit world: World, is_done: fn(World) -> Bool) -> Bool {
  for _ in 0..40 {
    if is_done(world) { return true }
    manage(edit world, minutes: 1)
  }

  is_done(world)
}

fn expect_all_mail_arrives(edit world: World) {
  sleds = world.service.sleds()
  expect manages_until(edit world, now => sleds.all(sled => now.service.sled(sled.id) is none))
}

// The world that the page opens on, once she has run it for this many seconds.
fn managed_for(seconds: Int) -> World {
  var world = opening()
  manage(edit world, seconds: seconds)
  world
}

test "she mends the trails even if they're all closed when she has few dogs to spare" {
  set_time_limit(5m)
  var world = managed_for(20)
  for id in world.network.trails.keys() { world.close_trail(id) }
  expect_all_mail_arrives(edit world)
}

type Additions = List<(u8, Dogs)> where it.size <= 12
type Reprieves = List<u8> where it.size <= 3

test "however the player has spent the dogs and cut the trails, she gets all the mail through" (
  seconds: u8,
  additions: Additions,
  reprieves: Reprieves,
) {
  set_time_limit(10m)
  var world = managed_for(seconds)
  (cabins, trails) = (world.network.cabins.keys(), world.network.trails.keys())
  for (k, dogs) in additions { _ = world.form_team(cabins[Int(k) % cabins.size], dogs) }
  for index, id in trails {
    if not reprieves.any(k => Int(k) % trails.size == index) { world.close_trail(id) }
  }

  expect_all_mail_arrives(edit world)
}

// The player changes the teams at both ends of a trail for as many teams of four as there's room
// for.
fn fill_with_small_teams(edit world: World, trail: TrailId) {
  ends = [world.network.trail(trail).from, world.network.trail(trail).to]
  for team in copy world.service.teams {
    if ends.has(team.home) { world.set_leaving(team.id, true) }
  }

  while ends.any(end => world.teams_at(end) > 0) { _ = world.tick() }
  for end in ends {
    while world.form_team(end, 4) {}
  }
}

test "she makes room for a larger team when the beds at both ends of a long trail are full" {
  set_time_limit(5m)
  var world = managed_for(1200)

  // This is the only way to Wolverine and Last Chance.
  trail = world.network.trails.keys()[11]
  expect dogs_needed(world.network.trail(trail).miles) == 6
  fill_with_small_teams(edit world, trail)
  manage(edit world, minutes: 3)
  expect_all_mail_arrives(edit world)
}

type Minutes = Int where 0 <= it <= 20

test "wherever the player leaves small teams, she lets no mail stay stuck for five minutes" (
  minutes: Minutes,
  k: u8,
  closes_an_end: Bool,
) {
  set_time_limit(10m)
  var world = managed_for(minutes * 60)
  trail = world.network.trails.keys()[Int(k) % world.network.trails.size]
  fill_with_small_teams(edit world, trail)
  pass(edit world, seconds: 120)
  if closes_an_end { world.set_cabin_closing(world.network.trail(trail).to, true) }

  stuck = stuck_mail(world)
  manage(edit world, minutes: 5)
  expect not stuck_mail(world).any(sled => stuck.has(sled))
}

fn stuck_mail(world: World) -> List<Sled> {
  world.service.waiting.filter(sled => holdups.of_sled(sled, world) is some(:stuck(_)))
}

// The player has built cabins at these places where that's allowed, and has left them unjoined.
fn expect_every_town_is_reached(sites: [Vec2]) {
  var world = World(1)
  for at in sites {
    _ = world.build_cabin(at) catch _ { continue }
  }

  expect manages_until(edit world, now => Town.all.all(town => now.is_served(town)))
}

test "she reaches Wolverine when the player's own cabins leave no room for hers" {
  set_time_limit(5m)
  expect_every_town_is_reached([
    vec2(249, 23), vec2(263, 7), vec2(235, 57), vec2(170, 34), vec2(264, 38),
  ])
}

type Clutter = Int where 0 <= it <= 80

test "wherever the player has left cabins, she reaches every town" (seed: u16, count: Clutter) {
  set_time_limit(10m)
  var rng = random.new(seed), sites = List<Vec2>()
  for _ in 0..count { sites.push(vec2(F32(rng.below(320)), F32(rng.below(150)))) }
  expect_every_town_is_reached(sites)
}

// A cabin that's closing stays on the map for as long as it has stranded mail, and is in her way.
fn expect_recovery_from_closing_every_cabin(edit world: World) {
  for id in world.network.cabins.keys() { world.set_cabin_closing(id, true) }
  expect_all_mail_arrives(edit world)
  expect manages_until(edit world, now => Town.all.all(town => now.is_served(town)))
}

test "she finds a way round cabins that can't close because their mail is stranded" {
  set_time_limit(5m)
  var world = opening()
  world.set_cabin_closing(halfway_house, true)
  manage(edit world, minutes: 2)
  expect_recovery_from_closing_every_cabin(edit world)
}

type Delay = Int where 0 <= it <= 5

test "whenever the player closes the cabins, she delivers their mail and reaches every town" (
  seconds: u8,
  first: u8,
  minutes_later: Delay,
) {
  set_time_limit(10m)
  var world = managed_for(seconds)
  world.set_cabin_closing(world.network.cabins.keys()[Int(first) % world.network.cabins.size], true)
  manage(edit world, minutes: minutes_later)
  expect_recovery_from_closing_every_cabin(edit world)
}

// ## Held teams

test "she stands down no held team to make room, even where mail is stuck for want of a bed" {
  set_time_limit(5m)
  var world = managed_for(1200)
  fill_with_small_teams(edit world, world.network.trails.keys()[11])
  small = world.service.teams.filter(team => team.dogs == 4).map(team => team.id)
  for id in small { world.set_held(id, true) }
  manage(edit world, minutes: 5)
  expect small.size == 12 and not stuck_mail(world).is_empty()
  expect world.service.teams.filter(team => team.is_held).map(team => team.id) == small
}

test "she doesn't count held teams when she asks whether a cabin can spare one" {
  var world = World(1)
  expect world.form_team(ansel, 6) and can_spare_a_team(ansel, world)
  world.set_held(world.service.teams[0].id, true)
  expect not can_spare_a_team(ansel, world)
}
