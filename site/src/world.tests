import ./helpers/worlds { halfway_house, moose_lick, opening, pass, round_a_relay }
import ./office/postmaster
import ./rules/team { Team }

test "left alone, the first three towns exchange mail, and most of it keeps moving" (seed: u8) {
  var world = World(seed)
  pass(edit world, seconds: 240)
  expect Town.all.filter(town => world.is_served(town)) == [Town.ansel, :ravensby, :tamarack]
  expect world.received.map(bags => bags > 0) == [true, true, true, false, false, false, false]
  expect world.received.sum() == world.service.delivered > 80
  expect world.service.swaps > 3 and world.share_moving > 0.4
}

test "with no dogs, the towns stop posting once three sleds are waiting each way" {
  var world = round_a_relay([:ansel, :ravensby])
  pass(edit world, seconds: 200)
  expect world.service.waiting.size == 6 and world.share_moving < 0.01
}

test "a cabin has room for six teams" {
  var world = World.empty(1)
  for _ in 0..6 { expect world.form_team(Town.ansel.cabin(), 4) }
  expect not world.form_team(Town.ansel.cabin(), 4)
}

test "a team that's told to stand down finishes its round first" {
  var world = World(1)
  while not world.service.teams[0].is_running() { _ = world.tick() }
  id = world.service.teams[0].id
  world.set_leaving(id, true)
  pass(edit world, seconds: 2)
  expect world.service.teams[0].id == id

  pass(edit world, seconds: 60)
  expect world.service.teams.all(team => team.id != id) and world.service.dogs_in_teams() == 84
}

test "a team that's told to stand down stays, if the player thinks again in time" {
  var world = World(1)
  while not world.service.teams[0].is_running() { _ = world.tick() }
  id = world.service.teams[0].id
  world.set_leaving(id, true)
  pass(edit world, seconds: 2)
  world.set_leaving(id, false)
  pass(edit world, seconds: 60)
  expect world.service.teams[0].id == id
}

fn newest_team(world: World) -> Team { world.service.teams[world.service.teams.size - 1] }

test "a team steps through 4, 6 and 8 with the spare dogs, and needs no free bed" {
  var world = World.empty(1)
  for _ in 0..6 { expect world.form_team(Town.ansel.cabin(), 4) }
  (id, others) = (newest_team(world).id, copy world.service.teams[..5])
  for (step, is_made, dogs, spare) in [
    (Resize.fewer, false, 4, 96),
    (Resize.more, true, 6, 94),
    (Resize.more, true, 8, 92),
    (Resize.more, false, 8, 92),
    (Resize.fewer, true, 6, 94),
  ] {
    expect world.resize_team(id, step) == is_made
    expect newest_team(world).dogs == dogs and world.service.spare_dogs == spare
    expect world.service.teams[..5] == others
  }
}

test "a team isn't resized while it's to stand down or its cabin is closing" {
  var world = World(1)
  (team, step) = (newest_team(world), each(Resize.more, :fewer))
  world.set_leaving(team.id, true)
  expect not world.resize_team(team.id, step)
  world.set_leaving(team.id, false)
  world.set_cabin_closing(team.home, true)
  expect not world.resize_team(team.id, step)
  world.set_cabin_closing(team.home, false)
  expect world.resize_team(team.id, step) and not world.resize_team(999, step)
}

test "a busy cabin that's closed sends its mail on, stands its teams down, and then goes" {
  var world = opening()
  expect world.sleds_at(halfway_house) > 0
  world.set_cabin_closing(halfway_house, true)
  for _ in 0..180 * ticks_per_second {
    if world.sleds_at(halfway_house) > 0 { expect world.teams_at(halfway_house) == 3 }
    _ = world.tick()
  }

  expect not world.network.cabins.has(halfway_house) and world.service.dogs_in_teams() == 72
  expect not world.is_served(:ansel)
}

// ## A careless player

type Order =
  | wait(u8)
  | build_cabin(u8, u8)
  | build_on_trail(u8)
  | build_trail(u8, u8)
  | close_trail(u8)
  | set_closing(u8, Bool)
  | form_team(u8, Dogs)
  | stand_down(u8)
  | ask_postmaster
  | send_serum(Run)
  | hold(u8, Bool)
  | hold_all_at(u8)
  | release_all
  | resize(u8, Resize)

fn pick(ids: [Int], number: u8) -> Int? { ids.get(Int(number) % max(ids.size, 1)) }

fn obey(edit world: World, order: Order) {
  (cabins, trails) = (world.network.cabins.keys(), world.network.trails.keys())
  match order {
    :wait(_) => {}
    :ask_postmaster => postmaster.give_order(edit world)
    :send_serum(run) => world.send_serum(run)
    :hold(k, is_held) =>
      world.set_held(pick(world.service.teams.map(team => team.id), k) else return, is_held)
    :hold_all_at(k) => for team in copy world.service.teams {
      if team.home == pick(cabins, k) { world.set_held(team.id, true) }
    }
    :release_all => world.release_all()
    :resize(k, step) =>
      _ = world.resize_team(pick(world.service.teams.map(team => team.id), k) else return, step)
    :build_cabin(x, y) => _ = world.build_cabin(vec2(F32(x), F32(y)))
    :build_on_trail(k) => {
      path = copy world.network.trail(pick(trails, k) else return).path
      _ = world.build_cabin(path.point_at(path.length / 2))
    }
    :build_trail(a, b) =>
      world.build_trail(pick(cabins, a) else return, [], pick(cabins, b) else return)
    :close_trail(k) => world.close_trail(pick(trails, k) else return)
    :set_closing(k, is_closing) => world.set_cabin_closing(pick(cabins, k) else return, is_closing)
    :form_team(k, dogs) => _ = world.form_team(pick(cabins, k) else return, dogs)
    :stand_down(k) =>
      world.set_leaving(pick(world.service.teams.map(team => team.id), k) else return, true)
  }
}

fn expect_all_on_the_map(world: World) {
  for sled in world.service.waiting { expect world.network.cabins.has(sled.at) }
  for team in world.service.teams {
    expect world.network.cabins.has(team.home)
    if team.leg() is some(leg) {
      expect world.network.trail(leg.trail).touches(team.home)
      expect leg == world.network.leg(leg.trail, team.home)
    }
  }
}

// Lets one tick pass, and checks what the office does in it against the map.
fn tick_watchfully(edit world: World) {
  (before, received) = (copy world.service, copy world.received)
  events = world.tick()
  expect_no_swap_missed(world)
  expect_new_mail_is_deliverable(world, before)
  expect_loads_follow_their_routes(world, before)
  expect_serum_to_go_first(world, before)
  expect_holds_to_be_kept(world, before)
  for town in Town.all {
    bags = events.sum(event => match event {
      :delivered(sled) if sled.at == town.cabin() => Int(sled.bags)
      else => 0
    })

    expect world.received[town.cabin()] == received[town.cabin()] + bags
  }

  expect events.count(event => event is :swapped(_, _)) == world.service.swaps - before.swaps
  expect world.service.waiting.all(sled => sled.at != sled.to)
}

// Teams are level for just one tick, so a pair that's still worth swapping has missed its chance.
// Only a team that serum is waiting for may pass one up.
fn expect_no_swap_missed(world: World) {
  for a in world.service.teams.filter(team => team.load is not none) {
    for b in world.service.teams.filter(b => team.is_worth_swapping(a, b)) {
      expect [a, b].any(team => is_bound_for_serum(team, world))
    }
  }
}

// The serum may have left in this very tick, behind another team.
fn is_bound_for_serum(team: Team, world: World) -> Bool {
  sent = world.service.serum() else return false
  sent.at == team.cabin() and world.routes.trail_for(sent) == team.leg()?.trail
}

fn expect_new_mail_is_deliverable(world: World, before: Service) {
  fresh = world.service.sleds().filter(sled => sled.posted_at == world.service.now)
  expect fresh.sum(sled => sled.bags) == world.service.posted - before.posted
  for sled in fresh {
    expect towns.town_at(sled.from) is not none and towns.town_at(sled.to) is not none
    expect sled.bags > 0 and sled.at == sled.from and world.routes.trail_for(sled) is not none
  }
}

// A sled sets off only along its route, and never onto a trail or into a cabin that's closing.
fn expect_loads_follow_their_routes(world: World, before: Service) {
  for team in world.service.teams {
    (some(leg), some(sled)) = (team.leg(), team.load) else continue
    if before.teams.any(was => was.load?.id == sled.id and was.load?.at == sled.at) { continue }
    expect world.routes.trail_for(sled) == leg.trail
    expect not world.network.trail(leg.trail).is_closing
    expect not world.network.cabin(team.cabin()).is_closing
  }
}

// The teams that left a cabin in the last tick, each as it was before and as it is now.
fn departures(world: World, before: Service) -> List<(Team, Team)> {
  world.service.teams.filter(team => team.is_running()).filter_map(team => {
    was = try before.teams.first_where(it => it.id == team.id and not it.is_running())
    (was, team)
  })
}

// Whether a team that has just left could have gone with the serum instead. Leaving costs nothing.
fn could_have_taken(sent: Sled, was: Team, team: Team, world: World) -> Bool {
  leg = world.network.leg(world.routes.trail_for(sent) else return false, team.home)
  run = 12 * leg.miles + 48 * leg.miles / team.dogs
  was.cabin() == sent.at and sent.brought_by != team.id and match was.duty {
    :away(came_by) => came_by == leg and run <= team.strength
    else => run + 12 * leg.miles <= team.strength
  }
}

fn expect_serum_to_go_first(world: World, before: Service) {
  sent = world.service.serum() else return
  left = departures(world, before)
  rivals = left.filter(((was, team)) => could_have_taken(sent, was, team, world))
  if world.service.waiting.has(sent) { expect rivals.is_empty() }
  if left.first_where(((_, team)) => team.has_serum()) is some((taker, _)) {
    expect rivals.all(((was, _)) => (was.dogs, was.is_held) <= (taker.dogs, taker.is_held))
  }

  // However it changes teams on a trail, it's never due in later than it was.
  (some(was), some(now)) = (
    before.teams.first_where(team => team.has_serum()),
    world.service.teams.first_where(
      team => team.has_serum() and team.load?.at == before.serum()?.at
    ),
  ) else return
  (due, was_due) = (now.halt_left + now.run_left, was.halt_left + was.run_left - 1)
  expect if now.id == was.id { due == was_due } else { due < was_due }
}

fn expect_holds_to_be_kept(world: World, before: Service) {
  for (was, team) in departures(world, before) {
    if not was.is_held or was.duty is not :home or team.has_serum() { continue }
    expect team.load is none and is_bound_for_serum(team, world)
  }

  for was in before.teams {
    team = world.service.teams.first_where(team => team.id == was.id)
    has_taken_serum = team?.has_serum() == true and not was.has_serum()
    expect (team?.is_held == true) == (was.is_held and not has_taken_serum)
  }
}

// The routes are kept from one tick to the next, so they could fall behind the map or the teams.
fn expect_fresh_routes(world: World) {
  expect world.routes
    == Routes(world.network, world.service.teams, Town.all.map(town => town.cabin()))
}

// A world that's saved has to be accepted again, with nothing changed.
fn reloaded(world: World) -> World {
  back =
    World.restore(json.decode<SavedWorld>(json.encode(world.saved()))) else panic("it was refused")
  expect_alike(back, world)
  back
}

fn expect_alike(a: World, b: World) {
  expect (a.network.cabins, a.network.trails) == (b.network.cabins, b.network.trails)
  expect (a.service, a.routes, a.leaving) == (b.service, b.routes, b.leaving)
  expect (a.received, a.share_moving, a.best_times) == (b.received, b.share_moving, b.best_times)
  expect (a.cabins_built, a.rng.stand_in()) == (b.cabins_built, b.rng.stand_in())
}

fn play_carelessly(orders: [Order]) {
  var world = World(1)
  pass(edit world, seconds: 30)
  for order in orders {
    before = copy world
    obey(edit world, order) catch _ {
      expect world.network == before.network and world.service == before.service
      continue
    }

    expect_fresh_routes(world)
    for _ in 0..(if order is :wait(seconds) { seconds % 30 } else { 2 }) {
      for _ in 0..ticks_per_second { tick_watchfully(edit world) }
      expect_all_on_the_map(world)
      expect_fresh_routes(world)
    }
  }
}

test "whatever the player does, teams and sleds stay on the map, and the office does its work" (
  orders: List<Order>,
) {
  set_time_limit(5m)
  play_carelessly(orders)
}

test "the postmaster doesn't trip over a trail that lies where she wants a cabin" {
  (idle, ask) = (Order.wait(2), Order.ask_postmaster)
  play_carelessly([
    idle,
    idle,
    idle,
    :build_on_trail(26),
    ask,
    ask,
    ask,
    ask,
    :close_trail(0),
    ask,
    idle,
    idle,
    :set_closing(30, true),
    ask,
    ask,
  ])
}

test "the office does its work while the busiest trail and then a cabin are closed" {
  play_carelessly([
    :wait(29),
    :wait(29),
    :close_trail(1),
    :wait(29),
    :set_closing(moose_lick, true),
    :wait(29),
    :wait(29),
  ])
}

// Generated orders seldom have serum out among many holds, so these are mostly about the two.
fn racing_orders(seed: Int) -> List<Order> {
  var rng = random.new(seed), orders = List<Order>()
  for _ in 0..25 {
    (a, b) = (u8(rng.below(256)), u8(rng.below(256)))
    orders.push(match rng.below(10) {
      0 => :hold_all_at(a)
      1 | 2 => :hold(a, b % 3 > 0)
      3 | 4 | 5 => :stand_down(a)
      6 | 7 => :form_team(a, team.team_sizes[b % 3])
      8 => if b < 64 { :close_trail(a) } else { :build_trail(a, b) }
      else => if b < 64 { :set_closing(a, true) } else { :release_all }
    })

    orders.extend([:send_serum(Run.all[a % 2]), :wait(b % 12)])
  }

  orders
}

test "with serum always out and teams on hold, it goes first and the holds are kept" (seed: u16) {
  set_time_limit(5m)
  play_carelessly(racing_orders(seed))
}

// These catch teams of each size at every point of their rounds, with serum out.
fn resizing_orders(seed: Int) -> List<Order> {
  var rng = random.new(seed), orders = List<Order>()
  for _ in 0..25 {
    for _ in 0..3 {
      orders.push(:resize(u8(rng.below(256)), Resize.all[rng.below(2)]))
    }

    orders.extend([:send_serum(Run.all[rng.below(2)]), :wait(u8(rng.below(8)))])
  }

  orders
}

test "with teams forever being resized, the office does its work" (seed: u16) {
  set_time_limit(5m)
  play_carelessly(resizing_orders(seed))
}

// ## Saving

test "a world whose teams are resized wherever they are can always be reloaded" (seed: u16) {
  set_time_limit(5m)
  var world = World(1)
  for order in resizing_orders(seed) {
    obey(edit world, order) catch _ {}
    world = reloaded(world)
    pass(edit world, seconds: 2)
  }
}

test "whatever the player does, a world that's reloaded at each step goes on as one that isn't" (
  seed: u8,
  orders: List<Order>,
) {
  set_time_limit(5m)
  var steady = World(seed), reloading = World(seed)
  for order in [Order.wait(29)] + orders {
    obey(edit steady, order) catch _ {}
    obey(edit reloading, order) catch _ {}
    reloading = reloaded(reloading)
    for _ in 0..(if order is :wait(seconds) { Int(seconds) * 7 } else { 50 }) {
      expect reloading.tick() == steady.tick()
    }

    reloading = reloaded(reloading)
    expect_alike(reloading, steady)
  }
}

type Flaw =
  | missing_trail
  | longer_trail
  | missing_cabin
  | closed_town
  | moved_town
  | seventh_team
  | mail_for_a_relay
  | flood_of_mail
  | bags_from_nowhere
  | missing_town_count
  | no_next_name
  | no_share
  | serum_from_elsewhere
  | negative_best_time
  | held_team_leaving
  | held_team_at_closing_cabin

test "a saved world that breaks a rule is refused" {
  world = opening()
  var saved = world.saved()
  expect World.restore(saved) is not none

  leg = world.service.teams[0].leg() else panic("the first team is out")
  match Flaw.all[each(0..Flaw.all.size)] {
    :missing_trail => _ = saved.network.trails.swap_remove(leg.trail)
    :longer_trail => if edit saved.network.trails.get(leg.trail) is some(trail) {
      trail.via = [vec2(50, 35)]
    }
    :missing_cabin => expect saved.service.form_team(99, 4)
    :closed_town => if edit saved.network.cabins.get(6) is some(town) { town.is_closing = true }
    :moved_town => if edit saved.network.cabins.get(6) is some(town) { town.at.x += 1 }
    :seventh_team => for _ in 0..7 { expect saved.service.form_team(6, 4) }
    :mail_for_a_relay => saved.service.post(0, halfway_house, 1)
    :flood_of_mail => for _ in 0..4 { saved.service.post(0, 6, 0) }
    :bags_from_nowhere => saved.received[0] += 1
    :missing_town_count => saved.received.truncate(6)
    :no_next_name => saved.cabins_built = -1
    :no_share => saved.share_moving = F32.nan()
    :serum_from_elsewhere => expect saved.service.post_serum(1, 2)
    :negative_best_time => saved.best_times[:ravensby] = -1
    :held_team_leaving => {
      saved.service.set_held(0, true)
      saved.leaving.add(saved.service.teams[0].id)
    }
    :held_team_at_closing_cabin => {
      saved.service.set_held(saved.service.teams.size - 1, true)
      if edit saved.network.cabins.get(moose_lick) is some(cabin) { cabin.is_closing = true }
    }
  }

  expect World.restore(saved) is none
}
