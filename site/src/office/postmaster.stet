// A postmaster who plays the game for someone who would rather watch. She uses just the orders that
// the player has, and leaves serum, held teams and changes of size to the player.
import shading { Vec2, direction }
import ../land/network { Network, TrailId }
import ../land/path { Path }
import ../land/towns { Town }
import ../rules/sled { CabinId, TeamId }
import ../rules/team { Dogs, Team, dogs_needed }
import ../world { World, ticks_per_second }
import ./holdups

pub const ticks_between_orders = 150

// She likes trails that six dogs can work, and keeps enough dogs in hand to open the next one.
const longest_trail = 54
const dogs_to_extend = 18
const fewest_teams = 2
const longest_idle = 20 * ticks_per_second

pub fn give_order(edit world: World) {
  // She posts nothing and changes no hold. So she stands no held team down, which would end its
  // hold.
  claim world.service.waiting == old world.service.waiting
  claim held_teams(world) == held_teams(old world)

  // She may add teams, but changes none that's there, so each keeps its size.
  claim has_the_teams_of(world, old world)

  if world.service.spare_dogs < dogs_to_extend and surplus_team(world) is some(id) {
    world.set_leaving(id, true)
  }

  if trail_with_stuck_mail(world) is some(id) {
    if find_a_team_for(id, edit world) { return }
  }

  // This makes the proof quicker and steadier.
  prove has_the_teams_of(world, old world) and held_teams(world) == held_teams(old world)

  gaps = find_gaps(world)

  // While there are trails still to build, she puts up with longer queues.
  if short_of_dogs(world, longest_queue: if gaps.is_empty() { 1 } else { 3 }) is some(cabin) {
    _ = world.form_team(cabin, team_size_for(cabin, world.network))
  } else if world.service.spare_dogs >= dogs_to_extend {
    // She tries every way to a place that's cut off, but only the first few shortcuts.
    for rank, gap in gaps {
      if gap.is_reachable and rank >= 3 { return }
      if narrow(gap, edit world) catch _ { panic("the survey found no objection") } { return }
    }
  }
}

fn trail_with_stuck_mail(world: World) -> TrailId? {
  for sled in world.service.waiting {
    if holdups.of_sled(sled, world) is some(:stuck(trail)) { return trail }
  }

  none
}

// Forms a team at either end of a trail where mail is stuck, and returns true. If there's no bed or
// too few dogs, the smallest team there stands down to make way for it.
fn find_a_team_for(id: TrailId, edit world: World) -> Bool {
  claim world.service.waiting == old world.service.waiting
  claim held_teams(world) == held_teams(old world)
  claim has_the_teams_of(world, old world)

  trail = world.network.trail(id)
  ends = [trail.from, trail.to].filter(end => not world.network.cabin(end).is_closing)
  for end in ends {
    if world.form_team(end, team_size_for(end, world.network)) { return true }
  }

  teams = world.service.teams.filter(team => ends.has(team.home) and not team.is_held)
  if teams.min_by(team => team.dogs) is some(smallest) { world.set_leaving(smallest.id, true) }
  false
}

// A team that has had nothing to do for a while, at a cabin that can spare it.
fn surplus_team(world: World) -> TeamId? {
  world.service.teams.first_where(team => {
    team.duty is :home
      and not team.is_held
      and team.idle_for > longest_idle
      and can_spare_a_team(team.home, world)
  })?.id
}

// A cabin that's off the network needs no teams, unless it lies between two towns.
fn can_spare_a_team(cabin: CabinId, world: World) -> Bool {
  towns_in_reach = Town.all.count(town => miles_by_trail(cabin, town.cabin(), world) is not none)
  working = world.service.teams.count(team => team.home == cabin and not team.is_held)
  working > fewest_teams or (towns_in_reach < 2 and not is_connected(cabin, world))
}

// The cabin that most needs another team, if any does.
fn short_of_dogs(world: World, longest_queue: Int = 0) -> CabinId? {
  open =
    world.network.cabins.keys().filter(id => is_connected(id, world) and world.has_free_bed(id))
  if open.first_where(id => world.teams_at(id) < fewest_teams) is some(id) { return id }
  open.filter(id => queue_at(id, world) > longest_queue).max_by(id => queue_at(id, world))
}

// Stranded mail is waiting for a trail, and not for dogs.
fn queue_at(cabin: CabinId, world: World) -> Int {
  world.service.waiting.count(sled => sled.at == cabin and world.routes.trail_for(sled) is not none)
}

fn team_size_for(cabin: CabinId, network: Network) -> Dogs {
  needs = network.trails.values()
    .filter(trail => trail.touches(cabin))
    .map(trail => dogs_needed(trail.miles))
  max(needs.max() else 6, 6)
}

// The network is whatever can send mail to Tamarack.
fn is_connected(cabin: CabinId, world: World) -> Bool {
  miles_by_trail(cabin, Town.tamarack.cabin(), world) is not none
}

// A goal that can't be reached from a cabin, or only by a long way round.
data Gap { from: CabinId, goal: CabinId, is_reachable: Bool, width: F32 }

// The goals are the towns, and any cabin that has been cut off with mail in its yard. Those that
// are cut off come first, and then the narrowest gaps.
fn find_gaps(world: World) -> List<Gap> {
  goals = world.network.cabins.keys().filter(
    id => towns.town_at(id) is not none or (world.sleds_at(id) > 0 and not is_connected(id, world))
  )
  var gaps = List<Gap>()
  for from, cabin in world.network.cabins {
    if cabin.is_closing or not is_connected(from, world) { continue }
    for goal in goals {
      width = (cabin.at - world.network.cabin(goal).at).length()
      by_trail = miles_by_trail(from, goal, world)
      if by_trail is some(miles) and F32(miles) < width * 1.7 + 15 { continue }
      gaps.push(Gap { from, goal, is_reachable: by_trail is not none, width })
    }
  }

  gaps.sorted_by(gap => (gap.is_reachable, gap.width))
}

fn miles_by_trail(from: CabinId, town: CabinId, world: World) -> Int? {
  var at = from, miles = 0
  while at != town {
    trail = world.network.trail(try world.routes.next_trail(at, town))
    (at, miles) = (trail.other_end(at), miles + trail.miles)
  }

  miles
}

// Builds one more leg toward the goal. Returns false if there's no way to.
fn narrow(gap: Gap, edit world: World) -> Bool {
  end = world.network.cabin(gap.goal).at
  if survey(gap.from, end, gap.goal, world.network) is some(leg) {
    world.build_trail(gap.from, leg.via, gap.goal)
    return true
  }

  leg = choose_relay(gap.from, end, world.network) else return join_a_cabin(gap, edit world)
  relay = world.build_cabin(leg.end)
  world.build_trail(gap.from, leg.via, relay)
  true
}

// Where there's no room for a relay, a cabin that's off the network and nearer the goal will do.
fn join_a_cabin(gap: Gap, edit world: World) -> Bool {
  goal = world.network.cabin(gap.goal).at
  var legs = List<(CabinId, Survey)>()
  for id, cabin in world.network.cabins {
    if cabin.is_closing or is_connected(id, world) { continue }
    if (cabin.at - goal).length() >= gap.width { continue }
    legs.push((id, survey(gap.from, cabin.at, id, world.network) else continue))
  }

  (id, leg) = legs.min_by(((_, way)) => (way.end - goal).length()) else return false
  world.build_trail(gap.from, leg.via, id)
  true
}

data Survey { via: List<Vec2>, end: Vec2, miles: Int }

// Tries sites in a fan toward the goal, and picks the one that leaves the shortest journey. It
// keeps off other trails, since a cabin there would divide one and spoil the survey.
fn choose_relay(from: CabinId, goal: Vec2, network: Network) -> Survey? {
  start = network.cabin(from).at
  gap = goal - start
  stride = gap / (gap.length() / 42).ceil().clamp(2, 99)
  sites = List.filled_by(
    18,
    k => start + stride.rotate(direction(F32(k % 9 - 4) * 0.2)) * (1 - F32(k / 9) * 0.25),
  )
  sites
    .filter(
      site => network.objection_to_cabin(site) is none and network.trail_near(site, 10) is none
    )
    .filter_map(site => survey(from, site, none, network))
    .min_by(leg => leg.miles + Path.between(leg.end, [], goal).miles() * 11 / 10)
}

// Tries some gentle curves from a cabin to a place, and picks the easiest that's allowed.
fn survey(from: CabinId, end: Vec2, to: CabinId?, network: Network) -> Survey? {
  start = network.cabin(from).at
  sideways = (end - start).perpendicular() * 0.11
  var found = List<Survey>()
  for (first, second) in [(1, 1), (-1, -1), (1, -1), (-1, 1), (2, 2), (-2, -2)] {
    via: List<Vec2> = [
      start.mix(end, 0.3) + sideways * F32(first),
      start.mix(end, 0.7) + sideways * F32(second),
    ]
    path = Path.between(start, via, end)
    if path.miles() <= longest_trail and network.objection_to_trail(from, path, to) is none {
      found.push(Survey { via, end, miles: path.miles() })
    }
  }

  found.min_by(leg => leg.miles)
}

// ## What the claims say

spec fn held_teams(world: World) -> [Team] { world.service.teams.filter(team => team.is_held) }

spec fn has_the_teams_of(world: World, before: World) -> Bool {
  world.service.teams.size >= before.service.teams.size
    and every k in 0..before.service.teams.size {
      world.service.teams[k] == before.service.teams[k]
    }
}
