// The valley and its mail service, a tick at a time. Nothing here draws.
import json { Json }
import random
import shading { Vec2, mix, vec2 }
import ./land/network { Cabin, Network, SavedNetwork, TrailId }
import ./land/towns { Town }
import ./office/clearance
import ./office/dispatcher
import ./office/routes { Routes }
import ./office/serum { Run, SendRefusal }
import ./rules/service { Service, is_sound_count }
import ./rules/sled { Bags, CabinId, Sled, TeamId, most_bags }
import ./rules/team { Dogs, Team, is_within_reach }

pub const ticks_per_second = 60
pub const most_teams_at_a_cabin = 6

// A town stops writing to another while this many of its sleds are still on the way there.
const most_sleds_between_towns = 3

const ticks_between_dispatches = 4

// Something that's worth showing.
pub type Event = swapped(TeamId, TeamId) | delivered(Sled)

// A step from one size of team to the next.
pub table Resize | dogs: Int {
  more           | 2
  fewer          | -2
}

// `received` has the bags that have reached each town. `share_moving` is how much of the mail has
// lately been on the trail, and not waiting for dogs. `leaving` has the teams that are to stand
// down. `best_times` are in seconds.
pub type World {
  pub readonly network: Network,
  pub readonly service: Service,
  pub readonly routes: Routes,
  pub readonly received: List<Int>,
  pub readonly share_moving: F32 = 1,
  pub readonly best_times: Map<Run, Int> = Map(),
  leaving: Set<TeamId> = Set(),
  cabins_built: Int = 0,
  rng: random.Rng,
}
  // A team's strength is judged against a real trail, and that trail stays until the team is home.
  claim @network.carries(@service.teams)
  claim @routes.fit(@network)
  // Nothing that the player, the postmaster or the dispatcher does can cut a rest short.
  claim every method { @service.keeps_rests_of(old @service) }
  claim every method except [tick] { @service.now == old @service.now }
  // The books can't be started again, and an order about the map touches no dog and no bag.
  claim every method { @service.posted >= old @service.posted }
  claim every method { @service.delivered >= old @service.delivered }
  claim every method except [
    tick,
    post_mail,
    send_serum,
    form_team,
    resize_team,
    lay_first_trails,
    stand_teams_down,
    set_cabin_closing,
    set_leaving,
    set_held,
    release_all,
    release,
  ] { @service == old @service }
  // No team is held while it's to stand down, or while its cabin is closing.
  claim every team in @service.teams {
    if team.is_held { is_staying(team, @network, @leaving) }
  }
  // No cabin goes from under a team or a sled, and no town's goes at all.
  claim @network.houses(@service)
  claim every town: Town { @network.is_open(town.cabin()) }

// The towns, with no trails and no teams.
pub fn World.empty(seed: Int) -> World {
  var network = Network()
  for built, town in Town.all {
    invariant every earlier in 0..built { network.is_open(earlier) }

    id = network.add_cabin(town.at, town.title) catch _ { panic("{town.title} is badly placed") }
    if id != town.cabin() { panic("the towns' cabins are the first, and in order") }
  }

  World {
    routes: Routes(network, [], []),
    network,
    service: Service(),
    received: List.filled(Town.all.size, 0),
    rng: random.new(seed),
  }
}

// Three towns that are already joined by three relay cabins.
pub fn World.new(seed: Int) -> World {
  var world = World.empty(seed)
  world.lay_first_trails() catch _ { panic("the first trails are badly placed") }
  world
}

fn World.lay_first_trails(edit self) {
  (ansel, ravensby, tamarack) = (Town.ansel.cabin(), Town.ravensby.cabin(), Town.tamarack.cabin())
  halfway = @build_cabin(vec2(69, 54))
  birch = @build_cabin(vec2(104, 48))
  moose = @build_cabin(vec2(82, 86))
  @build_trail(ansel, [vec2(45, 55), vec2(57, 57)], halfway)
  @build_trail(halfway, [vec2(80, 48), vec2(92, 52)], birch)
  @build_trail(birch, [vec2(113, 42), vec2(114, 28)], ravensby)
  @build_trail(birch, [vec2(116, 54), vec2(124, 62), vec2(125, 72)], tamarack)
  @build_trail(halfway, [vec2(67, 66), vec2(72, 78)], moose)
  @build_trail(moose, [vec2(94, 92), vec2(106, 92)], tamarack)

  for (home, teams) in [
    (ansel, 2),
    (ravensby, 2),
    (tamarack, 3),
    (halfway, 3),
    (birch, 3),
    (moose, 2),
  ] {
    for _ in 0..teams { _ = @form_team(home, 6) }
  }
}

// ## Questions

pub fn World.teams_at(self, home: CabinId) -> Int {
  @service.teams.count(team => team.home == home)
}

pub fn World.sleds_at(self, cabin: CabinId) -> Int {
  @service.waiting.count(sled => sled.at == cabin)
}

// The most ticks for which any sled has been standing in a cabin's yard, or 0 if it's empty.
pub fn World.longest_wait_at(self, cabin: CabinId) -> Int {
  sleds = @service.waiting.filter(sled => sled.at == cabin)
  sleds.map(sled => @service.now - sled.arrived_at).max() else 0
}

pub fn World.is_leaving(self, id: TeamId) -> Bool { @leaving.has(id) }

// Whether one of a cabin's trails is too long for every team at either end.
pub fn World.has_unworked_trail(self, cabin: CabinId) -> Bool {
  @network.trails.any(
    (_, trail) => trail.touches(cabin)
      and not trail.is_closing
      and not routes.is_worked(trail, @service.teams)
  )
}

pub fn World.can_hold(self, team: Team) -> Bool { is_staying(team, @network, @leaving) }

fn is_staying(team: Team, network: Network, leaving: Set<TeamId>) -> Bool {
  not leaving.has(team.id) and network.cabins.get(team.home)?.is_closing == false
}

// The size that a step would give a team, if it may take that step.
pub fn World.size_after(self, team: Team, step: Resize) -> Dogs? {
  dogs = try Dogs.of(team.dogs + step.dogs)
  is_allowed = is_staying(team, @network, @leaving)
    and step.dogs <= @service.spare_dogs
    and team.objection_to_size(dogs) is none
  if is_allowed { dogs } else { none }
}

// The cabins on a run's way that have no held team ready and able to take the serum onward, in
// order. It's none if there's no way.
pub fn World.cabins_unready_for(self, run: Run) -> List<CabinId>? {
  var at = serum.depot.cabin(), unready = List<CabinId>()
  while at != run.town.cabin() {
    leg = @network.leg(try @routes.next_trail(at, run.town.cabin()), at)
    is_ready = @service.teams.any(team => {
      team.is_held
        and team.home == at
        and team.is_fresh()
        and is_within_reach(leg.miles, team.dogs, most_bags)
    })

    if not is_ready { unready.push(at) }
    at = leg.far_end
  }

  unready
}

// Whether mail can get from this town to any other.
pub fn World.is_served(self, town: Town) -> Bool { not @correspondents(town).is_empty() }

fn World.correspondents(self, town: Town) -> List<Town> {
  Town.all.filter(other => @routes.next_trail(town.cabin(), other.cabin()) is not none)
}

// ## What the player does

pub fn World.build_cabin(edit self, at: Vec2) -> CabinId {
  id = @network.add_cabin(at, towns.cabin_name(@cabins_built))
  @cabins_built += 1
  @replan()
  id
}

pub fn World.build_trail(edit self, from: CabinId, via: [Vec2], to: CabinId) {
  _ = @network.add_trail(from, via, to)
  @replan()
}

pub fn World.close_trail(edit self, id: TrailId) {
  @network.close_trail(id)
  @replan()
}

// A town's post office can't be closed.
pub fn World.set_cabin_closing(edit self, id: CabinId, is_closing: Bool) {
  claim @service.differs_only_in_holds(old @service)

  if towns.town_at(id) is not none { return }
  if is_closing { @release(team => team.home == id) }
  @network.set_cabin_closing(id, is_closing)
  @replan()
}

pub fn World.has_free_bed(self, cabin: CabinId) -> Bool {
  @teams_at(cabin) < most_teams_at_a_cabin and not @network.cabin(cabin).is_closing
}

pub fn World.can_form_team(self, home: CabinId, dogs: Dogs) -> Bool {
  @service.spare_dogs >= dogs and @has_free_bed(home)
}

pub fn World.form_team(edit self, home: CabinId, dogs: Dogs) -> Bool {
  if not @can_form_team(home, dogs) or not @service.form_team(home, dogs) { return false }
  @replan()
  true
}

// Returns false if the team may not take that step.
pub fn World.resize_team(edit self, id: TeamId, step: Resize) -> Bool {
  claim if not result { identical(self, old self) }
  claim identical(self, World { ..old self, service: @service, routes: @routes })
  claim every k, was in old @service.teams {
    if was.id == id {
      result == (old self).allows(was, step)
        and (if result {
          @service.has_resized(old @service, k, @service.teams[k].dogs)
        })
        and (if result {
          @service.teams[k].dogs == was.dogs + (if step is :more { 2 } else { -2 })
        })
    }
  }

  index = @service.teams.find_where(team => team.id == id) else return false
  dogs = @size_after(@service.teams[index], step) else return false
  if not @service.resize_team(index, dogs) { return false }
  @replan()
  true
}

spec fn World.allows(self, team: Team, step: Resize) -> Bool {
  not @leaving.has(team.id) and @network.cabins.get(team.home)?.is_closing == false and match step {
    :more => team.dogs <= 6 and @service.spare_dogs >= 2
    :fewer => team.dogs >= 6 and team.objection_to_size(team.dogs - 2) is none
  }
}

// A team that's leaving finishes its round and its rest, and then its dogs become spare.
pub fn World.set_leaving(edit self, id: TeamId, is_leaving: Bool) {
  claim @service.differs_only_in_holds(old @service)
  claim if (old @service.teams).all(team => team.id != id or not team.is_held) {
    @service.teams == old @service.teams
  }

  if is_leaving {
    @release(team => team.id == id)
    @leaving.add(id)
  } else {
    _ = @leaving.swap_remove(id)
  }
}

// Does nothing to a team that can't be held.
pub fn World.set_held(edit self, id: TeamId, is_held: Bool) {
  claim @service.differs_only_in_holds(old @service)

  index = @service.teams.find_where(team => team.id == id) else return
  if @can_hold(@service.teams[index]) { @service.set_held(index, is_held) }
}

pub fn World.release_all(edit self) {
  claim @service.differs_only_in_holds(old @service)
  claim every team in @service.teams { not team.is_held }

  @release(_ => true)
}

fn World.release(edit self, is_wanted: fn(Team) -> Bool) {
  claim @service.differs_only_in_holds(old @service)

  for index in 0..@service.teams.size {
    if is_wanted(@service.teams[index]) { @service.set_held(index, false) }
  }
}

fn World.stand_teams_down(edit self) {
  for index in reverse 0..@service.teams.size {
    (id, home) = (@service.teams[index].id, @service.teams[index].home)
    is_out_of_work = @network.cabin(home).is_closing and clearance.is_clear_of_mail(home, @service)
    if (@leaving.has(id) or is_out_of_work) and @service.disband(index) {
      _ = @leaving.swap_remove(id)
      @replan()
    }
  }
}

pub fn World.send_serum(edit self, run: Run) {
  spec has_route = (old @routes).next_trail(Town.ansel.cabin(), run.town.cabin()) is not none
  claim succeeds == (has_route and (old @service).serum() is none)
  claim if fails { identical(self, old self) }
  claim @service.teams == old @service.teams
  claim if succeeds {
    @service.waiting.last() is some(sent)
      and @service.waiting == old @service.waiting + [sent]
      and (sent.is_serum, sent.bags, sent.posted_at) == (true, 6, @service.now)
      and (sent.at, sent.to) == (Town.ansel.cabin(), run.town.cabin())
  }

  (from, to) = (serum.depot.cabin(), run.town.cabin())
  if @service.serum() is not none { fail SendRefusal.already_out }
  if @routes.next_trail(from, to) is none { fail SendRefusal.no_route }
  _ = @service.post_serum(from, to)
}

fn World.replan(edit self) {
  @routes = Routes(@network, @service.teams, Town.all.map(town => town.cabin()))
}

// ## Time

pub fn World.tick(edit self) -> List<Event> {
  claim @service.now == old @service.now + 1

  var events = List<Event>()
  @service.tick()
  for (a, b) in dispatcher.arrange_swaps(edit @service, @routes) { events.push(:swapped(a, b)) }
  for sled in @service.deliver() {
    @received[sled.to] += sled.bags
    if serum.run_of(sled) is some(run) { @record(run, serum.seconds_out(sled, sled.arrived_at)) }
    events.push(:delivered(sled))
  }

  if @service.now % ticks_per_second == 0 {
    @post_mail()
    @sweep()
  }

  if @service.now % ticks_between_dispatches == 0 {
    @stand_teams_down()
    dispatcher.send_teams(edit @service, @network, @routes)
  }

  @measure()
  events
}

fn World.record(edit self, run: Run, seconds: Int) {
  @best_times[run] = min(@best_times.get(run) else seconds, seconds)
}

fn World.sweep(edit self) {
  before = @network.revision
  clearance.sweep(edit @network, @service)
  if @network.revision != before { @replan() }
}

// This is called once a second. Each town writes a little less often as more are served, or the
// longer journeys would swamp the trails.
fn World.post_mail(edit self) {
  for town in Town.all {
    correspondents = @correspondents(town)
    if not @rng.chance(0.1 - F64(max(correspondents.size - 2, 0)) * 0.003) { continue }
    (from, addressee) = (town.cabin(), @rng.choice(correspondents) else continue)
    if @sleds_between(from, addressee.cabin()) < most_sleds_between_towns {
      bags = Bags.of(@rng.between(1, most_bags)) else panic("that's within the range")
      @service.post(from, addressee.cabin(), bags)
    }
  }
}

// Serum isn't counted.
fn World.sleds_between(self, from: CabinId, to: CabinId) -> Int {
  @service.sleds().count(sled => sled.from == from and sled.to == to and not sled.is_serum)
}

fn World.measure(edit self) {
  (moving, waiting) = (@service.bags_on_trail(), @service.bags_waiting())
  if moving + waiting > 0 {
    @share_moving = mix(@share_moving, F32(moving) / F32(moving + waiting), 0.001)
  }
}

// ## Saving

// All of a World but its routes, which follow from the rest.
pub data SavedWorld {
  network: SavedNetwork,
  service: Service,
  received: List<Int>,
  share_moving: F32,
  leaving: Set<TeamId>,
  cabins_built: Int,
  rng_state: (u64, u64, u64, u64),
  best_times: Map<Run, Int> = Map(),
}

SavedWorld is Json

pub fn World.saved(self) -> SavedWorld {
  SavedWorld {
    network: @network.saved(),
    service: @service,
    received: @received,
    share_moving: @share_moving,
    leaving: @leaving,
    cabins_built: @cabins_built,
    rng_state: @rng.stand_in(),
    best_times: @best_times,
  }
}

// Returns none if what was saved breaks a rule. Nothing is mended.
pub fn World.restore(saved: SavedWorld) -> World? {
  claim if result is some(world) { world.service == saved.service }

  SavedWorld { service, received, share_moving, best_times, leaving, cabins_built, .. } = saved
  rng = try random.Rng.from_stand_in(saved.rng_state)
  network = try Network.restore(saved.network)
  if not network.has_place_for(service) or not has_every_town(network) { return none }
  if service.teams.any(team => team.is_held and not is_staying(team, network, leaving)) {
    return none
  }

  routes = Routes(network, service.teams, Town.all.map(town => town.cabin()))
  world = World {
    network,
    service,
    routes,
    received,
    share_moving,
    best_times,
    leaving,
    cabins_built,
    rng,
  }

  if world.is_sound() { world } else { none }
}

fn has_every_town(network: Network) -> Bool {
  Town.all.all(town => network.cabins.get(town.cabin()) == Cabin { at: town.at, name: town.title })
}

// The rules that play keeps to and the page relies on, beyond those that are claimed.
fn World.is_sound(self) -> Bool {
  @service.has_sound_counts()
    and is_sound_count(@cabins_built)
    and 0 <= @share_moving <= 1
    and @received.size == Town.all.size
    and @received.all(is_sound_count)
    and @received.sum() == @service.delivered
    and @best_times.values().all(is_sound_count)
    and @service.teams.all(team => @teams_at(team.home) <= most_teams_at_a_cabin)
    and @service.sleds().all(sled => @is_town_mail(sled))
    and @service.teams.all(team => {
      (some(leg), some(sled)) = (team.leg(), team.load) else return true
      sled.at == @network.trail(leg.trail).other_end(team.cabin())
    })
}

fn World.is_town_mail(self, sled: Sled) -> Bool {
  [sled.from, sled.to].all(end => towns.town_at(end) is not none)
    and sled.from != sled.to
    and @sleds_between(sled.from, sled.to) <= most_sleds_between_towns
    and (not sled.is_serum or (sled.from, sled.bags) == (serum.depot.cabin(), most_bags))
}
