// Where each dog, musher and sled is seen. The rules only say what a team is doing, so everyone is
// given a place to be and runs to it. That's all it takes to show harnessing, swaps and bedtime.
import math { tau }
import shading { Vec2, direction, exp, noise, random, vec2 }
import ../land/path { Path }
import ../rules/sled { CabinId, TeamId }
import ../rules/team { Leg, Team }
import ../world { World }
import ./lots { Lots }

const top_speed: F32 = 13
const row_spacing: F32 = 2.5

// Teams stop this far short of the middle of a yard.
const yard_margin: F32 = 3.5

// `heading` is 1.0 long. `stride` is the angle that the legs have reached in their cycle.
pub data Actor { at: Vec2, heading: Vec2 = vec2(1, 0), speed: F32 = 0, stride: F32 = 0 }

pub data Crew { musher: Actor, dogs: List<Actor> }

pub type Troupe {
  pub readonly crews: Map<TeamId, Crew> = Map(),
  pub readonly sleds: Map<Int, Actor> = Map(),
}

pub fn Troupe.new() -> Troupe { Troupe {} }

// A place to be, and the way to face on getting there.
data Post { at: Vec2, heading: Vec2 }

fn Post.actor(self) -> Actor { Actor { at: @at, heading: @heading } }

data Formation { musher: Post, sled: Post, dogs: List<Post> }

fn Actor.run_to(edit self, post: Post, seconds: F32) {
  if seconds <= 0 { return }
  gap = post.at - @at
  step = min(gap.length() * (1 - exp(seconds * -9)), top_speed * seconds)
  @at += gap.normalize_or_zero() * step
  @speed = step / seconds
  @stride = (@stride + min(@speed * 4.5, 22) * seconds).floor_mod(tau)

  // The small sideways push lets it turn right round.
  wanted = if gap.length() > 0.9 { gap.normalize_or_zero() } else { post.heading }
  push = if wanted.dot(@heading) < -0.7 { @heading.perpendicular() } else { wanted }
  @heading = @heading.mix(push, 1 - exp(seconds * -10)).normalize() else wanted
}

// Puts every team straight in its place, for a world that's already under way.
pub fn Troupe.take_places(edit self, world: World, all_lots: Map<CabinId, Lots>) {
  for index, team in world.service.teams { @take_place(team, formation_of(index, world, all_lots)) }
}

fn Troupe.take_place(edit self, team: Team, formation: Formation) {
  dogs = formation.dogs.map(post => post.actor())
  @crews[team.id] = Crew { musher: formation.musher.actor(), dogs }
  if team.load is some(sled) { @sleds[sled.id] = formation.sled.actor() }
}

pub fn Troupe.follow(edit self, world: World, all_lots: Map<CabinId, Lots>, seconds: F32) {
  var sleds = @parked_sleds(world, seconds)
  for index, team in world.service.teams {
    if not @crews.has(team.id) { @crews[team.id] = crew_at_door(team, world) }
    formation = formation_of(index, world, all_lots)

    // A team that has changed size forms up at once, so that its dogs can be counted while paused.
    if @crews.get(team.id)?.dogs.size != team.dogs { @take_place(team, formation) }
    if edit @crews.get(team.id) is some(crew) { crew.run_to(formation, seconds) }
    if team.load is some(sled) {
      sleds[sled.id] = @moved_sled(sled.id, formation.sled, seconds)
    }
  }

  @sleds = sleds
  if @crews.size > world.service.teams.size {
    @crews.retain((id, _) => world.service.teams.any(team => team.id == id))
  }
}

fn formation_of(index: Size, world: World, all_lots: Map<CabinId, Lots>) -> Formation {
  team = world.service.teams[index]
  leg = team.leg() else return bedtime(team, bed_of(index, world, all_lots))
  harness_line(index, leg, world).formation(team)
}

fn Crew.run_to(edit self, formation: Formation, seconds: F32) {
  @musher.run_to(formation.musher, seconds)
  for k, post in formation.dogs { @dogs[k].run_to(post, seconds) }
}

fn Troupe.moved_sled(self, id: Int, post: Post, seconds: F32) -> Actor {
  var sled = @sleds.get(id) else post.actor()
  sled.run_to(post, seconds)
  sled
}

// ## At a cabin

// A new team comes out of its cabin's door.
fn crew_at_door(team: Team, world: World) -> Crew {
  door = Actor { at: world.network.cabin(team.home).at + lots.building_offset }
  Crew { musher: door, dogs: List.filled_by(team.dogs, k => Actor { ..door, stride: F32(k * 2) }) }
}

// The teams that live at a cabin take its beds in order.
pub fn bed_of(index: Size, world: World, all_lots: Map<CabinId, Lots>) -> Vec2 {
  home = world.service.teams[index].home
  room = all_lots.get(home) else panic("cabin {home} has no lots")
  room.beds[world.service.teams[..index].count(team => team.home == home)]
}

fn bedtime(team: Team, bed: Vec2) -> Formation {
  middle = Post { at: bed, heading: vec2(0, 1) }
  Formation {
    musher: middle,
    sled: middle,
    dogs: List.filled_by(team.dogs, k => place_in_bed(bed, k, team)),
  }
}

fn place_in_bed(bed: Vec2, k: Int, team: Team) -> Post {
  outward = direction(F32(k) / F32(team.dogs) * tau + random(team.id))
  Post { at: bed + outward * vec2(1.75, 1.3), heading: vec2(if outward.x < 0 { -1 } else { 1 }, 0) }
}

fn Troupe.parked_sleds(self, world: World, seconds: F32) -> Map<Int, Actor> {
  var sleds = Map<Int, Actor>(), parked = Map<CabinId, Int>()
  for sled in world.service.waiting {
    post = parking_place(world.network.cabin(sled.at).at, parked.get(sled.at) else 0)
    sleds[sled.id] = @moved_sled(sled.id, post, seconds)
    parked.get_or_insert(sled.at, 0) += 1
  }

  sleds
}

// Sleds that are waiting for dogs stand in rows, so a queue is easy to see.
fn parking_place(yard: Vec2, number: Int) -> Post {
  (row, column) = (number / 3, [0, 1, -1][number % 3])
  Post { at: yard + vec2(F32(column) * 3.5, F32(row) * 1.7 + 0.3), heading: vec2(1, 0) }
}

// ## On a trail

// A team that's strung out along a path. Its sled is `distance` along it, and `aside` to the right
// of the middle. `way` is 1.0 if it faces the way that the path runs, and -1.0 if not.
type HarnessLine { path: read Path, distance: F32, way: F32, aside: F32, seed: F32 }

fn harness_line(index: Size, leg: Leg, world: World) -> HarnessLine {
  team = world.service.teams[index]
  trail = world.network.trail(leg.trail)
  is_forward = (trail.from == team.home) == (team.duty is :outbound(_))
  way: F32 = if is_forward { 1 } else { -1 }

  // Teams that meet are level at their middles, so in a swap the dogs need only turn round.
  share_left = if team.is_running() { F32(team.run_left) / F32(team.whole_run(leg)) } else { 1 }
  along = trail.path.distance_after(if is_forward { 1 - share_left } else { share_left })
  middle = yard_margin + along * (1 - 2 * yard_margin / trail.path.length)
  half_length = F32(team.dogs) / 4 * row_spacing + 0.3

  // Visitors pull off the trail, side by side, and face home.
  earlier_visitors = world.service.teams[..index].count(other => other.duty == :away(leg))
  HarnessLine {
    path: trail.path,
    distance: if team.is_running() { middle - way * half_length } else { middle },
    way,
    aside: if team.is_running() { 1 } else { 2.9 + F32(earlier_visitors) * 2 },
    seed: F32(team.id % 1000) * 3.7 + F32(world.service.now % 1_000_000) / 3000,
  }
}

// No two runs take quite the same line, so their tracks braid.
fn HarnessLine.post(self, ahead: F32, right: F32) -> Post {
  distance = @distance + ahead * @way
  heading = @path.direction_at(distance) * @way
  wander = (noise(vec2(distance * 0.075, @seed)) - 0.5) * 2
  Post {
    at: @path.point_at(distance) + heading.perpendicular() * (@aside + wander + right),
    heading,
  }
}

fn HarnessLine.dog_post(self, k: Int) -> Post {
  @post(3.4 + F32(k / 2) * row_spacing + F32(k % 2) * 0.3, F32(k % 2) * 1.2 - 0.6)
}

fn HarnessLine.formation(self, team: Team) -> Formation {
  Formation {
    musher: @post(-1.9, 0),
    sled: @post(0, 0),
    dogs: List.filled_by(team.dogs, k => @dog_post(k)),
  }
}
