// The cabins and the trails between them.
import json { Json }
import shading { Vec2 }
import ../rules/service { Service, is_sound_count }
import ../rules/sled { CabinId }
import ../rules/team { Leg, Miles, Team, longest_leg }
import ./path { Path }
import ./terrain

pub const cabin_spacing: F32 = 17
pub const yard_radius: F32 = 4

pub type TrailId = Int

// A cabin or a trail that `is_closing` takes no new traffic, and goes once it's clear.
pub data Cabin { at: Vec2, name: Text, is_closing: Bool = false }

// `via` is the line that was drawn, of which `path` is the smooth version.
pub data Trail {
  from: CabinId,
  to: CabinId,
  via: List<Vec2>,
  path: Path,
  miles: Miles,
  is_closing: Bool = false,
}

pub type Refusal = off_the_map | on_ice | too_close | too_long | already_joined | passes_a_cabin

// `revision` goes up at every change, for those who keep something that's worked out from the map.
pub type Network {
  pub readonly cabins: Map<CabinId, Cabin> = Map(),
  pub readonly trails: Map<TrailId, Trail> = Map(),
  pub readonly revision: Int = 0,
  next_id: Int = 0,
}
  // No id is used twice, and every trail runs between cabins that are there.
  claim every id, _ in @cabins { id < @next_id }
  claim every id, trail in @trails {
    id < @next_id and @cabins.has(trail.from) and @cabins.has(trail.to)
  }
  // Building and closing other things leaves a cabin open or closing, as it was.
  claim every method except [remove_cabin, set_cabin_closing] {
    every id, cabin in old @cabins { @cabins.get(id)?.is_closing == cabin.is_closing }
  }
  // A trail keeps its ends and its length until it's removed.
  claim every method except [remove_trail, remove_cabin] { @has_trails_of(old self) }
  // So a route that was worked out before a change can't lead a sled astray after it.
  claim every method {
    every id: TrailId {
      every cabin: CabinId {
        if (old self).has_had_trail(id, cabin) { @has_had_trail(id, cabin) }
      }
    }
  }

pub fn Network.new() -> Network { Network {} }

pub table Refusal.reason(self) -> Str {
  :off_the_map    => "That's too near the edge of the map"
  :on_ice         => "A cabin can't stand on ice"
  :too_close      => "That's too near another cabin"
  :too_long       => "No team could run so far without a relay cabin"
  :already_joined => "A trail already joins these two"
  :passes_a_cabin => "A trail has to stop at any cabin that it comes to"
}

// ## Questions

pub fn Trail.touches(self, cabin: CabinId) -> Bool { @from == cabin or @to == cabin }

pub fn Trail.other_end(self, cabin: CabinId) -> CabinId {
  if @from == cabin { @to } else { @from }
}

pub fn Network.cabin(self, id: CabinId) -> read Cabin {
  @cabins.get(id) else panic("there's no cabin {id}")
}

pub fn Network.trail(self, id: TrailId) -> read Trail {
  @trails.get(id) else panic("there's no trail {id}")
}

// A trail as it's seen by a team that lives at one end of it.
pub fn Network.leg(self, id: TrailId, home: CabinId) -> Leg {
  Leg { trail: id, far_end: @trail(id).other_end(home), miles: @trail(id).miles }
}

pub fn Network.cabin_near(self, at: Vec2, within: F32) -> CabinId? {
  id = try @cabins.keys().min_by(id => (@cabin(id).at - at).length())
  if (@cabin(id).at - at).length() < within { id } else { none }
}

pub fn Network.trail_near(self, at: Vec2, within: F32) -> TrailId? {
  id = try @trails.keys().min_by(id => @trail(id).path.distance_to(at))
  if @trail(id).path.distance_to(at) < within { id } else { none }
}

pub fn Network.are_joined(self, a: CabinId, b: CabinId) -> Bool {
  @trails.any((_, trail) => not trail.is_closing and trail.touches(a) and trail.other_end(a) == b)
}

// Why a cabin can't be built here, if it can't.
pub fn Network.objection_to_cabin(self, at: Vec2) -> Refusal? {
  if not terrain.is_inside(at) { return :off_the_map }
  if terrain.shore_distance(at) < 1.5 { return :on_ice }
  if @cabin_near(at, cabin_spacing) is not none { return :too_close }
  none
}

// Why a trail can't follow this path, if it can't. It may end where there's no cabin yet.
pub fn Network.objection_to_trail(self, from: CabinId, path: Path, to: CabinId?) -> Refusal? {
  if to == from { return :too_close }
  if to is some(end) and @are_joined(from, end) { return :already_joined }
  if path.miles() > longest_leg { return :too_long }
  is_in_the_way =
    @cabins.any((id, cabin) => id != from and id != to and path.distance_to(cabin.at) < yard_radius)
  if is_in_the_way { :passes_a_cabin } else { none }
}

// ## Changes

fn Network.new_id(edit self) -> Int {
  @revision += 1
  @next_id += 1
  @next_id - 1
}

// A cabin divides every open trail that runs through its yard, and is refused if one can't be.
pub fn Network.add_cabin(edit self, at: Vec2, name: Str) -> CabinId {
  claim if succeeds { @is_open(result) } else { identical(self, old self) }

  if @objection_to_cabin(at) is some(refusal) { fail refusal }
  var changed = copy self
  id = changed.new_id()
  changed.cabins[id] = Cabin { at, name }
  for trail_id, trail in @trails {
    if not trail.is_closing and trail.path.distance_to(at) < yard_radius {
      changed.splice(id, trail_id)
    }
  }

  self = changed
  id
}

// Replaces a trail with two that meet at a cabin. Trails that fork there share one of them.
fn Network.splice(edit self, cabin: CabinId, id: TrailId) {
  (whole, at) = (copy @trail(id), @cabin(cabin).at)
  (points, middle) = (whole.path.points, whole.path.nearest(at))
  for (from, half, to) in [
    (whole.from, points[..middle], cabin),
    (cabin, points[middle..], whole.to),
  ] {
    if @are_joined(from, to) { continue }
    _ = @add_trail(from, half.filter(point => (point - at).length() > yard_radius), to)
  }

  @close_trail(id)
}

pub fn Network.add_trail(edit self, from: CabinId, via: [Vec2], to: CabinId) -> TrailId {
  path = Path.between(@cabin(from).at, via, @cabin(to).at)
  if @objection_to_trail(from, path, to) is some(refusal) { fail refusal }
  miles = Miles.of(path.miles()) else panic("a longer trail is refused")
  id = @new_id()
  @trails[id] = Trail { from, to, via, path, miles }
  id
}

pub fn Network.set_cabin_closing(edit self, id: CabinId, is_closing: Bool) {
  if edit @cabins.get(id) is some(cabin) { cabin.is_closing = is_closing }
  @revision += 1
}

pub fn Network.close_trail(edit self, id: TrailId) {
  if edit @trails.get(id) is some(trail) { trail.is_closing = true }
  @revision += 1
}

pub fn Network.remove_trail(edit self, id: TrailId) {
  @trails.retain((other, _) => other != id)
  @revision += 1
}

// Its trails go with it.
pub fn Network.remove_cabin(edit self, id: CabinId) {
  @trails.retain((_, trail) => not trail.touches(id))
  @cabins.retain((other, _) => other != id)
  @revision += 1
}

// ## Saving

// A trail is measured afresh when it's read, so a save can't make it shorter than it is.
pub data SavedTrail { from: CabinId, to: CabinId, via: List<Vec2>, is_closing: Bool }

pub data SavedNetwork {
  cabins: Map<CabinId, Cabin>,
  trails: Map<TrailId, SavedTrail>,
  next_id: Int,
}

Cabin is Json
SavedTrail is Json
SavedNetwork is Json

// The map has room for far fewer open trails, and far more would be too much for a GPU.
const most_saved_trails = 10_000

pub fn Network.saved(self) -> SavedNetwork {
  var trails = Map<TrailId, SavedTrail>()
  for id, trail in @trails {
    trails[id] = SavedTrail {
      from: trail.from,
      to: trail.to,
      via: trail.via,
      is_closing: trail.is_closing,
    }
  }

  SavedNetwork { cabins: @cabins, trails, next_id: @next_id }
}

// Builds it all again, and returns none if there's anything that the player couldn't have built.
pub fn Network.restore(saved: SavedNetwork) -> Network? {
  if not is_sound_count(saved.next_id) or saved.trails.size > most_saved_trails { return none }
  var network = Network { next_id: saved.next_id }
  for id, cabin in saved.cabins {
    if not (0 <= id < network.next_id) or network.objection_to_cabin(cabin.at) is not none {
      return none
    }

    network.cabins[id] = cabin
  }

  for id, trail in saved.trails {
    if not (0 <= id < network.next_id) or network.cabins.has(id) { return none }
    network.trails[id] = try network.retrace(trail)
  }

  network
}

fn Network.retrace(self, saved: SavedTrail) -> Trail? {
  SavedTrail { from, to, via, is_closing } = saved
  (start, end) = ((try @cabins.get(from)).at, (try @cabins.get(to)).at)

  // Not even ice makes a trail reach this far, and a wild number would spoil the measuring.
  if not via.all(point => (point - start).length() < 2 * longest_leg) { return none }
  path = Path.between(start, via, end)
  match @objection_to_trail(from, path, to) {
    // Once a trail is closed, another can take its place, and a cabin can be built on it.
    some(:already_joined | :passes_a_cabin) if is_closing => {}
    some(_) => return none
    none => {}
  }

  Trail { from, to, via, path, miles: try Miles.of(path.miles()), is_closing }
}

// Whether the teams and the sleds of a service that has been read are all on this map.
pub fn Network.has_place_for(self, service: Service) -> Bool {
  claim result == (@carries(service.teams) and @houses(service))

  service.waiting.all(sled => @cabins.has(sled.at)) and service.teams.all(team => {
    leg = team.leg() else return @cabins.has(team.home)
    trail = @trails.get(leg.trail) else return false
    trail.touches(team.home) and leg == @leg(leg.trail, team.home)
  })
}

// ## What the claims say

// Every team that's out is on one of these trails, which leads from its home to the cabin that it
// takes for the far end, and is as long as it takes it to be.
pub spec fn Network.carries(self, teams: [Team]) -> Bool {
  every team in teams {
    if team.leg() is some(leg) { @has_leg(leg, team.home) }
  }
}

pub spec fn Network.has_leg(self, leg: Leg, home: CabinId) -> Bool {
  trail = @trails.get(leg.trail) else return false
  trail.miles == leg.miles
    and ((trail.from, trail.to) == (home, leg.far_end)
      or (trail.to, trail.from) == (home, leg.far_end))
}

pub spec fn Network.has_trails_of(self, before: Network) -> Bool {
  every id, was in before.trails {
    @trails.get(id) is some(trail)
      and (trail.from, trail.to, trail.miles) == (was.from, was.to, was.miles)
  }
}

// The id has been used, so no new trail can take it, and any trail that has it touches the cabin.
pub spec fn Network.has_had_trail(self, id: TrailId, cabin: CabinId) -> Bool {
  id < @next_id and if @trails.get(id) is some(trail) { trail.touches(cabin) }
}

pub spec fn Network.is_open(self, cabin: CabinId) -> Bool {
  @cabins.get(cabin)?.is_closing == false
}

// Every team's home and every waiting sled's cabin is on the map.
pub spec fn Network.houses(self, service: Service) -> Bool {
  (every team in service.teams { @cabins.has(team.home) })
    and every sled in service.waiting { @cabins.has(sled.at) }
}
