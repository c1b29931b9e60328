// What the player has picked out, and how it's marked on the map.
import shading { Vec2, rgba, vec2 }
import ../land/network { Network, Trail, TrailId }
import ../rules/sled { CabinId }
import ../scene/markings { Ring }
import ../scene/stage { Stage }
import ../scene/troupe { Actor }
import ../valley { Valley }
import ../world { World }
import ./sketch

const highlight = rgba(1, 0.85, 0.45, 0.9)

// A pointer this near to a trail is within reach of it.
const trail_grip: F32 = 4

pub type Selection = cabin(CabinId) | trail(TrailId, at: Vec2) | sled(Int)

// In a cabin's yard, a click has to be right on a sled's bags to pick it, and not the cabin.
pub fn under(pointer: Vec2, valley: Valley) -> Selection? {
  network = valley.world.network
  if sled_under(pointer + vec2(0, 0.5), valley, 1.5) is some(id) { return :sled(id) }
  if sketch.cabin_under(pointer, network) is some(id) { return :cabin(id) }
  if sled_under(pointer, valley, 4.5) is some(id) { return :sled(id) }
  id = try trail_under(pointer, network)
  path = network.trail(id).path
  :trail(id, at: path.points[path.nearest(pointer)])
}

// A trail that has been divided is closed, and lies under its two open halves until it goes.
fn trail_under(pointer: Vec2, network: Network) -> TrailId? {
  claim if result is some(id) { network.trail(id).path.distance_to(pointer) < trail_grip }

  // No open trail that's within reach is passed over for a closed one.
  claim every _, trail in network.trails {
    if trail.path.distance_to(pointer) < trail_grip {
      result is some(id) and (trail.is_closing or not network.trail(id).is_closing)
    }
  }

  // These sort with the open ones first, and then by distance.
  misses =
    network.trails.map((id, trail) => (trail.is_closing, trail.path.distance_to(pointer), id))
  (_, _, id) = try misses.filter(((_, miss, _)) => miss < trail_grip).min()
  id
}

fn sled_under(pointer: Vec2, valley: Valley, within: F32) -> Int? {
  misses = valley.scenery.troupe.sleds.map((id, sled) => (miss_by(pointer, sled), id))
  (miss, id) = try misses.min_by(((distance, _)) => distance)
  if miss < within { id } else { none }
}

// A sled is small and quick, so a click on its dogs will do, unless they're passing another sled.
fn miss_by(pointer: Vec2, sled: Actor) -> F32 {
  min((sled.at - pointer).length(), (sled.at + sled.heading * 5 - pointer).length() + 1.5)
}

pub fn Selection.still_exists(self, world: World) -> Bool {
  match self {
    :cabin(id) => world.network.cabins.has(id)
    :trail(id, _) => world.network.trails.has(id)
    :sled(id) => world.service.sled(id) is not none
  }
}

pub fn Selection.show(self, valley: Valley, edit stage: Stage) {
  match self {
    :cabin(id) => show_reach(id, valley, edit stage)
    :trail(id, at) => {
      light_up(valley.world.network.trail(id), edit stage)
      stage.on_snow.rings.push(Ring { at, radius: 3, width: 0.35, color: highlight })
    }
    :sled(id) => if valley.scenery.troupe.sleds.get(id) is some(sled) {
      stage.on_snow.rings.push(Ring { at: sled.at, radius: 3, width: 0.3, color: highlight })
    }
  }
}

fn light_up(trail: Trail, edit stage: Stage) {
  stage.on_snow.strokes.append(markings.strokes_along(trail.path.points, 0.25, highlight))
}

// Lights up the trails that a cabin's teams can work, and rings those of its teams that are out.
fn show_reach(id: CabinId, valley: Valley, edit stage: Stage) {
  network = valley.world.network
  stage.on_snow.rings.push(Ring {
    at: network.cabin(id).at,
    radius: 5.5,
    width: 0.35,
    color: highlight,
  })

  for _, trail in network.trails {
    if trail.touches(id) { light_up(trail, edit stage) }
  }

  for team in valley.world.service.teams {
    crew = valley.scenery.troupe.crews.get(team.id) else continue
    if team.home == id and team.duty is not :home {
      stage.on_snow.rings.push(Ring { at: crew.musher.at, radius: 2, color: highlight })
    }
  }
}
