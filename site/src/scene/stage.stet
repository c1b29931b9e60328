// All that's on the snow at one moment, as lists that are ready for the GPU.
import shading { random, rgb, rgba, srgb, vec2 }
import ../land/network { Network, yard_radius }
import ../land/path { Path }
import ../land/towns { Town }
import ../rules/sled { CabinId }
import ../world { World }
import ./air { Plume }
import ./buildings
import ./dusk { lamp_color }
import ./figure { Figure }
import ./lamps { Lamp }
import ./lots { Lots }
import ./markings { Markings, Stroke }

const packed_snow = rgba(0.03, 0.07, 0.3, 0.36)
const bank_snow = rgba(0.74, 0.8, 1, 0.9)
const footprint = rgba(0.02, 0.05, 0.22, 0.55)
const log_brown = rgb(0.36, 0.17, 0.08)
const house_paints = [rgb(0.42, 0.08, 0.05), log_brown, rgb(0.1, 0.2, 0.22), rgb(0.5, 0.33, 0.1)]

const bank_offset: F32 = 2.2

// A town puts up another house whenever it has had this many bags.
const bags_to_a_house = 30
const first_houses = 4

// Nothing hides the markings `on_top`.
pub data Stage {
  figures: List<Figure> = [],
  lamps: List<Lamp> = [],
  on_snow: Markings = Markings {},
  on_top: Markings = Markings {},
  plumes: List<Plume> = [],
}

// A trail is a band of packed snow, with the snowshoe prints of whoever broke it. While it's open,
// it has stakes, and a bank on each side that's pale enough to show on ice.
pub fn Stage.of_trails(network: Network) -> Stage {
  var stage = Stage {}
  for _, trail in network.trails {
    points = trail.path.points
    stage.on_snow.strokes.append(markings.strokes_along(points, 2.3, packed_snow, softness: 1.2))
    if not trail.is_closing { stage.add_banks(trail.path) }
    for k in 1..points.size {
      step = points[k] - points[k - 1]
      side = step.normalize_or_zero().perpendicular() * (if k % 2 == 0 { 1 } else { -1 })
      heel = points[k - 1] + side * 0.3
      stage.on_snow.strokes.push(Stroke {
        from: heel,
        to: heel + step * 0.5,
        radius: 0.26,
        color: footprint,
        softness: 0.2,
      })

      if k % 3 == 0 and 5 < k < points.size - 5 and not trail.is_closing {
        stage.figures.push(Figure { kind: :stake, at: points[k] + side * 2.8 })
      }
    }
  }

  stage
}

// They stop short of the yards, where trails meet.
fn Stage.add_banks(edit self, path: Path) {
  length = path.length - 2 * yard_radius
  steps = (length / 2).to_int_clamped(1, 1000)
  for aside in [-bank_offset, bank_offset] {
    points = List.filled_by(steps + 1, k => {
      distance = yard_radius + length * F32(k) / F32(steps)
      path.point_at(distance) + path.direction_at(distance).perpendicular() * aside
    })

    @on_snow.strokes.append(markings.strokes_along(points, 0.42, bank_snow, softness: 0.4))
  }
}

pub fn Stage.add_buildings(edit self, world: World, all_lots: Map<CabinId, Lots>) {
  for id, cabin in world.network.cabins {
    at = cabin.at + lots.building_offset
    if towns.town_at(id) is some(town) {
      level: F32 = if world.is_served(town) { 1 } else { 0.25 }
      @add_building(Figure { kind: :post_office, at, color: srgb(town.hex), size: 1.12, level })
      if all_lots.get(id) is some(room) { @add_houses(town, room, world) }
    } else {
      level: F32 = if world.teams_at(id) > 0 and not cabin.is_closing { 1 } else { 0 }
      @add_building(Figure { kind: :cabin, at, color: log_brown, size: 0.95, level })
    }
  }
}

// The houses stay dark until the mail comes.
fn Stage.add_houses(edit self, town: Town, room: Lots, world: World) {
  count = min(first_houses + world.received[town.cabin()] / bags_to_a_house, room.houses.size)
  level: F32 = if world.is_served(town) { 1 } else { 0 }
  for k, at in room.houses[..count] {
    color = house_paints[(k + town.cabin()) % house_paints.size]
    @add_building(Figure { kind: :house, at, color, size: 0.56 + random(k) * 0.14, level })
  }
}

fn Stage.add_building(edit self, building: Figure) {
  @figures.push(building)
  if building.level == 1 {
    @plumes.push(Plume {
      at: building.at + buildings.chimney_top * building.size,
      size: building.size,
    })
  }

  color = lamp_color * building.level
  @lamps.push(Lamp {
    at: building.at + vec2(0, 2) * building.size,
    height: 0,
    reach: 10 * building.size,
    color: color * 0.75,
  })

  if building.kind != :house {
    post = buildings.lantern * building.size
    @lamps.push(Lamp {
      at: building.at + vec2(post.x, 0),
      height: -post.y,
      reach: 11,
      color: color * 0.7,
    })
  }
}
