// Finds room around each cabin for its dogs to sleep, and around each town for its houses.
import math { tau }
import shading { Vec2, direction, random, vec2 }
import ../land/network { Network }
import ../land/terrain
import ../land/towns
import ../rules/sled { CabinId }
import ../world { most_teams_at_a_cabin }

// Trails meet in a cabin's yard, and the building stands just behind that.
pub const building_offset = vec2(0, -2.4)

pub data Lots { beds: List<Vec2>, houses: List<Vec2> }

pub fn around(id: CabinId, network: Network) -> Lots {
  yard = network.cabin(id).at
  var taken = List<Vec2>()
  for _, trail in network.trails {
    for point in trail.path.points {
      if (point - yard).length() < 25 { taken.push(point) }
    }
  }

  for x in [-2, 0, 2] {
    taken.extend([yard + vec2(F32(x), -3.5), yard + vec2(F32(x), -6.5)])
  }

  taken.push(yard + vec2(0, -11))
  beds = choose_beds(yard, edit taken)
  Lots {
    beds,
    houses: if towns.town_at(id) is none { [] } else { choose_houses(yard, edit taken) },
  }
}

// Every team needs a bed, so a crowded yard gives the least crowded places that it has.
fn choose_beds(yard: Vec2, edit taken: List<Vec2>) -> List<Vec2> {
  places = List.filled_by(72, k => {
    yard + direction(F32(k % 24) / 24 * tau) * vec2(1, 0.75) * (7.5 + F32(k / 24) * 2.5)
  })

  var beds = List<Vec2>()
  for _ in 0..most_teams_at_a_cabin {
    bed = places.min_by(at => max(5.3 - room_at(at, taken), 0) * 6 + (at - yard).length())
      else panic("there are places")
    beds.push(bed)
    taken.push(bed)
  }

  beds
}

// The houses spiral outward from the post office, and keep out of the way of its yard.
fn choose_houses(yard: Vec2, edit taken: List<Vec2>) -> List<Vec2> {
  var houses = List<Vec2>()
  for k in 0..90 {
    at = yard + direction(F32(k) * 2.4) * vec2(1.15, 0.8) * (8 + F32(k) * 0.1 + random(k))
    is_on_land = terrain.is_inside(at) and terrain.shore_distance(at) > 3
    if is_on_land and room_at(at - vec2(0, 1.5), taken) > 4.7 {
      houses.push(at)
      taken.push(at - vec2(0, 1.5))
    }
  }

  houses
}

fn room_at(at: Vec2, taken: [Vec2]) -> F32 {
  taken.map(other => (other - at).length()).min() else 99
}
