import shading { vec2 }
import ../scene/scenery { Scenery }

test "a click on a sled that's waiting in Ravensby's yard picks the sled" {
  valley = Valley(1)
  sled = valley.world.service.waiting.first_where(sled => sled.at == 1) else panic("two are there")
  expect under(vec2(126, 20), valley) == :sled(sled.id)
}

test "at any moment, a click on any sled picks it, and one on any building picks its cabin" (
  seed: u8,
  seconds: u8,
) {
  var valley = Valley(seed)
  valley.advance(F64(seconds) / 8)
  sleds = valley.scenery.troupe.sleds
  for _, sled in sleds {
    // Two that are passing each other are too close to tell apart.
    if sleds.count((_, other) => (other.at - sled.at).length() < 1.5) > 1 { continue }
    expect under(sled.at - vec2(0, 0.5), valley) is some(:sled(id)) and sleds.get(id) == sled
  }

  for id, cabin in valley.world.network.cabins {
    wall = cabin.at - vec2(0, 4.5)
    if sleds.any((_, sled) => (sled.at - wall).length() < 2) { continue }
    expect under(wall, valley) == :cabin(id)
  }
}

test "however trails are divided and closed, a click picks the nearest open one within 4 miles" (
  changes: [(u8, u8, Bool); 4],
) {
  // With no scenery yet, there's no sled to be picked.
  var valley = Valley(1)
  valley.scenery = Scenery()
  for (which, percent, divides) in changes {
    ids = valley.world.network.trails.keys()
    id = ids[which % ids.size]
    path = copy valley.world.network.trail(id).path
    if divides {
      _ = valley.world.build_cabin(
        path.point_at(path.length * F32(35 + percent % 30) / 100)
      ) catch _ {
        continue
      }
    } else {
      valley.world.close_trail(id)
    }
  }

  network = valley.world.network
  for _, aimed_at in network.trails {
    for k, point in aimed_at.path.points {
      pointer = point + vec2(0, F32(k % 11 - 5))
      if sketch.cabin_under(pointer, network) is not none { continue }
      by_distance =
        network.trails.keys().sorted_by(id => network.trail(id).path.distance_to(pointer))
      near = by_distance.filter(id => network.trail(id).path.distance_to(pointer) < 4)
      match under(pointer, valley) {
        some(:trail(id, _)) =>
          expect id == (near.first_where(it => not network.trail(it).is_closing) else near[0])
        other => expect other is none and near.is_empty()
      }
    }
  }
}
