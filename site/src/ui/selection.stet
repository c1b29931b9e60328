// What the player has picked out, and how it's marked on the map.
import shading { Vec2, rgba }
import ../rules/sled { CabinId }
import ../scene/markings { Ring }
import ../scene/stage { Stage }
import ../valley { Valley }
import ./sketch

const highlight = rgba(1, 0.85, 0.45, 0.9)

pub type Selection = cabin(CabinId)

pub fn under(pointer: Vec2, valley: Valley) -> Selection? {
  :cabin(try sketch.cabin_under(pointer, valley.world.network))
}

pub fn Selection.show(self, valley: Valley, edit stage: Stage) {
  match self {
    :cabin(id) => show_reach(id, valley, edit stage)
  }
}

// Lights up the trails that a cabin's teams can work, and rings those of its teams that are out.
fn show_reach(id: CabinId, valley: Valley, edit stage: Stage) {
  network = valley.world.network
  stage.rings.push(Ring { at: network.cabin(id).at, radius: 5.5, width: 0.35, color: highlight })
  for _, trail in network.trails {
    if trail.touches(id) {
      stage.strokes.append(
        markings.strokes_along(
          trail.path.points,
          2.6,
          highlight.rgb().with_alpha(0.16),
          softness: 1,
        )
      )
    }
  }

  for team in valley.world.service.teams {
    crew = valley.scenery.troupe.crews.get(team.id) else continue
    if team.home == id and team.duty is not :home {
      stage.rings.push(Ring { at: crew.musher.at, radius: 2, color: highlight })
    }
  }
}
