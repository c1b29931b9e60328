// The words that are written over the map.
import shading { Vec2, vec2 }
import ../land/towns { Town }
import ../rules/sled { CabinId }
import ../world { World }
import ./session

// This many sleds at one cabin are a queue.
const queue_size = 3

data Label { key cabin: CabinId, name: Text, town: Town?, at: Vec2, trouble: Text? }

fn labels_of(world: World) -> List<Label> {
  world.network.cabins.map((id, cabin) => {
    town = towns.town_at(id)
    at = cabin.at - vec2(0, if town is none { 9.5 } else { 14.6 })
    Label { cabin: id, name: cabin.name, town, at, trouble: trouble_at(id, world) }
  })
}

fn trouble_at(id: CabinId, world: World) -> Text? {
  if towns.town_at(id) is some(town) and not world.is_served(town) { return "no mail yet" }
  if world.teams_at(id) == 0 { return "no dogs" }
  waiting = world.service.waiting.count(sled => sled.at == id)
  if waiting >= queue_size { "{waiting} sleds waiting" } else { none }
}

pub view Labels() {
  live labels = labels_of(session.valley.world)

  <div class="labels">
    for label in @labels {
      (x, y) = session.lens.pixel_of(label.at)
      <div class="label" class.town={label.town is not none} style.left="{x}px" style.top="{y}px">
        if label.trouble is some(trouble) { <small>{trouble}</small> }
        <span style.color={label.town?.css_color else "inherit"}>{label.name}</span>
      </div>
    }
    if session.plan is some(plan) and plan.path.length > 8 {
      (x, y) = session.lens.pixel_of(plan.path.point_at(plan.path.length) - vec2(0, 11))
      <p
        class="caption"
        class.refused={plan.objection is not none}
        style.left="{x}px"
        style.top="{y}px"
      >
        {plan.caption()}
      </p>
    }
  </div>
}
