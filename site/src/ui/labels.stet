// The words that are written over the map.
import shading { Vec2, vec2 }
import ../land/towns { Town }
import ../rules/sled { CabinId }
import ../world { World }
import ./drawing
import ./lens
import ./reports
import ./session
import ./side

// This many pixels take in the gap under the ledger, and its rounded corners.
const ledger_gap = 24

data Label { key cabin: CabinId, name: Text, town: Town?, at: Vec2, trouble: Text? }

fn labels_of(world: World) -> List<Label> {
  world.network.cabins.map((id, cabin) => {
    town = towns.town_at(id)
    at = cabin.at - vec2(0, if town is none { 9.5 } else { 14.6 })
    Label { cabin: id, name: cabin.name, town, at, trouble: reports.trouble_at(id, world) }
  })
}

// Words that would reach the gap go out of the window, where the Tab key can still find a name.
fn foot_of_words_at(at: Vec2) -> (F64, F64) {
  (x, y) = lens.camera.pixel_of(at)
  (x, if y > lens.camera.height - ledger_gap { y + lens.camera.height } else { y })
}

pub view Labels() {
  live labels = labels_of(session.valley.world)

  <div class="labels">
    for label in @labels {
      (x, y) = foot_of_words_at(label.at)
      <div
        class="label"
        class.town={label.town is not none}
        style.transform="translate({x}px, {y}px)"
      >
        if label.trouble is some(trouble) { <small>{trouble}</small> }
        <button
          class="plain"
          style.color={label.town?.css_color else "inherit"}
          on.click={side.open_card(:cabin(label.cabin))}
          on.keyup={if event.key == "Tab" { lens.bring_into_view(label.at) }}
        >
          {label.name}
        </button>
      </div>
    }
    for signal in session.valley.scenery.signals {
      (x, y) = foot_of_words_at(signal.at - vec2(0, 3 + signal.progress() * 4))
      <p class="signal" aria-hidden="true" style.transform="translate({x}px, {y}px)">
        {signal.words}
      </p>
    }
    if drawing.plan is some(plan) and plan.path.length > 8 {
      (x, y) = foot_of_words_at(plan.path.point_at(plan.path.length) - vec2(0, 11))
      <p
        class="caption"
        class.refused={plan.objection is not none}
        style.transform="translate({x}px, {y}px)"
      >
        {plan.caption()}
      </p>
    }
  </div>
}
