// A trail that the player is still drawing.
import shading { Vec2, rgb, rgba, vec2 }
import ../land/network { Network, Refusal }
import ../land/path { Path }
import ../land/terrain
import ../rules/sled { CabinId }
import ../rules/team { Miles }
import ../scene/figure { Figure }
import ../scene/lots
import ../scene/markings { Ring }
import ../scene/stage { Stage }
import ../world { World }
import ./reports

// A pointer this near to a cabin is on it.
const cabin_grip: F32 = 7.5

const point_spacing: F32 = 2.5

pub type Sketch { pub readonly from: CabinId, points: List<Vec2> = [], pub readonly tip: Vec2 }

// What letting go would build. With no `end`, that includes a cabin at the tip.
pub data Plan { via: List<Vec2>, path: Path, end: CabinId?, objection: Refusal? }

pub fn Sketch.new(from: CabinId, at: Vec2) -> Sketch { Sketch { from, tip: at } }

// The building stands behind the yard, so the grip is centered between them.
pub fn cabin_under(pointer: Vec2, network: Network) -> CabinId? {
  network.cabin_near(pointer + vec2(0, 2.5), cabin_grip)
}

// Moves just the tip, so that the line runs straight to it from its last point.
pub fn Sketch.aim(edit self, at: Vec2) { @tip = at.max(vec2(2, 2)).min(terrain.size - 2) }

// Going back over the line rubs out all that came after.
pub fn Sketch.extend(edit self, pointer: Vec2) {
  @aim(pointer)
  if @points.find_where(point => (point - @tip).length() < point_spacing) is some(k) {
    @points.truncate(k + 1)
  } else {
    @points.push(@tip)
  }
}

pub fn Sketch.plan(self, network: Network) -> Plan {
  end = cabin_under(@tip, network)
  (start, finish) =
    (network.cabin(@from).at, if end is some(id) { network.cabin(id).at } else { @tip })

  // The hand's wobbles near either end are left out.
  via = @points.filter(
    point => (point - start).length() > cabin_grip
      and (point - finish).length() > (if end is none { point_spacing } else { cabin_grip })
  )
  path = Path.between(start, via, finish)
  var objection = network.objection_to_trail(@from, path, end)
  if end is none and objection is none { objection = network.objection_to_cabin(@tip) }
  Plan { via, path, end, objection }
}

// Returns the cabin at the far end. If it fails, nothing has been built.
pub fn Sketch.build(self, edit world: World) -> CabinId {
  plan = @plan(world.network)
  if plan.objection is some(refusal) { fail refusal }
  end = plan.end else world.build_cabin(@tip)

  // A new cabin on one of this cabin's own trails has been joined to it already.
  if not world.network.are_joined(@from, end) { world.build_trail(@from, plan.via, end) }
  end
}

pub fn Plan.caption(self) -> Text {
  if @objection is some(refusal) { return refusal.reason() }
  reports.trail_summary(Miles.of(@path.miles()) else panic("a longer trail is refused"))
}

pub fn Plan.show(self, edit stage: Stage) {
  color = if @objection is none { rgba(1, 0.85, 0.45, 0.95) } else { rgba(1, 0.12, 0.1, 0.9) }
  for k, dash in markings.strokes_along(@path.points, 0.4, color) {
    if k % 3 != 2 { stage.on_top.strokes.push(dash) }
  }

  tip = @path.point_at(@path.length)
  stage.on_top.rings.push(Ring { at: tip, radius: 5, color, width: 0.4 })
  if @end is none and @objection is none {
    stage.figures.push(Figure {
      kind: :cabin,
      at: tip + lots.building_offset,
      color: rgb(0.8, 0.6, 0.35),
      size: 0.95,
    })
  }
}
