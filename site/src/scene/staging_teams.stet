// Puts the teams and the sleds on the stage, wherever the troupe has got to.
import shading { Rgba, Vec2, direction, random, rgb, rgba, saturate, srgb, vec2, white }
import ../land/towns
import ../rules/sled { Sled }
import ../rules/team { Team, full_strength }
import ./dogs
import ./dusk { lamp_color }
import ./figure { Figure, Kind }
import ./lamps { Lamp }
import ./markings { Ring, Stroke }
import ./stage { Stage }
import ./troupe { Actor, Crew }

const parkas = [
  rgb(0.3, 0.05, 0.03), rgb(0.04, 0.07, 0.16), rgb(0.22, 0.13, 0.05), rgb(0.04, 0.13, 0.1),
]

const rope = rgba(0.03, 0.02, 0.03, 0.75)
const straw = rgba(0.4, 0.27, 0.1, 0.6)
const resting_color = rgba(1, 0.55, 0.15, 0.9)
const ready_color = rgba(0.3, 1, 0.7, 0.6)
const held_color = rgba(1, 0.3, 0.9, 1)
const serum_red = rgba(0.9, 0.01, 0.01, 1)
const outline = rgba(0.005, 0.01, 0.04, 1)

fn figure_of(actor: Actor, kind: Kind) -> Figure {
  Figure {
    kind,
    at: actor.at,
    heading: actor.heading,
    phase: actor.stride,
    level: saturate(actor.speed / 2),
  }
}

pub fn add_sled(edit stage: Stage, sled: Sled, actor: Actor) {
  town = towns.town_at(sled.to) else panic("mail only goes to towns")
  stage.figures.push(Figure {
    ..figure_of(actor, :sled),
    color: if sled.is_serum { white } else { srgb(town.hex) },
    level: F32(sled.bags),
  })

  if sled.is_serum { mark_serum(edit stage, actor.at) }
}

// A ring and a banner with a red cross, which no sled, dog or roof can hide.
fn mark_serum(edit stage: Stage, at: Vec2) {
  stage.lamps.push(Lamp { at, height: 0, reach: 9, color: white * 0.4 })
  stage.on_top.rings.extend([
    Ring { at, radius: 3.2, width: 0.7, color: white.opaque() },
    Ring { at, radius: 3.2, width: 0.35, color: serum_red },
  ])

  middle = at - vec2(0, 6.6)
  add_banner(edit stage, at - vec2(0, 2.3), middle, vec2(2.2, 2.2), white.opaque())
  stage.on_top.strokes.extend([
    patch(middle, vec2(1.6, 0.55), serum_red),
    patch(middle, vec2(0.55, 1.6), serum_red),
  ])
}

// A ring and a flag, at the team's bed if it's home, and otherwise at its musher.
fn mark_held(edit stage: Stage, at: Vec2) {
  stage.on_snow.rings.push(Ring { at, radius: 3.4, width: 0.5, color: held_color })
  add_banner(edit stage, at - vec2(0, 1), at + vec2(1.1, -4.2), vec2(1.1, 0.75), held_color)
}

fn add_banner(edit stage: Stage, foot: Vec2, middle: Vec2, half_size: Vec2, color: Rgba) {
  stage.on_top.strokes.extend([
    Stroke { from: foot, to: vec2(foot.x, middle.y), radius: 0.11, color: outline },
    patch(middle, half_size + 0.15, outline),
    patch(middle, half_size, color),
  ])
}

fn patch(middle: Vec2, half_size: Vec2, color: Rgba) -> Stroke {
  along = vec2(half_size.x, 0)
  Stroke { from: middle - along, to: middle + along, radius: half_size.y, color }
}

pub fn add_team(edit stage: Stage, team: Team, crew: Crew, time: F32) {
  for k, dog in crew.dogs {
    var figure = Figure { ..figure_of(dog, :running_dog), color: dogs.coat(team.id, k) }
    if not team.is_running() and dog.speed < 0.5 {
      figure.kind = if team.is_ready() { :sitting_dog } else { :curled_dog }
      figure.phase = time * (0.8 + random(team.id + k) * 0.4)
    }

    stage.figures.push(figure)
  }

  // At home, the musher goes indoors.
  if team.duty is not :home or crew.musher.speed > 0.5 { add_musher(edit stage, team, crew) }
  if team.is_running() { add_gangline(edit stage, crew) }
  if team.is_held and team.duty is not :home { mark_held(edit stage, crew.musher.at) }
}

fn add_musher(edit stage: Stage, team: Team, crew: Crew) {
  (musher, sled_at) = (crew.musher, crew.musher.at + crew.musher.heading * 1.9)
  stage.figures.push(Figure {
    ..figure_of(musher, :musher),
    color: parkas[team.id.floor_mod(parkas.size)],
  })

  if team.load is none and team.duty is not :home {
    stage.figures.push(Figure { kind: :sled, at: sled_at, heading: musher.heading })
  }

  // A lantern hangs from the handlebar, and throws its light forward over the dogs.
  stage.lamps.push(Lamp {
    at: musher.at + musher.heading * 0.7,
    height: 1.5,
    reach: 4,
    color: lamp_color * 0.9,
  })

  if team.is_running() {
    stage.lamps.push(Lamp {
      at: sled_at + musher.heading * 4.5,
      height: 0,
      reach: 9,
      color: lamp_color * 0.5,
    })
  }
}

fn add_gangline(edit stage: Stage, crew: Crew) {
  lift = vec2(0, -0.55)
  var knot = crew.musher.at + crew.musher.heading * 3.4 + lift
  for pair in crew.dogs.chunks(2) {
    next = pair[0].at.mix(pair[pair.size - 1].at, 0.5) + lift

    // Dogs that are still running to their places haven't been hitched.
    if (next - knot).length() > 4 { return }
    stage.on_snow.strokes.push(Stroke { from: knot, to: next, radius: 0.05, color: rope })
    knot = next
  }
}

// A team's bed of straw. While the team is in it, a ring fills as its strength comes back.
pub fn add_bed(edit stage: Stage, team: Team, at: Vec2) {
  for k in 0..14 {
    middle = at + direction(F32(k) * 2.4) * vec2(1, 0.72) * (F32(k) / 14).sqrt() * 1.8
    half = direction(random(team.id + k) * 2 - 1) * 0.75
    stage.on_snow.strokes.push(Stroke {
      from: middle - half,
      to: middle + half,
      radius: 0.3,
      color: straw,
      softness: 0.3,
    })
  }

  if team.duty is not :home { return }
  if team.is_held { mark_held(edit stage, at) }
  share = F32(team.strength) / F32(full_strength(team.dogs))
  stage.on_snow.rings.push(Ring {
    at,
    radius: 2.7,
    width: 0.32,
    share,
    color: if team.is_ready() { ready_color } else { resting_color },
  })
}
