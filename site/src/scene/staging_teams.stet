// Puts the teams and the sleds on the stage, wherever the troupe has got to.
import shading { Vec2, direction, random, rgb, rgba, saturate, srgb, vec2 }
import ../land/towns
import ../rules/sled { Sled }
import ../rules/team { Team, full_strength }
import ./dogs
import ./dusk { lamp_color }
import ./figure { Figure, Kind }
import ./lamps { Lamp }
import ./markings { Ring, Stroke }
import ./stage { Stage }
import ./troupe { Actor, Crew }

const parkas = [
  rgb(0.3, 0.05, 0.03), rgb(0.04, 0.07, 0.16), rgb(0.22, 0.13, 0.05), rgb(0.04, 0.13, 0.1),
]

const rope = rgba(0.03, 0.02, 0.03, 0.75)
const straw = rgba(0.4, 0.27, 0.1, 0.6)
const resting_color = rgba(1, 0.55, 0.15, 0.9)
const ready_color = rgba(0.3, 1, 0.7, 0.6)

fn figure_of(actor: Actor, kind: Kind) -> Figure {
  Figure {
    kind,
    at: actor.at,
    heading: actor.heading,
    phase: actor.stride,
    level: saturate(actor.speed / 2),
  }
}

pub fn add_sled(edit stage: Stage, sled: Sled, actor: Actor) {
  town = towns.town_at(sled.to) else panic("mail only goes to towns")
  stage.figures.push(Figure {
    ..figure_of(actor, :sled),
    color: srgb(town.hex),
    level: F32(sled.bags),
  })
}

pub fn add_team(edit stage: Stage, team: Team, crew: Crew, time: F32) {
  for k, dog in crew.dogs {
    var figure = Figure { ..figure_of(dog, :running_dog), color: dogs.coat(team.id, k) }
    if not team.is_running() and dog.speed < 0.5 {
      figure.kind = if team.is_ready() { :sitting_dog } else { :curled_dog }
      figure.phase = time * (0.8 + random(team.id + k) * 0.4)
    }

    stage.figures.push(figure)
  }

  // At home, the musher goes indoors.
  if team.duty is not :home or crew.musher.speed > 0.5 { add_musher(edit stage, team, crew) }
  if team.is_running() { add_gangline(edit stage, crew) }
}

fn add_musher(edit stage: Stage, team: Team, crew: Crew) {
  (musher, sled_at) = (crew.musher, crew.musher.at + crew.musher.heading * 1.9)
  stage.figures.push(Figure {
    ..figure_of(musher, :musher),
    color: parkas[team.id.floor_mod(parkas.size)],
  })

  if team.load is none and team.duty is not :home {
    stage.figures.push(Figure { kind: :sled, at: sled_at, heading: musher.heading })
  }

  // A lantern hangs from the handlebar, and throws its light forward over the dogs.
  stage.lamps.push(Lamp {
    at: musher.at + musher.heading * 0.7,
    height: 1.5,
    reach: 4,
    color: lamp_color * 0.9,
  })

  if team.is_running() {
    stage.lamps.push(Lamp {
      at: sled_at + musher.heading * 4.5,
      height: 0,
      reach: 9,
      color: lamp_color * 0.5,
    })
  }
}

fn add_gangline(edit stage: Stage, crew: Crew) {
  lift = vec2(0, -0.55)
  var knot = crew.musher.at + crew.musher.heading * 3.4 + lift
  for pair in crew.dogs.chunks(2) {
    next = pair[0].at.mix(pair[pair.size - 1].at, 0.5) + lift

    // Dogs that are still running to their places haven't been hitched.
    if (next - knot).length() > 4 { return }
    stage.on_snow.strokes.push(Stroke { from: knot, to: next, radius: 0.05, color: rope })
    knot = next
  }
}

// A team's bed of straw. While the team is in it, a ring fills as its strength comes back.
pub fn add_bed(edit stage: Stage, team: Team, at: Vec2) {
  for k in 0..14 {
    middle = at + direction(F32(k) * 2.4) * vec2(1, 0.72) * (F32(k) / 14).sqrt() * 1.8
    half = direction(random(team.id + k) * 2 - 1) * 0.75
    stage.on_snow.strokes.push(Stroke {
      from: middle - half,
      to: middle + half,
      radius: 0.3,
      color: straw,
      softness: 0.3,
    })
  }

  if team.duty is not :home { return }
  share = F32(team.strength) / F32(full_strength(team.dogs))
  stage.on_snow.rings.push(Ring {
    at,
    radius: 2.7,
    width: 0.32,
    share,
    color: if team.is_ready() { ready_color } else { resting_color },
  })
}
