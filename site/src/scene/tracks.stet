// The tracks that runners cut in the snow. They pile up wherever the traffic is, and the wind takes
// some minutes to fill them in.
import gpu { Buffer }
import shading { Quad, Rgb, Rgba, Vec2, noise, smoothstep, vec2 }
import ../rules/sled { TeamId }
import ../world { World }
import ./dusk { Dusk }
import ./troupe { Troupe }

const lifetime_seconds: F32 = 360
const piece_length: F32 = 1.6
const half_width: F32 = 0.9
const capacity = 65_536

// A short straight piece. A loaded sled cuts deeper than a light one.
pub data Track { from: Vec2, to: Vec2, laid_at: F32, depth: F32 }

// Watches the mushers, and notes a new piece whenever one has gone far enough.
pub type Tracker { last_seen: Map<TeamId, Vec2> = Map(), fresh: List<Track> = [] }

pub fn Tracker.new() -> Tracker { Tracker {} }

pub fn Tracker.follow(edit self, world: World, troupe: Troupe, time: F32) {
  for team in world.service.teams {
    crew = troupe.crews.get(team.id) else continue
    edit from = @last_seen.get_or_insert(team.id, crew.musher.at)
    if (crew.musher.at - from).length() < piece_length { continue }
    @fresh.push(Track {
      from,
      to: crew.musher.at,
      laid_at: time,
      depth: 0.5 + F32(team.bags()) * 0.06,
    })

    from = crew.musher.at
  }

  @last_seen.retain((id, _) => troupe.crews.has(id))
}

pub fn Tracker.take_fresh(edit self) -> List<Track> { replace(edit @fresh, []) }

// The tracks stay on the GPU, in a ring where each new piece takes the place of the oldest.
pub type Laid { pub readonly pieces: Buffer<Track>, next: Int = 0 }

pub fn Laid.new() -> Laid {
  Laid {
    pieces: Buffer.filled(capacity, Track {
      from: Vec2.zero(),
      to: Vec2.zero(),
      laid_at: 0,
      depth: 0,
    }),
  }
}

pub fn Laid.add(edit self, fresh: [Track]) {
  if fresh.is_empty() { return }
  (incoming, first) = (Buffer.of(fresh), @next)
  @pieces.each((k, edit piece) => {
    if incoming.items().get((k -% first) & (capacity - 1)) is some(newer) { piece = newer }
  })

  @next = (first + fresh.size) % capacity
}

fn Track.strength(self, dusk: Dusk) -> F32 {
  @depth * smoothstep(lifetime_seconds, 0, dusk.time - @laid_at)
}

pub fn Track.quad(self, dusk: Dusk) -> Quad {
  across = (@to - @from) / 2
  width = if @strength(dusk) > 0 { half_width } else { 0 }
  Quad {
    center: @from + across,
    across,
    down: across.normalize_or_zero().perpendicular() * vec2(1, 0.8) * width,
  }
}

// Each groove has a pale lip of turned snow beside it, and paws have churned what lies between.
pub fn Track.color_at(self, uv: Vec2, at: Vec2, lamplight: Rgb, dusk: Dusk) -> Rgba {
  aside = (uv.y * 2 - 1).abs() * half_width
  groove = dusk.cover((aside - 0.42).abs() - 0.055)
  lip = dusk.cover((aside - 0.6).abs() - 0.07) * 0.55
  paws = smoothstep(0.72, 0.85, noise(at * 4.5 + @laid_at.floor_mod(50)))
    * smoothstep(0.4, 0.25, aside) * 0.5
  (hollow, ridge) = (dusk.skylight * 0.42 + lamplight * 0.35, dusk.light(0.75) * 1.1 + lamplight)
  (hollow.opaque() * max(groove, paws) + ridge.opaque() * lip) * @strength(dusk)
}
