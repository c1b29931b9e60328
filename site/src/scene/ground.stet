// The snow and the ice.
import graphics { Sampler, Texture }
import shading { Rgb, Vec2, noise, rgb, rgba, saturate, smoothstep, transparent, vec2 }
import ../land/terrain
import ./dusk { Dusk, shadow_fall }
import ./sky

// The land never changes, so all that's slow to work out about it is drawn once, on a chart. Its
// channels are the exposure to the afterglow, the distance to the shore, the forest and bare rock.
pub fn draw_chart() -> Texture {
  graphics.create_texture_by_drawing(
    1120,
    602,
    transparent,
    (edit pass) => pass.fill_with_alpha(:replace, pixel => {
      at = pixel.uv * terrain.drawn_size
      rock = smoothstep(0.2, 0.65, terrain.upland(at)) * ridges(at).powi(4)
      rgba(exposure(at), terrain.shore_distance(at), terrain.forest(at), rock)
    }),
    sampler: Sampler { repeats: false, mipmaps: false },
  )
}

fn ridges(at: Vec2) -> F32 {
  turned = at.rotate(vec2(0.8, 0.6))
  1 - (noise(turned * 0.09) * 0.7 + noise(at * 0.23) * 0.3 - 0.5).abs() * 2
}

fn elevation(at: Vec2) -> F32 {
  drifts = noise(at.rotate(vec2(0.9, 0.43)) * vec2(0.06, 0.1)) * 2.2
    + noise(at.rotate(vec2(0.96, -0.28)) * vec2(0.14, 0.36)) * 0.45
  shore = terrain.shore_distance(at)
  (drifts + terrain.upland(at) * (7 + ridges(at) * 5)) * smoothstep(-1, 7, shore)
    + smoothstep(-0.6, 1.2, shore) * 0.45
}

// A slope that faces the sun gets more of its light, unless a hill stands in the way.
fn exposure(at: Vec2) -> F32 {
  sunward = -shadow_fall.normalize_or_zero()
  facing = (elevation(at - sunward * 0.3) - elevation(at + sunward * 0.3)) / 0.6
  var blocked: F32 = 0
  for k in 1..=3 {
    blocked += max(
      terrain.upland(at + sunward * F32(k * 7)) - terrain.upland(at) - F32(k) * 0.08,
      0,
    )
  }

  0.2 + (facing * 1.6).tanh() * 0.85 - saturate(blocked) * 0.35
}

pub fn color_at(at: Vec2, chart: Texture, lamplight: Rgb, dusk: Dusk) -> Rgb {
  if at.y < -0.5 { return sky.color_at(at, dusk) }

  land = chart.sample(at / terrain.drawn_size)
  (sun, shore, forest, rock) = (land.r, land.g, land.b, land.a)

  // The wind carves the snow into ripples. A slope that's turned well away loses some sky too.
  ripples = noise(vec2(at.x * 0.45 + at.y * 0.2, at.y * 1.9 + noise(at * 0.3) * 3)) - 0.5
  light = dusk.light(max(sun + ripples * 0.13, 0) * (1 - forest * 0.5))
    * (rgb(0.85, 0.62, 0.32) * min(sun, 0) + (1 + ripples * 0.05 - forest * 0.14))
  bare =
    smoothstep(0.64, 0.7, rock * 0.5 + noise(at.rotate(vec2(0.9, 0.4)) * vec2(0.8, 1.7)) * 0.36)

  // The eye loses the blue wherever a lamp is bright, which keeps its pool amber and not pink.
  lit = light * (1 - lamplight.r * 0.7) + lamplight * (1.15 + ripples * 0.3)
  var color = lit.mix(lit * rgb(0.25, 0.3, 0.4), bare)
  if shore < 0.5 {
    color = color.mix(ice(at, shore, color, dusk), smoothstep(0.3, -0.3, shore))
  }

  hazy = dusk.through_haze(color, at)
  if at.y < 3 { sky.color_at(at, dusk).mix(hazy, smoothstep(-0.5, 3, at.y)) } else { hazy }
}

// The wind sweeps the ice bare in streaks, and there it mirrors the sky.
fn ice(at: Vec2, shore: F32, snow: Rgb, dusk: Dusk) -> Rgb {
  mirrored = sky.aurora(
    vec2(at.x * 0.7 + noise(at * vec2(0.08, 0.9)) * 3, -24 - (noise(at * 0.05) - 0.5) * 22),
    dusk,
  )
  clear = dusk.skylight * rgb(0.16, 0.56, 0.6) * (1 + max(shore, -12) * 0.025)
    + dusk.sunlight * (noise(at * vec2(0.04, 0.12)).powi(2) * 0.14)
    + mirrored * 0.22
  seam = noise(at * vec2(0.11, 0.17) + noise(at * 0.8) * 0.16) - 0.5
  cracks = smoothstep(0.006 + dusk.pixel * 0.05, 0, seam.abs()) * smoothstep(-2, -5, shore)
  streaks =
    noise(vec2(at.x * 0.09 + at.y * 0.05, at.y * 0.75)) * 0.7 + noise(at * vec2(0.6, 2.4)) * 0.3
  clear.mix(
    snow,
    smoothstep(0.5, 0.9, streaks) * 0.55 + cracks * 0.35 + smoothstep(-1.8, 0, shore) * 0.2,
  )
}
