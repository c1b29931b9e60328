// What lies beyond the northern edge of the map: mountains, the afterglow, stars and the aurora.
import shading { Rgb, Vec2, exp, floor, fract, noise, random, rgb, sin, smoothstep, vec2 }
import ./dusk { Dusk }

// How far above the map the sky reaches, in miles.
pub const height: F32 = 44

const sun_x: F32 = 62

pub fn color_at(at: Vec2, dusk: Dusk) -> Rgb {
  var color = open_sky(at, dusk) + stars(at, dusk) + aurora(at, dusk)
  for range in 0..3 { color = behind_range(color, F32(range), at, dusk) }
  color
}

fn open_sky(at: Vec2, dusk: Dusk) -> Rgb {
  up = max(-at.y - 8, 0) / height
  near_sun = exp(-((at.x - sun_x) / 105).powi(2))
  blue = rgb(0.012, 0.03, 0.13).mix(rgb(0.04, 0.1, 0.34), dusk.glow) * (1.5 - up * 1.4)
  rose = rgb(0.5, 0.17, 0.2) * (exp(-up * 5) * (0.3 + near_sun))
  gold = rgb(1.5, 0.85, 0.05) * (exp(-up * 7) * near_sun * near_sun * dusk.glow)
  wisps = noise(vec2(at.x * 0.022 + dusk.time * 0.01, at.y * 0.4 + noise(at * 0.05) * 2))
  blue * (1 - near_sun * exp(-up * 5) * dusk.glow * 0.7)
    + (rose + gold) * ((0.1 + dusk.glow * 0.9) * (0.8 + smoothstep(0.5, 0.9, wisps) * 0.6))
}

// Each square of a grid has one star, and most are too faint to see.
fn stars(at: Vec2, dusk: Dusk) -> Rgb {
  cell = (at / 2.2).map(floor)
  seed = cell.x.to_int_clamped(-999, 999) * 3 + cell.y.to_int_clamped(-999, 999) * 7919
  star = (cell + 0.2 + vec2(random(seed), random(seed + 1)) * 0.6) * 2.2
  twinkle = 0.75 + 0.25 * sin(dusk.time * 2 + random(seed) * 90)
  shine = smoothstep(0.07 + dusk.pixel, 0, (at - star).length()) * random(seed + 2).powi(7)
  rgb(0.9, 0.95, 1) * (shine * twinkle * smoothstep(-12, -34, at.y) * (1.4 - dusk.glow))
}

// Two curtains, each with a sharp lower hem and rays that fade upward.
pub fn aurora(at: Vec2, dusk: Dusk) -> Rgb {
  var sum = rgb(0, 0, 0)
  for k in 0..2 {
    (curtain, drift) = (F32(k), dusk.time * 0.05)
    hem = -17 - curtain * 6 - noise(vec2(at.x * 0.022 + curtain * 9 + drift, drift)) * 13
    above = hem - at.y
    rays = 0.45 + noise(vec2(at.x * 0.55 + at.y * 0.07 + drift * 9, curtain * 5 + drift * 4)) * 0.55
    patch = smoothstep(0.2, 0.8, noise(vec2(at.x * 0.016 - drift, curtain * 3 + 0.5)))
    tint = rgb(0.04, 0.62, 0.27).mix(rgb(0.4, 0.12, 0.6), smoothstep(2, 13, above))
    sum += tint * (smoothstep(-1.5, 1, above) * exp(-max(above, 0) / (7 * rays)) * rays * patch)
  }

  sum * dusk.aurora
}

// Draws one range of mountains over a color. They're numbered from the farthest.
fn behind_range(color: Rgb, range: F32, at: Vec2, dusk: Dusk) -> Rgb {
  x = at.x + range * 171
  (foot, tallest) = (-7.5 + range * 3.6, 15 - range * 3.6)
  below_crest = at.y - (foot - crest(x) * tallest)

  // The gullies lean as they run down, and the sides that face west catch the glow.
  along = x + (noise(vec2(x * 0.1, at.y * 0.45)) - 0.5) * below_crest * 0.8
  facing_west = smoothstep(-0.01, 0.02, crest(along + 0.7) - crest(along - 0.7))
  rock = smoothstep(0.55, 0.8, noise(vec2(along * 0.8, at.y * 0.55))) * 0.16
  shade = dusk.skylight * rgb(0.45, 0.5, 0.62) * (1 - range * 0.1)
  slope = (shade + dusk.light(1.4) * (facing_west * (0.42 - range * 0.13))) * (1 - rock)
  misty = slope.mix(dusk.light(0.22) * 0.92, smoothstep(foot - 6, foot + 2, at.y) * 0.85)
  color.mix(misty, dusk.cover(-below_crest))
}

// A jagged skyline, from 0.0 to about 1.0.
fn crest(x: F32) -> F32 {
  sawtooth(x * 0.027 + noise(vec2(x * 0.02, 1)) * 0.9) * (0.35 + noise(vec2(x * 0.03, 8)) * 0.55)
    + sawtooth(x * 0.093) * 0.14
    + noise(vec2(x * 0.7, 3)) * 0.04
}

fn sawtooth(x: F32) -> F32 { (fract(x) * 2 - 1).abs() }
