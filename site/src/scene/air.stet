// What drifts over the valley: chimney smoke and falling snow. Neither has any state, since the
// time alone says where each puff and each flake is.
import shading {
  Camera2d, Quad, Rgb, Rgba, Vec2, fract, noise, random, saturate, sin, smoothstep, vec2,
}
import ./dusk { Dusk }

pub const flake_count = 1400

// `at` is the top of the chimney.
pub data Plume { at: Vec2, size: F32 }

pub fn Plume.quad(self) -> Quad {
  Quad.rectangle(@at + vec2(4.5, -4.5) * @size, vec2(12, 9.5) * @size, 0)
}

// The smoke rises, leans over in the wind, spreads and thins out.
pub fn Plume.color_at(self, at: Vec2, dusk: Dusk) -> Rgba {
  offset = (at - @at) / @size
  up = max(-offset.y, 0)
  middle = up * up * 0.085 + sin(up * 0.9 - dusk.time * 1.1 + @at.x) * up * 0.09
  billows = noise(vec2(offset.x * 0.7 - dusk.time * 0.4, offset.y * 0.9 + dusk.time * 1.1) + @at)
  thickness = smoothstep(0.35 + up * 0.34, 0, (offset.x - middle).abs()) * (0.35 + billows)
  (dusk.light(0.8) * 1.15 + 0.1).with_alpha(
    saturate(thickness * smoothstep(0, 0.3, up) * smoothstep(9, 2, up) * 0.8)
  )
}

// Flurries come and go. This is the share of the flakes that are falling.
fn snowfall(time: F32) -> F32 { 0.12 + 0.88 * smoothstep(0.2, 0.95, sin(time * 0.031 - 3.4)) }

// The flakes fill a sheet that's a little larger than the window, and repeats. The nearer ones are
// larger, and slide farther when the map is dragged.
pub fn flake_quad(number: Int, view: Camera2d, time: F32) -> Quad {
  (x, y, nearness) =
    (random(number *% 3), random(number *% 3 +% 1), random(number *% 3 +% 2).powi(3))
  drift =
    vec2(time * 0.012 + sin(time * 0.8 + x * 60) * 0.004, time * 0.03) * (0.6 + nearness * 1.6)
  center = view.top_left + view.size / 2
  on_sheet = (vec2(x, y) + drift - center * (0.005 + nearness * 0.003)).map(fract)
  shown = saturate((snowfall(time) - F32(number) / flake_count) * 20)
  Quad.square(
    center + (on_sheet - 0.5) * view.size * 1.02,
    view.size.y * (0.0011 + nearness * 0.0021) * shown,
  )
}

pub fn flake_color(uv: Vec2, lamplight: Rgb, dusk: Dusk) -> Rgba {
  (dusk.light(0.8) + 0.3 + lamplight).with_alpha(smoothstep(0.5, 0.1, (uv - 0.5).length()) * 0.8)
}
