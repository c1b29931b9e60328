// Lamps, each of which lays a pool of light on the snow and wears a halo.
import shading { Quad, Rgb, Rgba, Vec2, smoothstep, vec2 }
import ./dusk { lamp_color }

// `at` is the ground beneath it, and `reach` is how far its light spreads.
pub data Lamp { at: Vec2, height: F32, reach: F32, color: Rgb = lamp_color }

pub fn Lamp.pool_quad(self) -> Quad { Quad.rectangle(@at, vec2(2, 1.45) * @reach, 0) }

// Light that's only thrown along the ground has no halo.
pub fn Lamp.halo_quad(self) -> Quad {
  Quad.square(@at - vec2(0, @height), min(@height, @reach * 0.25))
}

pub fn Lamp.light_at(self, uv: Vec2) -> Rgba {
  distance = (uv * 2 - 1).length()
  @color.opaque() * (smoothstep(1, 0.2, distance) * 0.75 / (1 + distance * distance * 7))
}
