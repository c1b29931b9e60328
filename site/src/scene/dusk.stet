// The light. The sun never rises and never quite sets: it sinks behind the mountains in the
// northwest, and then creeps back.
import math { tau }
import shading { Rgb, Rgba, Vec2, cos, exp, rgb, smoothstep, vec2, white }

pub const cycle_seconds = 320

// Where the shadow of something a mile high would end.
pub const shadow_fall = vec2(1.5, 0.85)

pub const lamp_color = rgb(1, 0.52, 0.16)

// `glow` is 1.0 when the sun is nearest, and 0.0 in the deepest blue. `pixel` is the width of one
// of the picture's pixels, in miles.
pub data Dusk { time: F32, glow: F32, aurora: F32, skylight: Rgb, sunlight: Rgb, pixel: F32 }

pub fn Dusk.new(time: F32, pixel: F32) -> Dusk {
  glow = 0.5 + 0.5 * cos(time / cycle_seconds * tau - 0.65)
  Dusk {
    time,
    glow,
    aurora: smoothstep(0.7, 0.15, glow),
    skylight: rgb(0.06, 0.125, 0.34).mix(rgb(0.115, 0.215, 0.54), glow),
    sunlight: rgb(0.07, 0.18, 0.17).mix(rgb(0.46, 0.22, 0.14), smoothstep(0.15, 1, glow)),
    pixel,
  }
}

// The light on a surface that gets this share of the afterglow.
pub fn Dusk.light(self, exposure: F32) -> Rgb { @skylight + @sunlight * exposure }

// What to multiply the snow by, for a shadow whose depth is from 0.0 to 1.0.
pub fn Dusk.shadow(self, depth: F32) -> Rgba {
  white.mix(rgb(0.5, 0.66, 0.84), depth * (0.45 + @glow * 0.4)).opaque()
}

// How much of a pixel a shape covers, given the distance to its outline, which is negative inside.
pub fn Dusk.cover(self, distance: F32) -> F32 { smoothstep(@pixel * 0.7, @pixel * -0.7, distance) }

// The cold haze that gathers at the foot of the mountains.
pub fn Dusk.through_haze(self, color: Rgb, at: Vec2) -> Rgb {
  color.mix(@light(0.25), exp(-max(at.y, 0) / 11) * 0.5)
}
