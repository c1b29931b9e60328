// Lines and rings that lie flat on the snow.
import math { tau }
import shading { Quad, Rgba, Vec2, fract, smoothstep, step, vec2 }
import ./dusk { Dusk }

pub data Markings { strokes: List<Stroke> = [], rings: List<Ring> = [] }

// A stroke has square ends, so that those along a path meet without overlapping. Its edges fade
// over `softness`.
pub data Stroke { from: Vec2, to: Vec2, radius: F32, color: Rgba, softness: F32 = 0 }

pub fn strokes_along(points: [Vec2], radius: F32, color: Rgba, softness: F32 = 0) -> List<Stroke> {
  List.filled_by(max(points.size - 1, 0), k => Stroke {
    from: points[k],
    to: points[k + 1],
    radius,
    color,
    softness,
  })
}

pub fn Stroke.quad(self, dusk: Dusk) -> Quad {
  across = (@to - @from) / 2
  Quad {
    center: @from + across,
    across,
    down: across.normalize_or_zero().perpendicular() * (@radius + dusk.pixel),
  }
}

pub fn Stroke.color_at(self, uv: Vec2, dusk: Dusk) -> Rgba {
  outside = (uv.y * 2 - 1).abs() * (@radius + dusk.pixel) - @radius
  @color.rgb()
    .with_alpha(@color.a * smoothstep(dusk.pixel * 0.6, dusk.pixel * -0.6 - @softness, outside))
}

// A ring is seen at a slant. `share` of it is drawn, clockwise from the top.
pub data Ring { at: Vec2, radius: F32, color: Rgba, width: F32 = 0.22, share: F32 = 1 }

const slant = vec2(1, 0.72)

pub fn Ring.quad(self) -> Quad { Quad.rectangle(@at, slant * (@radius + @width + 0.5) * 2, 0) }

pub fn Ring.color_at(self, at: Vec2, dusk: Dusk) -> Rgba {
  offset = (at - @at) / slant
  turn = fract(offset.x.atan2(0.0001 - offset.y) / tau)
  line = dusk.cover((offset.length() - @radius).abs() - @width / 2)
  @color.rgb().with_alpha(@color.a * line * (0.2 + 0.8 * step(turn, @share)))
}
