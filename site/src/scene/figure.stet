// Anything that stands on the snow, apart from the trees. They're all drawn together from far to
// near, so that each hides whatever is behind it.
import shading { Quad, Rgb, Rgba, Vec2, smoothstep, vec2, white }
import ./brush { Brush }
import ./buildings
import ./dogs
import ./dusk { Dusk, shadow_fall }
import ./sleds

// `reach` is how far it extends to either side of its foot. Both are in miles, at a size of 1.0.
pub table Kind | reach: F32 | height: F32 {
  cabin        | 4.6        | 7.2
  post_office  | 5.4        | 11
  house        | 4.6        | 7.2
  stake        | 0.5        | 2
  running_dog  | 1.6        | 2.5
  sitting_dog  | 1.1        | 2.2
  curled_dog   | 1.1        | 1.4
  sled         | 2.5        | 4.3
  musher       | 1.1        | 3.2
}

// `level` is how brightly a building's windows are lit, how fast a creature is going, or how many
// bags a sled has. `phase` is how far a creature is through its stride, its wag or its breath.
pub data Figure {
  kind: Kind,
  at: Vec2,
  heading: Vec2 = vec2(1, 0),
  color: Rgb = white,
  size: F32 = 1,
  level: F32 = 0,
  phase: F32 = 0,
}

// Where a point of its body is seen. The ground is foreshortened, and height goes up the picture.
pub fn Figure.point(self, ahead: F32, up: F32, right: F32 = 0) -> Vec2 {
  (@heading * ahead + @heading.perpendicular() * right) * vec2(1, 0.72) - vec2(0, up)
}

pub fn Figure.quad(self) -> Quad {
  (reach, height) = (@kind.reach * @size, @kind.height * @size)
  Quad.rectangle(
    @at + vec2(0, (reach * 0.7 - height) / 2),
    vec2(reach * 2, height + reach * 0.7),
    0,
  )
}

// The color is premultiplied.
pub fn Figure.color_at(self, at: Vec2, lamplight: Rgb, dusk: Dusk) -> Rgba {
  var brush = Brush {
    at: (at - @at) / @size,
    pixel: dusk.pixel / @size,
    light: dusk.light(0.55) * 1.25 + 0.04 + lamplight * 0.8,
  }

  match @kind {
    :cabin | :house => buildings.paint_cabin(edit brush, self)
    :post_office => buildings.paint_post_office(edit brush, self, dusk.time)
    :stake => buildings.paint_stake(edit brush)
    :running_dog => dogs.paint_running(edit brush, self)
    :sitting_dog => dogs.paint_sitting(edit brush, self)
    :curled_dog => dogs.paint_curled(edit brush, self)
    :sled => sleds.paint_sled(edit brush, self)
    :musher => sleds.paint_musher(edit brush, self)
  }

  brush.color
}

pub fn Figure.shadow_quad(self) -> Quad {
  fall = shadow_fall * (min(@kind.height, 7) * @size * 0.4)
  Quad {
    center: @at + fall * 0.55 - vec2(0, @size * 0.2),
    across: fall + vec2(@kind.reach * @size * 0.3, 0),
    down: vec2(-0.6, 0.34) * (@kind.reach * @size),
  }
}

pub fn shadow_at(uv: Vec2) -> F32 { smoothstep(0.5, 0.3, (uv - 0.5).length()) }
