// The lie of the land. Places are in miles, with x running east and y running south from the foot
// of the mountains. Shaders call these functions too, so what's drawn is what the dogs run on.
import shading { Vec2, exp, mix, noise, sin, smoothstep, vec2 }

pub const size = vec2(320, 150)

// The land is drawn this far past the southern edge, so that the map can be pulled clear of the
// panels along the bottom of the window.
pub const apron: F32 = 22
pub const drawn_size = vec2(size.x, size.y + apron)

data Oval { center: Vec2, radii: Vec2 }

const lakes = [
  Oval { center: vec2(152, 58), radii: vec2(31, 15) },
  Oval { center: vec2(240, 112), radii: vec2(24, 12) },
  Oval { center: vec2(-2, 78), radii: vec2(24, 20) },
]

const hills = [
  Oval { center: vec2(62, 14), radii: vec2(22, 12) },
  Oval { center: vec2(243, 36), radii: vec2(17, 24) },
  Oval { center: vec2(84, 126), radii: vec2(20, 13) },
  Oval { center: vec2(170, 104), radii: vec2(17, 11) },
  Oval { center: vec2(302, 78), radii: vec2(20, 13) },
]

// Nothing is built at the very edge, where it would be half out of sight.
pub fn is_inside(at: Vec2) -> Bool { 6 <= at.x <= size.x - 6 and 6 <= at.y <= size.y - 6 }

// Roughly how far a place is from the nearest ice. It's negative on a lake or the river.
pub fn shore_distance(at: Vec2) -> F32 {
  var nearest = river_distance(at)
  for lake in lakes {
    nearest = min(nearest, (((at - lake.center) / lake.radii).length() - 1) * lake.radii.y)
  }

  nearest
    + (noise(at * 0.09) - 0.5) * 4 * smoothstep(2, 9, river_distance(at))
    + (noise(at * 0.35) - 0.5) * 1.1
}

// The river winds from the eastern lake, through the middle one, to the bay in the west.
fn river_distance(at: Vec2) -> F32 {
  course = mix(76, 58, smoothstep(70, 135, at.x))
    + 54 * smoothstep(165, 245, at.x)
    + sin(at.x * 0.085) * 4.5
    + sin(at.x * 0.19 + 1) * 1.6
  steepness = 1 + 0.5 * exp(-((at.x - 205) / 25).powi(2))
  (at.y - course).abs() / steepness - 2.4 + max(at.x - 245, 0)
}

// How high the hills are here, from 0.0 on the flat to about 1.0 on a summit.
pub fn upland(at: Vec2) -> F32 {
  warped = at + (vec2(noise(at * 0.07), noise(at * 0.07 + 40)) - 0.5) * 12
  var sum: F32 = 0
  for hill in hills {
    sum += exp(-((warped - hill.center) / hill.radii).length_squared())
  }

  sum
}

// How thickly the spruce grow, from 0.0 to 1.0. They keep off the ice and the hilltops.
pub fn forest(at: Vec2) -> F32 {
  patches = noise(at * vec2(0.03, 0.042) + vec2(7.3, 2.1)) * 0.75 + noise(at * 0.11) * 0.25
  smoothstep(0.46, 0.66, patches + smoothstep(12, 0, at.y) * 0.2)
    * smoothstep(1, 4, shore_distance(at)) * smoothstep(0.5, 0.2, upland(at))
}

// How many miles of open snow one mile here is worth.
pub fn going(at: Vec2) -> F32 {
  on_land = 1 + forest(at) * 0.25 + upland(at) * 1.4
  mix(0.7, on_land, smoothstep(-0.5, 0.5, shore_distance(at)))
}
