// The spruce forest, which is felled wherever it would hide a trail or a cabin.
import shading { Quad, Rgb, Rgba, Vec2, noise, random, rgb, sin, smoothstep, vec2, white }
import ../land/network { Network }
import ../land/terrain
import ../land/towns
import ./brush { Brush }
import ./dusk { Dusk, shadow_fall }

const spacing: F32 = 2.4

pub data Tree { at: Vec2, height: F32 }

// Every tree that the land would have, from far to near. Distant ones are drawn smaller.
pub fn wild() -> List<Tree> {
  var trees = List<Tree>()
  for row in 0..(terrain.drawn_size.y / spacing).to_int_clamped(0, 999) + 3 {
    for column in 0..(terrain.size.x / spacing).to_int_clamped(0, 999) + 1 {
      seed = (row * 1000 + column) * 4
      at = (vec2(F32(column), F32(row)) + vec2(random(seed), random(seed + 1))) * spacing
      strays = 0.012 * smoothstep(1, 3, terrain.shore_distance(at))
      if random(seed + 2) < terrain.forest(at) * 0.72 + strays {
        nearness = 0.45 + 0.55 * smoothstep(0, 30, at.y)
        trees.push(Tree { at, height: (3.6 + random(seed + 3).powi(2) * 3.6) * nearness })
      }
    }
  }

  trees.sorted_by(tree => tree.at.y)
}

pub fn left_standing(trees: [Tree], network: Network) -> List<Tree> {
  var cleared = Set<(Int, Int)>()
  for _, trail in network.trails {
    for point in trail.path.points { clear_around(edit cleared, point, 3) }
  }

  for id, cabin in network.cabins {
    clear_around(edit cleared, cabin.at, if towns.town_at(id) is none { 14 } else { 18 })
  }

  // A tree is in the way if its foot, its middle or its tip is seen over cleared ground.
  trees.filter(
    tree => not [0, 1, 2].any(
      k => cleared.has(square_of(tree.at - vec2(0, tree.height * F32(k) / 2)))
    )
  )
}

fn square_of(at: Vec2) -> (Int, Int) {
  (at.x.round().to_int_clamped(), at.y.round().to_int_clamped())
}

fn clear_around(edit cleared: Set<(Int, Int)>, center: Vec2, radius: Int) {
  (x, y) = square_of(center)
  for dx in -radius..=radius {
    for dy in -radius..=radius {
      if dx * dx + dy * dy * 3 / 2 <= radius * radius { cleared.add((x + dx, y + dy)) }
    }
  }
}

pub fn Tree.quad(self) -> Quad {
  Quad.rectangle(@at - vec2(0, @height * 0.5), vec2(0.66, 1.1) * @height, 0)
}

// Four tiers of boughs, each with snow lying on it. The tree is painted as if it were 1.0 high.
pub fn Tree.color_at(self, at: Vec2, lamplight: Rgb, dusk: Dusk) -> Rgba {
  from_foot = (at - @at) / @height
  sway = sin(dusk.time * 0.9 + @at.x * 0.2) * from_foot.y * from_foot.y * 0.02
  var brush = Brush {
    at: from_foot + vec2(sway, 0),
    pixel: dusk.pixel / @height,
    light: dusk.light(smoothstep(0.04, -0.1, from_foot.x) * -from_foot.y) + lamplight * 0.7,
  }

  needles = rgb(0.045, 0.105, 0.1) * (0.7 + noise(@at) * 0.7)
  ragged = noise(from_foot * vec2(17, 6) + @at) - 0.5
  brush.paint(brush.box(vec2(0, -0.08), vec2(0.03, 0.08)), rgb(0.09, 0.05, 0.04))
  for k in 0..4 {
    (tip, half_width) = (vec2(0, -0.52 - F32(k) * 0.16), 0.29 - F32(k) * 0.055)
    depth = 0.42 - F32(k) * 0.05
    boughs = brush.peak(tip, half_width, depth) + ragged * 0.035
    brush.paint(boughs, needles)
    snow_line = brush.at.y - tip.y - depth * 0.6 + brush.at.x * 0.45 + ragged * 0.2
    brush.paint(max(boughs, snow_line), white * 0.72)
  }

  dusk.through_haze(brush.color.rgb() / max(brush.color.a, 0.001), @at).with_alpha(brush.color.a)
}

pub fn Tree.shadow_quad(self) -> Quad {
  half = shadow_fall * (@height * 0.55)
  Quad { center: @at + half * 0.9, across: half, down: vec2(-0.2, 0.22) * @height }
}

// How dark a shadow is, from where it starts at uv.x = 0.0 to its tip.
pub fn shadow_at(uv: Vec2) -> F32 {
  smoothstep(0.1, -0.3, (uv.y * 2 - 1).abs() - (1 - uv.x) * 0.9) * smoothstep(0.02, 0.14, uv.x)
}
