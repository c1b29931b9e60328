// Log cabins, houses, post offices, and the stakes that mark a trail.
import shading { Vec2, fract, noise, rgb, sin, smoothstep, vec2, white }
import ./brush { Brush }
import ./figure { Figure }

pub const chimney_top = vec2(1.9, -6.7)
pub const lantern = vec2(-3.9, -2.5)

const timber = rgb(0.1, 0.05, 0.03)

pub fn paint_cabin(edit brush: Brush, cabin: Figure) {
  courses = 0.6 + smoothstep(0.5, 0.15, (fract(brush.at.y * 1.9) - 0.4).abs()) * 0.4
  brush.paint(brush.box(vec2(0, -1.6), vec2(3.2, 1.6)), cabin.color * courses)
  brush.paint(brush.box(vec2(0, -1.1), vec2(0.6, 1.1)), timber)
  paint_window(edit brush, vec2(-1.85, -1.5), cabin.level)
  paint_window(edit brush, vec2(1.85, -1.5), cabin.level)
  paint_roof(edit brush, cabin.at)

  // Snow has drifted against the foot of the wall.
  brush.paint(brush.oval(vec2(-2.2, 0.05), vec2(1.5, 0.35)), white * 0.62)
  brush.paint(brush.oval(vec2(2.4, 0.05), vec2(1.3, 0.28)), white * 0.62)
  if cabin.kind != :house {
    brush.paint(brush.line(vec2(lantern.x, 0), lantern, 0.08), timber)
    brush.glow(brush.disc(lantern, 0.3), rgb(0.1, 0.1, 0.15).mix(rgb(1, 0.9, 0.55), cabin.level))
  }
}

fn paint_window(edit brush: Brush, center: Vec2, level: F32) {
  brush.paint(brush.box(center, vec2(0.72, 0.66)), timber)
  brush.glow(
    brush.box(center, vec2(0.58, 0.52)),
    rgb(0.02, 0.04, 0.1).mix(rgb(1, 0.66, 0.2), level),
  )
  brush.paint(min(brush.box(center, vec2(0.05, 0.6)), brush.box(center, vec2(0.6, 0.05))), timber)
}

// The roof slopes toward the viewer, under a thick quilt of snow.
fn paint_roof(edit brush: Brush, seed: Vec2) {
  sag = noise(vec2(brush.at.x * 0.9, 0) + seed) * 0.35
  sides = brush.at.x.abs() - 3.9 - (brush.at.y + 2.8) * 0.26
  brush.paint(max(sides, (brush.at.y + 4).abs() - 1.45), timber)
  quilt = max(sides - 0.12, max(brush.at.y + 3 - sag, -5.9 + sag * 0.6 - brush.at.y))
  brush.paint(quilt, white * (0.82 + smoothstep(-3, -5.8, brush.at.y) * 0.3 - brush.at.x * 0.025))
  brush.paint(brush.box(chimney_top + vec2(0, 1), vec2(0.42, 0.9)), rgb(0.2, 0.17, 0.17))
  brush.paint(brush.oval(chimney_top + vec2(0, 0.1), vec2(0.55, 0.2)), white)
}

pub fn paint_stake(edit brush: Brush) {
  brush.paint(brush.line(vec2(0, 0), vec2(0.05, -1.5), 0.07), timber)
  brush.paint(brush.line(vec2(0.04, -1.2), vec2(0.05, -1.6), 0.13), rgb(1, 0.16, 0.06))
}

// A post office is a cabin with a gable, and flies its town's color.
pub fn paint_post_office(edit brush: Brush, office: Figure, time: F32) {
  brush.paint(brush.line(vec2(-1.6, -5), vec2(-1.6, -10.6), 0.08), timber)
  along = brush.at.x + 1.6
  wave = sin(along * 2 - time * 4 + office.at.x) * along * 0.09
  pennant = max((brush.at.y + 9.6 + wave).abs() - 0.9 + along * 0.2, -along)
  brush.glow(pennant, office.color * (0.75 + wave * 0.8))

  paint_cabin(edit brush, Figure { ..office, color: office.color * 0.4 + 0.05 })
  brush.paint(brush.peak(vec2(0, -5.3), 2.1, 2.6), white * 1.15)
  brush.paint(brush.peak(vec2(0, -4.6), 1.6, 2), office.color * 0.5)
  brush.glow(
    brush.disc(vec2(0, -3.3), 0.34),
    rgb(0.02, 0.04, 0.1).mix(rgb(1, 0.66, 0.2), office.level),
  )
}
