// Sleds, and the mushers who ride behind them.
import shading { rgb, sin, vec2 }
import ./brush { Brush }
import ./figure { Figure }

const ash_wood = rgb(0.2, 0.09, 0.035)
const fur = rgb(0.9, 0.78, 0.6)

// `level` is the number of bags, which are piled in two layers of three.
pub fn paint_sled(edit brush: Brush, sled: Figure) {
  for k in 0..2 {
    side = F32(k) * 0.9 - 0.45
    bow = sled.point(1.25, 0, side)
    brush.paint(brush.line(sled.point(-2.1, 0, side), bow, 0.07), ash_wood)
    brush.paint(brush.line(bow, sled.point(1.7, 0.45, side * 0.4), 0.07), ash_wood)
    brush.paint(brush.line(sled.point(-1.1, 0, side), sled.point(-1.4, 1.45, side), 0.06), ash_wood)
  }

  brush.paint(
    brush.line(sled.point(-1.4, 1.45, -0.45), sled.point(-1.4, 1.45, 0.45), 0.06),
    ash_wood,
  )
  brush.paint(brush.line(sled.point(-0.9, 0.3), sled.point(1, 0.3), 0.26), ash_wood)
  if sled.level > 0 { paint_flag(edit brush, sled) }
  for k in 0..6 {
    if F32(k) < sled.level {
      (layer, place) = (F32(k / 3), F32(k % 3))
      center = sled.point(-0.6 + place * 0.75 - layer * 0.12, 0.75 + layer * 0.68)
      bag = brush.box(center, vec2(0.24, 0.16)) - 0.22
      knot = brush.limb(center, center + vec2(-0.2, -0.55), 0.04, 0.11)
      brush.glow(knot, sled.color * 0.5)
      brush.glow(bag - 0.06, sled.color * 0.14)
      brush.glow(bag + 0.03, sled.color * (0.72 + (center.y - brush.at.y) * 0.55))
    }
  }
}

// A flag shows where the mail is going, even when the musher's back hides the bags.
fn paint_flag(edit brush: Brush, sled: Figure) {
  top = sled.point(1.1, 3.2)
  brush.paint(brush.line(sled.point(1.1, 0.3), top, 0.04), ash_wood)
  trailing = vec2(if sled.heading.x > 0.2 { -0.6 } else { 0.6 }, 0.35)
  flutter = sin(sled.phase + brush.at.x * 4) * (brush.at.x - top.x) * 0.12
  brush.glow(brush.box(top + trailing + vec2(0, flutter), vec2(0.6, 0.38)), sled.color * 0.9)
}

// `level` is how hard the musher is pedaling with one foot.
pub fn paint_musher(edit brush: Brush, musher: Figure) {
  kick = (sin(musher.phase) - 0.6) * 0.45 * musher.level
  (hips, chest) = (musher.point(0, 1), musher.point(0.2 * musher.level, 1.75))
  brush.paint(brush.limb(hips, musher.point(0, 0.1, -0.25), 0.2, 0.14), ash_wood * 0.3)
  brush.paint(brush.limb(hips, musher.point(kick, 0.1, 0.25), 0.2, 0.14), ash_wood * 0.3)
  brush.paint(brush.limb(hips, chest, 0.42, 0.33), musher.color)
  brush.paint(brush.line(chest, musher.point(0.6, 1.4), 0.13), musher.color * 0.7)

  head = chest - vec2(0, 0.55)
  brush.paint(brush.disc(head, 0.37), musher.color)
  if musher.heading.y > -0.6 {
    face = head + musher.point(0.14, 0)
    brush.paint(brush.disc(face, 0.29), fur)
    brush.paint(brush.disc(face + musher.point(0.04, 0), 0.16), rgb(0.5, 0.22, 0.13))
  }
}
