// Sled dogs: on their feet, sitting up, or curled nose to tail.
import shading { Rgb, cos, random, rgb, sin, vec2 }
import ./brush { Brush }
import ./figure { Figure }

const cream = rgb(0.95, 0.85, 0.7)
const nose = rgb(0.01, 0.01, 0.01)
const harness = rgb(0.8, 0.1, 0.06)

const coats = [
  rgb(0.02, 0.02, 0.025),
  rgb(0.05, 0.045, 0.05),
  rgb(0.13, 0.12, 0.12),
  rgb(0.34, 0.12, 0.035),
  rgb(0.09, 0.045, 0.025),
  rgb(0.5, 0.28, 0.1),
]

// The dogs of a team are mostly of one litter.
pub fn coat(team: Int, dog: Int) -> Rgb {
  coats[(if random(team * 8 + dog) < 0.6 { team } else { team + dog + 1 }).floor_mod(coats.size)]
}

// The legs gather and stretch as the dog lopes, and hang straight when it stands.
pub fn paint_running(edit brush: Brush, dog: Figure) {
  bounce = sin(dog.phase) * 0.1 * dog.level
  (hip, shoulder) = (dog.point(-0.5, 0.72 - bounce), dog.point(0.42, 0.76 + bounce))
  for k in 0..2 {
    beat = dog.phase + F32(k) * 0.9
    (reach, lift) = (cos(beat) * 0.5 * dog.level, max(sin(beat), 0) * 0.25 * dog.level)
    side = F32(k) * 0.3 - 0.15
    brush.paint(brush.limb(hip, dog.point(-0.62 - reach, lift, side), 0.16, 0.07), dog.color)
    brush.paint(brush.limb(shoulder, dog.point(0.52 + reach, lift, side), 0.13, 0.07), dog.color)
  }

  tail = dog.point(-1.05, 1.1 + bounce)
  brush.paint(brush.limb(hip, tail, 0.1, 0.15), dog.color)
  brush.paint(
    brush.limb(tail, dog.point(-0.88, 1.36 + bounce), 0.15, 0.09),
    dog.color.mix(cream, 0.6),
  )
  brush.paint(brush.limb(hip, shoulder, 0.27, 0.33), dog.color)
  brush.paint(
    brush.line(dog.point(0.3, 1 + bounce), dog.point(0.48, 0.52 + bounce), 0.055),
    harness,
  )
  paint_head(edit brush, dog, 0.84, 1.08 + bounce)
}

pub fn paint_sitting(edit brush: Brush, dog: Figure) {
  wag = sin(dog.phase * 7) * 0.2
  brush.paint(brush.limb(dog.point(-0.4, 0.2), dog.point(-0.8, 0.5 + wag), 0.1, 0.13), dog.color)
  brush.paint(brush.limb(dog.point(-0.18, 0.3), dog.point(0.15, 0.85), 0.36, 0.26), dog.color)
  brush.paint(
    brush.limb(dog.point(0.27, 0.75), dog.point(0.3, 0.05), 0.14, 0.09),
    dog.color.mix(cream, 0.7),
  )
  paint_head(edit brush, dog, 0.25, 1.24)
}

pub fn paint_curled(edit brush: Brush, dog: Figure) {
  breath = sin(dog.phase * 1.6) * 0.025
  brush.paint(brush.oval(vec2(0, -0.32), vec2(0.7, 0.42 + breath)), dog.color)
  paint_head(edit brush, dog, 0.32, 0.32)
  brush.paint(
    brush.limb(dog.point(-0.5, 0.12), dog.point(0.3, 0.02), 0.12, 0.15),
    dog.color.mix(cream, 0.3),
  )
}

fn paint_head(edit brush: Brush, dog: Figure, ahead: F32, up: F32) {
  skull = dog.point(ahead, up)
  for k in 0..2 {
    ear = dog.point(ahead - 0.16 + F32(k) * 0.12, up + 0.44, F32(k) * 0.36 - 0.18)
    brush.paint(brush.limb(skull, ear, 0.17, 0.03), dog.color)
  }

  brush.paint(brush.disc(skull, 0.26), dog.color)
  muzzle = dog.point(ahead + 0.38, up - 0.09)
  brush.paint(brush.limb(dog.point(ahead + 0.1, up - 0.07), muzzle, 0.15, 0.08), cream)
  brush.paint(brush.disc(dog.point(ahead + 0.44, up - 0.06), 0.06), nose)
}
