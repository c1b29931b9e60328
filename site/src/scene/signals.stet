// The ripples of light that call attention to a swap or a delivery.
import shading { Rgb, Vec2, rgb, srgb }
import ../land/towns
import ../world { Event }
import ./lamps { Lamp }
import ./markings { Ring }
import ./stage { Stage }
import ./troupe { Troupe }

pub const lifetime_seconds: F32 = 2.6

const swap_color = rgb(0.75, 1, 1)

// `words` float up from it.
pub data Signal { key id: Int, at: Vec2, color: Rgb, words: Text, age: F32 = 0 }

pub fn Signal.of(id: Int, event: Event, troupe: Troupe) -> Signal? {
  match event {
    :swapped(a, b) => {
      at = (try troupe.crews.get(a)).musher.at.mix((try troupe.crews.get(b)).musher.at, 0.5)
      Signal { id, at, color: swap_color, words: "swap" }
    }
    :delivered(sled) => {
      town = try towns.town_at(sled.to)
      Signal {
        id,
        at: town.at,
        color: srgb(town.hex),
        words: "+{sled.bags.with_noun("bag", "bags")}",
      }
    }
  }
}

// This goes from 0.0 to 1.0 over its life.
pub fn Signal.progress(self) -> F32 { min(@age / lifetime_seconds, 1) }

pub fn Signal.show(self, edit stage: Stage) {
  fading = 1 - @progress()
  radius = 3 + (1 - fading * fading) * 7
  stage.on_snow.rings.push(Ring {
    at: @at,
    radius,
    width: 0.45 * fading,
    color: @color.with_alpha(fading),
  })

  stage.lamps.push(Lamp { at: @at, height: 0, reach: 13, color: @color * (fading * fading * 0.7) })
}
