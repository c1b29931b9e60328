// What the keys do, wherever the focus is.
import page
import shading { Vec2, vec2 }
import extra/gestures
import ../rules/sled { CabinId }
import ./controls
import ./drawing
import ./lens
import ./pointer
import ./session
import ./side

const miles_to_a_key_press: F32 = 2

pub live is_drawing = drawing.line is not none and not pointer.is_down

// A key that's no shortcut steers a trail if one has been begun, and otherwise moves the map. But a
// dialog or a card keeps those keys, to scroll by.
pub fn press(event: KeyEvent) {
  if controls.obey_shortcut(event) { return }
  if event.key == "Tab" { side.set_buttons_for_keys(true) }
  is_the_browsers = event.ctrl or event.alt or event.meta
  if is_the_browsers or page.exists("dialog[open], #card:focus-within") { return }

  if @is_drawing and steer(event.key) { event.prevent_default() } else { move_map(event) }
}

// `gestures.key` ignores a key that's meant for something inside the element that hears it. That
// element is the whole page here, so it would ignore them all unless it's told otherwise.
fn move_map(event: KeyEvent) {
  unclaimed = KeyEvent { ..event, target_is_self: true }
  lens.follow(gestures.key(unclaimed, lens.camera.width, lens.camera.height) else return)
}

// ## Drawing a trail

pub fn begin_trail(from: CabinId) {
  at = session.valley.world.network.cabin(from).at
  drawing.begin(from, at)
  side.show_nothing()
  lens.bring_into_view(at)
  Window.focus("map")
}

table heading_for(key: Str) -> Vec2? {
  "ArrowLeft"  => vec2(-1, 0)
  "ArrowRight" => vec2(1, 0)
  "ArrowUp"    => vec2(0, -1)
  "ArrowDown"  => vec2(0, 1)
  else         => none
}

// Returns false if the key does nothing to a trail.
fn steer(key: Str) -> Bool {
  if key == "Enter" {
    finish_trail()
    return true
  }

  tip = drawing.line?.tip else return false
  if key == " " {
    drawing.extend(tip)
  } else {
    drawing.aim(tip + (heading_for(key) else return false) * miles_to_a_key_press)
  }

  if drawing.line is some(moved) { lens.bring_into_view(moved.tip) }
  true
}

// A line that's refused stays, to be put right.
fn finish_trail() {
  end = session.build_trail(drawing.line else return) else return
  drawing.stop()
  side.open_card(:cabin(end))
}
