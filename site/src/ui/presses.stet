// Keeps each press to the control that it began on. A browser sends a tap's click to whatever is
// under the finger once it has lifted, which may be a button on the card that the tap has opened.
import browser

// A button that has turned into its opposite, as Release does into Hold, is another aim.
data Aim { control: Element, words: Text?, is_pressed: Text? }

var pointer_aim: Aim? = none

// Where the first of several quick taps was aimed.
var first_aim: Aim? = none

// The space bar presses a button as it's let go.
var space_aim: Aim? = none

// These listeners capture, so that they come before any control's own.
pub fn keep_to_their_aims() {
  window.on_pointerdown(event => @pointer_aim = aim_of(event), capture: true)
  window.on_mousedown(event => hear_mouse_down(event), capture: true)
  window.on_keydown(event => hear_key_down(event), capture: true)
  window.on_click(event => drop_if_astray(event), capture: true)
}

fn aim_of(event: Event) -> Aim? {
  control = try event.target_element?.closest("button, label, canvas")
  Aim { control, words: control.text_content, is_pressed: control.get_attribute("aria-pressed") }
}

// A tap sends this too, just before its click. Its `detail` counts quick taps in one place.
fn hear_mouse_down(event: MouseEvent) {
  if event.detail == 1 { @first_aim = @pointer_aim }

  // The rest of a double tap on the map is meant for the map, though a card has come over it.
  if event.detail > 1 and @first_aim?.control.id == "map" { @pointer_aim = @first_aim }

  // Otherwise the focus would go astray.
  if aim_of(event) != @pointer_aim { event.prevent_default() }
}

fn hear_key_down(event: KeyboardEvent) {
  if event.key == " " and not event.repeat { @space_aim = aim_of(event) }
}

// A click whose `detail` is 0 came from a key or a screen reader.
fn drop_if_astray(click: MouseEvent) {
  (hit, spaced) = (aim_of(click), @space_aim.take())
  is_astray = if click.detail > 0 {
    hit != @pointer_aim
  } else {
    hit?.control == spaced?.control and hit != spaced
  }

  if is_astray {
    click.prevent_default()
    click.stop_immediate_propagation()
  }
}
