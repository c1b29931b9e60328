// What a mouse or a finger does on the map.
import extra/gestures
import ./drawing
import ./lens
import ./selection
import ./session
import ./side
import ./sketch

var pointers = gestures.Pointers()

pub live is_down = @pointers.count() > 0

// A drag that starts on a cabin draws a trail, and any other moves the map.
pub fn press(event: PointerEvent) {
  // A finger doesn't take the focus by itself.
  Window.focus("map")
  @pointers.press(event)
  drawing.stop()
  side.set_buttons_for_keys(false)
  at = lens.camera.place_under(event.x, event.y)
  cabin = sketch.cabin_under(at, session.valley.world.network) else return
  if @pointers.count() == 1 and event.button == 0 { drawing.begin(cabin, at) }
}

pub fn move(event: PointerEvent) {
  motion = @pointers.move(event) else return
  if drawing.line is not none {
    drawing.extend(lens.camera.place_under(event.x, event.y))
  } else {
    if side.selected is some(:sled(_)) and motion.pointer_count == 1 { side.close_card() }
    lens.follow(motion)
  }
}

pub fn lift(event: PointerEvent) {
  // A tap or a click on the map gives no order.
  claim before session.order(_) { gestures.Pointers.lift returned false }

  is_tap = @pointers.lift(event)
  finished = drawing.stop()
  if is_tap {
    match selection.under(lens.camera.place_under(event.x, event.y), session.valley) {
      some(chosen) => side.show_card(chosen)
      none => side.close_card()
    }
  } else if finished is some(line) and session.build_trail(line) is some(end) {
    side.show_card(:cabin(end))
  }
}

pub fn cancel(event: PointerEvent) {
  @pointers.cancel(event)
  drawing.stop()
}

pub fn turn_wheel(event: PointerEvent) { lens.follow(gestures.wheel(event, always_zooms: true)) }
