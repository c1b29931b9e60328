// These tests press places in the window, and check that each press does just what it was aimed at.
import test_tabs { BrowserTab, css, wait }
import ./looking { blank_tab }

with test_tabs

pub table Device | width: Int | height: Int | is_touched: Bool {
  phone          | 390        | 780         | true
  narrow_window  | 390        | 780         | false
  desktop        | 1280       | 800         | false
}

// A tab, and the finger or the mouse that works it.
pub data Player { tab: BrowserTab, device: Device }

// It's paused at once, so 41 dogs are spare.
pub fn first_visit(device: Device) -> Player {
  player = Player { tab: blank_tab(), device }
  if device.is_touched { player.tab.add_touch_screen() }
  player.tab.resize(device.width, device.height)
  player.tab.visit("/")
  wait(40ms)
  player.tab.set_frame_rate(4)
  player.press("Pause")
  player
}

pub fn Player.put_down(self, at: (F64, F64)) {
  if @device.is_touched { return @tab.finger_down(css("body"), at.0, at.1) }
  @tab.point_at(css("body"), at.0, at.1)
  @tab.pointer_down()
}

pub fn Player.lift(self) {
  if @device.is_touched { @tab.finger_up() } else { @tab.pointer_up() }
}

pub fn Player.press_at(self, at: (F64, F64)) {
  @put_down(at)
  @lift()
}

pub fn Player.middle_of(self, target: Str) -> (F64, F64) {
  box = @tab.bounding_box(target)
  (box.x + box.width / 2, box.y + box.height / 2)
}

// It presses where the target is now, and doesn't follow it if it moves.
pub fn Player.press(self, target: Str) { @press_at(@middle_of(target)) }

pub fn Player.drag(self, from: (F64, F64), to: (F64, F64)) {
  @put_down(from)
  if @device.is_touched {
    @tab.finger_move(css("body"), to.0, to.1)
  } else {
    @tab.point_at(css("body"), to.0, to.1)
  }

  @lift()
}

pub fn Player.card_title(self) -> Text? { @tab.texts(css("aside h2")).first() }

fn Player.choices(self) -> List<Text> { @tab.texts(css("aside .choices button")) }

const trail_orders: List<Text> = ["Build a cabin here", "Close this trail"]

// ## On the map

test "a tap on a trail opens its card, and it takes another to close it" {
  set_time_limit(10m)
  player = first_visit(:phone)
  for is_reloaded in [false, true] {
    if is_reloaded {
      player.tab.reload()
      wait(300ms)
    }

    player.drag((100, 250), (300, 250))
    player.press_at((255, 615))
    expect player.card_title() == "Halfway House to Moose Lick"
    expect player.tab.has_text(css("aside"), "37 miles") and player.choices() == trail_orders
  }

  player.press("Close this trail")
  expect player.tab.is_visible("It's closed, and will go once the last team is home.")
}

test "a tap on a cabin opens its card, and presses nothing on it" {
  set_time_limit(10m)
  player = first_visit(:phone)
  for (x, y, cabin, teams) in [
    (36.0, 440.0, "Halfway House", 3),
    (104.0, 632.0, "Moose Lick", 2),
    (340.0, 330.0, "Ravensby", 2),
  ] {
    player.press_at((x, y))
    expect player.card_title() == cabin and player.tab.is_visible("41 spare")
    expect player.tab.has_text(css("aside"), "{teams} of 6 beds taken")
    expect player.tab.count(css(".teams b", showing: "team of 6")) == teams
    player.press("Put the card away")
    expect player.card_title() is none
  }
}
