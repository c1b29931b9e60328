// These tests press places in the window, and check that each press does just what it was aimed at.
import test_tabs { BoundingBox, BrowserTab, becomes_true, css, wait }
import ./looking { blank_tab }
import ./racing { open_card }

with test_tabs

pub table Device | width: Int | height: Int | is_touched: Bool {
  phone          | 390        | 780         | true
  narrow_window  | 390        | 780         | false
  desktop        | 1280       | 800         | false
}

// A tab, and the finger or the mouse that works it.
pub data Player { tab: BrowserTab, device: Device }

// It's paused at once, so 41 dogs are spare.
pub fn first_visit(device: Device) -> Player {
  player = Player { tab: blank_tab(), device }
  if device.is_touched { player.tab.add_touch_screen() }
  player.tab.resize(device.width, device.height)
  player.tab.visit("/")
  wait(40ms)
  player.tab.set_frame_rate(4)
  player.press("Pause")
  player
}

pub fn Player.put_down(self, at: (F64, F64)) {
  if @device.is_touched { return @tab.finger_down(css("body"), at.0, at.1) }
  @tab.point_at(css("body"), at.0, at.1)
  @tab.pointer_down()
}

pub fn Player.lift(self) {
  if @device.is_touched { @tab.finger_up() } else { @tab.pointer_up() }
}

pub fn Player.press_at(self, at: (F64, F64)) {
  @put_down(at)
  @lift()
}

pub fn Player.middle_of(self, target: Str) -> (F64, F64) {
  box = @tab.bounding_box(target)
  (box.x + box.width / 2, box.y + box.height / 2)
}

// It presses where the target is now, and doesn't follow it if it moves.
pub fn Player.press(self, target: Str) { @press_at(@middle_of(target)) }

pub fn Player.drag(self, from: (F64, F64), to: (F64, F64)) {
  @put_down(from)
  if @device.is_touched {
    @tab.finger_move(css("body"), to.0, to.1)
  } else {
    @tab.point_at(css("body"), to.0, to.1)
  }

  @lift()
}

pub fn Player.card_title(self) -> Text? { @tab.texts(css("aside h2")).first() }

// Every order is saved at once, so this changes with any that does something.
pub fn Player.saved(self) -> Text { @tab.stored(:local, "valley") else panic("Pause saves it") }

fn Player.choices(self) -> List<Text> { @tab.texts(css("aside .choices button")) }

const trail_orders: List<Text> = ["Build a cabin here", "Close this trail"]

// ## On the map

test "a tap on a trail opens its card, and it takes another to close it" {
  set_time_limit(10m)
  player = first_visit(:phone)
  for is_reloaded in [false, true] {
    if is_reloaded {
      player.tab.reload()
      wait(300ms)
    }

    player.drag((100, 250), (300, 250))
    player.press_at((255, 615))
    expect player.card_title() == "Halfway House to Moose Lick"
    expect player.tab.has_text(css("aside"), "37 miles") and player.choices() == trail_orders
  }

  player.press("Close this trail")
  expect player.tab.is_visible("It's closed, and will go once the last team is home.")
}

test "a tap on a cabin opens its card, and presses nothing on it" {
  set_time_limit(10m)
  player = first_visit(:phone)
  for (x, y, cabin, teams) in [
    (36.0, 440.0, "Halfway House", 3),
    (104.0, 632.0, "Moose Lick", 2),
    (340.0, 330.0, "Ravensby", 2),
  ] {
    player.press_at((x, y))
    expect player.card_title() == cabin and player.tab.is_visible("41 spare")
    expect player.tab.has_text(css("aside"), "{teams} of 6 beds taken")
    expect player.tab.count(css(".teams b", showing: "team of 6")) == teams

    // Any sooner, a tap in the same place would be the second half of a double tap.
    wait(600ms)
    player.press("Put the card away")
    expect player.card_title() is none
    wait(600ms)
  }
}

test "a tap or a click on the map gives up a trail that's being drawn by keys, and builds nothing" {
  set_time_limit(10m)
  player = first_visit(each(Device.phone, Device.desktop))
  (tab, before) = (player.tab, player.saved())
  open_card(tab, "Birch Point")
  tab.press_in("Draw a trail with the keys", "enter")
  for _ in 0..12 { tab.press("up") }
  expect tab.has_text(css(".caption"), "miles, for teams")
  player.press_at((130, 330))
  expect tab.count(css(".caption")) == 0 and player.saved() == before
}

test "a click on either half of a divided trail opens that half, and not the closed whole" {
  set_time_limit(10m)
  player = first_visit(:desktop)
  player.press_at((539, 704))
  player.press("Build a cabin here")
  for (x, title, miles) in [
    (490.0, "Moose Lick to Otter Slide", 24),
    (590.0, "Otter Slide to Tamarack", 19),
  ] {
    for y in [690.0, 700.0] {
      player.press("Put the card away")
      player.press_at((x, y))
      expect player.card_title() == title and player.choices() == trail_orders
      expect player.tab.has_text(css("aside"), "{miles} miles")
    }
  }
}

test "a click on a closed trail that has no open one near it opens its card" {
  set_time_limit(10m)
  player = first_visit(:desktop)
  player.press_at((539, 704))
  for button in ["Close this trail", "Put the card away"] { player.press(button) }
  player.press_at((539, 704))
  expect player.card_title() == "Moose Lick to Tamarack"
  expect player.tab.is_visible("It's closed, and will go once the last team is home.")
}

// A browser gives a tap that just misses a name to the name, so those places are left out.
fn places_on_the_map(tab: BrowserTab) -> List<(F64, F64)> {
  others = tab.bounding_boxes(css(".label button, .masthead, .ledger"))
  var places = List<(F64, F64)>()
  for y in 300..650 by 35 {
    for x in 15..390 by 40 {
      finger = BoundingBox { x: F64(x - 12), y: F64(y - 12), width: 24, height: 24 }
      if not others.any(box => box.overlaps(finger)) { places.push((F64(x), F64(y))) }
    }
  }

  places
}

test "wherever a card may come, a tap on the map opens the one that a click does, and no more" {
  set_time_limit(10m)
  finger = first_visit(:phone)
  (tab, before) = (finger.tab, finger.saved())
  mouse = Player { tab, device: :narrow_window }
  finger.drag((100, 250), (170, 250))
  var titles = Set<Text>()
  for at in places_on_the_map(tab) {
    mouse.press_at(at)
    title = mouse.card_title() else continue
    tab.press("escape")
    finger.press_at(at)
    expect finger.saved() == before
    expect finger.card_title() == title and tab.is_focused(css("canvas"))
    tab.press("escape")
    titles.add(title)
  }

  expect titles.size >= 6
}

// ## When the page changes during a press

test "a press gives no order if its card gives way to the serum panel before it's over" {
  set_time_limit(10m)
  player = first_visit(each(Device.phone, Device.desktop))
  (tab, before) = (player.tab, player.saved())
  player.press("Serum runs")
  sends = tab.bounding_boxes(css(".runs td:last-child .small"))
  for box in sends[..2] {
    open_card(tab, "Halfway House")
    player.put_down((box.x + box.width / 2, box.y + box.height / 2))
    tab.press("escape")
    player.lift()
    expect player.card_title() == "Serum runs" and player.saved() == before
  }
}

test "a press gives no order if its card gives way to another cabin's before it's over" {
  set_time_limit(10m)
  player = first_visit(each(Device.phone, Device.desktop))
  (tab, before) = (player.tab, player.saved())
  open_card(tab, "Kettle Creek")
  player.put_down(player.middle_of("Add 6 dogs"))
  open_card(tab, "Coldfoot")
  player.lift()
  expect player.card_title() == "Coldfoot" and player.saved() == before
}

// Two teams are formed at Kettle Creek, where there's no mail to take them away.
test "a press on one team's button never goes to the team that takes its place" {
  set_time_limit(10m)
  player = first_visit(:desktop)
  tab = player.tab
  open_card(tab, "Kettle Creek")
  for _ in 0..2 { tab.press_in("Add 6 dogs", "enter") }
  staying = tab.texts(css(".teams li:last-child"))
  tab.press_in(css(".teams li:first-child .stand-down"), "enter")

  finger = Player { tab, device: :phone }
  finger.put_down(player.middle_of(css(".teams li:first-child .hold")))
  tab.press("p")
  expect becomes_true(2s, () => tab.count(css(".teams li")) == 1)
  finger.lift()
  expect tab.texts(css(".teams li")) == staying
}

type Presser = finger | mouse | space_bar

test "a press that begins on Release doesn't hold a team whose hold has ended meanwhile" {
  set_time_limit(10m)
  presser = each(Presser.finger, Presser.mouse, Presser.space_bar)
  player = first_visit(if presser == :finger { :phone } else { :desktop })
  (tab, hold) = (player.tab, css(".teams li:last-child .hold"))
  open_card(tab, "Port Ansel")
  tab.press_in("Add 8 dogs", "enter")
  tab.press_in(hold, "enter")
  tab.press("s")
  tab.press_in("Send to Ravensby", "enter")
  open_card(tab, "Port Ansel")
  tab.press("p")
  tab.focus(hold)
  expect tab.texts(hold) == ["Release"]

  if presser == :space_bar {
    tab.key_down("space")
  } else {
    player.put_down(player.middle_of(hold))
  }

  expect becomes_true(2s, () => tab.texts(hold) == ["Hold"])
  if presser == :space_bar { tab.key_up("space") } else { player.lift() }
  expect tab.texts(hold) == ["Hold"]

  // The next press is aimed at Hold.
  if presser == :space_bar { tab.press("space") } else { player.press(hold) }
  expect tab.texts(hold) == ["Release"]
}
