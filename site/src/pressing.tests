// These tests press places in the window, and check that each press does just what it was aimed at.
import test_tabs { BoundingBox, BrowserTab, becomes_true, css, wait }
import ./helpers/tabs {
  Player, begin_trail_by_keys, card_title, desktop, narrow_window, open_card, phone, press_times,
  saved_text, spread,
}

with test_tabs

fn choices(tab: BrowserTab) -> List<Text> { tab.texts(css("aside .choices button")) }

const trail_orders: List<Text> = ["Build a cabin here", "Close this trail"]

// ## On the map

test "a tap on a trail opens its card, and it takes another to close it" {
  set_time_limit(10m)
  player = Player(phone)
  for is_reloaded in [false, true] {
    if is_reloaded {
      player.tab.reload()
      wait(300ms)
    }

    player.drag((100, 250), (300, 250))
    player.press_at((255, 615))
    expect card_title(player.tab) == "Halfway House to Moose Lick"
    expect player.tab.has_text(css("aside"), "37 miles") and choices(player.tab) == trail_orders
  }

  player.press("Close this trail")
  expect player.tab.is_visible("It's closed, and will go once the last team is home.")
}

test "a tap on a cabin opens its card, and presses nothing on it" {
  set_time_limit(10m)
  player = Player(phone)
  for (x, y, cabin, teams) in [
    (36.0, 440.0, "Halfway House", 3),
    (104.0, 632.0, "Moose Lick", 2),
    (340.0, 330.0, "Ravensby", 2),
  ] {
    player.press_at((x, y))
    expect card_title(player.tab) == cabin and player.tab.is_visible("41 spare")
    expect player.tab.has_text(css("aside"), "{teams} of 6 beds taken")
    expect player.tab.count(css(".teams b", showing: "team of 6")) == teams

    // Any sooner, a tap in the same place would be the second half of a double tap.
    wait(600ms)
    player.press("Put the card away")
    expect card_title(player.tab) is none
    wait(600ms)
  }
}

test "a tap or a click on the map gives up a trail that's being drawn by keys, and builds nothing" {
  set_time_limit(10m)
  player = Player(each(phone, desktop))
  (tab, before) = (player.tab, saved_text(player.tab))
  begin_trail_by_keys(tab, "Birch Point")
  press_times(tab, "up", 12)
  expect tab.has_text(css(".caption"), "miles, for teams")
  player.press_at((130, 330))
  expect tab.count(css(".caption")) == 0 and saved_text(tab) == before
}

test "a second finger gives up the line that the first was drawing, and the two zoom the map" {
  set_time_limit(10m)
  player = Player(phone)
  (tab, window) = (player.tab, css("body"))
  (before, spread_before) = (saved_text(tab), spread(tab))
  player.put_down((218, 450))
  tab.finger_move(window, 130, 330)
  expect tab.texts(css(".caption")) == ["35 miles, for teams of 4 or more"]
  tab.finger_down(window, 200, 330, finger: 2)
  expect tab.count(css(".caption")) == 0

  tab.finger_move(window, 270, 330, finger: 2)
  tab.finger_up(finger: 2)
  player.lift()
  expect spread(tab) > spread_before and saved_text(tab) == before
  expect tab.count(css("aside, .toast")) == 0
}

test "a click on either half of a divided trail opens that half, and not the closed whole" {
  set_time_limit(10m)
  player = Player(desktop)
  player.press_at((539, 704))
  player.press("Build a cabin here")
  for (x, title, miles) in [
    (490.0, "Moose Lick to Otter Slide", 24),
    (590.0, "Otter Slide to Tamarack", 19),
  ] {
    for y in [690.0, 700.0] {
      player.press("Put the card away")
      player.press_at((x, y))
      expect card_title(player.tab) == title and choices(player.tab) == trail_orders
      expect player.tab.has_text(css("aside"), "{miles} miles")
    }
  }
}

test "a click on a closed trail that has no open one near it opens its card" {
  set_time_limit(10m)
  player = Player(desktop)
  player.press_at((539, 704))
  for button in ["Close this trail", "Put the card away"] { player.press(button) }
  player.press_at((539, 704))
  expect card_title(player.tab) == "Moose Lick to Tamarack"
  expect player.tab.is_visible("It's closed, and will go once the last team is home.")
}

// A browser gives a tap that just misses a name to the name, so those places are left out.
fn places_on_the_map(tab: BrowserTab) -> List<(F64, F64)> {
  others = tab.bounding_boxes(css(".label button, .masthead, .ledger"))
  var places = List<(F64, F64)>()
  for y in 300..650 by 35 {
    for x in 15..390 by 40 {
      finger = BoundingBox { x: F64(x - 12), y: F64(y - 12), width: 24, height: 24 }
      if not others.any(box => box.overlaps(finger)) { places.push((F64(x), F64(y))) }
    }
  }

  places
}

test "wherever a card may come, a tap on the map opens the one that a click does, and no more" {
  set_time_limit(10m)
  finger = Player(phone)
  (tab, before) = (finger.tab, saved_text(finger.tab))
  mouse = Player { tab, device: narrow_window }
  finger.drag((100, 250), (170, 250))
  var titles = Set<Text>()
  for at in places_on_the_map(tab) {
    mouse.press_at(at)
    title = card_title(tab) else continue
    tab.press("escape")
    finger.press_at(at)
    expect saved_text(tab) == before
    expect card_title(tab) == title and tab.is_focused(css("canvas"))
    tab.press("escape")
    titles.add(title)
  }

  expect titles.size >= 6
}

// ## When the page changes during a press

test "a press gives no order if its card gives way to the serum panel before it's over" {
  set_time_limit(10m)
  player = Player(each(phone, desktop))
  (tab, before) = (player.tab, saved_text(player.tab))
  player.press("Serum runs")
  sends = tab.bounding_boxes(css(".runs td:last-child .small"))
  for box in sends[..2] {
    open_card(tab, "Halfway House")
    player.put_down((box.x + box.width / 2, box.y + box.height / 2))
    tab.press("escape")
    player.lift()
    expect card_title(tab) == "Serum runs" and saved_text(tab) == before
  }
}

test "a press gives no order if its card gives way to another cabin's before it's over" {
  set_time_limit(10m)
  player = Player(each(phone, desktop))
  (tab, before) = (player.tab, saved_text(player.tab))
  open_card(tab, "Kettle Creek")
  player.put_down(player.middle_of("Add 6 dogs"))
  open_card(tab, "Coldfoot")
  player.lift()
  expect card_title(tab) == "Coldfoot" and saved_text(tab) == before
}

// Two teams are formed at Kettle Creek, where there's no mail to take them away.
test "a press on one team's button never goes to the team that takes its place" {
  set_time_limit(10m)
  player = Player(desktop)
  tab = player.tab
  open_card(tab, "Kettle Creek")
  for _ in 0..2 { tab.press_in("Add 6 dogs", "enter") }
  staying = tab.texts(css(".teams li:last-child"))
  tab.press_in(css(".teams li:first-child .stand-down"), "enter")

  finger = Player { tab, device: phone }
  finger.put_down(player.middle_of(css(".teams li:first-child .hold")))
  tab.press("p")
  expect becomes_true(2s, () => tab.count(css(".teams li")) == 1)
  finger.lift()
  expect tab.texts(css(".teams li")) == staying
}

type Presser = finger | mouse | space_bar

test "a press that begins on Release doesn't hold a team whose hold has ended meanwhile" {
  set_time_limit(10m)
  presser = each(Presser.finger, Presser.mouse, Presser.space_bar)
  player = Player(if presser == :finger { phone } else { desktop })
  (tab, hold) = (player.tab, css(".teams li:last-child .hold"))
  open_card(tab, "Port Ansel")
  tab.press_in("Add 8 dogs", "enter")
  tab.press_in(hold, "enter")
  tab.press("s")
  tab.press_in("Send to Ravensby", "enter")
  open_card(tab, "Port Ansel")
  tab.press("p")
  tab.focus(hold)
  expect tab.texts(hold) == ["Release"]

  if presser == :space_bar {
    tab.key_down("space")
  } else {
    player.put_down(player.middle_of(hold))
  }

  expect becomes_true(2s, () => tab.texts(hold) == ["Hold"])
  if presser == :space_bar { tab.key_up("space") } else { player.lift() }
  expect tab.texts(hold) == ["Hold"]

  // The next press is aimed at Hold.
  if presser == :space_bar { tab.press("space") } else { player.press(hold) }
  expect tab.texts(hold) == ["Release"]
}
