// Tests of the keys: where they move the map, where they leave it alone, and how they draw a trail.
import test_tabs { BrowserTab, css, wait }
import ./helpers/tabs {
  Player, begin_trail_by_keys, card_title, desktop, numbers, open_card, open_page, placing,
  press_times, saved_text, spread,
}

with test_tabs

// ## Moving the map

fn placings_after(tab: BrowserTab, keys: Str) -> List<List<F64>> {
  keys.words().list().map(key => {
    tab.press(key)
    placing(tab)
  })
}

test "after a click on Pause, or a name and then Escape, the keys move the map as they do on it" {
  set_time_limit(10m)
  player = Player(desktop)
  (tab, start) = (player.tab, placing(player.tab))
  after_pause = placings_after(tab, "+ right -")
  expect after_pause[0] != start

  tab.reload()
  wait(300ms)
  player.press(css(".label button", text: "Halfway House"))
  tab.press("escape")
  expect placings_after(tab, "+ right -") == after_pause

  tab.reload()
  wait(300ms)
  expect tab.is_focused(css("canvas")) and placings_after(tab, "+ right -") == after_pause
}

// The first key makes room for the second, which moves the map by a tenth of the window.
fn arrows_move_the_map(tab: BrowserTab) -> Bool {
  placings = placings_after(tab, "left right")
  moved = placings[0][0] - placings[1][0]
  expect moved == 0 or moved.is_near(128, 1)
  moved != 0
}

fn leave_the_map_alone(tab: BrowserTab, keys: Str) -> Bool {
  start = placing(tab)
  placings_after(tab, keys).all(it => it == start)
}

test "at every stop of the Tab key, the arrows move the map unless it's in the card or the panel" {
  set_time_limit(10m)
  player = Player(desktop)
  tab = player.tab
  tab.press("s")
  tab.press_in("Send to Ravensby", "enter")
  tab.press_in("Send to Last Chance", "enter")
  if each(false, true) { open_card(tab, "Coldfoot") }
  tab.focus(css("canvas"))
  var inside = 0, outside = 0
  while not tab.is_focused("How it works") {
    tab.press("tab")
    is_in_card = tab.count(css("aside:focus-within")) == 1
    expect arrows_move_the_map(tab) == not is_in_card
    if is_in_card { inside += 1 } else { outside += 1 }
  }

  expect inside >= 5 and outside >= 20
}

test "the arrows move the map after a click anywhere but on a card, which keeps them" {
  set_time_limit(10m)
  player = Player(desktop)
  tab = player.tab
  switch = "Let the postmaster run things"
  for target in ["Zoom in", "Zoom out", switch, switch, css("#dogs"), "Pause"] {
    player.press(target)
    expect arrows_move_the_map(tab)
  }

  for (opener, inside) in [("Serum runs", css("aside h2")), ("Ravensby", "Add 4 dogs")] {
    for target in [opener, inside] {
      player.press(target)
      expect leave_the_map_alone(tab, "left right up down + -")
    }

    player.press("Pause")
    expect tab.count(css("aside")) == 1 and arrows_move_the_map(tab)
    tab.press("escape")
  }

  open_card(tab, "Ravensby")
  player.press("Put the card away")
  expect arrows_move_the_map(tab)

  // This button is then disabled, and the arrows have no room until + has made some.
  player.press("Show all")
  tab.press("+")
  expect arrows_move_the_map(tab)
}

test "an open dialog keeps the keys from the map, and so does a key of the browser's" {
  set_time_limit(10m)
  player = Player(desktop)
  tab = player.tab
  for opener in ["How it works", "Start again"] {
    player.press(opener)
    expect leave_the_map_alone(tab, "left right + -")
    tab.press("escape")
    expect tab.count(css("dialog[open]")) == 0 and arrows_move_the_map(tab)
  }

  expect leave_the_map_alone(tab, "ctrl+= ctrl+- meta+left alt+right")
}

test "the wheel zooms in, 0 zooms all the way out, and neither changes the save" {
  set_time_limit(10m)
  tab = Player(desktop).tab
  before = saved_text(tab)
  expect spread(tab) == 491
  tab.scroll_by(css("canvas"), 0, -200)
  expect spread(tab) == 662
  tab.press("0")
  expect spread(tab) == 368 and saved_text(tab) == before
}

test "tabbing to a cabin that's out of sight brings it into the window" {
  set_time_limit(10m)
  tab = open_page(with_picture: true)
  tab.focus("Wolverine")
  tab.press("tab")
  expect tab.is_focused("Last Chance")
  box = tab.bounding_box(css(".label", showing: "Last Chance"))
  expect box.x + box.width < 960 and box.y + box.height < tab.bounding_box(css(".ledger")).y
}

// ## Drawing a trail

test "the keys alone can draw a trail to a new cabin, and on to a town" {
  set_time_limit(10m)
  tab = open_page(with_picture: true)
  tab.set_frame_rate(4)
  tab.press_in("Ravensby", "enter")
  tab.press_in("Draw a trail with the keys", "enter")
  press_times(tab, "right", 20)
  expect tab.texts(css(".caption")) == ["42 miles, for teams of 6 or more"]
  tab.press("enter")
  expect tab.texts(css("aside h2")) == ["Otter Slide"] and tab.is_focused(css("aside"))

  // A bend makes the way longer, and Escape gives it up.
  tab.press_in("Draw a trail with the keys", "enter")
  press_times(tab, "down", 13)
  tab.press("space")
  press_times(tab, "right", 18)
  bent = numbers(tab, ".caption")[0]
  tab.press("escape")
  expect tab.count(css(".caption")) == 0 and tab.is_visible("3 of 7")

  tab.press_in("Otter Slide", "enter")
  tab.press_in("Draw a trail with the keys", "enter")
  press_times(tab, "down", 13)
  press_times(tab, "right", 18)
  expect numbers(tab, ".caption")[0] < bent - 5
  tab.press("enter")
  expect tab.texts(css("aside h2")) == ["Kettle Creek"] and tab.is_visible("4 of 7")
}

test "while a trail is drawn by keys, the arrows steer it, unless they're the browser's" {
  set_time_limit(10m)
  tab = Player(desktop).tab
  begin_trail_by_keys(tab, "Birch Point")
  expect leave_the_map_alone(tab, "right ".repeat(10))
  caption = tab.bounding_box(css(".caption"))
  expect (caption.x + caption.width / 2).is_near((104 + 20) * 800 / 150.0, 1)
  tab.press("alt+right")
  expect tab.bounding_box(css(".caption")) == caption

  tab.press("escape")
  expect tab.count(css(".caption")) == 0 and arrows_move_the_map(tab)
  open_card(tab, "Birch Point")
  tab.press_in("Trail to Tamarack", "tab")
  tab.press("enter")
  expect tab.texts(css("aside h2")) == ["6 bags for Port Ansel"]
}

test "a line that's refused stays to be put right, and then Enter builds it" {
  set_time_limit(10m)
  tab = Player(desktop).tab
  (before, caption) = (saved_text(tab), css(".caption"))
  begin_trail_by_keys(tab, "Birch Point")
  press_times(tab, "right", 20)
  press_times(tab, "down", 4)
  expect tab.texts(caption) == ["A cabin can't stand on ice"]
  tab.press("enter")
  expect tab.is_visible("A cabin can't stand on ice.") and saved_text(tab) == before
  expect tab.texts(caption) == ["A cabin can't stand on ice"]

  press_times(tab, "up", 10)
  expect tab.texts(caption) == ["50 miles, for teams of 6 or more"]
  tab.press("enter")
  expect card_title(tab) == "Otter Slide" and tab.count(caption) == 0
}

// ## Shortcuts

test "F and P each choose their pace, or go back to Play if it's chosen already" {
  set_time_limit(10m)
  tab = Player(desktop).tab
  for (key, pace) in [
    ("f", "Hurry"), ("p", "Pause"), ("p", "Play"), ("f", "Hurry"), ("f", "Play"),
  ] {
    tab.press(key)
    expect tab.attribute(pace, "aria-pressed") == "true"
  }
}
