// These tests check where the arrows, + and − move the map, and where they leave it alone.
import test_tabs { BrowserTab, css, wait }
import ./helpers/tabs { Player, desktop, open_card }

with test_tabs

// Where two names are across the window, which says how the map is placed and zoomed.
fn placing(tab: BrowserTab) -> List<F64> {
  ["Port Ansel", "Ravensby"].map(town => {
    box = tab.bounding_box(css(".label", showing: town))
    (box.x + box.width / 2).round()
  })
}

fn placings_after(tab: BrowserTab, keys: Str) -> List<List<F64>> {
  keys.words().list().map(key => {
    tab.press(key)
    placing(tab)
  })
}

test "after a click on Pause, or a name and then Escape, the keys move the map as they do on it" {
  set_time_limit(10m)
  player = Player(desktop)
  (tab, start) = (player.tab, placing(player.tab))
  after_pause = placings_after(tab, "+ right -")
  expect after_pause[0] != start

  tab.reload()
  wait(300ms)
  player.press(css(".label button", text: "Halfway House"))
  tab.press("escape")
  expect placings_after(tab, "+ right -") == after_pause

  tab.reload()
  wait(300ms)
  expect tab.is_focused(css("canvas")) and placings_after(tab, "+ right -") == after_pause
}

// The first key makes room for the second, which moves the map by a tenth of the window.
fn arrows_move_the_map(tab: BrowserTab) -> Bool {
  placings = placings_after(tab, "left right")
  moved = placings[0][0] - placings[1][0]
  expect moved == 0 or moved.is_near(128, 1)
  moved != 0
}

fn leave_the_map_alone(tab: BrowserTab, keys: Str) -> Bool {
  start = placing(tab)
  placings_after(tab, keys).all(it => it == start)
}

test "at every stop of the Tab key, the arrows move the map unless it's in the card or the panel" {
  set_time_limit(10m)
  player = Player(desktop)
  tab = player.tab
  tab.press("s")
  tab.press_in("Send to Ravensby", "enter")
  tab.press_in("Send to Last Chance", "enter")
  if each(false, true) { open_card(tab, "Coldfoot") }
  tab.focus(css("canvas"))
  var inside = 0, outside = 0
  while not tab.is_focused("How it works") {
    tab.press("tab")
    is_in_card = tab.count(css("aside:focus-within")) == 1
    expect arrows_move_the_map(tab) == not is_in_card
    if is_in_card { inside += 1 } else { outside += 1 }
  }

  expect inside >= 5 and outside >= 20
}

test "the arrows move the map after a click anywhere but on a card, which keeps them" {
  set_time_limit(10m)
  player = Player(desktop)
  tab = player.tab
  switch = "Let the postmaster run things"
  for target in ["Zoom in", "Zoom out", switch, switch, css("#dogs"), "Pause"] {
    player.press(target)
    expect arrows_move_the_map(tab)
  }

  for (opener, inside) in [("Serum runs", css("aside h2")), ("Ravensby", "Add 4 dogs")] {
    for target in [opener, inside] {
      player.press(target)
      expect leave_the_map_alone(tab, "left right up down + -")
    }

    player.press("Pause")
    expect tab.count(css("aside")) == 1 and arrows_move_the_map(tab)
    tab.press("escape")
  }

  open_card(tab, "Ravensby")
  player.press("Put the card away")
  expect arrows_move_the_map(tab)

  // This button is then disabled, and the arrows have no room until + has made some.
  player.press("Show all")
  tab.press("+")
  expect arrows_move_the_map(tab)
}

test "an open dialog keeps the keys from the map, and so does a key of the browser's" {
  set_time_limit(10m)
  player = Player(desktop)
  tab = player.tab
  for opener in ["How it works", "Start again"] {
    player.press(opener)
    expect leave_the_map_alone(tab, "left right + -")
    tab.press("escape")
    expect tab.count(css("dialog[open]")) == 0 and arrows_move_the_map(tab)
  }

  expect leave_the_map_alone(tab, "ctrl+= ctrl+- meta+left alt+right")
}

test "while a trail is drawn by keys, the arrows steer it, unless they're the browser's" {
  set_time_limit(10m)
  tab = Player(desktop).tab
  open_card(tab, "Birch Point")
  tab.press_in("Draw a trail with the keys", "enter")
  expect leave_the_map_alone(tab, "right ".repeat(10))
  caption = tab.bounding_box(css(".caption"))
  expect (caption.x + caption.width / 2).is_near((104 + 20) * 800 / 150.0, 1)
  tab.press("alt+right")
  expect tab.bounding_box(css(".caption")) == caption

  tab.press("escape")
  expect tab.count(css(".caption")) == 0 and arrows_move_the_map(tab)
  open_card(tab, "Birch Point")
  tab.press_in("Trail to Tamarack", "tab")
  tab.press("enter")
  expect tab.texts(css("aside h2")) == ["6 bags for Port Ansel"]
}
