// These tests leave the page and come back to it. Nothing is drawn, so they're quicker.
import json
import shading { vec2 }
import test_tabs { BrowserTab, css, wait }
import ./helpers/tabs {
  begin_trail_by_keys, blank_tab, drag, open_card, open_page, open_paused, press_times, reload,
  saved_text, saved_valley,
}
import ./valley { Damage, Valley }

with test_tabs

fn is_paused(tab: BrowserTab) -> Bool { tab.attribute("Pause", "aria-pressed") == "true" }

test "a team that's added while paused is there after a reload, and no time has passed" {
  set_time_limit(10m)
  tab = open_paused()
  expect tab.is_visible("131 dogs") and tab.is_visible("41 spare")
  open_card(tab, "Moose Lick")
  tab.click("Add 8 dogs")
  (names, statuses) = (tab.texts(css(".teams b")), tab.texts(css(".teams small")))
  expect statuses.any(status => status.starts_with("Asleep"))

  reload(tab)
  expect tab.is_visible("131 dogs") and tab.is_visible("33 spare") and tab.is_visible("57 mailbags")
  expect is_paused(tab)
  open_card(tab, "Moose Lick")
  expect tab.has_text(css("aside"), "3 of 6 beds taken")
  expect tab.texts(css(".teams b")) == names
    and Set.of(names.map(name => Text(name.cut(' ').0))).size == 3
  expect tab.texts(css(".teams small")) == statuses
}

type Order =
  | drag_a_trail
  | draw_by_keys
  | divide_a_trail
  | close_a_trail
  | close_a_cabin
  | keep_it_open
  | add_a_team
  | stand_it_down
  | hire_the_postmaster

fn give(tab: BrowserTab, order: Order) {
  match order {
    :drag_a_trail => drag(tab, [vec2(126, 20), vec2(166, 20)])
    :draw_by_keys => {
      begin_trail_by_keys(tab, "Ravensby")
      press_times(tab, "left", 15)
      tab.press("enter")
    }
    :divide_a_trail => {
      drag(tab, [vec2(86.5, 50)])
      tab.click("Build a cabin here")
    }
    :close_a_trail => {
      open_card(tab, "Tamarack")
      tab.press_in("Trail to Moose Lick", "enter")
      tab.click("Close this trail")
    }
    :close_a_cabin => press_on_card(tab, "Close this cabin")
    :keep_it_open => press_on_card(tab, "Keep this cabin open")
    :add_a_team => press_on_card(tab, "Add 4 dogs")
    :stand_it_down => press_on_card(tab, css(".teams li:last-child .stand-down"))
    :hire_the_postmaster => tab.click("Let the postmaster run things")
  }
}

fn press_on_card(tab: BrowserTab, button: Str) {
  open_card(tab, "Birch Point")
  tab.click(button)
}

// All that the page says of the valley: its labels, advice and ledger, and the cards of the cabins
// and of one trail.
fn all_that_shows(tab: BrowserTab) -> List<Text> {
  var shown = tab.texts(css(".label, .masthead, .ledger"))
  for cabin in tab.texts(css(".label button")) {
    open_card(tab, cabin)
    shown.append(tab.texts(css("aside, .leaving")))
  }

  open_card(tab, "Tamarack")
  tab.press_in("Trail to Moose Lick", "enter")
  shown + tab.texts(css("aside"))
}

test "every kind of order that's given while paused outlasts a reload" {
  set_time_limit(10m)
  tab = open_paused()
  var before = all_that_shows(tab)
  for order in Order.all {
    give(tab, order)
    after = all_that_shows(tab)
    expect after != before
    reload(tab)
    expect all_that_shows(tab) == after
    before = after
  }
}

test "the pace and the postmaster are kept, and no time passes while the page is shut" {
  set_time_limit(10m)
  first = open_paused()
  first.click("Let the postmaster run things")
  first.click("Hurry")
  left_at = saved_valley(first).world.service.now
  first.close()
  wait(1h)

  tab = open_page()
  expect tab.attribute("Hurry", "aria-pressed") == "true"
  expect tab.is_checked("Let the postmaster run things")
  tab.click("Pause")
  expect 0 <= saved_valley(tab).world.service.now - left_at < 30
}

test "a valley that's running is never more than five seconds ahead of its save" {
  set_time_limit(10m)
  tab = open_paused()
  tab.set_frame_rate(4)
  tab.click("Play")
  start = saved_valley(tab).world.service.now
  for second in 1..=12 {
    wait(1s)
    expect saved_valley(tab).world.service.now > start + (second - 5) * 60
  }

  // The page has played the same game as this, through a save that it read for itself.
  reload(tab)
  wait(10s)
  tab.click("Pause")
  var steady = Valley(1)
  shown = saved_valley(tab).world
  while steady.world.service.now < shown.service.now { _ = steady.world.tick() }
  expect json.encode(shown.saved()) == json.encode(steady.world.saved())
}

test "a long wait reads the same after a reload" {
  set_time_limit(10m)
  tab = open_paused()
  for cabin in tab.texts(css(".label button")) {
    open_card(tab, cabin)
    for k in 1..tab.count(css(".teams li")) {
      tab.click(css(".teams li:nth-child({k + 1}) .stand-down"))
    }
  }

  tab.set_frame_rate(4)
  tab.click("Hurry")
  wait(100s)
  tab.click("Pause")
  tab.set_frame_rate(60)
  for _ in 0..2 {
    expect tab.texts(css(".label", showing: "Moose Lick")) == ["1 sled waiting, 2 min Moose Lick"]
    expect tab.is_visible("Mail is waiting at Moose Lick. Click it and add a team.")
    open_card(tab, "Moose Lick")
    tab.press_in("5 bags for Port Ansel", "enter")
    expect tab.texts(css("aside p"))[..2] == [
      "It's waiting for fresh dogs at Moose Lick.",
      "The only ready team there, Yukon's team of 6, brought it in, and so can't take it on.",
    ]
    reload(tab)
  }
}

test "the page refuses a damaged save, says so, and opens the first valley" {
  set_time_limit(10m)
  refusal = "The save couldn't be used, so this is the first valley."
  tab = open_paused()
  give(tab, :add_a_team)
  good = saved_text(tab)
  reload(tab)
  expect tab.is_visible("37 spare") and not tab.is_visible(refusal)

  for damage in Damage.all {
    tab.store(:local, "valley", valley.damaged(good, damage))
    reload(tab)
    expect tab.is_visible(refusal) and tab.is_visible("131 dogs") and tab.is_visible("41 spare")
  }
}

test "while the browser can't save, the game goes on and says so, and then it catches up" {
  set_time_limit(10m)
  warning = "The valley isn't being saved, since this browser won't keep it."
  tab = open_paused()
  expect not tab.is_visible(warning)
  tab.set_storage_full(true)
  give(tab, :add_a_team)
  expect tab.is_visible(warning) and tab.is_visible("37 spare")

  tab.set_frame_rate(4)
  tab.click("Play")
  wait(20s)
  tab.click("Pause")
  expect tab.is_visible(warning) and not tab.is_visible("57 mailbags")

  tab.set_storage_full(false)
  wait(5s)
  expect not tab.is_visible(warning)
  ledger = tab.texts(css(".ledger"))
  tab.set_frame_rate(60)
  reload(tab)
  expect tab.texts(css(".ledger")) == ledger
}

test "starting again asks first, and then replaces the save" {
  set_time_limit(10m)
  tab = open_paused()
  open_card(tab, "Moose Lick")
  tab.click("Add 8 dogs")
  before = saved_text(tab)
  tab.click("Start again")
  tab.click("Keep this valley")
  expect tab.has_text(css("aside"), "3 of 6 beds taken") and saved_text(tab) == before

  // The card that's open is of a cabin that the first valley doesn't have.
  give(tab, :drag_a_trail)
  tab.click("Start again")
  tab.click("Yes, start again")
  expect saved_text(tab) == Valley(1).save() and tab.count(css("aside")) == 0
  for _ in 0..2 {
    open_card(tab, "Moose Lick")
    expect tab.has_text(css("aside"), "2 of 6 beds taken") and not tab.is_visible("Otter Slide")
    reload(tab)
  }
}

// ## Two tabs

const stopped = "The valley is open elsewhere"

test "a second tab stops the first, which never saves over it" {
  set_time_limit(10m)
  first = open_paused()
  first.set_frame_rate(4)
  first.click("Play")
  wait(3s)
  expect not first.is_visible(stopped)

  second = open_page()
  expect first.is_visible(stopped) and not second.is_visible(stopped)
  ledger = first.texts(css(".ledger"))
  give(second, :drag_a_trail)
  left = saved_text(second)
  second.close()

  // Its dialog stays, and the keys that still reach the page change nothing.
  for key in ["escape", "escape", "f"] { first.press(key) }
  wait(10s)
  expect first.is_visible(stopped) and first.texts(css(".ledger")) == ledger
  expect saved_text(first) == left

  first.set_frame_rate(60)
  reload(first)
  expect first.is_visible("Otter Slide") and not first.is_visible(stopped)
}

test "a tab that never heard of a later one still doesn't save over it" {
  set_time_limit(10m)
  tab = open_paused()
  before = saved_text(tab)
  tab.store(:local, "valley holder", "a later tab", is_heard: false)
  if each(true, false) { tab.click("Hurry") } else { wait(3s) }
  expect tab.is_visible(stopped) and saved_text(tab) == before
}

test "of three tabs that are opened at once, just the last goes on" {
  set_time_limit(10m)
  tabs = [blank_tab(), blank_tab(), blank_tab()]
  for tab in tabs {
    tab.set_frame_rate(4)
    tab.visit("/")
  }

  wait(5s)
  expect tabs.map(tab => tab.is_visible(stopped)) == [true, true, false]
}

test "a tab that's opened while the browser can't save takes over once it can" {
  set_time_limit(10m)
  first = open_paused()
  first.set_storage_full(true)
  second = open_page()
  second.set_storage_full(true)
  give(second, :add_a_team)
  expect second.count(css(".unsaved")) == 1 and not second.is_visible(stopped)

  for tab in [first, second] { tab.set_storage_full(false) }
  wait(3s)
  expect first.is_visible(stopped) and saved_valley(second).world.service.spare_dogs == 37
}
