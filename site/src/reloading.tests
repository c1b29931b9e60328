// These tests leave the page and come back to it. Nothing is drawn, so they're quicker.
import shading { vec2 }
import test_tabs { BrowserTab, css, open_blank_tab, wait }
import ./looking { drag }

with test_tabs

fn blank_tab() -> BrowserTab {
  tab = open_blank_tab()
  tab.add_gpu()
  tab.resize(960, 600)
  tab.set_gpu_drawing(false)
  tab
}

fn open_paused() -> BrowserTab {
  tab = blank_tab()
  tab.visit("/")
  wait(40ms)
  tab.click("Pause")
  tab
}

fn reload(tab: BrowserTab) {
  tab.reload()
  wait(40ms)
}

fn open_card(tab: BrowserTab, cabin: Str) {
  tab.press_in(css(".label button", text: cabin), "enter")
}

fn is_paused(tab: BrowserTab) -> Bool { tab.attribute("Pause", "aria-pressed") == "true" }

test "a team that's added while paused is there after a reload, and no time has passed" {
  set_time_limit(10m)
  tab = open_paused()
  expect tab.is_visible("131 dogs") and tab.is_visible("41 spare")
  open_card(tab, "Moose Lick")
  tab.click("Add 8 dogs")
  (names, statuses) = (tab.texts(css(".teams b")), tab.texts(css(".teams small")))
  expect statuses.any(status => status.starts_with("Asleep"))

  reload(tab)
  expect tab.is_visible("131 dogs") and tab.is_visible("33 spare") and tab.is_visible("57 mailbags")
  expect is_paused(tab)
  open_card(tab, "Moose Lick")
  expect tab.has_text(css("aside"), "3 of 6 beds taken")
  expect tab.texts(css(".teams b")) == names
    and Set.of(names.map(name => Text(name.cut(' ').0))).size == 3
  expect tab.texts(css(".teams small")) == statuses
}

type Order =
  | drag_a_trail
  | draw_by_keys
  | divide_a_trail
  | close_a_trail
  | close_a_cabin
  | keep_it_open
  | add_a_team
  | stand_it_down
  | hire_the_postmaster

fn give(tab: BrowserTab, order: Order) {
  match order {
    :drag_a_trail => drag(tab, [vec2(126, 20), vec2(166, 20)])
    :draw_by_keys => {
      open_card(tab, "Ravensby")
      tab.press_in("Draw a trail with the keys", "enter")
      for _ in 0..15 { tab.press("left") }
      tab.press("enter")
    }
    :divide_a_trail => {
      drag(tab, [vec2(86.5, 50)])
      tab.click("Build a cabin here")
    }
    :close_a_trail => {
      open_card(tab, "Tamarack")
      tab.press_in("Trail to Moose Lick", "enter")
      tab.click("Close this trail")
    }
    :close_a_cabin => press_on_card(tab, "Close this cabin")
    :keep_it_open => press_on_card(tab, "Keep this cabin open")
    :add_a_team => press_on_card(tab, "Add 4 dogs")
    :stand_it_down => press_on_card(tab, css(".teams li:last-child button"))
    :hire_the_postmaster => tab.click("Let the postmaster run things")
  }
}

fn press_on_card(tab: BrowserTab, button: Str) {
  open_card(tab, "Birch Point")
  tab.click(button)
}

// All that the page says of the valley: its labels, advice and ledger, and the cards of the cabins
// and of one trail.
fn all_that_shows(tab: BrowserTab) -> List<Text> {
  var shown = tab.texts(css(".label, .masthead, .ledger"))
  for cabin in tab.texts(css(".label button")) {
    open_card(tab, cabin)
    shown.append(tab.texts(css("aside, .leaving")))
  }

  open_card(tab, "Tamarack")
  tab.press_in("Trail to Moose Lick", "enter")
  shown + tab.texts(css("aside"))
}

test "every kind of order that's given while paused outlasts a reload" {
  set_time_limit(10m)
  tab = open_paused()
  var before = all_that_shows(tab)
  for order in Order.all {
    give(tab, order)
    after = all_that_shows(tab)
    expect after != before
    reload(tab)
    expect all_that_shows(tab) == after
    before = after
  }
}
