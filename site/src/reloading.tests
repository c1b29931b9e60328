// These tests leave the page and come back to it. Nothing is drawn, so they're quicker.
import shading { vec2 }
import test_tabs { BrowserTab, css, open_blank_tab, wait }
import ./looking { drag }

with test_tabs

fn blank_tab() -> BrowserTab {
  tab = open_blank_tab()
  tab.add_gpu()
  tab.resize(960, 600)
  tab.set_gpu_drawing(false)
  tab
}

fn open_paused() -> BrowserTab {
  tab = blank_tab()
  tab.visit("/")
  wait(40ms)
  tab.click("Pause")
  tab
}

fn reload(tab: BrowserTab) {
  tab.reload()
  wait(40ms)
}

fn open_card(tab: BrowserTab, cabin: Str) {
  tab.press_in(css(".label button", text: cabin), "enter")
}

fn is_paused(tab: BrowserTab) -> Bool { tab.attribute("Pause", "aria-pressed") == "true" }

test "a team that's added while paused is there after a reload, and no time has passed" {
  set_time_limit(10m)
  tab = open_paused()
  expect tab.is_visible("131 dogs") and tab.is_visible("41 spare")
  open_card(tab, "Moose Lick")
  tab.click("Add 8 dogs")
  (names, statuses) = (tab.texts(css(".teams b")), tab.texts(css(".teams small")))
  expect statuses.any(status => status.starts_with("Asleep"))

  reload(tab)
  expect tab.is_visible("131 dogs") and tab.is_visible("33 spare") and tab.is_visible("57 mailbags")
  expect is_paused(tab)
  open_card(tab, "Moose Lick")
  expect tab.has_text(css("aside"), "3 of 6 beds taken")
  expect tab.texts(css(".teams b")) == names
    and Set.of(names.map(name => Text(name.cut(' ').0))).size == 3
  expect tab.texts(css(".teams small")) == statuses
}
