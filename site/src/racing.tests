// These tests hold teams and race serum on the page.
import test_tabs { BrowserTab, css, wait }
import ./looking { blank_tab }

with test_tabs

fn open_paused() -> BrowserTab {
  tab = blank_tab()
  tab.visit("/")
  wait(40ms)
  tab.click("Pause")
  tab
}

fn open_card(tab: BrowserTab, cabin: Str) {
  tab.press_in(css(".label button", text: cabin), "enter")
}

fn count_held(tab: BrowserTab) -> Int { tab.count(css(".hold", text: "Release")) }

test "a team is held and released on its card, and can't be held while it's to go" {
  set_time_limit(10m)
  tab = open_paused()
  open_card(tab, "Moose Lick")
  tab.click("Add 8 dogs")
  hold = css(".teams li:last-child .hold")
  for status in ["Held for serum", "Fresh and ready", "Held for serum"] {
    tab.press_in(hold, "enter")
    expect tab.texts(css(".teams li:last-child small")) == [status]
  }

  tab.click(css(".teams li:last-child .stand-down"))
  expect count_held(tab) == 0 and tab.is_disabled(hold)
  tab.click(css(".teams li:last-child .stand-down"))
  for k in 1..=3 { tab.click(css(".teams li:nth-child({k}) .hold")) }
  expect count_held(tab) == 3

  tab.click("Close this cabin")
  expect count_held(tab) == 0 and tab.count(css(".hold:disabled")) == 3
  tab.click("Keep this cabin open")
  expect count_held(tab) == 0 and tab.count(css(".hold:disabled")) == 0
}
