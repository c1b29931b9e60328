// These tests change the sizes of teams on the page.
import shading { vec2 }
import test_tabs { BrowserTab, css, wait }
import ./helpers/tabs { drag, open_card, open_paused, reload, tab_to_and_press, ways }
import ./land/towns { Town }

with test_tabs

// A team is given by its place on the card, counting from 1.
fn press(tab: BrowserTab, place: Int, button: Str) {
  tab.click(css(".teams li:nth-child({place}) .{button}"))
}

// Its name and its status, and then whichever of its two buttons for size can be pressed.
fn row(tab: BrowserTab, place: Int) -> List<Text> {
  tab.texts(css(".teams li:nth-child({place}) :is(b, small, .size button:enabled, .size span)"))
}

fn add_team(tab: BrowserTab, cabin: Str, dogs: Int) -> Int {
  open_card(tab, cabin)
  tab.click("Add {dogs} dogs")
  tab.count(css(".teams li"))
}

fn has_spare(tab: BrowserTab, dogs: Int) -> Bool {
  tab.is_visible("131 dogs") and tab.is_visible("{dogs} spare")
}

test "a team steps through 4, 6 and 8 while paused, and is as it was left after a reload" {
  set_time_limit(10m)
  tab = open_paused()
  expect add_team(tab, "Port Ansel", 4) == 3 and has_spare(tab, 37)
  expect row(tab, 3) == ["Yukon's team of 4", "Fresh and ready", "2 more dogs"]
  for _ in 0..2 { press(tab, 3, "more") }
  expect row(tab, 3) == ["Yukon's team of 8", "Fresh and ready", "2 fewer dogs"]
  expect has_spare(tab, 33)

  press(tab, 3, "fewer")
  left = tab.texts(css("aside li, .ledger"))
  reload(tab)
  open_card(tab, "Port Ansel")
  expect row(tab, 3) == ["Yukon's team of 6", "Fresh and ready", "2 more dogs", "2 fewer dogs"]
  expect has_spare(tab, 35) and tab.texts(css("aside li, .ledger")) == left
}

test "the panel counts a held team only while it's large enough for the serum" {
  set_time_limit(10m)
  tab = open_paused()
  place = add_team(tab, "Halfway House", 4)
  all_three = "No held team ready at Port Ansel, Halfway House and Birch Point."
  for (button, way) in [
    ("hold", all_three),
    ("more", "No held team ready at Port Ansel and Birch Point."),
    ("fewer", all_three),
  ] {
    open_card(tab, "Halfway House")
    press(tab, place, button)
    expect ways(tab)[0] == way
  }
}

test "a long trail's warnings and the way to Tamarack follow a team's size while paused" {
  set_time_limit(10m)
  tab = open_paused()
  drag(tab, [Town.ansel.at, vec2(82, 86)])
  open_card(tab, "Moose Lick")
  tab.press_in("Trail to Port Ansel", "enter")
  expect tab.has_text(css("aside"), "58 miles")
  place = add_team(tab, "Port Ansel", 6)
  warnings = css(".label", showing: "needs a larger team")
  before = (tab.texts(warnings), ways(tab)[1])
  expect before.0 == ["needs a larger team Port Ansel", "needs a larger team Moose Lick"]
  expect before.1 == "No held team ready at Port Ansel, Halfway House and Moose Lick."

  open_card(tab, "Port Ansel")
  press(tab, place, "more")
  expect tab.count(warnings) == 0
  expect ways(tab)[1] == "No held team ready at Port Ansel and Moose Lick."

  open_card(tab, "Port Ansel")
  press(tab, place, "fewer")
  expect (tab.texts(warnings), ways(tab)[1]) == before
}

test "more needs two spare dogs, and no free bed" {
  set_time_limit(10m)
  tab = open_paused()
  for dogs in [8, 8, 6] { _ = add_team(tab, "Halfway House", dogs) }
  for _ in 0..3 { _ = add_team(tab, "Port Ansel", 6) }
  expect has_spare(tab, 1)
  for cabin in [
    "Ravensby", "Tamarack", "Halfway House", "Birch Point", "Moose Lick", "Port Ansel",
  ] {
    open_card(tab, cabin)
    expect tab.count(css(".more:disabled")) == tab.count(css(".teams li")) > 0
  }

  press(tab, 4, "fewer")
  expect has_spare(tab, 3)
  open_card(tab, "Halfway House")
  expect tab.has_text(css("aside"), "6 of 6 beds taken")
  press(tab, 6, "more")
  expect row(tab, 6)[0].ends_with("team of 8") and has_spare(tab, 1)
}

test "neither button works while a team is to stand down or its cabin is closing" {
  set_time_limit(10m)
  tab = open_paused()
  place = add_team(tab, "Moose Lick", 6)
  both: List<Text> = ["2 more dogs", "2 fewer dogs"]
  press(tab, place, "stand-down")
  expect row(tab, place)[2..].is_empty()
  press(tab, place, "stand-down")
  expect row(tab, place)[2..] == both
  tab.click("Close this cabin")
  expect row(tab, place)[2..].is_empty()
  tab.click("Keep this cabin open")
  expect row(tab, place)[2..] == both
}

test "a team that's out or asleep can be resized, and its card says if it needs every dog" {
  set_time_limit(10m)
  tab = open_paused()
  open_card(tab, "Birch Point")
  for place in [1, 3] { press(tab, place, "fewer") }
  expect row(tab, 1) == ["Aspen's team of 4", "Coming home with 6 bags", "2 more dogs"]
  expect row(tab, 3) == ["Misty's team of 4", "Asleep, 4 s to go", "2 more dogs"]
  expect row(tab, 2) == [
    "Bruno's team of 6",
    "To Tamarack with 4 bags",
    "2 more dogs",
    "Needs every dog to get home",
  ]

  press(tab, 2, "more")
  expect row(tab, 2) == ["Bruno's team of 8", "To Tamarack with 4 bags", "2 fewer dogs"]
}

test "at 390 by 780, the keys alone can change a team's size, and keep their place" {
  set_time_limit(10m)
  tab = open_paused()
  tab.resize(390, 780)
  wait(40ms)
  _ = add_team(tab, "Port Ansel", 4)
  tab_to_and_press(tab, "2 more dogs for Yukon's team of 4")
  tab.press("enter")
  expect row(tab, 3)[0] == "Yukon's team of 8" and not tab.overflows_horizontally(css("aside"))

  // That button is now disabled, and the other is next.
  tab.press("tab")
  expect tab.is_focused("2 fewer dogs for Yukon's team of 8")
  for _ in 0..3 { tab.press("enter") }
  expect row(tab, 3)[0] == "Yukon's team of 4" and tab.count(css(".leaving")) == 0
  expect tab.texts(css(".teams li:last-child .stand-down")) == ["Stand down"]

  tab.press("?")
  expect tab.has_text(css("dialog"), "2 more dogs or 2 fewer dogs")
}
