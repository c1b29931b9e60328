// Tests of the serum panel, and of runs that are made from it.
import shading { vec2 }
import test_tabs { BrowserTab, TestColor, css, wait }
import ./helpers/pictures { count_near, redraw }
import ./helpers/tabs {
  blank_tab, count_held, drag, hurry, open_card, open_page, open_paused, open_runs, reload,
  tab_to_and_press, ways,
}
import ./helpers/worlds { halfway_house }
import ./land/towns { Town }
import ./scene/lots
import ./valley { Valley }

with test_tabs

// ## The panel

fn best_times(tab: BrowserTab) -> List<Text> {
  open_runs(tab)
  tab.texts(css(".runs td:nth-child(4)"))
}

fn holds(tab: BrowserTab) -> Text {
  open_runs(tab)
  tab.texts(css(".holds p"))[0]
}

fn clock(tab: BrowserTab) -> List<Text> { tab.texts(css("[role=timer]")) }

// Each cabin is opened from the panel, which comes back when its card is put away.
fn hold_teams_for_ravensby(tab: BrowserTab) {
  open_runs(tab)
  for cabin in ["Port Ansel", "Halfway House", "Birch Point"] {
    tab.click(css(".way:nth-child(2) button", text: cabin))
    tab.click("Add 8 dogs")
    tab.click(css(".teams li:last-child .hold"))
    tab.click("Put the card away")
  }
}

fn is_near_the_middle(tab: BrowserTab, cabin: Str) -> Bool {
  box = tab.bounding_box(css(".label", showing: cabin))
  (box.x + box.width / 2 - 480).abs() < 200
}

const no_route = "No route from Port Ansel."

test "three held teams take serum to Ravensby on time, and the panel follows it all" {
  set_time_limit(10m)
  tab = open_paused()
  expect ways(tab) == [
    "No held team ready at Port Ansel, Halfway House and Birch Point.",
    "No held team ready at Port Ansel, Halfway House and Moose Lick.",
    no_route,
    no_route,
    no_route,
    no_route,
  ]
  expect tab.texts(css(".runs tbody tr:not(.way)")) == [
    "Ravensby 45 s 35 s none Send",
    "Tamarack 42 s 30 s none Send",
    "Coldfoot 30 s 26 s none Send",
    "Kettle Creek 70 s 50 s none Send",
    "Wolverine 110 s 90 s none Send",
    "Last Chance 110 s 75 s none Send",
  ]

  hold_teams_for_ravensby(tab)
  expect ways(tab)[..2]
    == ["A held team is ready at every cabin.", "No held team ready at Moose Lick."]
  expect holds(tab) == "3 teams on hold" and tab.is_visible("17 spare")
  expect tab.is_visible("57 mailbags") and clock(tab).is_empty()
  tab.click("Send to Ravensby")
  expect tab.is_visible("63 mailbags") and clock(tab) == ["Serum for Ravensby: 0 s"]

  tab.click("Follow the serum")
  expect tab.texts(css("aside h2")) == ["Serum for Ravensby"]
  for key in ["+", "+"] { tab.press_in(css("canvas"), key) }
  wait(3s)
  expect is_near_the_middle(tab, "Port Ansel") and not is_near_the_middle(tab, "Ravensby")
  hurry(tab, 42)
  expect is_near_the_middle(tab, "Ravensby")
  expect tab.texts(css(".toast")) == ["The serum reached Ravensby in 40 s: on time. ×"]
  expect best_times(tab)[..2] == ["40 s on time", "none"] and holds(tab) == "0 teams on hold"
  expect clock(tab).is_empty()
}

test "Send says why it's refused, and stranded serum arrives late once it has a trail" {
  set_time_limit(10m)
  tab = open_paused()
  open_runs(tab)
  tab.click("Send to Kettle Creek")
  expect tab.is_visible("There's no route from Port Ansel to Kettle Creek.")
  expect tab.is_visible("57 mailbags")

  hold_teams_for_ravensby(tab)
  tab.click("Send to Ravensby")
  hurry(tab, 5)
  open_card(tab, "Birch Point")
  tab.press_in("Trail to Ravensby", "enter")
  tab.click("Close this trail")
  hurry(tab, 55)
  expect tab.texts(css(".label", showing: "Halfway House")) == ["mail stranded Halfway House"]
  expect clock(tab) == ["Serum for Ravensby: 60 s"] and ways(tab)[0] == no_route
  tab.click("Send to Tamarack")
  expect tab.is_visible("Serum is already out, and no more can be sent until it's delivered.")

  drag(tab, [vec2(104, 48), vec2(126, 20)])
  hurry(tab, 30)
  expect tab.is_visible("The serum reached Ravensby in 88 s: late.")
    and best_times(tab)[0] == "88 s late"
}

test "Release all lifts the warning on mail that only held teams could take" {
  set_time_limit(10m)
  tab = open_paused()
  for cabin in ["Port Ansel", "Halfway House"] {
    open_card(tab, cabin)
    for k in 1..=tab.count(css(".teams li")) { tab.click(css(".teams li:nth-child({k}) .hold")) }
    hurry(tab, 120)
    expect tab.texts(css(".teams small")).all(status => status == "Held for serum")
  }

  label = css(".label", showing: "Port Ansel")
  expect tab.texts(label) == ["mail waiting: teams on hold Port Ansel"]
  expect tab.has_text(css(".masthead"), "which is held at Port Ansel.")
  expect holds(tab) == "5 teams on hold"
  tab.click("Release all")
  expect not tab.has_text(label, "on hold") and holds(tab) == "0 teams on hold"
}

test "holds, a run and best times outlast a reload, and Start again clears them" {
  set_time_limit(10m)
  tab = open_paused()
  hold_teams_for_ravensby(tab)
  tab.click("Send to Ravensby")
  hurry(tab, 20)
  for seconds in [22, 0] {
    shown = (clock(tab), ways(tab), holds(tab), best_times(tab))
    expect shown.0.size == 1 and shown.2 == "1 team on hold"
    reload(tab)
    expect (clock(tab), ways(tab), holds(tab), best_times(tab)) == shown
    if seconds == 0 { break }

    hurry(tab, seconds)
    expect best_times(tab)[0] == "40 s on time"
    tab.click("Send to Tamarack")
    open_card(tab, "Moose Lick")
    tab.click(css(".teams li:last-child .hold"))
  }

  tab.click("Start again")
  tab.click("Yes, start again")
  expect clock(tab).is_empty() and holds(tab) == "0 teams on hold" and best_times(tab)[0] == "none"
}

test "teams of 6 that are held and given 2 more take serum to Ravensby on time" {
  set_time_limit(10m)
  tab = open_paused()
  for cabin in ["Port Ansel", "Halfway House", "Birch Point"] {
    open_card(tab, cabin)
    tab.click("Add 6 dogs")
    for button in ["hold", "more"] { tab.click(css(".teams li:last-child .{button}")) }
    expect tab.texts(css(".teams li:last-child small")) == ["Held for serum"]
  }

  expect holds(tab) == "3 teams on hold" and tab.is_visible("17 spare")
  tab.click("Send to Ravensby")
  hurry(tab, 42)
  expect tab.is_visible("The serum reached Ravensby in 40 s: on time.")
  expect best_times(tab)[0] == "40 s on time"
}

test "each best time is marked gold, on time or late in words, by its own town's limits" {
  set_time_limit(10m)
  (ravensby, marked) = each((35, "35 s gold"), (46, "46 s late"))
  times = "[\"ravensby\",{ravensby}],[\"tamarack\",35],[\"coldfoot\",35],[\"last_chance\",110]"
  tab = blank_tab()
  tab.store(:local, "valley", Valley(1).save().replace(`"best_times":[`, "\"best_times\":[{times}"))
  tab.visit("/")
  wait(40ms)
  expect best_times(tab) == [marked, "35 s on time", "35 s late", "none", "none", "110 s on time"]
  expect not tab.overflows_horizontally(css(".runs"))
    and not tab.overflows_horizontally(css("aside"))
}

// ## On the map

fn is_cross_red(color: TestColor) -> Bool { color.r > 230 and color.g < 50 and color.b < 50 }

fn is_held_pink(color: TestColor) -> Bool { color.r > 235 and color.g < 175 and color.b > 225 }

test "serum flies a red cross over a crowded yard, and held teams are pink at home and away" {
  set_time_limit(10m)
  (tab, opening) = (open_page(with_picture: true), Valley(1))
  tab.click("Pause")
  banner = Town.ansel.at - vec2(0, 5)
  bed = lots.around(halfway_house, opening.world.network).beds[0]
  musher = opening.scenery.troupe.crews.get(opening.world.service.teams[8].id)?.musher.at
    else panic("that's Halfway House's second team")
  expect count_near(tab, banner, 12, is_cross_red) == 0
  expect [bed, musher].all(at => count_near(tab, at, 8, is_held_pink) == 0)

  open_card(tab, "Halfway House")
  for k in 1..=2 { tab.click(css(".teams li:nth-child({k}) .hold")) }
  open_runs(tab)
  tab.click("Send to Ravensby")
  wait(40ms)
  redraw(tab)
  expect count_near(tab, banner, 12, is_cross_red) > 15
  expect [bed, musher].all(at => count_near(tab, at, 8, is_held_pink) > 8)
}

// ## With only a keyboard, on a phone

test "at 390 by 780, the keys alone can hold, release, send and follow, with the clock in sight" {
  set_time_limit(10m)
  tab = open_paused()
  tab.resize(390, 780)
  wait(40ms)
  tab.press("s")
  expect tab.is_focused(css("aside")) and not tab.overflows_horizontally(css(".runs"))
  tab.press_in(css(".way:nth-child(2) button", text: "Port Ansel"), "enter")
  tab_to_and_press(tab, "Hold Togo's team of 6")
  expect count_held(tab) == 1 and not tab.overflows_horizontally(css("aside"))

  tab.press("escape")
  expect tab.is_focused(css("aside")) and holds(tab) == "1 team on hold"
  tab_to_and_press(tab, "Release all")
  expect holds(tab) == "0 teams on hold"
  tab_to_and_press(tab, "Send to Tamarack")
  tab_to_and_press(tab, "Send to Last Chance")
  expect not tab.bounding_box(css(".serum-clock")).overlaps(tab.bounding_box(css("aside")))

  tab.press("escape")
  expect tab.count(css("aside")) == 0 and tab.is_focused("Serum runs")
  tab_to_and_press(tab, "Follow the serum")
  expect tab.texts(css("aside h2")) == ["Serum for Tamarack"]

  tab.press("?")
  expect tab.bounding_box(css("dialog h2")).y > 0
  expect tab.has_text(css("dialog"), "races serum from Port Ansel")
  expect tab.has_text(css("dialog"), "Hold a team")
    and not tab.overflows_horizontally(css("dialog"))
}
