// These tests check that the panels and what's on the map keep out of each other's way.
import test_tabs { BoundingBox, BrowserTab, css }
import ./helpers/tabs { Device, desktop, is_inside, narrow_window, open_card, open_page }
import ./land/towns { Town }
import ./scene/lots
import ./world { World }

with test_tabs

fn expect_no_label_below_the_ledger(tab: BrowserTab, height: Int) {
  ledger = tab.bounding_box(css(".ledger"))
  for label in tab.bounding_boxes(css(".label, .signal")) {
    expect label.y + label.height <= ledger.y + ledger.height or label.y >= F64(height)
  }
}

test "no label peeks out below the ledger on the first screen" {
  set_time_limit(10m)
  expect_no_label_below_the_ledger(open_page(device: desktop), 800)
}

test "no label peeks out below the ledger, in any window and wherever the map is dragged" {
  set_time_limit(10m)
  (width, height) = each((1280, 800), (800, 600), (390, 800))
  tab = open_page(device: Device { width, height })
  tab.press("p")
  tab.press("+")
  tab.point_at(css("canvas"), 5, 150)
  tab.pointer_down()
  for step in 0..25 {
    tab.point_at(css("canvas"), 5, 150 + F64(step) * 13)
    expect_no_label_below_the_ledger(tab, height)
  }
}

// The pixel at the foot of a town's label, which is 14.6 miles above its yard.
fn label_foot(tab: BrowserTab, town: Town) -> (F64, F64) {
  box = tab.bounding_box(css(".label", showing: town.title))
  (box.x + box.width / 2, box.y + box.height)
}

// It takes in the label, the yard, and every bed and house that the town could come to have.
fn box_round(tab: BrowserTab, town: Town) -> BoundingBox {
  miles_apart = F64(Town.wolverine.at.x - Town.ansel.at.x)
  scale = (label_foot(tab, :wolverine).0 - label_foot(tab, :ansel).0) / miles_apart
  room = lots.around(town.cabin(), World(1).network)
  offsets = (room.beds + room.houses).map(at => (at - town.at).to_f64())
  (west, east) = (offsets.map(it => it.x).min() else 0, offsets.map(it => it.x).max() else 0)
  south = offsets.map(it => it.y).max() else 0

  (x, y) = label_foot(tab, town)
  top = tab.bounding_box(css(".label", showing: town.title)).y
  BoundingBox {
    x: x + (west - 3) * scale,
    y: top,
    width: (east - west + 6) * scale,
    height: y - top + (14.6 + south + 1) * scale,
  }
}

fn expect_every_town_in_the_clear(tab: BrowserTab, width: Int) {
  ledger = tab.bounding_box(css(".ledger"))
  for town in Town.all {
    box = box_round(tab, town)
    expect box.x >= 0 and box.y >= 0 and box.x + box.width <= F64(width)
    expect box.y + box.height <= ledger.y
    expect not tab.bounding_boxes(css(".zoom button")).any(button => button.overlaps(box))
  }
}

test "Show all shows every town clear of the ledger and the zoom buttons" {
  set_time_limit(10m)
  tab = open_page(device: desktop)
  tab.click("Show all")
  expect_every_town_in_the_clear(tab, 1280)
}

test "Show all does so in the usual windows, from wherever the player was looking" {
  set_time_limit(10m)
  (width, height) = each((1280, 800), (1366, 768), (1920, 1080))
  tab = open_page(device: Device { width, height })
  tab.press("p")
  for keys in ["+ + up left", "+ + down down right right", "- - up"] {
    for key in keys.words() { tab.press_in(css("canvas"), key) }
    tab.click("Show all")
    expect_every_town_in_the_clear(tab, width)
  }
}

test "the Serum runs button hides no town's name after Show all, even in a small window" {
  set_time_limit(10m)
  (width, height) = each((960, 600), (1024, 768), (1280, 800))
  tab = open_page(device: Device { width, height })
  tab.click("Show all")
  button = tab.bounding_box("Serum runs")
  expect not tab.bounding_boxes(css(".label.town")).any(label => label.overlaps(button))
}

// ## On a phone

// Pointing at it fails if anything lies over it.
fn expect_pace_in_reach(tab: BrowserTab, pace: Str) {
  box = tab.bounding_box(pace)
  expect is_inside(box, BoundingBox { x: 0, y: 0, width: 390, height: 780 })
  expect not tab.bounding_boxes(css("aside, .toast")).any(other => other.overlaps(box))
  expect tab.attribute(pace, "aria-pressed") == "false"
  tab.point_at(pace, box.width / 2, box.height / 2)
  tab.pointer_down()
  tab.pointer_up()
  expect tab.attribute(pace, "aria-pressed") == "true" and tab.count(css("aside")) == 1
}

test "at 390 by 780, the pace buttons are in reach beside the serum panel or a card of six teams" {
  set_time_limit(10m)
  tab = open_page(device: narrow_window)
  tab.click("Pause")
  tab.click("Serum runs")
  for town in ["Ravensby", "Tamarack"] { tab.click("Send to {town}") }
  expect tab.count(css(".toast")) == 1
  expect_pace_in_reach(tab, "Play")

  open_card(tab, "Port Ansel")
  for _ in 0..4 { tab.press_in("Add 6 dogs", "enter") }
  expect tab.count(css(".teams li")) == 6
  expect_pace_in_reach(tab, "Pause")

  card = tab.bounding_box(css("aside"))
  expect not card.overlaps(tab.bounding_box(css(".serum-clock")))
  tab.focus("Put the card away")
  for _ in 0..tab.count(css(".teams button:enabled")) {
    tab.press("tab")
    button = tab.bounding_box(css(".teams button:focus"))
    expect is_inside(button, card) and not button.overlaps(tab.bounding_box(css(".add")))
  }

  expect tab.count(css(".teams li:last-child .fewer:focus")) == 1
}

test "the zoom buttons don't lie over a card that fills a small window" {
  set_time_limit(10m)
  tab = open_page(device: Device { width: each(800, 960), height: 600 })
  open_card(tab, "Port Ansel")
  for _ in 0..4 { tab.press_in("Add 6 dogs", "enter") }
  card = tab.bounding_box(css("aside"))
  expect not tab.bounding_boxes(css(".zoom button")).any(button => button.overlaps(card))
}
