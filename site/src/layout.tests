// These tests check that the panels and what's on the map keep out of each other's way.
import test_tabs { BoundingBox, BrowserTab, css, wait }
import ./land/towns { Town }
import ./looking { blank_tab }
import ./scene/lots
import ./world { World }

with test_tabs

fn open_at(width: Int, height: Int) -> BrowserTab {
  tab = blank_tab()
  tab.resize(width, height)
  tab.visit("/")
  wait(40ms)
  tab
}

fn expect_no_label_below_the_ledger(tab: BrowserTab, height: Int) {
  ledger = tab.bounding_box(css(".ledger"))
  for label in tab.bounding_boxes(css(".label, .signal")) {
    expect label.y + label.height <= ledger.y + ledger.height or label.y >= F64(height)
  }
}

test "no label peeks out below the ledger on the first screen" {
  set_time_limit(10m)
  expect_no_label_below_the_ledger(open_at(1280, 800), 800)
}

test "no label peeks out below the ledger, in any window and wherever the map is dragged" {
  set_time_limit(10m)
  (width, height) = each((1280, 800), (800, 600), (390, 800))
  tab = open_at(width, height)
  tab.press("p")
  tab.press("+")
  tab.point_at(css("canvas"), 5, 150)
  tab.pointer_down()
  for step in 0..25 {
    tab.point_at(css("canvas"), 5, 150 + F64(step) * 13)
    expect_no_label_below_the_ledger(tab, height)
  }
}

// The pixel at the foot of a town's label, which is 14.6 miles above its yard.
fn label_foot(tab: BrowserTab, town: Town) -> (F64, F64) {
  box = tab.bounding_box(css(".label", showing: town.title))
  (box.x + box.width / 2, box.y + box.height)
}

// It takes in the label, the yard, and every bed and house that the town could come to have.
fn box_round(tab: BrowserTab, town: Town) -> BoundingBox {
  miles_apart = F64(Town.wolverine.at.x - Town.ansel.at.x)
  scale = (label_foot(tab, :wolverine).0 - label_foot(tab, :ansel).0) / miles_apart
  room = lots.around(town.cabin(), World(1).network)
  offsets = (room.beds + room.houses).map(at => (at - town.at).to_f64())
  (west, east) = (offsets.map(it => it.x).min() else 0, offsets.map(it => it.x).max() else 0)
  south = offsets.map(it => it.y).max() else 0

  (x, y) = label_foot(tab, town)
  top = tab.bounding_box(css(".label", showing: town.title)).y
  BoundingBox {
    x: x + (west - 3) * scale,
    y: top,
    width: (east - west + 6) * scale,
    height: y - top + (14.6 + south + 1) * scale,
  }
}

fn expect_every_town_in_the_clear(tab: BrowserTab, width: Int) {
  ledger = tab.bounding_box(css(".ledger"))
  for town in Town.all {
    box = box_round(tab, town)
    expect box.x >= 0 and box.y >= 0 and box.x + box.width <= F64(width)
    expect box.y + box.height <= ledger.y
    expect not tab.bounding_boxes(css(".zoom button")).any(button => button.overlaps(box))
  }
}

test "Show all shows every town clear of the ledger and the zoom buttons" {
  set_time_limit(10m)
  tab = open_at(1280, 800)
  tab.click("Show all")
  expect_every_town_in_the_clear(tab, 1280)
}

test "Show all does so in the usual windows, from wherever the player was looking" {
  set_time_limit(10m)
  (width, height) = each((1280, 800), (1366, 768), (1920, 1080))
  tab = open_at(width, height)
  tab.press("p")
  for keys in ["+ + up left", "+ + down down right right", "- - up"] {
    for key in keys.words() { tab.press_in(css("canvas"), key) }
    tab.click("Show all")
    expect_every_town_in_the_clear(tab, width)
  }
}

test "the Serum runs button hides no town's name after Show all, even in a small window" {
  set_time_limit(10m)
  (width, height) = each((960, 600), (1024, 768), (1280, 800))
  tab = open_at(width, height)
  tab.click("Show all")
  button = tab.bounding_box("Serum runs")
  expect not tab.bounding_boxes(css(".label.town")).any(label => label.overlaps(button))
}
