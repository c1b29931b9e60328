// These tests check that the panels and what's on the map keep out of each other's way.
import test_tabs { BrowserTab, css, wait }
import ./looking { blank_tab }

with test_tabs

fn open_at(width: Int, height: Int) -> BrowserTab {
  tab = blank_tab()
  tab.resize(width, height)
  tab.visit("/")
  wait(40ms)
  tab
}

fn expect_no_label_below_the_ledger(tab: BrowserTab, height: Int) {
  ledger = tab.bounding_box(css(".ledger"))
  for label in tab.bounding_boxes(css(".label, .signal")) {
    expect label.y + label.height <= ledger.y + ledger.height or label.y >= F64(height)
  }
}

test "no label peeks out below the ledger on the first screen" {
  set_time_limit(10m)
  expect_no_label_below_the_ledger(open_at(1280, 800), 800)
}

test "no label peeks out below the ledger, in any window and wherever the map is dragged" {
  set_time_limit(10m)
  (width, height) = each((1280, 800), (800, 600), (390, 800))
  tab = open_at(width, height)
  tab.press("p")
  tab.press("+")
  tab.point_at(css("canvas"), 5, 150)
  tab.pointer_down()
  for step in 0..25 {
    tab.point_at(css("canvas"), 5, 150 + F64(step) * 13)
    expect_no_label_below_the_ledger(tab, height)
  }
}
