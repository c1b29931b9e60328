// These tests check that the panels and what's on the map keep out of each other's way.
import test_tabs { BrowserTab, css, wait }
import ./looking { blank_tab }

with test_tabs

fn open_at(width: Int, height: Int) -> BrowserTab {
  tab = blank_tab()
  tab.resize(width, height)
  tab.visit("/")
  wait(40ms)
  tab
}

fn expect_no_label_below_the_ledger(tab: BrowserTab, height: Int) {
  ledger = tab.bounding_box(css(".ledger"))
  for label in tab.bounding_boxes(css(".label, .signal")) {
    expect label.y + label.height <= ledger.y + ledger.height or label.y >= F64(height)
  }
}

test "no label peeks out below the ledger on the first screen" {
  set_time_limit(10m)
  expect_no_label_below_the_ledger(open_at(1280, 800), 800)
}
