// Helpers for the tests that open the page on a GPU that's drawn in software, and look at it.
import shading { Vec2, vec2 }
import test_tabs { BrowserTab, TestColor, css, open_blank_tab, wait }
import ./land/towns { Town }

const width = 960
const height = 600

// Drawing is slow, so it's off except while a test looks.
pub fn open_valley() -> BrowserTab {
  tab = open_blank_tab()
  tab.add_gpu()
  tab.resize(width, height)
  tab.visit("/")
  wait(40ms)
  tab.set_gpu_drawing(false)
  tab
}

// A tab for a test that never looks at the picture.
pub fn blank_tab() -> BrowserTab {
  tab = open_blank_tab()
  tab.add_gpu()
  tab.resize(width, height)
  tab.set_gpu_drawing(false)
  tab
}

// The first view is 150 miles high, and its top left corner is 40 miles above the map's.
pub fn pixel_of(at: Vec2) -> (F64, F64) { (F64(at.x) * 4, F64(at.y + 40) * 4) }

pub fn point_at(tab: BrowserTab, at: Vec2) {
  (x, y) = pixel_of(at)
  tab.point_at(css("canvas"), x, y)
}

pub fn drag(tab: BrowserTab, line: [Vec2]) {
  point_at(tab, line[0])
  tab.pointer_down()
  for at in line[1..] { point_at(tab, at) }
  tab.pointer_up()
}

// Brings the picture up to date.
pub fn redraw(tab: BrowserTab) {
  tab.set_gpu_drawing(true)
  wait(20ms)
  tab.set_gpu_drawing(false)
}

pub fn color_of(tab: BrowserTab, at: Vec2) -> TestColor {
  (x, y) = pixel_of(at)
  tab.color_at(css("canvas"), x, y)
}

// How many of the pixels in a square around a place pass a test.
pub fn count_near(tab: BrowserTab, at: Vec2, radius: Int, is_wanted: fn(TestColor) -> Bool) -> Int {
  var count = 0
  for dx in -radius..=radius {
    for dy in -radius..=radius {
      if is_wanted(color_of(tab, at + vec2(F32(dx), F32(dy)) * 0.5)) { count += 1 }
    }
  }

  count
}

pub fn is_dark(color: TestColor) -> Bool { color.r < 75 and color.g < 85 and color.b < 110 }

pub fn is_lamplit(color: TestColor) -> Bool { color.r > 220 and color.g > 170 and color.b < 160 }

pub fn is_colored(color: TestColor, town: Town) -> Bool {
  match town {
    :ansel => color.r > 170 and color.g < 110 and color.b < 100
    :ravensby => color.r > 190 and color.g > 150 and color.b < 90
    else => color.r < 110 and color.g > 150 and color.g > color.b
  }
}
