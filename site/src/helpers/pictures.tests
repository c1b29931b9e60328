// How the page's tests look at its picture, which a GPU draws in software. Open the page in the
// small window, `with_picture`.
import shading { Vec2, vec2 }
import test_tabs { BrowserTab, TestColor, css, wait }
import ../land/towns { Town }
import ./tabs { pixel_of }

// Brings the picture up to date.
pub fn redraw(tab: BrowserTab) {
  tab.set_gpu_drawing(true)
  wait(20ms)
  tab.set_gpu_drawing(false)
}

pub fn color_of(tab: BrowserTab, at: Vec2) -> TestColor {
  (x, y) = pixel_of(at)
  tab.color_at(css("canvas"), x, y)
}

// How many of the pixels in a square around a place pass a test.
pub fn count_near(tab: BrowserTab, at: Vec2, radius: Int, is_wanted: fn(TestColor) -> Bool) -> Int {
  var count = 0
  for dx in -radius..=radius {
    for dy in -radius..=radius {
      if is_wanted(color_of(tab, at + vec2(F32(dx), F32(dy)) * 0.5)) { count += 1 }
    }
  }

  count
}

pub fn is_dark(color: TestColor) -> Bool { color.r < 75 and color.g < 85 and color.b < 110 }

pub fn is_lamplit(color: TestColor) -> Bool { color.r > 220 and color.g > 170 and color.b < 160 }

pub fn is_colored(color: TestColor, town: Town) -> Bool {
  match town {
    :ansel => color.r > 170 and color.g < 110 and color.b < 100
    :ravensby => color.r > 190 and color.g > 150 and color.b < 90
    else => color.r < 110 and color.g > 150 and color.g > color.b
  }
}
