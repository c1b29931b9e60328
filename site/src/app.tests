// These tests open the page on a GPU that's drawn in software, and look at its picture.
import shading { Vec2, vec2 }
import test_tabs { BrowserTab, TestColor, css, open_blank_tab, open_tab, wait }
import ./land/towns { Town }
import ./world { World }

with test_tabs

const width = 960
const height = 600

// Drawing is slow, so it's off except while a test looks.
fn open_valley() -> BrowserTab {
  tab = open_blank_tab()
  tab.add_gpu()
  tab.resize(width, height)
  tab.visit("/")
  wait(40ms)
  tab.set_gpu_drawing(false)
  tab
}

// The first view is 150 miles high, and its top left corner is 40 miles above the map's.
fn pixel_of(at: Vec2) -> (F64, F64) { (F64(at.x) * 4, F64(at.y + 40) * 4) }

fn color_of(tab: BrowserTab, at: Vec2) -> TestColor {
  (x, y) = pixel_of(at)
  tab.color_at(css("canvas"), x, y)
}

test "the first screen has an afterglow, blue snow and darker ice" {
  set_time_limit(120s)
  tab = open_valley()
  (afterglow, zenith) = (color_of(tab, vec2(47, -12.5)), color_of(tab, vec2(200, -38)))
  expect afterglow.r > 220 and afterglow.r > afterglow.b
  expect zenith.b > zenith.r + 40 and zenith.r < 80

  (snow, ice) = (color_of(tab, vec2(160, 22)), color_of(tab, vec2(146, 63)))
  expect snow.b > snow.r + 30 and snow.r > 90
  expect ice.r < snow.r - 25 and ice.b > ice.r + 40
}

// How many of the pixels in a square around a place pass a test.
fn count_near(tab: BrowserTab, at: Vec2, radius: Int, is_wanted: fn(TestColor) -> Bool) -> Int {
  var count = 0
  for dx in -radius..=radius {
    for dy in -radius..=radius {
      if is_wanted(color_of(tab, at + vec2(F32(dx), F32(dy)) * 0.5)) { count += 1 }
    }
  }

  count
}

fn is_dark(color: TestColor) -> Bool { color.r < 75 and color.g < 85 and color.b < 110 }

fn is_lamplit(color: TestColor) -> Bool { color.r > 220 and color.g > 170 and color.b < 160 }

test "there are woods, lit cabins, and a dark town that has no mail yet" {
  set_time_limit(120s)
  tab = open_valley()
  expect count_near(tab, vec2(60, 104), 4, is_dark) > 15
  expect count_near(tab, vec2(160, 22), 4, is_dark) == 0

  // These are windows of Halfway House, and of the post office in Kettle Creek.
  expect count_near(tab, vec2(70.8, 50.2), 1, is_lamplit) > 0
  expect count_near(tab, vec2(205, 42), 2, is_lamplit) == 0

  pennant = color_of(tab, vec2(33.2, 34.8))
  expect pennant.r > 180 and pennant.g < 110
}

fn is_colored(color: TestColor, town: Town) -> Bool {
  match town {
    :ansel => color.r > 170 and color.g < 110 and color.b < 100
    :ravensby => color.r > 190 and color.g > 150 and color.b < 90
    else => color.r < 110 and color.g > 150 and color.g > color.b
  }
}

// The page's world is the same as this one, so this says where to look.
fn opening_world() -> World { Valley(1).world }

test "each team that's well out on a trail is seen there, with its dogs ahead of its mail" {
  set_time_limit(120s)
  (tab, world) = (open_valley(), opening_world())
  var seen = 0
  for team in world.service.teams {
    (some(leg), some(sled)) = (team.leg(), team.load) else continue
    done = 1 - F32(team.run_left) / F32(team.whole_run(leg))
    if done < 0.25 or done > 0.75 or team.halt_left > 0 { continue }

    trail = world.network.trail(leg.trail)
    way: F32 = if trail.to == team.cabin() { 1 } else { -1 }
    middle = trail.path.distance_after(if way > 0 { done } else { 1 - done })
    (front, back) = (trail.path.point_at(middle + way * 3), trail.path.point_at(middle - way * 4))
    town = Town.all[sled.to]
    expect count_near(tab, back - vec2(0, 1.5), 6, color => is_colored(color, town)) > 0
    expect count_near(tab, front, 4, color => color.b < 110) > 3
    seen += 1
  }

  expect seen >= 2
}

test "without a GPU, the page says what it needs" {
  tab = open_tab("/")
  wait(100ms)
  expect tab.is_visible("This page needs WebGPU.")
}
