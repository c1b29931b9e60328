// How the page's tests open the page, work it, and read it.
import shading { Vec2 }
import test_tabs { BoundingBox, BrowserTab, css, open_blank_tab, wait }
import ../valley { Valley }

// ## Opening the page

pub data Device { width: Int, height: Int, is_touched: Bool = false }

pub const phone = Device { width: 390, height: 780, is_touched: true }
pub const narrow_window = Device { width: 390, height: 780 }
pub const small_window = Device { width: 960, height: 600 }
pub const desktop = Device { width: 1280, height: 800 }

// For a test that has something to do before the visit.
pub fn blank_tab(device: Device = small_window) -> BrowserTab {
  tab = open_blank_tab()
  tab.add_gpu()
  if device.is_touched { tab.add_touch_screen() }
  tab.resize(device.width, device.height)
  tab.set_gpu_drawing(false)
  tab
}

// Drawing is slow, so it's off. A test that looks at the picture needs the first frames drawn,
// since the land is only charted once.
pub fn open_page(device: Device = small_window, with_picture: Bool = false) -> BrowserTab {
  tab = blank_tab(device: device)
  tab.set_gpu_drawing(with_picture)
  tab.visit("/")
  wait(40ms)
  tab.set_gpu_drawing(false)
  tab
}

// It's paused at once, so on a first visit 41 dogs are spare.
pub fn open_paused(device: Device = small_window) -> BrowserTab {
  tab = open_page(device: device)
  if device.is_touched { tab.tap("Pause") } else { tab.click("Pause") }
  tab
}

pub fn reload(tab: BrowserTab) {
  tab.reload()
  wait(40ms)
}

// ## Pressing places in the window

// A tab, and the finger or the mouse that works it.
pub data Player { tab: BrowserTab, device: Device }

// The page is paused, and has only four frames a second, so that waiting is cheap.
pub fn Player.new(device: Device) -> Player {
  tab = open_paused(device: device)
  tab.set_frame_rate(4)
  Player { tab, device }
}

pub fn Player.put_down(self, at: (F64, F64)) {
  if @device.is_touched { return @tab.finger_down(css("body"), at.0, at.1) }
  @tab.point_at(css("body"), at.0, at.1)
  @tab.pointer_down()
}

pub fn Player.lift(self) {
  if @device.is_touched { @tab.finger_up() } else { @tab.pointer_up() }
}

pub fn Player.press_at(self, at: (F64, F64)) {
  @put_down(at)
  @lift()
}

pub fn Player.middle_of(self, target: Str) -> (F64, F64) {
  box = @tab.bounding_box(target)
  (box.x + box.width / 2, box.y + box.height / 2)
}

// It presses where the target is now, and doesn't follow it if it moves.
pub fn Player.press(self, target: Str) { @press_at(@middle_of(target)) }

pub fn Player.drag(self, from: (F64, F64), to: (F64, F64)) {
  @put_down(from)
  if @device.is_touched {
    @tab.finger_move(css("body"), to.0, to.1)
  } else {
    @tab.point_at(css("body"), to.0, to.1)
  }

  @lift()
}

// ## Pointing at places on the map

// These are for the small window, before the map has been moved. Its view is 150 miles high, and
// its top left corner is 40 miles above the map's.
pub fn pixel_of(at: Vec2) -> (F64, F64) { (F64(at.x) * 4, F64(at.y + 40) * 4) }

pub fn point_at(tab: BrowserTab, at: Vec2) {
  (x, y) = pixel_of(at)
  tab.point_at(css("canvas"), x, y)
}

pub fn drag(tab: BrowserTab, line: [Vec2]) {
  point_at(tab, line[0])
  tab.pointer_down()
  for at in line[1..] { point_at(tab, at) }
  tab.pointer_up()
}

// ## Keys

pub fn press_times(tab: BrowserTab, key: Str, times: Int) {
  for _ in 0..times { tab.press(key) }
}

// Tabs on until a control has the focus, checks that it's in a phone's window, and presses it.
pub fn tab_to_and_press(tab: BrowserTab, label: Str) {
  for _ in 0..60 {
    if tab.count(css("button:focus")) == 1 and tab.is_focused(label) { break }
    tab.press("tab")
  }

  box = tab.bounding_box(css("button:focus"))
  expect tab.is_focused(label)
  expect box.x >= 0 and box.x + box.width <= 390 and box.y >= 0 and box.y + box.height <= 780
  tab.press("enter")
}

// Plays this many of the valley's seconds at four times the pace, and pauses again.
pub fn hurry(tab: BrowserTab, seconds: Int) {
  tab.set_frame_rate(4)
  tab.press("f")
  wait(250ms * seconds)
  tab.press("p")
  tab.set_frame_rate(60)
}

// ## Cards and the serum panel

// It's opened by keys, so it lists its trails and sleds.
pub fn open_card(tab: BrowserTab, cabin: Str) {
  tab.press_in(css(".label button", text: cabin), "enter")
}

pub fn begin_trail_by_keys(tab: BrowserTab, cabin: Str) {
  open_card(tab, cabin)
  tab.press_in("Draw a trail with the keys", "enter")
}

pub fn card_title(tab: BrowserTab) -> Text? { tab.texts(css("aside h2")).first() }

// How many of the teams on the card are held.
pub fn count_held(tab: BrowserTab) -> Int { tab.count(css(".hold", text: "Release")) }

pub fn open_runs(tab: BrowserTab) {
  if not tab.is_visible(css(".runs")) { tab.click("Serum runs") }
}

// What the panel says of the way to each town.
pub fn ways(tab: BrowserTab) -> List<Text> {
  open_runs(tab)
  tab.texts(css(".way"))
}

// ## Reading the page

// The numbers that the elements begin with.
pub fn numbers(tab: BrowserTab, selector: Str) -> List<Int> {
  tab.texts(css(selector)).map(text => text.cut(' ').0.to_int() else panic("{text} has no number"))
}

// Where two names are across the window, which says how the map is placed and zoomed.
pub fn placing(tab: BrowserTab) -> List<F64> {
  ["Port Ansel", "Ravensby"].map(town => {
    box = tab.bounding_box(css(".label", showing: town))
    (box.x + box.width / 2).round()
  })
}

// How far apart those two names are, which says just how it's zoomed.
pub fn spread(tab: BrowserTab) -> F64 {
  across = placing(tab)
  across[1] - across[0]
}

pub fn is_inside(box: BoundingBox, outer: BoundingBox) -> Bool {
  box.x >= outer.x
    and box.x + box.width <= outer.x + outer.width
    and box.y >= outer.y
    and box.y + box.height <= outer.y + outer.height
}

// Every order is saved at once, so this changes with any that does something.
pub fn saved_text(tab: BrowserTab) -> Text {
  tab.stored(:local, "valley") else panic("nothing is saved")
}

pub fn saved_valley(tab: BrowserTab) -> Valley {
  Valley.restore(saved_text(tab)) else panic("the page's save was refused")
}
