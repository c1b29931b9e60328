// Tests of the page as a whole: its picture, its ledger, and how a game goes.
import shading { Vec2, direction, vec2 }
import test_tabs { BrowserTab, becomes_true, css, open_tab, wait }
import ./helpers/pictures { color_of, count_near, is_colored, is_dark, is_lamplit, redraw }
import ./helpers/tabs {
  Player, card_title, desktop, drag, hurry, numbers, open_page, point_at, saved_valley,
}
import ./helpers/worlds { birch_point }
import ./land/terrain
import ./land/towns { Town }
import ./valley
import ./scene/lots

with test_tabs

// Opening the page is slow, so one visit serves for all of these.
test "the first screen shows the land, the settlements, the teams and their tracks" {
  set_time_limit(10m)
  tab = open_page(with_picture: true)
  expect_afterglow_snow_and_ice(tab)
  expect_woods_and_buildings(tab)
  expect_dogs_ahead_of_their_mail(tab)
  expect_tracks(tab)
  expect_smoke(tab)
  expect_life_in_the_yards(tab)
}

fn expect_afterglow_snow_and_ice(tab: BrowserTab) {
  (afterglow, zenith) = (color_of(tab, vec2(47, -12.5)), color_of(tab, vec2(200, -38)))
  expect afterglow.r > 220 and afterglow.r > afterglow.b
  expect zenith.b > zenith.r + 40 and zenith.r < 80

  (snow, ice) = (color_of(tab, vec2(160, 22)), color_of(tab, vec2(146, 63)))
  expect snow.b > snow.r + 30 and snow.r > 90
  expect ice.r < snow.r - 25 and ice.b > ice.r + 40
}

fn expect_woods_and_buildings(tab: BrowserTab) {
  expect count_near(tab, vec2(60, 104), 4, is_dark) > 15
  expect count_near(tab, vec2(160, 22), 4, is_dark) == 0

  // The trail from Moose Lick to Tamarack has been cut through thick woods.
  for x in [92, 95, 98, 101] { expect count_near(tab, vec2(F32(x), 91), 2, is_dark) == 0 }

  // These are windows of Halfway House, and of the post office in Kettle Creek.
  expect count_near(tab, vec2(70.8, 50.2), 1, is_lamplit) > 0
  expect count_near(tab, vec2(205, 42), 2, is_lamplit) == 0

  pennant = color_of(tab, vec2(33.2, 34.8))
  expect pennant.r > 180 and pennant.g < 110
}

// The page opens on the same world as this, which says where to look.
fn expect_dogs_ahead_of_their_mail(tab: BrowserTab) {
  world = valley.Valley(1).world
  var seen = 0
  for team in world.service.teams {
    (some(leg), some(sled)) = (team.leg(), team.load) else continue
    done = 1 - F32(team.run_left) / F32(team.whole_run(leg))
    if done < 0.25 or done > 0.75 or team.halt_left > 0 { continue }

    trail = world.network.trail(leg.trail)
    way: F32 = if trail.to == team.cabin() { 1 } else { -1 }
    middle = trail.path.distance_after(if way > 0 { done } else { 1 - done })
    (front, back) = (trail.path.point_at(middle + way * 3), trail.path.point_at(middle - way * 4))
    town = Town.all[sled.to]
    expect count_near(tab, back - vec2(0, 1.5), 6, color => is_colored(color, town)) > 0
    expect count_near(tab, front, 4, color => color.b < 110) > 3
    seen += 1
  }

  expect seen >= 2
}

// How sharply the color zigzags, down a line that crosses a place. It's short enough to fit between
// a trail's banks.
fn roughness(tab: BrowserTab, at: Vec2) -> Int {
  reds = List.filled_by(11, k => Int(color_of(tab, at + vec2(0, F32(k - 5) / 4)).r))
  List.filled_by(9, k => (reds[k] - 2 * reds[k + 1] + reds[k + 2]).abs()).sum()
}

fn expect_tracks(tab: BrowserTab) {
  // The wind has rippled the open snow a little too.
  expect roughness(tab, vec2(99, 91.5)) > 3 * roughness(tab, vec2(160, 22))
}

// Smoke from Moose Lick's chimney shows pale against the river.
fn expect_smoke(tab: BrowserTab) {
  palest = List.filled_by(6, k => color_of(tab, vec2(83.6 + F32(k) * 0.25, 75.5)).r).max() else 0
  expect palest > color_of(tab, vec2(80.5, 75.5)).r + 20
}

fn expect_life_in_the_yards(tab: BrowserTab) {
  // Ravensby's lantern warms the snow, and two sleds are waiting in its yard.
  lit_snow = color_of(tab, vec2(121, 18.5))
  expect lit_snow.r > lit_snow.b
  expect count_near(tab, vec2(126, 19.5), 2, color => is_colored(color, :ansel)) > 0
  expect count_near(tab, vec2(129.5, 19), 3, color => is_colored(color, :tamarack)) > 0

  // A team is asleep at Birch Point, inside an amber ring.
  beds = lots.around(birch_point, valley.Valley(1).world.network).beds
  bed = beds.min_by(at => (at - vec2(98, 56)).length()) else panic("there are six")
  expect count_near(tab, bed, 3, is_dark) > 2
  ring = List.filled_by(24, k => color_of(tab, bed + direction(F32(k) * 0.26) * vec2(2.7, 1.94)))
  expect ring.count(color => color.r > color.b + 20) > 4

  // This musher is on the way home to Port Ansel.
  crew = valley.Valley(1).scenery.troupe.crews.get(0) else panic("that's the first team")
  expect count_near(tab, crew.musher.at - vec2(0, 1.7), 1, color => color.b < 130) > 2

  // Port Ansel has houses beside its post office.
  expect count_near(tab, vec2(22, 47), 3, is_lamplit) > 0
}

// README.md walks a new player through this.
test "a first game takes the mail to Kettle Creek" {
  set_time_limit(10m)
  player = Player(desktop)
  tab = player.tab
  legs: [((F64, F64), (F64, F64), Int, Str); 2] = [
    ((672, 320), (885, 320), 42, "Otter Slide"),
    ((885, 320), (1083, 459), 47, "Kettle Creek"),
  ]
  for (from, to, miles, cabin) in legs {
    player.put_down(from)
    tab.point_at(css("body"), to.0, to.1)
    expect numbers(tab, ".caption") == [miles]
    player.lift()
    expect card_title(tab) == cabin
    for _ in 0..2 { player.press("Add 6 dogs") }
    tab.press("escape")
  }

  expect tab.is_visible("17 spare") and tab.is_visible("4 of 7")
  expect tab.is_visible("Drag from a cabin to draw a trail toward Coldfoot.")
  hurry(tab, 4 * 45)
  expect saved_valley(tab).world.received[Town.kettle_creek.cabin()] > 0
}

test "a swap is named and ringed where it happens, while snow falls and the aurora comes out" {
  set_time_limit(10m)
  tab = open_page(with_picture: true)
  tab.set_frame_rate(4)
  wait(50s)
  swap_words = css(".signal", text: "swap")
  expect becomes_true(60s, () => tab.count(swap_words) == 0)
  expect becomes_true(60s, () => tab.count(swap_words) == 1)
  tab.click("Pause")
  tab.set_frame_rate(60)
  wait(300ms)
  redraw(tab)

  // The words start three miles above the middle of the ring.
  box = tab.bounding_box(swap_words)
  middle = vec2(F32(box.x + box.width / 2) / 4, F32(box.y + box.height) / 4 - 40 + 3.3)
  expect count_near(tab, middle, 10, color => color.g > 215 and color.b > 230) > 5
  expect count_near(tab, vec2(152, 58), 16, color => color.r > 120) > 0
  sky = List.filled_by(60, k => color_of(tab, vec2(F32(k % 12) * 20 + 5, F32(k / 12) * -3 - 22)))
  expect sky.count(color => color.g > color.r + 50) > 3
}

test "two drags take a trail to Kettle Creek by way of a new cabin, and its windows light up" {
  set_time_limit(10m)
  tab = open_page(with_picture: true)
  expect tab.texts(css(".label", showing: "Kettle Creek")) == ["no mail yet Kettle Creek"]

  point_at(tab, Town.ravensby.at)
  tab.pointer_down()
  point_at(tab, vec2(200, 20))
  expect tab.texts(css(".caption")) == ["No team could run so far without a relay cabin"]
  tab.pointer_up()
  expect tab.is_visible("No team could run so far without a relay cabin.")

  point_at(tab, Town.ravensby.at)
  tab.pointer_down()
  point_at(tab, vec2(166, 20))
  redraw(tab)
  expect tab.texts(css(".caption")) == ["42 miles, for teams of 6 or more"]
  expect count_near(tab, vec2(150, 20), 2, color => color.r > 230 and color.g > 200) > 0
  tab.pointer_up()

  drag(tab, [vec2(166, 20), vec2(185, 34), Town.kettle_creek.at])
  redraw(tab)
  expect tab.texts(css(".label", showing: "Otter Slide")) == ["no dogs Otter Slide"]
  expect tab.texts(css(".label", showing: "Kettle Creek")) == ["no dogs Kettle Creek"]
  expect count_near(tab, vec2(205, 42), 2, is_lamplit) > 0
  expect count_near(tab, vec2(166, 16.5), 2, is_dark) > 5
  expect color_of(tab, vec2(150, 20)).r < color_of(tab, vec2(150, 24)).r - 10
}

test "the ledger balances, stands still on Pause, and outlasts the loss of the GPU" {
  set_time_limit(10m)
  tab = open_page(with_picture: true)
  books = valley.Valley(1).world.service
  running = books.teams.count(team => team.is_running()) * 6
  expect numbers(tab, "#dogs li") == [running, 90 - running, 30 + books.delivered / 2]
  expect numbers(tab, "#bags li") == [books.bags_on_trail(), books.bags_waiting(), books.delivered]
  expect tab.texts(css(".figure"))[1..] == ["{books.swaps} trail swaps", "3 of 7 towns served"]

  tab.set_frame_rate(4)
  tab.click("Hurry")
  wait(15s)
  tab.press("p")
  later = numbers(tab, "#bags li")
  expect later[2] > books.delivered + 15
  expect numbers(tab, "#bags p") == [later.sum()]
  expect numbers(tab, "#dogs p") == [numbers(tab, "#dogs li").sum()]

  // The new GPU has to be drawing when it's found, since the land is only charted once.
  tab.lose_gpu(missing_for: 1s)
  wait(1900ms)
  tab.set_gpu_drawing(true)
  wait(700ms)
  expect numbers(tab, "#bags li") == later
  expect count_near(tab, vec2(60, 104), 4, is_dark) > 15
  expect color_of(tab, vec2(146, 63)).r < color_of(tab, vec2(160, 22)).r - 15
  tab.set_gpu_drawing(false)

  tab.click("How it works")
  expect tab.has_text(css("dialog"), "Pause, or carry on")
}

test "the postmaster reaches a fourth town when she's asked to, and the keys move the map" {
  set_time_limit(10m)
  tab = open_page(with_picture: true)
  tab.set_frame_rate(4)
  town = css(".label", showing: "Ravensby")
  before = tab.bounding_box(town).x
  tab.press("right")
  expect (tab.bounding_box(town).x - before).is_near(-96, 1)

  expect tab.is_visible("Drag from a cabin to draw a trail toward Kettle Creek.")
  tab.click("Let the postmaster run things")
  wait(20s)
  expect tab.texts(css(".figure"))[2] == "4 of 7 towns served"
}

test "without a GPU, the page says what it needs" {
  tab = open_tab("/")
  wait(100ms)
  expect tab.is_visible("This page needs WebGPU.")
}

// ## Trails

// Under Show all, this window has 3 pixels to a mile. The labels say where the map begins.
fn red_under_show_all(tab: BrowserTab, top: F64, at: Vec2) -> Int {
  Int(tab.color_at(css("canvas"), F64(at.x) * 3, top + F64(at.y) * 3).r)
}

test "after a reload, an unused trail has a pale bank on each side, on ice and on snow" {
  set_time_limit(10m)
  tab = open_page(with_picture: true)
  tab.click("Pause")
  drag(tab, [Town.kettle_creek.at, vec2(180, 56), vec2(160, 56), vec2(146, 36)])
  drag(tab, [Town.kettle_creek.at, vec2(203, 20)])
  tab.set_gpu_drawing(true)
  tab.reload()
  wait(40ms)
  tab.click("Show all")
  redraw(tab)

  label = tab.bounding_box(css(".label", showing: "Ravensby"))
  top = label.y + label.height - F64(Town.ravensby.at.y - 14.6) * 3
  saved = saved_valley(tab)
  var on_ice = 0, on_snow = 0
  for trail in saved.world.network.trails.values()[6..] {
    for miles in 12..(trail.path.length - 12).to_int_clamped() by 2 {
      (at, heading) = (trail.path.point_at(F32(miles)), trail.path.direction_at(F32(miles)))
      for side in [heading.perpendicular(), -heading.perpendicular()] {
        // It looks along two lines, since a stake may stand in the way of one.
        across = List.filled_by(12, k => {
          red_under_show_all(tab, top, at + heading * F32(k % 2) + side * (1.6 + F32(k / 2) * 0.25))
        })

        expect (across.max() else 0) > red_under_show_all(tab, top, at) + 40
      }

      if terrain.shore_distance(at) < 0 { on_ice += 1 } else { on_snow += 1 }
    }
  }

  expect on_ice > 5 and on_snow > 5
}

// ## Starting again

test "starting again takes the old valley's tracks away, and puts its trees back" {
  set_time_limit(10m)
  tab = open_page(with_picture: true)
  (woods, snow) = (vec2(60, 104), vec2(150, 20))
  (trees, smooth) = (count_near(tab, woods, 4, is_dark), roughness(tab, snow))
  drag(tab, [vec2(82, 86), woods])
  drag(tab, [Town.ravensby.at, vec2(166, 20)])
  drag(tab, [vec2(166, 20), vec2(185, 34), Town.kettle_creek.at])
  drag(tab, [vec2(166, 20)])
  for _ in 0..3 { tab.click("Add 8 dogs") }
  tab.set_frame_rate(2)
  tab.click("Hurry")
  wait(25s)
  tab.set_frame_rate(60)
  wait(500ms)
  redraw(tab)
  expect roughness(tab, snow) > 3 * smooth and count_near(tab, woods, 4, is_dark) < trees / 2

  tab.click("Start again")
  tab.click("Yes, start again")
  redraw(tab)
  expect roughness(tab, snow) < 2 * smooth and count_near(tab, woods, 4, is_dark) > trees * 3 / 4
}
