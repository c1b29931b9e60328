// Tests of the cards: what each one shows, what its buttons do, and that they stay where they are.
import shading { vec2 }
import test_tabs { BoundingBox, BrowserTab, becomes_true, css, wait }
import ./helpers/pictures { count_near, is_dark, redraw }
import ./helpers/tabs {
  Player, begin_trail_by_keys, card_title, count_held, desktop, drag, is_inside, narrow_window,
  numbers, open_card, open_page, open_paused, phone, press_times, reload, saved_text,
  tab_to_and_press, ways,
}
import ./land/towns { Town }
import ./scene/lots
import ./ui/reports
import ./valley { Valley }

with test_tabs

// ## A cabin's card

test "a click on a cabin shows its teams, which can be added and stood down" {
  set_time_limit(10m)
  tab = open_page(with_picture: true)
  spare = numbers(tab, "#dogs li")[2]
  drag(tab, [Town.kettle_creek.at])
  expect tab.texts(css("aside h2")) == ["Kettle Creek"]

  tab.click("Pause")
  tab.click("Add 8 dogs")
  expect numbers(tab, "#dogs li")[2] == spare - 8
  expect tab.texts(css(".teams small")) == ["Fresh and ready"]

  // The new team runs out to its bed, where a green ring shows that it's ready.
  tab.click("Play")
  wait(2s)
  redraw(tab)
  bed = lots.around(Town.kettle_creek.cabin(), Valley(1).world.network).beds[0]
  expect count_near(tab, bed, 3, is_dark) > 3
  expect count_near(tab, bed + vec2(2.7, 0), 1, color => color.g > color.r + 25 and color.g > 175)
    > 0

  tab.click(css(".teams .stand-down"))
  wait(200ms)
  expect tab.count(css(".teams li")) == 0
  tab.press("escape")
  expect tab.count(css("aside")) == 0
}

test "a team is held and released on its card, and can't be held while it's to go" {
  set_time_limit(10m)
  tab = open_paused()
  open_card(tab, "Moose Lick")
  tab.click("Add 8 dogs")
  hold = css(".teams li:last-child .hold")
  for status in ["Held for serum", "Fresh and ready", "Held for serum"] {
    tab.press_in(hold, "enter")
    expect tab.texts(css(".teams li:last-child small")) == [status]
  }

  tab.click(css(".teams li:last-child .stand-down"))
  expect count_held(tab) == 0 and tab.is_disabled(hold)
  tab.click(css(".teams li:last-child .stand-down"))
  for k in 1..=3 { tab.click(css(".teams li:nth-child({k}) .hold")) }
  expect count_held(tab) == 3

  tab.click("Close this cabin")
  expect count_held(tab) == 0 and tab.count(css(".hold:disabled")) == 3
  tab.click("Keep this cabin open")
  expect count_held(tab) == 0 and tab.count(css(".hold:disabled")) == 0
}

// ## A trail's card, and a sled's

test "a trail can be divided by a cabin, and the cabin can be closed again" {
  set_time_limit(10m)
  tab = open_page(with_picture: true)
  tab.set_frame_rate(4)
  drag(tab, [vec2(86.5, 50)])
  expect tab.texts(css("aside h2")) == ["Halfway House to Birch Point"]
  expect tab.has_text(css("aside"), "46 miles, for teams of 6 or more")

  tab.click("Build a cabin here")
  expect tab.texts(css("aside h2")) == ["Otter Slide"]
  tab.click("Close this cabin")
  expect tab.texts(css(".label", showing: "Otter Slide")) == ["closing Otter Slide"]
  wait(3s)
  expect tab.count(css(".label", showing: "Otter Slide")) == 0 and tab.count(css("aside")) == 0
}

test "a sled that's clicked is followed until it's delivered" {
  set_time_limit(10m)
  (tab, opening) = (open_page(with_picture: true), Valley(1))
  tab.set_frame_rate(4)
  sled = opening.world.service.teams[0].load else panic("that team starts out loaded")
  drag(tab, [opening.scenery.troupe.sleds.get(sled.id)?.at else panic("it's on stage")])
  expect tab.texts(css("aside h2")) == ["3 bags for Port Ansel"]
  expect tab.has_text(css("aside"), "Togo's team of 6 is taking it to Port Ansel.")

  town = css(".label", showing: "Ravensby")
  before = tab.bounding_box(town)
  expect becomes_true(2m, () => tab.count(css("aside")) == 0)
  expect tab.has_text(css(".toast"), "Delivered. It was posted in Tamarack")
  expect tab.bounding_box(town).y < before.y - 30
}

test "the keys alone can open the card of every trail and every sled" {
  set_time_limit(10m)
  (tab, world) = (open_page(with_picture: true), Valley(1).world)
  tab.press("p")
  var titles = List<Text>()
  for _, cabin in world.network.cabins {
    open_card(tab, cabin.name)
    for k in 1..=tab.count(css(".links li")) {
      tab.press_in(css(".links li:nth-child({k}) button"), "enter")
      titles.append(tab.texts(css("aside h2")))
      open_card(tab, cabin.name)
    }
  }

  // A trail can be reached from either end.
  var wanted = world.service.sleds().map(sled => reports.sled_title(sled, world))
  for _, trail in world.network.trails {
    (from, to) = (world.network.cabin(trail.from), world.network.cabin(trail.to))
    wanted.grow_by(2, "{from.name} to {to.name}")
  }

  expect titles.sorted() == wanted.sorted()
}

test "a sled's card, the labels and the advice all say that mail is stranded, until it has a trail" {
  set_time_limit(10m)
  player = Player(desktop)
  (tab, warnings) = (player.tab, css(".label", showing: "mail stranded"))
  open_card(tab, "Ravensby")
  expect not tab.is_visible("Close this cabin")
  for button in ["Trail to Birch Point", "Close this trail"] { tab.press_in(button, "enter") }
  expect tab.texts(warnings) == ["mail stranded Port Ansel", "mail stranded Ravensby"]
  advice = "Mail is waiting at Port Ansel. It has no way to its town, so draw it a trail."
  expect tab.is_visible(advice)
  open_card(tab, "Ravensby")
  tab.press_in("3 bags for Port Ansel", "enter")
  expect tab.is_visible("It's stranded at Ravensby, with no way to its town.")

  player.put_down((672, 320))
  tab.point_at(css("body"), 555, 469)
  expect numbers(tab, ".caption") == [44]
  player.lift()
  expect tab.count(warnings) == 0 and not tab.is_visible(advice)
  expect tab.attribute("Pause", "aria-pressed") == "true"
}

// ## Which card shows

test "S brings the serum panel over a card, and then puts it away" {
  set_time_limit(10m)
  tab = Player(desktop).tab
  tab.press("s")
  open_card(tab, "Moose Lick")
  expect card_title(tab) == "Moose Lick"
  tab.press("s")
  expect card_title(tab) == "Serum runs"
  tab.press("s")
  expect card_title(tab) is none and tab.is_focused("Serum runs")
}

test "a trail that's begun by keys puts the card and the panel away, and Escape or S gives it up" {
  set_time_limit(10m)
  tab = Player(desktop).tab
  tab.press("s")
  for (key, title) in [("escape", none), ("s", some("Serum runs"))] {
    begin_trail_by_keys(tab, "Birch Point")
    press_times(tab, "right", 10)
    expect tab.count(css(".caption")) == 1 and card_title(tab) is none
    tab.press(key)
    expect tab.count(css(".caption")) == 0 and card_title(tab) == title
  }
}

test "a drag of the map puts a sled's card away but not a cabin's, which a click on the snow does" {
  set_time_limit(10m)
  player = Player(desktop)
  tab = player.tab
  open_card(tab, "Port Ansel")
  tab.press_in("3 bags for Port Ansel", "enter")
  expect card_title(tab) == "3 bags for Port Ansel"
  player.drag((500, 250), (460, 250))
  expect card_title(tab) is none

  open_card(tab, "Port Ansel")
  player.drag((500, 250), (460, 250))
  expect card_title(tab) == "Port Ansel"
  player.press_at((500, 250))
  expect card_title(tab) is none
}

// ## A team's size

// A team is given by its place on the card, counting from 1.
fn press_for_team(tab: BrowserTab, place: Int, button: Str) {
  tab.click(css(".teams li:nth-child({place}) .{button}"))
}

// Its name and its status, and then whichever of its two buttons for size can be pressed.
fn row(tab: BrowserTab, place: Int) -> List<Text> {
  tab.texts(css(".teams li:nth-child({place}) :is(b, small, .size button:enabled, .size span)"))
}

fn add_team(tab: BrowserTab, cabin: Str, dogs: Int) -> Int {
  open_card(tab, cabin)
  tab.click("Add {dogs} dogs")
  tab.count(css(".teams li"))
}

fn has_spare(tab: BrowserTab, dogs: Int) -> Bool {
  tab.is_visible("131 dogs") and tab.is_visible("{dogs} spare")
}

test "a team steps through 4, 6 and 8 while paused, and is as it was left after a reload" {
  set_time_limit(10m)
  tab = open_paused()
  expect add_team(tab, "Port Ansel", 4) == 3 and has_spare(tab, 37)
  expect row(tab, 3) == ["Yukon's team of 4", "Fresh and ready", "2 more dogs"]
  for _ in 0..2 { press_for_team(tab, 3, "more") }
  expect row(tab, 3) == ["Yukon's team of 8", "Fresh and ready", "2 fewer dogs"]
  expect has_spare(tab, 33)

  press_for_team(tab, 3, "fewer")
  left = tab.texts(css("aside li, .ledger"))
  reload(tab)
  open_card(tab, "Port Ansel")
  expect row(tab, 3) == ["Yukon's team of 6", "Fresh and ready", "2 more dogs", "2 fewer dogs"]
  expect has_spare(tab, 35) and tab.texts(css("aside li, .ledger")) == left
}

test "the panel counts a held team only while it's large enough for the serum" {
  set_time_limit(10m)
  tab = open_paused()
  place = add_team(tab, "Halfway House", 4)
  all_three = "No held team ready at Port Ansel, Halfway House and Birch Point."
  for (button, way) in [
    ("hold", all_three),
    ("more", "No held team ready at Port Ansel and Birch Point."),
    ("fewer", all_three),
  ] {
    open_card(tab, "Halfway House")
    press_for_team(tab, place, button)
    expect ways(tab)[0] == way
  }
}

test "a long trail's warnings and the way to Tamarack follow a team's size while paused" {
  set_time_limit(10m)
  tab = open_paused()
  drag(tab, [Town.ansel.at, vec2(82, 86)])
  open_card(tab, "Moose Lick")
  tab.press_in("Trail to Port Ansel", "enter")
  expect tab.has_text(css("aside"), "58 miles")
  place = add_team(tab, "Port Ansel", 6)
  warnings = css(".label", showing: "needs a larger team")
  before = (tab.texts(warnings), ways(tab)[1])
  expect before.0 == ["needs a larger team Port Ansel", "needs a larger team Moose Lick"]
  expect before.1 == "No held team ready at Port Ansel, Halfway House and Moose Lick."

  open_card(tab, "Port Ansel")
  press_for_team(tab, place, "more")
  expect tab.count(warnings) == 0
  expect ways(tab)[1] == "No held team ready at Port Ansel and Moose Lick."

  open_card(tab, "Port Ansel")
  press_for_team(tab, place, "fewer")
  expect (tab.texts(warnings), ways(tab)[1]) == before
}

test "more needs two spare dogs, and no free bed" {
  set_time_limit(10m)
  tab = open_paused()
  for dogs in [8, 8, 6] { _ = add_team(tab, "Halfway House", dogs) }
  for _ in 0..3 { _ = add_team(tab, "Port Ansel", 6) }
  expect has_spare(tab, 1)
  for cabin in [
    "Ravensby", "Tamarack", "Halfway House", "Birch Point", "Moose Lick", "Port Ansel",
  ] {
    open_card(tab, cabin)
    expect tab.count(css(".more:disabled")) == tab.count(css(".teams li")) > 0
  }

  press_for_team(tab, 4, "fewer")
  expect has_spare(tab, 3)
  open_card(tab, "Halfway House")
  expect tab.has_text(css("aside"), "6 of 6 beds taken")
  press_for_team(tab, 6, "more")
  expect row(tab, 6)[0].ends_with("team of 8") and has_spare(tab, 1)
}

test "neither button works while a team is to stand down or its cabin is closing" {
  set_time_limit(10m)
  tab = open_paused()
  place = add_team(tab, "Moose Lick", 6)
  both: List<Text> = ["2 more dogs", "2 fewer dogs"]
  press_for_team(tab, place, "stand-down")
  expect row(tab, place)[2..].is_empty()
  press_for_team(tab, place, "stand-down")
  expect row(tab, place)[2..] == both
  tab.click("Close this cabin")
  expect row(tab, place)[2..].is_empty()
  tab.click("Keep this cabin open")
  expect row(tab, place)[2..] == both
}

test "a team that's out or asleep can be resized, and its card says if it needs every dog" {
  set_time_limit(10m)
  tab = open_paused()
  open_card(tab, "Birch Point")
  for place in [1, 3] { press_for_team(tab, place, "fewer") }
  expect row(tab, 1) == ["Aspen's team of 4", "Coming home with 6 bags", "2 more dogs"]
  expect row(tab, 3) == ["Misty's team of 4", "Asleep, 4 s to go", "2 more dogs"]
  expect row(tab, 2) == [
    "Bruno's team of 6",
    "To Tamarack with 4 bags",
    "2 more dogs",
    "Needs every dog to get home",
  ]

  press_for_team(tab, 2, "more")
  expect row(tab, 2) == ["Bruno's team of 8", "To Tamarack with 4 bags", "2 fewer dogs"]
}

test "at 390 by 780, the keys alone can change a team's size, and keep their place" {
  set_time_limit(10m)
  tab = open_paused()
  tab.resize(390, 780)
  wait(40ms)
  _ = add_team(tab, "Port Ansel", 4)
  tab_to_and_press(tab, "2 more dogs for Yukon's team of 4")
  tab.press("enter")
  expect row(tab, 3)[0] == "Yukon's team of 8" and not tab.overflows_horizontally(css("aside"))

  // That button is now disabled, and the other is next.
  tab.press("tab")
  expect tab.is_focused("2 fewer dogs for Yukon's team of 8")
  for _ in 0..3 { tab.press("enter") }
  expect row(tab, 3)[0] == "Yukon's team of 4" and tab.count(css(".leaving")) == 0
  expect tab.texts(css(".teams li:last-child .stand-down")) == ["Stand down"]

  tab.press("?")
  expect tab.has_text(css("dialog"), "2 more dogs or 2 fewer dogs")
}

// ## The first press

fn build_otter_slide(player: Player) { player.drag((218, 450), (130, 330)) }

// It compares their middles, since a button shrinks a little while it's pressed.
fn expect_unmoved(boxes: [BoundingBox], before: [BoundingBox]) {
  expect boxes.size == before.size
  for k, box in boxes {
    was = before[k]
    expect (box.x + box.width / 2).is_near(was.x + was.width / 2, 0.5)
    expect (box.y + box.height / 2).is_near(was.y + was.height / 2, 0.5)
  }
}

test "the first press on a new cabin's card forms a team, by finger or mouse" {
  set_time_limit(10m)
  player = Player(each(phone, narrow_window))
  build_otter_slide(player)
  player.press("Add 6 dogs")
  expect card_title(player.tab) == "Otter Slide" and player.tab.is_visible("35 spare")
  expect player.tab.has_text(css("aside"), "1 of 6 beds taken")
}

test "the first press on a new cabin's card can put it away, by finger or mouse" {
  set_time_limit(10m)
  player = Player(each(phone, narrow_window))
  build_otter_slide(player)
  expect card_title(player.tab) == "Otter Slide"
  player.press("Put the card away")
  expect card_title(player.tab) is none
}

type Opening =
  | new_cabin
  | cabin_on_the_map
  | cabin_on_the_map_and_tab
  | name
  | name_by_keys
  | name_by_keys_and_a_drag
  | trail_by_keys
  | cabin_built_on_a_trail
  | serum_panel
  | name_in_the_panel

// A cabin stands just below its name.
fn yard_of(player: Player, cabin: Str) -> (F64, F64) {
  box = player.tab.bounding_box(css(".label button", text: cabin))
  (box.x + box.width / 2, box.y + box.height + 35)
}

fn Opening.open(self, player: Player) {
  (tab, yard) = (player.tab, yard_of(player, "Birch Point"))
  match self {
    :new_cabin => player.drag(yard, (yard.0 - 88, yard.1 - 105))
    :cabin_on_the_map => player.press_at(yard)
    :cabin_on_the_map_and_tab => {
      player.press_at(yard)
      tab.press_in("Serum runs", "tab")
    }
    :name => player.press(css(".label button", text: "Birch Point"))
    :name_by_keys => open_card(tab, "Coldfoot")
    :name_by_keys_and_a_drag => {
      open_card(tab, "Coldfoot")
      player.drag((20, 250), (50, 250))
    }
    :trail_by_keys => {
      open_card(tab, "Moose Lick")
      tab.press_in("Trail to Tamarack", "enter")
    }
    :cabin_built_on_a_trail => {
      Opening.trail_by_keys.open(player)
      player.press("Build a cabin here")
    }
    :serum_panel => player.press("Serum runs")
    :name_in_the_panel => {
      player.press("Serum runs")
      player.press(css(".way:nth-child(2) button", text: "Port Ansel"))
    }
  }
}

test "however a card was opened, no button moves as a press begins, and the first press works" {
  set_time_limit(10m)
  player = Player(each(phone, narrow_window, desktop))
  (tab, buttons) = (player.tab, css("aside button"))
  for opening in Opening.all {
    opening.open(player)
    wait(600ms)
    (title, boxes) = (card_title(tab), tab.bounding_boxes(buttons))
    player.put_down(player.middle_of("Put the card away"))
    expect_unmoved(tab.bounding_boxes(buttons), boxes)
    player.lift()
    expect title is not none and card_title(tab) != title
    wait(600ms)
  }
}

test "a card that's opened from the map stays small, until Tab can reach its trails and sleds" {
  set_time_limit(10m)
  player = Player(desktop)
  tab = player.tab
  open_card(tab, "Ravensby")
  Opening.cabin_on_the_map.open(player)
  player.press("Add 4 dogs")
  expect card_title(tab) == "Birch Point" and tab.count(css(".links button")) == 0

  tab.press_in("Close this cabin", "tab")
  expect tab.is_focused("Draw a trail with the keys")
  for key in ["tab", "enter"] { tab.press(key) }
  expect card_title(tab) == "Halfway House to Birch Point"
}

// ## Filling a cabin

fn sizes_of_teams(player: Player) -> List<Text> {
  player.tab.texts(css(".teams b"))
    .map(name => name.cut_last(' ').1 else panic("it ends in a size"))
}

test "presses in one place fill Moose Lick with teams of 6, and one more changes nothing" {
  set_time_limit(10m)
  player = Player(each(desktop, phone))
  player.press_at(yard_of(player, "Moose Lick"))
  wait(1s)
  at = player.middle_of("Add 6 dogs")
  for (teams, spare) in [(3, 35), (4, 29), (5, 23), (6, 17)] {
    player.press_at(at)
    wait(1s)
    expect sizes_of_teams(player) == List.filled(teams, "6")
      and player.tab.is_visible("{spare} spare")
  }

  full = saved_text(player.tab)
  player.press_at(at)
  expect saved_text(player.tab) == full and player.tab.has_text(css("aside"), "6 of 6 beds taken")
}

test "two presses on Add 4 dogs give two teams of 4" {
  set_time_limit(10m)
  player = Player(each(desktop, phone))
  player.press_at(yard_of(player, "Moose Lick"))
  wait(1s)
  at = player.middle_of("Add 4 dogs")
  for _ in 0..2 {
    player.press_at(at)
    wait(1s)
  }

  expect sizes_of_teams(player) == ["6", "6", "4", "4"] and player.tab.is_visible("33 spare")
}

// The first two begin with no teams, and the second runs out of dogs before beds.
test "the Add buttons stay put and in sight as any cabin is filled, with the valley running" {
  set_time_limit(10m)
  player = Player(each(phone, narrow_window, desktop))
  (opening, dogs, teams_formed) =
    each((Opening.new_cabin, 4, 6), (Opening.name_by_keys, 8, 5), (Opening.name, 6, 3))
  (tab, adds) = (player.tab, css("aside button", showing: "Add "))
  opening.open(player)
  tab.press("p")
  wait(600ms)
  (boxes, at) = (tab.bounding_boxes(adds), player.middle_of("Add {dogs} dogs"))
  teams = sizes_of_teams(player)
  for _ in 0..teams_formed {
    player.press_at(at)
    wait(600ms)
    expect_unmoved(tab.bounding_boxes(adds), boxes)
    expect boxes.all(box => is_inside(box, tab.bounding_box(css("aside"))))
  }

  expect sizes_of_teams(player) == teams + List.filled(teams_formed, "{dogs}")
}
