// These tests check that a card's buttons are still there when the press that's aimed at them
// comes.
import test_tabs { BoundingBox, css, wait }
import ./helpers/tabs {
  Player, card_title, desktop, is_inside, narrow_window, open_card, phone, saved_text,
}

with test_tabs

fn build_otter_slide(player: Player) { player.drag((218, 450), (130, 330)) }

// It compares their middles, since a button shrinks a little while it's pressed.
fn expect_unmoved(boxes: [BoundingBox], before: [BoundingBox]) {
  expect boxes.size == before.size
  for k, box in boxes {
    was = before[k]
    expect (box.x + box.width / 2).is_near(was.x + was.width / 2, 0.5)
    expect (box.y + box.height / 2).is_near(was.y + was.height / 2, 0.5)
  }
}

// ## The first press

test "the first press on a new cabin's card forms a team, by finger or mouse" {
  set_time_limit(10m)
  player = Player(each(phone, narrow_window))
  build_otter_slide(player)
  player.press("Add 6 dogs")
  expect card_title(player.tab) == "Otter Slide" and player.tab.is_visible("35 spare")
  expect player.tab.has_text(css("aside"), "1 of 6 beds taken")
}

test "the first press on a new cabin's card can put it away, by finger or mouse" {
  set_time_limit(10m)
  player = Player(each(phone, narrow_window))
  build_otter_slide(player)
  expect card_title(player.tab) == "Otter Slide"
  player.press("Put the card away")
  expect card_title(player.tab) is none
}

type Opening =
  | new_cabin
  | cabin_on_the_map
  | cabin_on_the_map_and_tab
  | name
  | name_by_keys
  | name_by_keys_and_a_drag
  | trail_by_keys
  | cabin_built_on_a_trail
  | serum_panel
  | name_in_the_panel

// A cabin stands just below its name.
fn yard_of(player: Player, cabin: Str) -> (F64, F64) {
  box = player.tab.bounding_box(css(".label button", text: cabin))
  (box.x + box.width / 2, box.y + box.height + 35)
}

fn Opening.open(self, player: Player) {
  (tab, yard) = (player.tab, yard_of(player, "Birch Point"))
  match self {
    :new_cabin => player.drag(yard, (yard.0 - 88, yard.1 - 105))
    :cabin_on_the_map => player.press_at(yard)
    :cabin_on_the_map_and_tab => {
      player.press_at(yard)
      tab.press_in("Serum runs", "tab")
    }
    :name => player.press(css(".label button", text: "Birch Point"))
    :name_by_keys => open_card(tab, "Coldfoot")
    :name_by_keys_and_a_drag => {
      open_card(tab, "Coldfoot")
      player.drag((20, 250), (50, 250))
    }
    :trail_by_keys => {
      open_card(tab, "Moose Lick")
      tab.press_in("Trail to Tamarack", "enter")
    }
    :cabin_built_on_a_trail => {
      Opening.trail_by_keys.open(player)
      player.press("Build a cabin here")
    }
    :serum_panel => player.press("Serum runs")
    :name_in_the_panel => {
      player.press("Serum runs")
      player.press(css(".way:nth-child(2) button", text: "Port Ansel"))
    }
  }
}

test "however a card was opened, no button moves as a press begins, and the first press works" {
  set_time_limit(10m)
  player = Player(each(phone, narrow_window, desktop))
  (tab, buttons) = (player.tab, css("aside button"))
  for opening in Opening.all {
    opening.open(player)
    wait(600ms)
    (title, boxes) = (card_title(tab), tab.bounding_boxes(buttons))
    player.put_down(player.middle_of("Put the card away"))
    expect_unmoved(tab.bounding_boxes(buttons), boxes)
    player.lift()
    expect title is not none and card_title(tab) != title
    wait(600ms)
  }
}

test "a card that's opened from the map stays small, until Tab can reach its trails and sleds" {
  set_time_limit(10m)
  player = Player(desktop)
  tab = player.tab
  open_card(tab, "Ravensby")
  Opening.cabin_on_the_map.open(player)
  player.press("Add 4 dogs")
  expect card_title(tab) == "Birch Point" and tab.count(css(".links button")) == 0

  tab.press_in("Close this cabin", "tab")
  expect tab.is_focused("Draw a trail with the keys")
  for key in ["tab", "enter"] { tab.press(key) }
  expect card_title(tab) == "Halfway House to Birch Point"
}

// ## Filling a cabin

fn sizes_of_teams(player: Player) -> List<Text> {
  player.tab.texts(css(".teams b"))
    .map(name => name.cut_last(' ').1 else panic("it ends in a size"))
}

test "presses in one place fill Moose Lick with teams of 6, and one more changes nothing" {
  set_time_limit(10m)
  player = Player(each(desktop, phone))
  player.press_at(yard_of(player, "Moose Lick"))
  wait(1s)
  at = player.middle_of("Add 6 dogs")
  for (teams, spare) in [(3, 35), (4, 29), (5, 23), (6, 17)] {
    player.press_at(at)
    wait(1s)
    expect sizes_of_teams(player) == List.filled(teams, "6")
      and player.tab.is_visible("{spare} spare")
  }

  full = saved_text(player.tab)
  player.press_at(at)
  expect saved_text(player.tab) == full and player.tab.has_text(css("aside"), "6 of 6 beds taken")
}

test "two presses on Add 4 dogs give two teams of 4" {
  set_time_limit(10m)
  player = Player(each(desktop, phone))
  player.press_at(yard_of(player, "Moose Lick"))
  wait(1s)
  at = player.middle_of("Add 4 dogs")
  for _ in 0..2 {
    player.press_at(at)
    wait(1s)
  }

  expect sizes_of_teams(player) == ["6", "6", "4", "4"] and player.tab.is_visible("33 spare")
}

// The first two begin with no teams, and the second runs out of dogs before beds.
test "the Add buttons stay put and in sight as any cabin is filled, with the valley running" {
  set_time_limit(10m)
  player = Player(each(phone, narrow_window, desktop))
  (opening, dogs, teams_formed) =
    each((Opening.new_cabin, 4, 6), (Opening.name_by_keys, 8, 5), (Opening.name, 6, 3))
  (tab, adds) = (player.tab, css("aside button", showing: "Add "))
  opening.open(player)
  tab.press("p")
  wait(600ms)
  (boxes, at) = (tab.bounding_boxes(adds), player.middle_of("Add {dogs} dogs"))
  teams = sizes_of_teams(player)
  for _ in 0..teams_formed {
    player.press_at(at)
    wait(600ms)
    expect_unmoved(tab.bounding_boxes(adds), boxes)
    expect boxes.all(box => is_inside(box, tab.bounding_box(css("aside"))))
  }

  expect sizes_of_teams(player) == teams + List.filled(teams_formed, "{dogs}")
}
