// These tests check that a card's buttons are still there when the press that's aimed at them
// comes.
import test_tabs { css, wait }
import ./pressing { Device, Player, first_visit }

with test_tabs

fn build_otter_slide(player: Player) { player.drag((218, 450), (130, 330)) }

// ## The first press

test "the first press on a new cabin's card forms a team, by finger or mouse" {
  set_time_limit(10m)
  player = first_visit(each(Device.phone, Device.narrow_window))
  build_otter_slide(player)
  player.press("Add 6 dogs")
  expect player.card_title() == "Otter Slide" and player.tab.is_visible("35 spare")
  expect player.tab.has_text(css("aside"), "1 of 6 beds taken")
}

test "the first press on a new cabin's card can put it away, by finger or mouse" {
  set_time_limit(10m)
  player = first_visit(each(Device.phone, Device.narrow_window))
  build_otter_slide(player)
  expect player.card_title() == "Otter Slide"
  player.press("Put the card away")
  expect player.card_title() is none
}
