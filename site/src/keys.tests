// These tests check where the arrows, + and − move the map, and where they leave it alone.
import test_tabs { BrowserTab, css, wait }
import ./pressing { first_visit }
import ./racing { open_card }

with test_tabs

// Where two names are across the window, which says how the map is placed and zoomed.
fn placing(tab: BrowserTab) -> List<F64> {
  ["Port Ansel", "Ravensby"].map(town => {
    box = tab.bounding_box(css(".label", showing: town))
    (box.x + box.width / 2).round()
  })
}

fn placings_after(tab: BrowserTab, keys: Str) -> List<List<F64>> {
  keys.words().list().map(key => {
    tab.press(key)
    placing(tab)
  })
}

test "after a click on Pause, or a name and then Escape, the keys move the map as they do on it" {
  set_time_limit(10m)
  player = first_visit(:desktop)
  (tab, start) = (player.tab, placing(player.tab))
  after_pause = placings_after(tab, "+ right -")
  expect after_pause[0] != start

  tab.reload()
  wait(300ms)
  player.press(css(".label button", text: "Halfway House"))
  tab.press("escape")
  expect placings_after(tab, "+ right -") == after_pause

  tab.reload()
  wait(300ms)
  expect tab.is_focused(css("canvas")) and placings_after(tab, "+ right -") == after_pause
}
