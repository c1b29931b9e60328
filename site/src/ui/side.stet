// What the side of the page shows: a card, the serum panel, or nothing.
import ./drawing
import ./selection { Selection }

// The panel gives way to a card, which is then `over_runs`, and comes back when that's closed.
pub type Showing = nothing | serum_runs | card(Selection, over_runs: Bool)

pub var showing = Showing.nothing

pub live selected = if @showing is :card(chosen, _) { some(chosen) } else { none }

// A card that's opened from the map stays small, so that it hides little of it, until Tab is
// pressed. This doesn't follow the focus, or a press on a card would move the button that it was
// aimed at.
pub var has_buttons_for_keys = false

// ## Changes that leave the focus where it is

pub fn show_card(chosen: Selection) {
  @showing = :card(chosen, over_runs: @showing is :serum_runs | :card(_, true))
}

pub fn close_card() {
  :card(_, over_runs) = @showing else return
  @showing = if over_runs { :serum_runs } else { :nothing }
}

pub fn show_nothing() { @showing = :nothing }

pub fn set_buttons_for_keys(are_shown: Bool) { @has_buttons_for_keys = are_shown }

// ## Changes that move the focus, for someone who has pressed a button or a key

pub fn open_card(chosen: Selection) {
  show_card(chosen)
  set_buttons_for_keys(true)
  Window.focus("card")
}

pub fn toggle_runs() {
  if @showing is :serum_runs { return put_away() }
  drawing.stop()
  @showing = :serum_runs
  Window.focus("card")
}

// Puts away the card or the panel, whichever is showing.
pub fn put_away() {
  if @showing is :serum_runs {
    show_nothing()
    Window.focus("serum-runs")
  } else {
    close_card()
    if @showing is :serum_runs { Window.focus("card") }
  }
}
