// The page's state, and all that the player can do to it.
import page
import shading { Vec2, vec2 }
import extra/gestures { Motion }
import widgets/dialog
import widgets/toasts
import ../land/network { Refusal, TrailId }
import ../office/serum { Run }
import ../rules/sled { CabinId, TeamId }
import ../rules/team { Dogs }
import ../scene/stage { Stage }
import ../scene/tracks { Track }
import ../valley { Pace, Valley }
import ../world { Event, Resize, World }
import ./drawing
import ./lens
import ./reports
import ./saving
import ./selection
import ./side
import ./sketch { Sketch }

const first_seed = 1
const miles_to_a_key_press: F32 = 2

pub var valley = saving.found else Valley(first_seed)
pub var fresh_starts = 0

var pointers = gestures.Pointers()

pub live is_drawing_by_keys = drawing.line is not none and @pointers.count() == 0

// ## Saving

// At most five seconds of running may be lost, and a busy page's timer can be late.
task keep_saving {
  loop {
    await sleep(2s)
    saving.catch_up(@valley)
  }
}

// Whatever the player does to the valley goes through here, so that it's saved at once.
fn order<R: Owned, E>(give: fn(edit Valley) -> R fails E) -> R fails E {
  outcome = give(edit @valley)
  saving.save(@valley)
  outcome
}

pub action start_again() {
  skip if running

  is_agreed = await dialog.confirm(
    "Start again?",
    detail: "This valley will be replaced by the first one, and all that you've built will be lost.",
    accept: "Yes, start again",
    decline: "Keep this valley",
    is_destructive: true,
  )
  if not is_agreed { return }

  order(it => it = Valley(first_seed))
  side.close_card()
  drawing.stop()
  lens.reset()
  @fresh_starts += 1
}

// ## Frames

pub fn set_pace(chosen: Pace) { order(it => it.pace = chosen) }

// Returns the tracks that have been laid since the last call.
pub fn advance(seconds: F64) -> List<Track> {
  if saving.is_open_elsewhere { return [] }
  events = @valley.advance(seconds * @valley.pace.rate)
  announce_serum(events)
  if side.selected is some(:sled(id)) { follow_sled(id, events, seconds) }
  if side.selected?.still_exists(@valley.world) == false { side.close_card() }
  if drawing.line is some(line) and not @valley.world.network.cabins.has(line.from) {
    drawing.stop()
  }

  @valley.scenery.take_fresh_tracks()
}

fn announce_serum(events: [Event]) {
  for event in events {
    :delivered(sled) = event else continue
    run = serum.run_of(sled) else continue
    seconds = serum.seconds_out(sled, sled.arrived_at)
    kind: toasts.Kind = if run.verdict(seconds) == :late { :info } else { :success }
    toasts.show(reports.run_result(run, seconds), kind: kind, duration: 15s)
  }
}

fn follow_sled(id: Int, events: [Event], seconds: F64) {
  if @valley.scenery.troupe.sleds.get(id) is some(sled) and @pointers.count() == 0 {
    lens.drift_toward(sled.at, 1 - (seconds * -2).exp())
  }

  for event in events {
    if event is :delivered(sled) and sled.id == id and not sled.is_serum {
      toasts.show("Delivered. {reports.journey(sled, @valley.world)}", kind: :success)
    }
  }
}

pub fn stage() -> Stage {
  var shown = @valley.stage()
  if side.selected is some(chosen) { chosen.show(@valley, edit shown) }
  if drawing.plan is some(plan) { plan.show(edit shown) }
  shown
}

// ## Orders

pub fn form_team(home: CabinId, dogs: Dogs) { _ = order(it => it.world.form_team(home, dogs)) }

// If the button that was pressed is then disabled, the focus goes to the pair that it's one of.
pub fn resize_team(id: TeamId, step: Resize) {
  _ = order(it => it.world.resize_team(id, step))
  team = @valley.world.service.teams.first_where(team => team.id == id) else return
  if @valley.world.size_after(team, step) is none { Window.focus("size-{id}") }
}

pub fn set_leaving(team: TeamId, is_leaving: Bool) {
  order(it => it.world.set_leaving(team, is_leaving))
}

pub fn set_held(team: TeamId, is_held: Bool) { order(it => it.world.set_held(team, is_held)) }

// The button that was pressed is then disabled, and can't keep the focus.
pub fn release_all() {
  order(it => it.world.release_all())
  Window.focus("card")
}

pub fn send_serum(run: Run) {
  order(it => it.world.send_serum(run)) catch refusal {
    toasts.show(reports.send_refusal(refusal, run), kind: :warning)
  }
}

// These two return the cabin that was built or reached, or else tell the player why not.
pub fn build_cabin(at: Vec2) -> CabinId? { order_building(world => world.build_cabin(at)) }

pub fn build_trail(line: Sketch) -> CabinId? { order_building(world => line.build(edit world)) }

fn order_building(build: fn(edit World) -> CabinId fails Refusal) -> CabinId? {
  order(it => build(edit it.world)) catch refusal {
    toasts.show("{refusal.reason()}.", kind: :warning)
    return none
  }
}

pub fn hire_postmaster(is_hired: Bool) { order(it => it.has_postmaster = is_hired) }

pub fn close_trail(id: TrailId) { order(it => it.world.close_trail(id)) }

pub fn set_cabin_closing(id: CabinId, is_closing: Bool) {
  order(it => it.world.set_cabin_closing(id, is_closing))
}

// ## The pointer

// A drag that starts on a cabin draws a trail, and any other moves the map.
pub fn press(event: PointerEvent) {
  // A finger doesn't take the focus by itself.
  Window.focus("map")
  @pointers.press(event)
  drawing.stop()
  side.set_buttons_for_keys(false)
  at = lens.camera.place_under(event.x, event.y)
  cabin = sketch.cabin_under(at, @valley.world.network) else return
  if @pointers.count() == 1 and event.button == 0 { drawing.begin(cabin, at) }
}

pub fn move(event: PointerEvent) {
  motion = @pointers.move(event) else return
  if drawing.line is not none {
    drawing.extend(lens.camera.place_under(event.x, event.y))
  } else {
    if side.selected is some(:sled(_)) and motion.pointer_count == 1 { side.close_card() }
    lens.follow(motion)
  }
}

pub fn lift(event: PointerEvent) {
  // A tap or a click on the map gives no order.
  claim before order(_) { gestures.Pointers.lift returned false }

  is_tap = @pointers.lift(event)
  finished = drawing.stop()
  if is_tap {
    match selection.under(lens.camera.place_under(event.x, event.y), @valley) {
      some(chosen) => side.show_card(chosen)
      none => side.close_card()
    }
  } else if finished is some(line) and build_trail(line) is some(end) {
    side.show_card(:cabin(end))
  }
}

pub fn cancel(event: PointerEvent) {
  @pointers.cancel(event)
  drawing.stop()
}

// ## The keys

pub fn draw_by_keys(from: CabinId) {
  at = @valley.world.network.cabin(from).at
  drawing.begin(from, at)
  side.show_nothing()
  lens.bring_into_view(at)
  Window.focus("map")
}

// The keys draw a trail if one has been begun, and otherwise move the map, wherever the focus is.
// But a dialog or a card keeps them, to scroll by.
pub fn press_key(event: KeyEvent) {
  if event.key == "Tab" { side.set_buttons_for_keys(true) }
  is_the_browsers = event.ctrl or event.alt or event.meta
  if is_the_browsers or page.exists("dialog[open], #card:focus-within") { return }

  as_if_on_the_map = KeyEvent { ..event, target_is_self: true }
  if @is_drawing_by_keys and steer(event.key) {
    event.prevent_default()
  } else if gestures.key(as_if_on_the_map, lens.camera.width, lens.camera.height) is some(motion) {
    lens.follow(motion)
  }
}

table heading_for(key: Str) -> Vec2? {
  "ArrowLeft"  => vec2(-1, 0)
  "ArrowRight" => vec2(1, 0)
  "ArrowUp"    => vec2(0, -1)
  "ArrowDown"  => vec2(0, 1)
  else         => none
}

// Returns false if the key does nothing to a trail.
fn steer(key: Str) -> Bool {
  if key == "Enter" {
    finish_trail()
    return true
  }

  tip = drawing.line?.tip else return false
  if key == " " {
    drawing.extend(tip)
  } else {
    drawing.aim(tip + (heading_for(key) else return false) * miles_to_a_key_press)
  }

  if drawing.line is some(moved) { lens.bring_into_view(moved.tip) }
  true
}

// A line that's refused stays, to be put right.
fn finish_trail() {
  end = build_trail(drawing.line else return) else return
  drawing.stop()
  side.open_card(:cabin(end))
}
