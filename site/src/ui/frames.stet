// What the page does on each frame, and what it gives the painter to draw.
import widgets/toasts
import ../office/serum
import ../scene/stage { Stage }
import ../scene/tracks { Track }
import ../world { Event }
import ./drawing
import ./lens
import ./pointer
import ./reports
import ./saving
import ./session
import ./side

// Returns the tracks that have been laid since the last call.
pub fn advance(seconds: F64) -> List<Track> {
  if saving.is_open_elsewhere { return [] }
  events = session.advance(seconds)
  announce_serum(events)
  if side.selected is some(:sled(id)) { follow_sled(id, events, seconds) }
  if side.selected?.still_exists(session.valley.world) == false { side.close_card() }
  if drawing.line is some(line) and not session.valley.world.network.cabins.has(line.from) {
    drawing.stop()
  }

  session.take_fresh_tracks()
}

fn announce_serum(events: [Event]) {
  for event in events {
    :delivered(sled) = event else continue
    run = serum.run_of(sled) else continue
    seconds = serum.seconds_out(sled, sled.arrived_at)
    kind: toasts.Kind = if run.verdict(seconds) == :late { :info } else { :success }
    toasts.show(reports.run_result(run, seconds), kind: kind, duration: 15s)
  }
}

fn follow_sled(id: Int, events: [Event], seconds: F64) {
  if session.valley.scenery.troupe.sleds.get(id) is some(sled) and not pointer.is_down {
    lens.drift_toward(sled.at, 1 - (seconds * -2).exp())
  }

  for event in events {
    if event is :delivered(sled) and sled.id == id and not sled.is_serum {
      toasts.show("Delivered. {reports.journey(sled, session.valley.world)}", kind: :success)
    }
  }
}

pub fn stage() -> Stage {
  var shown = session.valley.stage()
  if side.selected is some(chosen) { chosen.show(session.valley, edit shown) }
  if drawing.plan is some(plan) { plan.show(edit shown) }
  shown
}
