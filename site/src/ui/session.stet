// The valley that's being played, and the orders that the player can give it. No other file can
// change it.
import shading { Vec2 }
import widgets/toasts
import ../land/network { Refusal, TrailId }
import ../office/serum { Run }
import ../rules/sled { CabinId, TeamId }
import ../rules/team { Dogs }
import ../scene/tracks { Track }
import ../valley { Pace, Valley }
import ../world { Event, Resize, World }
import ./reports
import ./saving
import ./sketch { Sketch }

const first_seed = 1

pub var valley = saving.found else Valley(first_seed)
pub var fresh_starts = 0

// ## Time

pub fn advance(seconds: F64) -> List<Event> { @valley.advance(seconds * @valley.pace.rate) }

pub fn take_fresh_tracks() -> List<Track> { @valley.scenery.take_fresh_tracks() }

// At most five seconds of running may be lost, and a busy page's timer can be late.
task keep_saving {
  loop {
    await sleep(2s)
    saving.catch_up(@valley)
  }
}

// ## Orders

// Whatever the player does to the valley goes through here, so that it's saved at once.
fn order<R: Owned, E>(give: fn(edit Valley) -> R fails E) -> R fails E {
  outcome = give(edit @valley)
  saving.save(@valley)
  outcome
}

pub fn start_again() {
  order(it => it = Valley(first_seed))
  @fresh_starts += 1
}

pub fn set_pace(chosen: Pace) { order(it => it.pace = chosen) }

pub fn form_team(home: CabinId, dogs: Dogs) { _ = order(it => it.world.form_team(home, dogs)) }

pub fn resize_team(id: TeamId, step: Resize) { _ = order(it => it.world.resize_team(id, step)) }

pub fn set_leaving(team: TeamId, is_leaving: Bool) {
  order(it => it.world.set_leaving(team, is_leaving))
}

pub fn set_held(team: TeamId, is_held: Bool) { order(it => it.world.set_held(team, is_held)) }

pub fn release_all() { order(it => it.world.release_all()) }

pub fn send_serum(run: Run) {
  order(it => it.world.send_serum(run)) catch refusal {
    toasts.show(reports.send_refusal(refusal, run), kind: :warning)
  }
}

// These two return the cabin that was built or reached, or else tell the player why not.
pub fn build_cabin(at: Vec2) -> CabinId? { order_building(world => world.build_cabin(at)) }

pub fn build_trail(line: Sketch) -> CabinId? { order_building(world => line.build(edit world)) }

fn order_building(build: fn(edit World) -> CabinId fails Refusal) -> CabinId? {
  order(it => build(edit it.world)) catch refusal {
    toasts.show("{refusal.reason()}.", kind: :warning)
    return none
  }
}

pub fn hire_postmaster(is_hired: Bool) { order(it => it.has_postmaster = is_hired) }

pub fn close_trail(id: TrailId) { order(it => it.world.close_trail(id)) }

pub fn set_cabin_closing(id: CabinId, is_closing: Bool) {
  order(it => it.world.set_cabin_closing(id, is_closing))
}
