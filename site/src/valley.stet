// The world together with its scenery, moving in real time.
import json { Json }
import ./office/postmaster
import ./scene/scenery { Scenery }
import ./scene/stage { Stage }
import ./world { Event, SavedWorld, World, ticks_per_second }

// The service has been running for this long when the page opens, so there's something to see.
const head_start_seconds = 75

pub table Pace | label: Str | rate: F64 {
  paused       | "Pause"    | 0
  steady       | "Play"     | 1
  fast         | "Hurry"    | 4
}

// `unspent` is the part of a tick that has passed but hasn't been run.
pub type Valley {
  pub world: World,
  pub scenery: Scenery,
  pub has_postmaster: Bool = false,
  pub pace: Pace = :steady,
  unspent: F64 = 0.5,
}

pub fn Valley.new(seed: Int) -> Valley {
  var valley = Valley { world: World(seed), scenery: Scenery() }
  valley.advance(head_start_seconds)
  valley
}

// Returns what happened. The scenery catches up every few ticks, so that it moves smoothly however
// long the step is.
pub fn Valley.advance(edit self, seconds: F64) -> ignorable List<Event> {
  var all_events = List<Event>()
  @unspent += seconds * ticks_per_second
  loop {
    ticks = @unspent.to_int_clamped(0, 6)
    @unspent -= F64(ticks)
    var events = List<Event>()
    for _ in 0..ticks {
      events.append(@world.tick())
      if @has_postmaster and @world.service.now % postmaster.ticks_between_orders == 0 {
        postmaster.give_order(edit @world)
      }
    }

    @scenery.follow(@world, events, F32(ticks) / ticks_per_second)
    all_events.append(events)
    if @unspent < 1 { return all_events }
  }
}

pub fn Valley.stage(self) -> Stage { @scenery.stage(@world) }

// ## Saving

data SavedValley { world: SavedWorld, has_postmaster: Bool, pace: Pace }

Pace is Json
SavedValley is Json

pub fn Valley.save(self) -> Text {
  json.encode(SavedValley { world: @world.saved(), has_postmaster: @has_postmaster, pace: @pace })
}

// Returns none if the text can't be read, or breaks a rule.
pub fn Valley.restore(text: Str) -> Valley? {
  SavedValley { world: saved, has_postmaster, pace } = json.decode_saved<SavedValley>(
    text
  ) catch _ {
    return none
  }

  world = try World.restore(saved)
  Valley { scenery: Scenery.resume(world), world, has_postmaster, pace }
}

// A reload changes no team, no sled, no count in the books and not the clock.
pub proof fn reloading_keeps_the_service(valley: Valley) {
  claim if Valley.restore(valley.save()) is some(reloaded) {
    reloaded.world.service == valley.world.service
  }
}
