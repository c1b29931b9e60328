// The world together with its scenery, moving in real time.
import ./office/postmaster
import ./scene/scenery { Scenery }
import ./scene/stage { Stage }
import ./world { Event, World, ticks_per_second }

// The service has been running for this long when the page opens, so there's something to see.
const head_start_seconds = 75

// `unspent` is the part of a tick that has passed but hasn't been run.
pub type Valley {
  pub world: World,
  pub scenery: Scenery,
  pub has_postmaster: Bool = false,
  unspent: F64 = 0.5,
}

pub fn Valley.new(seed: Int) -> Valley {
  var valley = Valley { world: World(seed), scenery: Scenery() }
  valley.advance(head_start_seconds)
  valley
}

// Returns what happened. The scenery catches up every few ticks, so that it moves smoothly however
// long the step is.
pub fn Valley.advance(edit self, seconds: F64) -> ignorable List<Event> {
  var all_events = List<Event>()
  @unspent += seconds * ticks_per_second
  loop {
    ticks = @unspent.to_int_clamped(0, 6)
    @unspent -= F64(ticks)
    var events = List<Event>()
    for _ in 0..ticks {
      events.append(@world.tick())
      if @has_postmaster and @world.service.now % postmaster.ticks_between_orders == 0 {
        postmaster.give_order(edit @world)
      }
    }

    @scenery.follow(@world, events, F32(ticks) / ticks_per_second)
    all_events.append(events)
    if @unspent < 1 { return all_events }
  }
}

pub fn Valley.stage(self) -> Stage { @scenery.stage(@world) }
