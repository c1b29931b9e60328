// What the viewer sees of the world, beyond what its rules know. It's all kept on the CPU.
import ../rules/sled { CabinId }
import ../world { Event, World, ticks_per_second }
import ./dusk
import ./lots { Lots }
import ./signals { Signal }
import ./stage { Stage }
import ./staging_teams
import ./tracks { Track, Tracker }
import ./troupe { Troupe }

// `time` is in seconds. `revision` is that of the network for which the lots were chosen
// and the trails were staked out.
pub type Scenery {
  pub readonly time: F64 = 0,
  all_lots: Map<CabinId, Lots> = Map(),
  revision: Int = -1,
  pub readonly troupe: Troupe = Troupe(),
  pub readonly signals: List<Signal> = [],
  signals_made: Int = 0,
  tracker: Tracker = Tracker(),
  trails: Stage = Stage {},
}

pub fn Scenery.new() -> Scenery { Scenery {} }

// The scenery for a world that's under way, beneath the sky that it had. Whole dusks are left out
// of the time, since the shaders can't count far.
pub fn Scenery.resume(world: World) -> Scenery {
  ticks = world.service.now % (dusk.cycle_seconds * ticks_per_second)
  var scenery = Scenery { time: F64(ticks) / ticks_per_second }
  scenery.follow_map(world)
  scenery.troupe.take_places(world, scenery.all_lots)
  scenery.follow(world, [], 0)
  scenery
}

// Catches up with a world that has moved on by this many seconds, in which these events happened.
pub fn Scenery.follow(edit self, world: World, events: [Event], seconds: F32) {
  @time += seconds
  @follow_map(world)
  @troupe.follow(world, @all_lots, seconds)
  @tracker.follow(world, @troupe, F32(@time))
  @follow_events(events, seconds)
}

fn Scenery.follow_map(edit self, world: World) {
  if @revision == world.network.revision { return }
  @revision = world.network.revision
  @all_lots = Map.of(world.network.cabins.keys(), id => (id, lots.around(id, world.network)))
  @trails = Stage.of_trails(world.network)
}

fn Scenery.follow_events(edit self, events: [Event], seconds: F32) {
  for edit signal in @signals { signal.age += seconds }
  @signals.retain(signal => signal.age < signals.lifetime_seconds)
  for event in events {
    @signals.push(Signal.of(@signals_made, event, @troupe) else continue)
    @signals_made += 1
  }
}

pub fn Scenery.take_fresh_tracks(edit self) -> List<Track> { @tracker.take_fresh() }

pub fn Scenery.stage(self, world: World) -> Stage {
  var stage = copy @trails
  stage.add_buildings(world, @all_lots)
  @add_teams(edit stage, world)
  for signal in @signals { signal.show(edit stage) }
  stage.figures.sort_by(figure => figure.at.y)
  stage
}

fn Scenery.add_teams(self, edit stage: Stage, world: World) {
  for index, team in world.service.teams {
    staging_teams.add_bed(edit stage, team, troupe.bed_of(index, world, @all_lots))
    if @troupe.crews.get(team.id) is some(crew) {
      staging_teams.add_team(edit stage, team, crew, F32(@time))
    }
  }

  for sled in world.service.sleds() {
    if @troupe.sleds.get(sled.id) is some(actor) { staging_teams.add_sled(edit stage, sled, actor) }
  }
}
