// What the viewer sees of the world, beyond what its rules know. It's all kept on the CPU.
import ../rules/sled { CabinId }
import ../world { World }
import ./lots { Lots }
import ./stage { Stage }

// `time` is in seconds. `revision` is that of the network for which the lots were chosen.
pub type Scenery {
  pub readonly time: F64 = 0,
  all_lots: Map<CabinId, Lots> = Map(),
  revision: Int = -1,
}

pub fn Scenery.new() -> Scenery { Scenery {} }

// Catches up with a world that has moved on by this many seconds.
pub fn Scenery.follow(edit self, world: World, seconds: F32) {
  @time += seconds
  if @revision != world.network.revision {
    @revision = world.network.revision
    @all_lots = Map.of(world.network.cabins.keys(), id => (id, lots.around(id, world.network)))
  }
}

pub fn Scenery.stage(self, world: World) -> Stage {
  var stage = Stage {}
  stage.add_buildings(world, @all_lots)
  stage.figures.sort_by(figure => figure.at.y)
  stage
}
