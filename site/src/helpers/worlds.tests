// The worlds that tests begin with, and the names of their cabins.
import shading { vec2 }
import ../land/towns { Town }
import ../valley { Valley }
import ../world { World, ticks_per_second }

pub const ansel = Town.ansel.cabin()
pub const ravensby = Town.ravensby.cabin()
pub const tamarack = Town.tamarack.cabin()

// The relays of the first valley are built in this order, after the seven towns.
pub const halfway_house = 7
pub const birch_point = 8
pub const moose_lick = 9

// The one relay of `round_a_relay`. It's the first to be built, so it's called Halfway House too.
pub const relay = 7

pub fn pass(edit world: World, seconds: Int = 0, ticks: Int = 0) {
  for _ in 0..seconds * ticks_per_second + ticks { _ = world.tick() }
}

// The world that the page opens on, if the seed is 1.
pub fn opening(seed: Int = 1) -> World {
  var world = World(seed)
  pass(edit world, seconds: 75)
  world
}

// Each of these towns has a trail to one relay, and there are no teams. The trails to Port Ansel,
// Ravensby and Tamarack are of 53, 61 and 64 miles, which tax the smaller teams.
pub fn round_a_relay(towns: [Town], seed: Int = 1) -> World {
  var world = World.empty(seed)
  expect world.build_cabin(vec2(80, 44)) == relay
  for town in towns { world.build_trail(town.cabin(), [], relay) }
  world
}

test "the shared worlds are as their names and comments say" {
  world = opening()
  expect world.service == Valley(1).world.service
  expect [halfway_house, birch_point, moose_lick].map(id => world.network.cabin(id).name)
    == ["Halfway House", "Birch Point", "Moose Lick"]
  expect round_a_relay(Town.all[..3]).network.trails.values().map(it => it.miles) == [53, 61, 64]
}
