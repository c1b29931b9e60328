import shading { vec2 }

fn pass(edit world: World, ticks: Int) {
  for _ in 0..ticks { _ = world.tick() }
}

test "the advice leads the player from a trail to a cabin's teams" {
  var world = World(1)
  expect advice(world) == "Drag from a cabin to draw a trail toward Kettle Creek."

  relay = world.build_cabin(vec2(186, 20))
  world.build_trail(Town.kettle_creek.cabin(), [], relay)
  expect advice(world) == "Click Otter Slide and give it some teams."
  expect trouble_at(relay, world) == "no dogs"

  // The trail from Ravensby is too long for six dogs with a full sled.
  world.build_trail(Town.ravensby.cabin(), [], relay)
  expect world.form_team(relay, 6) and trouble_at(relay, world) == "needs a larger team"
  expect world.form_team(relay, 8) and trouble_at(relay, world) is none
}

test "a team's status follows it round its leg" {
  world = World(1)
  leg = world.network.leg(world.routes.next_trail(0, 1) else panic("they're joined"), 0)
  var team = Team(0, 0, 6), statuses: List<Text> = [team_status(team, world)]
  for load in [some(sled.Sled { id: 0, from: 0, to: 1, bags: 1, at: 0 }), none] {
    expect team.set_out(leg, load)
    statuses.push(team_status(team, world))
    while team.is_running() { _ = team.tick() }
    statuses.push(team_status(team, world))
    while not team.is_ready() { _ = team.tick() }
    statuses.push(team_status(team, world))
  }

  expect team_name(team) == "Togo's team of 6"
  expect statuses == [
    "Fresh and ready",
    "To Halfway House with 1 bag",
    "Resting at Halfway House, 4 s to go",
    "Waiting for a load at Halfway House",
    "Coming home light",
    "Asleep, 7 s to go",
    "Fresh and ready",
  ]
}
