import shading { vec2 }
import ../helpers/worlds {
  ansel, birch_point, halfway_house, moose_lick, opening, pass, ravensby, relay, round_a_relay,
  tamarack,
}
import ../rules/team { Dogs }

test "the advice leads the player from a trail to a cabin's teams" {
  var world = World(1)
  expect advice(world) == "Drag from a cabin to draw a trail toward Kettle Creek."

  otter_slide = world.build_cabin(vec2(186, 20))
  world.build_trail(Town.kettle_creek.cabin(), [], otter_slide)
  expect advice(world) == "Click Otter Slide and give it some teams."
  expect trouble_at(otter_slide, world) == "no dogs"

  // The trail from Ravensby is too long for six dogs with a full sled.
  world.build_trail(ravensby, [], otter_slide)
  expect world.form_team(otter_slide, 6) and trouble_at(otter_slide, world) == "needs a larger team"
  expect world.form_team(otter_slide, 8) and trouble_at(otter_slide, world) is none
}

test "the advice on a queue is something that the player can do" {
  var world = opening()
  expect advice_on_mail_at(birch_point, world)
    == "Mail is waiting at Birch Point. Click it and add a team."

  for home in [ansel, ravensby, tamarack] {
    while world.form_team(home, 4) {}
  }

  expect advice_on_mail_at(birch_point, world).ends_with("to free some dogs.")
  expect advice_on_mail_at(ansel, world).ends_with("draw a way round it.")

  for id in world.network.trails.keys() { world.close_trail(id) }
  pass(edit world, seconds: 20)
  stranded = world.service.waiting[0].at
  expect advice_on_mail_at(stranded, world).ends_with("draw it a trail.")
  expect trouble_at(stranded, world) == "mail stranded"
  expect sled_status(world.service.waiting[0], world).ends_with(", with no way to its town.")
}

test "the advice doesn't ask for a team when there are no dogs to spare" {
  var world = World(1)
  for home in [ansel, ravensby, tamarack] {
    while world.form_team(home, 4) {}
  }

  _ = world.build_cabin(vec2(160, 20))
  expect advice(world)
    == "Otter Slide has no teams. Stand down an idle team elsewhere to free some dogs."
}

test "a team's status follows it round its leg" {
  world = World(1)
  leg = world.network.leg(world.routes.next_trail(0, 1) else panic("they're joined"), 0)
  var team = Team(0, 0, 6, "Togo"), statuses: List<Text> = [team_status(team, world)]
  for load in [some(sled.Sled { id: 0, from: 0, to: 1, bags: 1, at: 0 }), none] {
    expect team.set_out(leg, load)
    statuses.push(team_status(team, world))
    while team.is_running() { _ = team.tick() }
    statuses.push(team_status(team, world))
    while not team.is_ready() { _ = team.tick() }
    statuses.push(team_status(team, world))
  }

  expect team_name(team) == "Togo's team of 6"
  expect statuses == [
    "Fresh and ready",
    "To Halfway House with 1 bag",
    "Resting at Halfway House, 4 s to go",
    "Waiting for a load at Halfway House",
    "Coming home light",
    "Asleep, 7 s to go",
    "Fresh and ready",
  ]
}

test "a team that has to keep its dogs for the sake of a swap says so" {
  var world = World(1), reasons = Set<Text>()
  for _ in 0..300 * ticks_per_second {
    _ = world.tick()
    for team in world.service.teams {
      reason = why_not_fewer(team)
      expect (reason is none) == (world.size_after(team, :fewer) is not none)
      reasons.add(reason else continue)
    }
  }

  expect reasons.has("Needs every dog after its swap") and reasons.size == 2
}

// ## Mail that can't move

// The trail to Port Ansel is too long for four dogs with more than two bags, and the relay's own
// team can't take on a sled that it has brought in.
test "mail that only the team which brought it could pull is called stuck, until a team is added" {
  var world = round_a_relay([:ansel, :ravensby])
  expect world.form_team(relay, 8)
  expect world.form_team(ansel, 4) and world.form_team(ravensby, 4)

  pass(edit world, seconds: 180)
  sled =
    copy (world.service.waiting.first_where(sled => sled.at == relay) else panic("one is there"))
  expect sled_title(sled, world) == "4 bags for Port Ansel"
  expect trouble_at(relay, world) == "mail stuck: needs a new team of 6"
  expect sled_status(sled, world) == "It's stuck at Halfway House, where no team can take it on."
  expect advice(world)
    == "Mail is waiting at Halfway House. It needs a new team of 6 or more, there or at Port Ansel."

  // It doesn't turn into an ordinary queue, and isn't hidden when the cabin is closed.
  pass(edit world, seconds: 600)
  expect world.service.sled(sled.id) == sled and world.sleds_at(relay) >= queue_size
  expect trouble_at(relay, world) == "mail stuck: needs a new team of 6"
  world.set_cabin_closing(relay, true)
  expect trouble_at(relay, world) == "mail stuck: needs a new team of 6"
  expect advice(world).ends_with("It needs a new team of 6 or more at Port Ansel.")
  world.set_cabin_closing(relay, false)

  expect world.form_team(each(relay, ansel), 6)
  expect sled_status(sled, world) == "It's waiting for fresh dogs at Halfway House."
  pass(edit world, seconds: 120)
  expect world.service.sled(sled.id) is none
}

test "mail that's stuck goes on once the team of 4 at the far end has two more dogs" {
  var world = round_a_relay([:ansel, :ravensby])
  expect world.form_team(relay, 8) and world.form_team(ansel, 4)

  world = with_only_a_full_sled_at_the_relay(world)
  (sled, small) = (copy world.service.waiting[0], copy world.service.teams[1])
  expect world.network.trail(world.routes.trail_for(sled) else panic("they're joined")).miles == 53
  expect team_status(small, world) == "Fresh and ready"
  expect trouble_at(relay, world) == "mail stuck: needs a new team of 6"

  expect world.resize_team(small.id, :more) and trouble_at(relay, world) is none
  expect not advice(world).contains("new team")
  var statuses = List<Text>()
  while world.service.sled(sled.id) is not none {
    pass(edit world, ticks: 1)
    status = team_status(world.service.teams[1], world)
    if world.service.teams[1].is_running() and statuses.last() != status { statuses.push(status) }
  }

  expect statuses == ["To Halfway House light", "Coming home with 6 bags"]
}

// The relay's team, which is the first, fetches 6 bags for Port Ansel from Ravensby. Only the
// service is run, so the towns post nothing else.
fn with_only_a_full_sled_at_the_relay(world: World) -> World {
  var saved = world.saved()
  (from, to) = (ravensby, ansel)
  leg = world.network.leg(world.routes.next_trail(from, to) else panic("they're joined"), relay)
  saved.service.post(from, to, 6)
  expect saved.service.send_light(0, leg)
  while not saved.service.send(0, leg, 0) { saved.service.tick() }
  while saved.service.waiting.is_empty() { saved.service.tick() }
  World.restore(saved) else panic("it was all done by the rules")
}

type Place = ansel | ravensby | tamarack | relay
type Kennels = List<(Place, Dogs)> where it.size <= 8
type Upset = nothing | close_a_trail | close_the_relay | stand_a_team_down | resize_the_teams

// Three towns round one relay, which has run for a while with these teams and then been upset.
fn star(seed: Int, kennels: [(Place, Dogs)], upset: Upset) -> World {
  var world = round_a_relay([:ansel, :ravensby, :tamarack], seed: seed)
  for (place, dogs) in kennels {
    _ = world.form_team(if place is :relay { relay } else { Int(place) }, dogs)
  }

  pass(edit world, seconds: 150)
  match upset {
    :nothing => {}
    :close_a_trail => world.close_trail(world.network.trails.keys()[0])
    :close_the_relay => world.set_cabin_closing(relay, true)
    :stand_a_team_down => if world.service.teams.first() is some(team) {
      world.set_leaving(team.id, true)
    }
    :resize_the_teams => for k, team in copy world.service.teams {
      _ = world.resize_team(team.id, Resize.all[(seed + k) % 2])
    }
  }

  // That's long enough for a team to finish its round and stand down.
  pass(edit world, seconds: 90)
  world
}

fn is_warned_of(sled: Sled, world: World) -> Bool {
  label = trouble_at(sled.at, world) else return false
  (label == "mail stranded" or label.starts_with("mail stuck"))
    and not sled_status(sled, world).starts_with("It's waiting")
}

// Each of these sleds has to leave its yard within half an hour.
fn expect_to_move_on(take sleds: List<Sled>, edit world: World) {
  var standing = sleds
  deadline = world.service.now + 30 * 60 * ticks_per_second
  while not standing.is_empty() and world.service.now < deadline {
    pass(edit world, seconds: 1)
    standing.retain(sled => world.service.waiting.has(sled))
  }

  expect standing.is_empty()
}

test "every sled that isn't warned of moves on, however the teams are placed" (
  seed: u8,
  kennels: Kennels,
  upset: Upset,
) {
  set_time_limit(5m)
  var world = star(seed, kennels, upset)
  unwarned = world.service.waiting.filter(sled => not is_warned_of(sled, world))
  expect_to_move_on(unwarned, edit world)
}

test "no mail is called stuck where there's a large enough team at each end of every trail" {
  var world = star(1, [(:ansel, 6), (:ravensby, 8), (:tamarack, 8), (:relay, 8)], :nothing)
  expect world.service.waiting.size > 3
  for _ in 0..300 {
    pass(edit world, seconds: 1)
    expect not world.service.waiting.any(sled => is_warned_of(sled, world))
  }
}

// ## Advice that can be followed

type Beds = Int where 0 <= it <= 6

fn cabins_named(words: Str, world: World) -> List<CabinId> {
  world.network.cabins.keys().filter(id => words.contains(world.network.cabin(id).name))
}

fn expect_advice_can_be_followed(world: World) {
  words = advice(world)
  (trouble, remedy) = words.cut_text(". ")
  subjects = cabins_named(trouble, world)
  if words.contains("give it some teams") or words.contains("add a team") {
    expect subjects.all(id => world.can_form_team(id, 4))
  }

  if words.contains("beds are full") { expect subjects.all(id => world.teams_at(id) == 6) }
  if words.contains("free some dogs") { expect world.service.spare_dogs < 8 }
  if words.contains("free a bed") {
    expect cabins_named(remedy else "", world).all(id => world.teams_at(id) == 6)
  } else if words.cut_text("new team of ").1 is some(rest) {
    dogs = Dogs.of(rest.first_bytes(1).to_int() else 0) else panic("{rest} has no team size")
    homes = cabins_named(rest, world) + (if rest.contains("there") { subjects } else { [] })
    expect homes.all(id => world.can_form_team(id, dogs))
  }
}

test "the advice only asks for what the player can do, however the beds and the dogs are taken" (
  seed: u8,
  teams: [(Beds, Dogs); 4],
  upset: Upset,
  spends_the_rest: Bool,
) {
  var kennels = List<(Place, Dogs)>()
  for place in Place.all {
    (count, dogs) = teams[Int(place)]
    kennels.grow_by(count, (place, dogs))
  }

  var world = star(seed, kennels, upset)
  if spends_the_rest {
    for town in Town.all[3..] {
      while world.form_team(town.cabin(), 8) or world.form_team(town.cabin(), 4) {}
    }
  }

  expect_advice_can_be_followed(world)
}

// ## Towns that have no mail

test "a town that has had mail reads cut off when its only trail is closed" {
  var world = World(1)
  pass(edit world, seconds: 150)
  world.close_trail(world.routes.next_trail(ansel, ravensby) else panic("they're joined"))
  pass(edit world, seconds: 60)
  expect world.sleds_at(ansel) == 0 and world.received[ansel] == 26
  expect trouble_at(ansel, world) == "cut off"
  expect trouble_at(Town.kettle_creek.cabin(), world) == "no mail yet"
}

test "whichever trails are closed and when, a town's label tells whether mail has ever come" (
  seed: u8,
  closings: [(u8, u8); 4],
) {
  var world = World(seed), has_had_mail = Set<CabinId>()
  for (seconds, number) in closings {
    for _ in 0..Int(seconds) * 20 {
      for event in world.tick() {
        if event is :delivered(sled) { has_had_mail.add(sled.at) }
      }
    }

    trails = world.network.trails.keys()
    world.close_trail(trails[Int(number) % trails.size])
    for town in Town.all {
      label = trouble_at(town.cabin(), world)
      if world.is_served(town) {
        expect label != "cut off" and label != "no mail yet"
      } else if world.sleds_at(town.cabin()) == 0 {
        expect label == (if has_had_mail.has(town.cabin()) { "cut off" } else { "no mail yet" })
      }
    }
  }
}

// ## Teams' names

// Two teams don't have different names just because they're of different sizes.
fn lead_dog_of(team: Team) -> Text { team_name(team).cut('\'').0 }

test "the first team that's added at Moose Lick isn't named as one that's already there" {
  var world = opening()
  expect world.form_team(moose_lick, 8)
  names = world.service.teams.filter(team => team.home == moose_lick).map(lead_dog_of)
  expect names.size == 3 and Set.of(names).size == 3
}

type Staffing = form(Place, Dogs) | stand_down(u8) | wait(u8)

test "however teams come and go, those at one cabin have different names, and each keeps its own" (
  changes: List<Staffing>,
) {
  var world = World(1), names = Map<Int, Text>()
  for change in changes {
    teams = copy world.service.teams
    match change {
      :form(place, dogs) =>
        _ = world.form_team(if place is :relay { moose_lick } else { Int(place) }, dogs)
      :stand_down(k) => if teams.get(k) is some(team) { world.set_leaving(team.id, true) }
      :wait(tenths) => pass(edit world, ticks: Int(tenths) * 6)
    }

    for team in world.service.teams {
      expect names.get_or_insert(team.id, team_name(team)) == team_name(team)
      housemates = world.service.teams.filter(other => other.home == team.home)
      expect housemates.map(lead_dog_of).count(name => name == lead_dog_of(team)) == 1
    }
  }
}

// ## Long waits

// As the page opens, all but the first team at each cabin are told to stand down.
fn short_handed(seed: Int) -> World {
  var world = opening(seed: seed), homes = Set<CabinId>()
  for team in copy world.service.teams {
    if homes.has(team.home) { world.set_leaving(team.id, true) }
    homes.add(team.home)
  }

  world
}

test "a sled that has stood for nearly three minutes is on its cabin's label and in the advice" {
  var world = short_handed(1)
  pass(edit world, seconds: 400)
  sleds = world.service.waiting.filter(sled => sled.at == moose_lick)
  expect sleds.map(sled => sled_title(sled, world)) == ["5 bags for Port Ansel"]
  expect trouble_at(moose_lick, world) == "1 sled waiting, 2 min"
  expect advice(world) == "Mail is waiting at Moose Lick. Click it and add a team."
  expect (F64(world.longest_wait_at(moose_lick)) / ticks_per_second).round() == 166
  expect why_not_taken(sleds[0], world)
    == "The only ready team there, Yukon's team of 6, brought it in, and so can't take it on."

  // A second team is ready, and then has the sled.
  expect world.form_team(moose_lick, 6) and why_not_taken(sleds[0], world) is none
  pass(edit world, seconds: 3)
  moving = world.service.sled(sleds[0].id) else panic("it has far to go")
  expect why_not_taken(moving, world) is none and trouble_at(moose_lick, world) is none
}

test "a long wait at a cabin that's closing is in the advice, though the label says closing" {
  var world = short_handed(1)
  pass(edit world, seconds: 400)
  world.set_cabin_closing(moose_lick, true)
  expect trouble_at(moose_lick, world) == "closing"
  expect advice(world)
    == "Mail is waiting at Moose Lick. It's closing, and takes no more teams unless you keep it open."
}

// Runs until some cabin is as wanted, and returns it.
fn pass_until(edit world: World, is_wanted: fn(CabinId, World) -> Bool) -> CabinId {
  for _ in 0..3600 * ticks_per_second {
    if world.network.cabins.keys().first_where(id => is_wanted(id, world)) is some(id) { return id }
    _ = world.tick()
  }

  panic("an hour has passed")
}

test "two sleds get a warning when the longer wait reaches 60 seconds" {
  var world = short_handed(1)
  cabin = pass_until(edit world, (id, now) => {
    now.sleds_at(id) == 2 and now.longest_wait_at(id) == 60 * ticks_per_second - 1
  })

  expect trouble_at(cabin, world) is none
  pass(edit world, ticks: 1)
  expect trouble_at(cabin, world) == "2 sleds waiting, 1 min"
}

test "three sleds that have only just come are a plain queue, however long ago they were posted" {
  var world = short_handed(1)
  cabin = pass_until(edit world, (id, now) => {
    ages = now.service.waiting
      .filter(sled => sled.at == id)
      .map(sled => now.service.now - sled.posted_at)
    ages.size == 3 and ages.all(age => age > 3600) and now.longest_wait_at(id) < 3600
  })

  expect trouble_at(cabin, world) == "3 sleds waiting"
}

// Times each sled's stay in each yard by watching, and not by what the sled says of itself.
data Stopwatch { ticks: Map<(Int, CabinId), Int> = Map() }

fn Stopwatch.pass(edit self, edit world: World, ticks: Int) {
  for _ in 0..ticks {
    _ = world.tick()
    @ticks = Map.of(world.service.waiting, sled => {
      ((sled.id, sled.at), (@ticks.get((sled.id, sled.at)) else -1) + 1)
    })
  }
}

fn Stopwatch.ticks_at(self, cabin: CabinId) -> List<Int> {
  @ticks.keys().filter(stay => stay.1 == cabin).filter_map(stay => @ticks.get(stay))
}

fn expect_waits_to_show(world: World, watch: Stopwatch) {
  for id, _ in world.network.cabins {
    (label, waits) = (trouble_at(id, world), watch.ticks_at(id))
    if label is some(words) and not words.contains("waiting") { continue }
    (sleds, minutes) = (waits.size.with_noun("sled", "sleds"), (waits.max() else 0) / 3600)
    if minutes > 0 {
      expect label == "{sleds} waiting, {minutes} min"
    } else {
      expect label == (if waits.size >= 3 { some("{sleds} waiting") } else { none })
    }
  }

  longest = watch.ticks.values().max() else 0
  if longest >= 3600 and not world.service.waiting.any(sled => is_warned_of(sled, world)) {
    named = cabins_named(advice(world), world)
    expect named.size == 1 and watch.ticks_at(named[0]).has(longest)
    expect_advice_can_be_followed(world)
  }
}

test "however few the teams, every wait of a minute shows, and the advice names the longest" (
  seed: u8,
  stays: [Bool; 15],
  closes_a_relay: Bool,
) {
  set_time_limit(5m)
  var world = World(seed), watch = Stopwatch {}
  for k, team in copy world.service.teams {
    is_first_at_home = k == 0 or world.service.teams[k - 1].home != team.home
    world.set_leaving(team.id, not is_first_at_home and not stays[k])
  }

  for second in 0..300 {
    if second == 200 { world.set_cabin_closing(halfway_house, closes_a_relay) }
    watch.pass(edit world, ticks_per_second)
    expect_waits_to_show(world, watch)
  }
}

// ## Serum and holds

const on_hold = "mail waiting: teams on hold"

fn hold_all_at(home: CabinId, edit world: World) {
  for team in copy world.service.teams {
    if team.home == home { world.set_held(team.id, true) }
  }
}

test "mail that only held teams could take is warned of, until they're released" {
  var world = opening()
  hold_all_at(ansel, edit world)
  var fetched = Set<Int>()
  for _ in 0..120 * ticks_per_second {
    _ = world.tick()
    expect trouble_at(ansel, world) != on_hold
    for team in world.service.teams {
      if team.home == halfway_house and team.load is some(sled) and sled.at == ansel {
        fetched.add(sled.id)
      }
    }
  }

  expect fetched.size > 3
  expect world.service.teams[..2].map(team => team_status(team, world))
    == ["Held for serum", "Held for serum"]

  hold_all_at(halfway_house, edit world)
  pass(edit world, seconds: 120)
  sled = copy (world.service.waiting.first_where(it => it.at == ansel) else panic("some is there"))
  expect trouble_at(ansel, world) == on_hold
  expect advice(world)
    == "Mail is waiting at Port Ansel. Release Nanook's team of 6, which is held at Port Ansel."
  expect sled_status(sled, world) == "It's at Port Ansel, where only a held team could take it on."

  world.release_all()
  expect world.network.cabins.keys().all(id => trouble_at(id, world) != on_hold)
  expect not advice(world).contains("Release")
  pass(edit world, ticks: 4)
  expect not world.service.waiting.has(sled)
}

// The trail from the relay to Port Ansel is too long for four dogs with more than two bags.
test "the advice names a held team that could take the mail, and stuck or stranded mail comes first" {
  var world = star(1, [], :nothing)
  expect world.form_team(ansel, 4) and world.form_team(relay, 8)
  for home in [ansel, relay] { hold_all_at(home, edit world) }
  expect trouble_at(ansel, world) == on_hold
  expect advice(world) == "Click Ravensby and give it some teams."
  expect world.form_team(ravensby, 8) and world.form_team(tamarack, 8)
  wanted = team_name(world.service.teams[1])
  expect advice(world)
    == "Mail is waiting at Port Ansel. Release {wanted}, which is held at Halfway House."

  world.close_trail(world.routes.next_trail(tamarack, ansel) else panic("they're joined"))
  expect trouble_at(ansel, world) == "mail stranded" and advice(world).ends_with("draw it a trail.")
}

test "serum that a held team can take is no cause for a warning, and is named as serum" {
  var world = World(1)
  for home in [ansel, halfway_house] { hold_all_at(home, edit world) }
  world.send_serum(:ravensby)
  expect trouble_at(ansel, world) is none
  expect sled_title(world.service.waiting[0], world) == "Serum for Ravensby"
  pass(edit world, ticks: 4)
  expect team_status(world.service.teams[0], world) == "To Halfway House with the serum"
}

test "whichever teams are held, every sled that isn't warned of moves on" (
  seed: u8,
  sizes: [Dogs; 8],
  held: [Bool; 8],
  upset: Upset,
) {
  set_time_limit(5m)
  var world = star(seed, List.filled_by(8, k => (Place.all[k / 2], sizes[k])), upset)
  for k, team in copy world.service.teams { world.set_held(team.id, held[k]) }
  pass(edit world, seconds: 90)

  // Whichever team the advice names, releasing it lifts the warning from some sled.
  if advice(world).contains("Release") {
    var freed = copy world
    for team in world.service.teams {
      words = "{team_name(team)}, which is held at {world.network.cabin(team.home).name}."
      if advice(world).ends_with(words) { freed.set_held(team.id, false) }
    }

    expect world.service.waiting.any(sled => {
      sled_status(sled, world).contains("held")
        and sled_status(sled, freed).starts_with("It's waiting")
    })
  }

  unwarned = world.service.waiting.filter(sled => {
    trouble_at(sled.at, world)?.starts_with("mail ") != true
      or sled_status(sled, world).starts_with("It's waiting")
  })

  expect_to_move_on(unwarned, edit world)
}

// How a sled's card and its cabin's label begin, and what the advice says, from the worst down.
const holdup_words: [(Str, Str, Str); _] = [
  ("It's stranded", "mail stranded", "draw it a trail"),
  ("It's stuck", "mail stuck", "It needs a new team"),
  ("It's at", on_hold, "Release"),
]

test "a label tells of the worst that its sleds' cards do, and the advice of what that label does" (
  seed: u8,
  kennels: Kennels,
  held: [Bool; 8],
  upset: Upset,
) {
  var world = star(seed, kennels, upset)
  for k, team in copy world.service.teams { world.set_held(team.id, held[k]) }
  words = advice(world)
  for id, cabin in world.network.cabins {
    cards = world.service.waiting.filter(sled => sled.at == id).map(it => sled_status(it, world))
    label = trouble_at(id, world) else ""
    worst = holdup_words.first_where(row => cards.any(card => card.starts_with(row.0)))
    expect label.starts_with("mail ") == (worst is not none)
    (_, warning, remedy) = worst else continue
    expect label.starts_with(warning)
    if words.starts_with("Mail is waiting at {cabin.name}.") { expect words.contains(remedy) }
  }
}

test "a run's result gives its town, its time and its verdict" {
  expect [46, 45, 35].map(seconds => run_result(:ravensby, seconds)) == [
    "The serum reached Ravensby in 46 s: late.",
    "The serum reached Ravensby in 45 s: on time.",
    "The serum reached Ravensby in 35 s: gold.",
  ]
}
