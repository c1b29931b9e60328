import shading { vec2 }
import ./office/serum { Run }
import ./rules/sled { Sled }
import ./ui/reports
import ./world { Resize }

fn reloaded(valley: Valley) -> Valley {
  Valley.restore(valley.save()) else panic("a good save was refused")
}

fn halted_teams(valley: Valley) -> Int { valley.world.service.teams.count(it => it.halt_left > 0) }

// The postmaster has been at work. Two teams are swapping, a trail with a team on it has just been
// closed, and a running team is to stand down.
fn busy_valley(seconds: F64) -> Valley {
  var valley = Valley(1)
  valley.has_postmaster = true
  valley.advance(seconds)
  while halted_teams(valley) < 2 { valley.advance(0.1) }
  valley.pace = :paused

  running = valley.world.service.teams.filter(team => team.is_running())
  valley.world.close_trail(running[0].leg()?.trail else panic("it's on a trail"))
  valley.world.set_leaving(running[1].id, true)
  valley
}

test "a valley that's reloaded in the middle of a swap goes on tick for tick as it would have" {
  set_time_limit(5m)
  var steady = busy_valley(600)
  var again = reloaded(steady)
  expect again.has_postmaster and again.pace == :paused
  for _ in 0..5 * 60 * ticks_per_second {
    expect again.advance(1.0 / ticks_per_second) == steady.advance(1.0 / ticks_per_second)
    expect again.world.service == steady.world.service
  }

  expect again.save() == steady.save() and again.world.network.trails == steady.world.network.trails
}

test "after a reload, everyone is already in place, under the same sky" {
  var valley = Valley(1)
  valley.advance(400)
  var again = reloaded(valley)
  expect (valley.scenery.time - again.scenery.time).is_near(320, 0.01)
  expect again.scenery.troupe.sleds.size == valley.world.service.sleds().size

  before = copy again.scenery.troupe.crews
  again.advance(0.02)
  for team in again.world.service.teams {
    (some(was), some(crew)) = (before.get(team.id), again.scenery.troupe.crews.get(team.id))
      else panic("every team is on stage")
    expect crew.musher.speed < 10 and (crew.musher.at - was.musher.at).length() < 0.1
  }

  expect again.scenery.take_fresh_tracks().is_empty()
}

// ## Damaged saves

pub type Damage = cut_off | extra_dog | sled_twice | weak_team | missing_trail | misspelled

// Edits a save as a person would, as text.
pub fn damaged(text: Str, damage: Damage) -> Text {
  saved = json.try_decode<SavedValley>(text) else panic("it should start out good")
  service = saved.world.service
  team = service.teams.first_where(team => team.is_running()) else panic("a team is running")
  trail = team.leg()?.trail else panic("it's on a trail")
  sled = json.encode(service.waiting[0])
  (was, becomes): (Text, Text) = match damage {
    :cut_off => return text.first_bytes(text.size / 2)
    :extra_dog => ("\"spare_dogs\":{service.spare_dogs}", "\"spare_dogs\":{service.spare_dogs + 1}")
    :sled_twice => (sled, "{sled},{sled}")
    :weak_team => {
      written = json.encode(team)
      (written, written.replace("\"strength\":{team.strength}", "\"strength\":{team.run_left - 1}"))
    }
    :missing_trail => ("[{trail},{json.encode(saved.world.network.trails.get(trail))}],", "")
    :misspelled => ("is_closing", "is_closimg")
  }

  expect text.contains(was)
  text.replace(was, becomes)
}

test "a damaged save is refused whole" {
  damage = Damage.all[each(0..Damage.all.size)]
  text = damaged(Valley(1).save(), damage)
  expect (json.parse(text) succeeds) == (damage != :cut_off)
  expect Valley.restore(text) is none
}

// Where each number in a text begins and ends.
fn numbers_in(text: Str) -> List<(Size, Size)> {
  var found = List<(Size, Size)>(), start: Size? = none
  for at, byte in text.bytes {
    if byte.is_digit() or byte is '.' | '-' {
      if start is none { start = at }
    } else if start.take() is some(first) {
      found.push((first, at))
    }
  }

  found
}

fn other_numbers(number: Str) -> List<Text> {
  near = number.to_int() else 0
  ["-1", "0", "1", "7", "{near -% 1}", "{near +% 1}", "1000000000000", "{Int.max_value()}", "1e30"]
}

// Does all that the page would do with a valley, for a while.
fn expect_to_play(take valley: Valley, seconds: Int) {
  var played = valley
  for _ in 0..seconds {
    _ = played.stage()
    world = played.world
    _ = reports.advice(world)
    for run in Run.all { _ = world.cabins_unready_for(run) }
    for id, _ in world.network.cabins { _ = reports.trouble_at(id, world) }
    for team in world.service.teams { _ = reports.team_status(team, world) }
    for sled in world.service.sleds() {
      _ = (reports.sled_title(sled, world), reports.sled_status(sled, world))
      _ = (reports.journey(sled, world), reports.why_not_taken(sled, world))
    }

    played.advance(1)
  }

  _ = played.world.build_cabin(vec2(170, 135)) catch _ { 0 }
  _ = played.world.form_team(0, 4)
  for team in copy played.world.service.teams {
    for step in Resize.all { _ = played.world.resize_team(team.id, step) }
  }

  played.advance(0.1)
}

test "a save with any one number changed is refused, or can be played" {
  set_time_limit(10m)
  text = (if each(true, false) { busy_valley(10) } else { racing_valley() }).save()
  var opened = 0, refused = 0
  for (from, to) in numbers_in(text) {
    for number in other_numbers(text[from..to]) {
      if Valley.restore("{text[..from]}{number}{text[to..]}") is some(valley) {
        expect_to_play(valley, 3)
        opened += 1
      } else {
        refused += 1
      }
    }
  }

  expect opened > 100 and refused > 100
}

// ## Serum and holds

// Serum has once been to Tamarack. Now some is on its way to Ravensby with three other sleds from
// Port Ansel, and a team is held.
fn racing_valley() -> Valley {
  var valley = Valley(1)
  valley.world.send_serum(:tamarack)
  while valley.world.service.serum() is not none { valley.advance(0.1) }
  while valley.world.service.sleds().count(it => (it.from, it.to) == (0, 1)) < 3 {
    valley.advance(0.1)
  }

  valley.world.send_serum(:ravensby)
  valley.world.set_held(valley.world.service.teams[14].id, true)
  valley
}

test "a run that's reloaded on the way, and its result, are tick for tick as with no reload" {
  var steady = racing_valley()
  steady.advance(each(0.0, 20.0))
  var again = reloaded(steady)
  expect again.world.service.serum() is not none and again.world.service.teams[14].is_held
  for _ in 0..120 * ticks_per_second {
    expect again.advance(1.0 / ticks_per_second) == steady.advance(1.0 / ticks_per_second)
    expect again.world.service == steady.world.service
  }

  expect again.world.best_times.size == 2 and again.save() == steady.save()
}

test "a save with two sleds of serum, or a short one, or a best time below zero, is refused" {
  valley = racing_valley()
  text = valley.save()
  sent = valley.world.service.serum() else panic("it has just been sent")
  best = valley.world.best_times.get(:tamarack) else panic("it has been there")

  // Only labels and addresses are changed, so the books still balance.
  full = valley.world.service.sleds()
      .first_where(it => (it.from, it.bags, it.is_serum) == (0, 6, false))
    else panic("Port Ansel has posted a full sled")
  short = valley.world.service.sleds().first_where(it => it.from == 0 and it.bags < 6)
    else panic("Port Ansel has posted a smaller one")
  unlabeled = text.replace(json.encode(sent), json.encode(Sled { ..sent, is_serum: false, to: 3 }))
  expect Valley.restore(unlabeled) is not none
  expect Valley.restore(labeled_as_serum(full, unlabeled)) is not none
  expect Valley.restore(labeled_as_serum(full, text)) is none
  expect Valley.restore(labeled_as_serum(short, unlabeled)) is none
  expect Valley.restore(text.replace("[\"tamarack\",{best}]", "[\"tamarack\",-1]")) is none
}

fn labeled_as_serum(sled: Sled, text: Str) -> Text {
  text.replace(json.encode(sled), json.encode(Sled { ..sled, is_serum: true }))
}

// ## Large saves and old ones

// Cabins stand wherever they fit, and every pair that can be joined is, by a line drawn by hand.
fn crowded_valley() -> Valley {
  var network = copy Valley(1).world.network
  for k in 0..77 * 35 {
    _ = network.add_cabin(vec2(F32(k % 77) * 4 + 6, F32(k / 77) * 4 + 6), "Cabin {k}") catch _ { 0 }
  }

  for from, start in copy network.cabins {
    for to, end in copy network.cabins {
      if from >= to or (start.at - end.at).length() > 100 { continue }
      via = List.filled_by(20, k => start.at.mix(end.at, F32(k + 1) / 21))
      _ = network.add_trail(from, via, to) catch _ { 0 }
    }
  }

  first = Valley(1).world.saved()
  world = SavedWorld { ..first, network: network.saved() }
  Valley.restore(json.encode(SavedValley { world, has_postmaster: false, pace: :paused }))
    else panic("it was all built by the rules")
}

test "a valley that's full of cabins and trails fits in a browser's storage" {
  set_time_limit(5m)
  valley = crowded_valley()
  expect valley.world.network.cabins.size > 90 and valley.world.network.trails.size > 500
  expect valley.save().size < 2_000_000 and reloaded(valley).save() == valley.save()
}

test "serum crosses a valley that's full of cabins and trails, by held teams, in gold time" {
  set_time_limit(5m)
  var valley = crowded_valley()
  for _ in 0..10 {
    unready = valley.world.cabins_unready_for(:coldfoot) else panic("every town is joined")
    expect valley.world.form_team(unready.first() else break, 8)
    teams = valley.world.service.teams
    valley.world.set_held(teams[teams.size - 1].id, true)
  }

  valley.world.send_serum(:coldfoot)
  valley.advance(40)
  expect valley.world.best_times.get(:coldfoot) == 25
}

test "every team in a valley that's full of cabins, trails and dogs can be resized and reloaded" {
  set_time_limit(5m)
  var valley = crowded_valley()
  for id in valley.world.network.cabins.keys() { _ = valley.world.form_team(id, 4) }
  valley.advance(20)
  for step in [Resize.fewer, :more, :more] {
    for team in copy valley.world.service.teams { _ = valley.world.resize_team(team.id, step) }
    valley.advance(5)
    expect reloaded(valley).save() == valley.save()
  }

  expect valley.world.service.teams.any(team => team.dogs == 8)
}

const first_version: [u8] = embed "golden/first_version.json"

// Trails are measured again on each visit, so a change to the land could lose people their valleys.
test "a save from the first version still opens, with trails of the same length" {
  valley = Valley.restore(first_version.utf8_lossy()) else panic("it was refused")
  expect valley.world.service.teams.size == 24
  expect valley.world.service.serum() is none and valley.world.best_times.is_empty()
  expect not valley.world.service.teams.any(team => team.is_held)
  expect valley.world.network.trails.values().map(it => it.miles)
    == [39, 46, 47, 54, 37, 44, 38, 34, 44]
}

const before_resizing: [u8] = embed "golden/before_resizing.json"

test "a save from before sizes could change opens with its swap, its hold and its serum" {
  var valley = Valley.restore(before_resizing.utf8_lossy()) else panic("it was refused")
  expect halted_teams(valley) == 2 and valley.world.service.teams[14].is_held
  expect valley.world.best_times.get(:tamarack) == 55
  valley.advance(120)
  expect valley.world.best_times.get(:ravensby) == 71
  expect valley.world.resize_team(valley.world.service.teams[14].id, :more)
}

// ## Games that go as they did

// Folds in what every team is doing and where every sled stands, at each second of a game. A player
// who races holds a team and sends serum twice a minute.
fn fingerprint(seed: Int, has_postmaster: Bool, races: Bool = false) -> Int {
  var valley = Valley(seed), sum = 0
  valley.has_postmaster = has_postmaster
  for second in 0..15 * 60 {
    if races and second % 30 == 0 {
      valley.world.set_held(valley.world.service.teams[second / 30 % 15].id, true)
      if valley.world.service.serum() is none { valley.world.send_serum(Run.all[second / 30 % 2]) }
    }

    valley.advance(1)
    service = valley.world.service
    var numbers: List<Int> = [service.posted, service.delivered, service.swaps, service.spare_dogs]
    for team in service.teams {
      numbers.extend([team.id, team.cabin(), team.strength, team.run_left, team.load?.id else -1])
    }

    for sled in service.waiting { numbers.extend([sled.id, sled.at, sled.to, sled.bags]) }
    for number in numbers { sum = (sum * 31 + number).floor_mod(1_000_000_007) }
  }

  sum
}

// These numbers were recorded before there was any serum.
test "a game with no serum and no holds goes as it always has" {
  set_time_limit(5m)
  expect [fingerprint(1, false), fingerprint(1, true), fingerprint(2, true)]
    == [482258503, 364410772, 270987848]
}

// These were recorded before a team's size could be changed.
test "a game with serum and holds, in which no size is changed, goes as it always has" {
  set_time_limit(5m)
  expect [fingerprint(1, false, races: true), fingerprint(2, true, races: true)]
    == [331337874, 115951305]
}
