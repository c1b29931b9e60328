const leg = Leg { trail: 1, far_end: 20, miles: 30 }
const mail = Sled { id: 1, from: 10, to: 99, bags: 3, at: 10 }

fn pass(edit team: Team, ticks: Int) {
  for _ in 0..ticks { _ = team.tick() }
}

test run_ticks {
  30, 6, 0 => 360
  30, 6, 3 => 480
  30, 4, 6 => 720
  30, 8, 6 => 540
}

test is_within_reach {
  41, 4, 6 => true
  42, 4, 6 => false
  56, 6, 6 => true
  57, 6, 6 => false
  70, 8, 6 => true
}

test "a team takes a sled out, has a breather, runs back light and sleeps it off" {
  var team = Team(7, 10, 6, "Togo")
  expect team.set_out(leg, mail)
  pass(edit team, 479)
  expect team.tick() == Sled { ..mail, at: 20, brought_by: 7, ticks_hauled: 480 }
  expect team.duty == :away(leg) and team.strength == 1320

  pass(edit team, 199)
  expect not team.set_out(leg, none)
  pass(edit team, 1)
  expect team.set_out(leg, none)

  pass(edit team, 360)
  expect team.duty == :home and team.strength == 1160
  pass(edit team, 319)
  expect not team.set_out(leg, mail)
  pass(edit team, 1)
  expect team.strength == 1800 and team.set_out(leg, mail)
}

test "a tired team is refused a heavy load home, but takes a small one" {
  long_leg = Leg { ..leg, miles: 50 }
  var team = Team(7, 10, 4, "Togo")
  expect team.set_out(long_leg, mail)
  pass(edit team, 900 + breather)
  expect not team.set_out(long_leg, Sled { ..mail, at: 20, bags: 3 })
  expect team.set_out(long_leg, Sled { ..mail, at: 20, bags: 2 })
}

test "a team that's away can't go farther from home" {
  var team = Team(7, 10, 6, "Togo")
  expect team.set_out(leg, mail)
  pass(edit team, 480 + breather)
  expect not team.set_out(Leg { trail: 2, far_end: 30, miles: 10 }, none)
}

test "a team can't take on a sled that it brought, or one that's somewhere else" {
  var team = Team(7, 10, 6, "Togo")
  expect not team.set_out(leg, Sled { ..mail, brought_by: 7 })
  expect not team.set_out(leg, Sled { ..mail, at: 20 })
  expect team.set_out(leg, Sled { ..mail, brought_by: 8 })
}

// ## Swaps

// Two teams leave the ends of a trail, the second after a delay, and run until they meet.
fn meeting(miles: Miles, dogs: (Dogs, Dogs), bags: (Bags, Bags), delay: Int) -> (Team, Team)? {
  var a = Team(1, 10, dogs.0, "Togo"), b = Team(2, 20, dogs.1, "Togo")
  if not a.set_out(Leg { ..leg, miles }, Sled { ..mail, bags: bags.0 }) { return none }
  pass(edit a, delay)
  back = Leg { ..leg, miles, far_end: 10 }
  if not b.set_out(back, Sled { ..mail, id: 2, at: 20, bags: bags.1 }) { return none }
  while a.is_running() {
    if have_just_met(a, b) { return (a, b) }
    pass(edit a, 1)
    pass(edit b, 1)
  }

  none
}

// Counts the ticks until a team is home, if it's sent back light at the first chance.
fn ticks_until_home(take team: Team) -> Int {
  var ticks = 0
  while team.leg() is some(way) {
    _ = team.set_out(way, none)
    pass(edit team, 1)
    ticks += 1
  }

  ticks
}

test "teams that meet halfway swap sleds, and each retraces its own half" {
  var (a, b) = meeting(30, (6, 6), (3, 3), 0) else panic("they never met")
  expect a.run_left == 240 and ticks_until_home(a) == 240 + 200 + 360
  expect swap_sleds(edit a, edit b)
  expect a.load?.id == 2 and b.load?.id == 1
  expect ticks_until_home(a) == 80 + 240 and ticks_until_home(b) == 80 + 240
}

test "a team that's nearly there isn't turned back with a slow load" {
  var (a, b) = meeting(40, (4, 8), (1, 6), 540) else panic("they never met")
  expect not swap_sleds(edit a, edit b)
}

test "a team isn't turned back with a load that it hasn't the strength for" {
  var (a, b) = meeting(41, (4, 4), (6, 6), 200) else panic("they never met")
  expect swap_sleds(edit a, edit b)

  var (tired, fresh) = meeting(41, (4, 4), (6, 6), 560) else panic("they never met")
  expect swap_ticks + tired.run_back(Leg { ..leg, miles: 41 }, 6) < tired.soonest_home()
  expect not swap_sleds(edit tired, edit fresh)
}

test "teams on different trails don't meet" {
  var a = Team(1, 10, 6, "Togo"), b = Team(2, 20, 6, "Togo")
  expect a.set_out(leg, none) and b.set_out(Leg { ..leg, trail: 2, far_end: 10 }, none)
  pass(edit a, 180)
  pass(edit b, 180)
  expect not have_just_met(a, b)
}

test "timed tick by tick, a swap gets both teams home sooner" (
  miles: Miles,
  dogs: (Dogs, Dogs),
  bags: (Bags, Bags),
  delay: u8,
) {
  var (a, b) = meeting(miles, dogs, bags, delay) else return
  (a_without, b_without) = (ticks_until_home(a), ticks_until_home(b))
  if swap_sleds(edit a, edit b) {
    expect ticks_until_home(a) < a_without and ticks_until_home(b) < b_without
  }
}

test "teams that meet off center each retrace their own share, at the pace of the other's load" {
  // The first has run 360 of its 480 ticks, and the second 150 of its 600.
  var (a, b) = meeting(30, (4, 6), (2, 6), 210) else panic("they never met")
  expect (a.run_left, b.run_left) == (120, 450)
  expect swap_sleds(edit a, edit b)

  // With the sleds changed over, the whole trail would take them 720 ticks and 440.
  expect ticks_until_home(a) == 80 + 720 * 3 / 4 and ticks_until_home(b) == 80 + 440 / 4
}

// ## Serum

const serum = Sled { ..mail, bags: 6, is_serum: true }

// A team of 4 has a full sled on a trail of 40 miles, which takes it 960 ticks. It meets one that's
// heading out with 2 bags, when it has this many miles left.
fn serum_meeting(load: Sled, dogs: Dogs, miles_left: Int) -> (Team, Team) {
  var a = Team(1, 10, 4, "Togo"), b = Team(2, 20, dogs, "Togo")
  expect a.set_out(Leg { ..leg, miles: 40 }, load)
  expect b.set_out(Leg { ..leg, miles: 40, far_end: 10 }, Sled { ..mail, id: 2, at: 20, bags: 2 })
  pass(edit a, 960 - 24 * miles_left)
  pass(edit b, (b.run_left * miles_left).ceil_div(40))
  expect have_just_met(a, b)
  (a, b)
}

test "serum is swapped halfway to a larger team, and gets in after 440 ticks and not 480" {
  var (a, b) = serum_meeting(serum, 8, 20)
  expect a.run_left == 480
  expect if each(true, false) { swap_sleds(edit a, edit b) } else { swap_sleds(edit b, edit a) }
  pass(edit b, 439)
  expect b.tick()?.is_serum == true
}

test "serum isn't swapped if it would be later or no sooner, though other mail would be" {
  (dogs, miles_left, without, with_a_swap): (Dogs, Int, Int, Int) =
    each((8, 10, 240, 260), (6, 20, 480, 480))
  var (a, b) = serum_meeting(serum, dogs, miles_left)
  expect a.run_left == without
  expect not swap_sleds(edit a, edit b) and not swap_sleds(edit b, edit a)

  (a, b) = serum_meeting(Sled { ..serum, is_serum: false }, dogs, miles_left)
  expect swap_sleds(edit a, edit b) and ticks_until_home(b) == with_a_swap
}

test "an ordinary full sled is swapped halfway to a larger team too" {
  var (a, b) = serum_meeting(Sled { ..serum, is_serum: false }, 8, 20)
  expect swap_sleds(edit a, edit b)
}

test "a held team takes only serum from home, and that ends its hold" {
  var team = Team(7, 10, 6, "Togo")
  team.set_held(true)
  expect not team.set_out(leg, mail) and team.is_held
  expect team.set_out(leg, serum) and not team.is_held

  // It can be held for the next run before it has finished this one.
  team.set_held(true)
  pass(edit team, 600)
  expect team.duty is :away(_) and team.is_held
}

test "a held team that's away brings other mail home, and stays held" {
  var team = Team(7, 10, 6, "Togo")
  expect team.set_out(leg, mail)
  team.set_held(true)
  pass(edit team, 480 + breather)
  expect team.set_out(leg, Sled { ..mail, at: 20 }) and team.is_held
}

test "a hold ends for the team that takes the serum in a swap, and not for the other" {
  var (a, b) = serum_meeting(serum, 8, 20)
  a.set_held(true)
  b.set_held(true)
  expect swap_sleds(edit a, edit b) and a.is_held and not b.is_held
}

// ## Changing size

test "a fresh team that's resized is fresh, and has the pace and reach of its new size" {
  long_leg = Leg { ..leg, miles: 58 }
  var team = Team(7, 10, 6, "Togo")
  expect not team.set_out(long_leg, serum)
  expect team.resize(8) and team.is_fresh() and team.strength == 2100
  expect team.set_out(long_leg, serum) and team.run_left == 1044
}

test "a team that's resized in its sleep wakes when it would have, at full strength" {
  // It has spent nearly all of its 2,100, so it has more sleep to take than a smaller team ever
  // needs.
  var team = Team(7, 10, 8, "Togo")
  for load in [serum, Sled { ..mail, at: 20, bags: 3 }] {
    while not team.set_out(Leg { ..leg, miles: 69 }, load) { pass(edit team, 1) }
  }

  while team.is_running() { pass(edit team, 1) }
  expect (team.strength, team.rest_left) == (23, 1039)
  for dogs in each<List<Dogs>>([6], [4], [4, 8]) { expect team.resize(dogs) }
  expect team.strength <= 23
  pass(edit team, 1038)
  expect not team.is_ready()
  pass(edit team, 1)
  expect team.is_fresh() and team.strength == full_strength(team.dogs)
}

test "a team that's resized halfway runs the other half at its new pace, and is as tired as it was" {
  (dogs, run_left, strength): (Dogs, Int, Int) = each((8, 270, 1800), (4, 360, 1200))
  var team = Team(7, 10, 6, "Togo")
  expect team.set_out(leg, serum)
  pass(edit team, 300)
  expect team.resize(dogs) and (team.run_left, team.strength) == (run_left, strength)
  pass(edit team, run_left - 1)
  expect team.tick()?.at == 20 and team.rest_left == breather
}

test "a team that's out keeps its dogs just when it couldn't get home without them" {
  // Four dogs need all but 24 of their strength for 41 miles, and can't manage 42.
  (miles, objection): (Miles, Objection?) = each((41, none), (42, :too_weak))
  var team = Team(7, 10, 6, "Togo")
  expect team.set_out(Leg { ..leg, miles }, serum)
  expect team.objection_to_size(4) == objection and team.resize(4) == (objection is none)
  expect team.resize(8)
}

test "a visitor can spare two dogs once its breather has given it enough to run home light" {
  var team = Team(7, 10, 6, "Togo")
  expect team.set_out(Leg { ..leg, miles: 50 }, serum)
  pass(edit team, 1000 + 99)
  expect team.objection_to_size(4) == :too_weak
  pass(edit team, 1)
  expect team.resize(4) and (team.strength, team.rest_left) == (600, 100)
  expect ticks_until_home(team) == 100 + 600
}

test "a team keeps its dogs while losing them would make its swap a delay" {
  // It has run 400 of its 480 ticks light, so it could be home in 760. With the sled it takes 680.
  var (a, b) = meeting(40, (8, 8), (0, 6), 280) else panic("they never met")
  expect ticks_until_home(a) == 760 and swap_sleds(edit a, edit b) and ticks_until_home(a) == 680
  expect a.resize(6) and ticks_until_home(a) == 747
  expect a.objection_to_size(4) == :undoes_swap and not a.resize(4)

  // With 64 ticks to go, four dogs would take 77, which is a dead heat.
  pass(edit a, 747 - 64)
  expect not a.resize(4)
  pass(edit a, 4)
  expect a.resize(4) and ticks_until_home(a) == 72
}

test "a team that has taken serum in a swap keeps the dogs that make that quicker" {
  var (a, b) = serum_meeting(serum, 8, 20)
  expect swap_sleds(edit a, edit b) and b.objection_to_size(6) == :undoes_swap

  (a, b) = serum_meeting(Sled { ..serum, is_serum: false }, 8, 20)
  expect swap_sleds(edit a, edit b) and b.resize(6)
}

test "timed tick by tick, a swap is still a gain however a team is resized on its way home" (
  miles: Miles,
  dogs: (Dogs, Dogs),
  bags: (Bags, Bags),
  delay: u8,
  changes: List<(u8, Dogs)>,
) {
  var (a, b) = meeting(miles, dogs, bags, Int(delay) * 3) else return
  without = ticks_until_home(a)
  if not swap_sleds(edit a, edit b) { return }
  var passed = 0
  for (ticks, size) in changes {
    if ticks >= ticks_until_home(a) { break }
    pass(edit a, ticks)
    passed += ticks
    _ = a.resize(size)
  }

  expect passed + ticks_until_home(a) < without
}
