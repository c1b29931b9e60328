const leg = Leg { trail: 1, far_end: 20, miles: 30 }
const mail = Sled { id: 1, from: 10, to: 99, bags: 3, at: 10 }

fn pass(edit team: Team, ticks: Int) {
  for _ in 0..ticks { _ = team.tick() }
}

test run_ticks {
  30, 6, 0 => 360
  30, 6, 3 => 480
  30, 4, 6 => 720
  30, 8, 6 => 540
}

test is_within_reach {
  41, 4, 6 => true
  42, 4, 6 => false
  56, 6, 6 => true
  57, 6, 6 => false
  70, 8, 6 => true
}

test "a team takes a sled out, has a breather, runs back light and sleeps it off" {
  var team = Team(7, 10, 6)
  expect team.set_out(leg, mail)
  pass(edit team, 479)
  expect team.tick() == Sled { ..mail, at: 20, brought_by: 7, ticks_hauled: 480 }
  expect team.duty == :away(leg) and team.strength == 1320

  pass(edit team, 199)
  expect not team.set_out(leg, none)
  pass(edit team, 1)
  expect team.set_out(leg, none)

  pass(edit team, 360)
  expect team.duty == :home and team.strength == 1160
  pass(edit team, 319)
  expect not team.set_out(leg, mail)
  pass(edit team, 1)
  expect team.strength == 1800 and team.set_out(leg, mail)
}

test "a tired team is refused a heavy load home, but takes a small one" {
  long_leg = Leg { ..leg, miles: 50 }
  var team = Team(7, 10, 4)
  expect team.set_out(long_leg, mail)
  pass(edit team, 900 + breather)
  expect not team.set_out(long_leg, Sled { ..mail, at: 20, bags: 3 })
  expect team.set_out(long_leg, Sled { ..mail, at: 20, bags: 2 })
}

test "a team that's away can't go farther from home" {
  var team = Team(7, 10, 6)
  expect team.set_out(leg, mail)
  pass(edit team, 480 + breather)
  expect not team.set_out(Leg { trail: 2, far_end: 30, miles: 10 }, none)
}

test "a team can't take on a sled that it brought, or one that's somewhere else" {
  var team = Team(7, 10, 6)
  expect not team.set_out(leg, Sled { ..mail, brought_by: 7 })
  expect not team.set_out(leg, Sled { ..mail, at: 20 })
  expect team.set_out(leg, Sled { ..mail, brought_by: 8 })
}
