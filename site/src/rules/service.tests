const leg = Leg { trail: 1, far_end: 20, miles: 30 }

fn pass(edit service: Service, ticks: Int) {
  for _ in 0..ticks { service.tick() }
}

test dogs_owned {
  0      => 120
  5      => 122
  720    => 480
  10_000 => 480
}

test "teams are formed until the spare dogs run out" {
  var service = Service()
  for _ in 0..15 { expect service.form_team(10, 8) }
  expect service.spare_dogs == 0 and service.dogs_in_teams() == 120
  expect not service.form_team(10, 4)
}

test "a bag is counted at the cabin, on the trail, and then as delivered" {
  var service = Service()
  expect service.form_team(10, 6)
  service.post(10, 20, 3)
  expect (service.bags_waiting(), service.bags_on_trail(), service.delivered) == (3, 0, 0)

  expect service.send(0, leg, 0)
  expect (service.bags_waiting(), service.bags_on_trail(), service.delivered) == (0, 3, 0)

  pass(edit service, 480)
  expect service.deliver().size == 1
  expect (service.bags_waiting(), service.bags_on_trail(), service.delivered) == (0, 0, 3)
  expect service.spare_dogs == 120 - 6 + 1
}

test "a sled for a farther town waits at the relay cabin" {
  var service = Service()
  expect service.form_team(10, 6)
  service.post(10, 30, 3)
  expect service.send(0, leg, 0)
  pass(edit service, 480)
  expect service.deliver().is_empty()
  expect service.waiting.map(sled => sled.at) == [20]
}

test "a team can't be broken up until it's home and rested" {
  var service = Service()
  expect service.form_team(10, 6) and service.send_light(0, leg)
  expect not service.disband(0)
  pass(edit service, 360 + 200)
  expect not service.disband(0) and service.send_light(0, leg)
  pass(edit service, 360)
  expect not service.disband(0)
  pass(edit service, 260)
  expect service.disband(0) and service.spare_dogs == 120
}
