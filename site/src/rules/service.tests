const leg = Leg { trail: 1, far_end: 20, miles: 30 }

fn pass(edit service: Service, ticks: Int) {
  for _ in 0..ticks { service.tick() }
}

test dogs_owned {
  0      => 120
  5      => 122
  720    => 480
  10_000 => 480
}

test "teams are formed until the spare dogs run out" {
  var service = Service()
  for _ in 0..15 { expect service.form_team(10, 8) }
  expect service.spare_dogs == 0 and service.dogs_in_teams() == 120
  expect not service.form_team(10, 4)
}

test "a bag is counted at the cabin, on the trail, and then as delivered" {
  var service = Service()
  expect service.form_team(10, 6)
  service.post(10, 20, 3)
  expect (service.bags_waiting(), service.bags_on_trail(), service.delivered) == (3, 0, 0)

  expect service.send(0, leg, 0)
  expect (service.bags_waiting(), service.bags_on_trail(), service.delivered) == (0, 3, 0)

  pass(edit service, 480)
  expect service.deliver().size == 1
  expect (service.bags_waiting(), service.bags_on_trail(), service.delivered) == (0, 0, 3)
  expect service.spare_dogs == 120 - 6 + 1
}

test "a sled for a farther town waits at the relay cabin" {
  var service = Service()
  expect service.form_team(10, 6)
  service.post(10, 30, 3)
  expect service.send(0, leg, 0)
  pass(edit service, 480)
  expect service.deliver().is_empty()
  expect service.waiting.map(sled => sled.at) == [20]
}

test "a team can't be broken up until it's home and rested" {
  var service = Service()
  expect service.form_team(10, 6) and service.send_light(0, leg)
  expect not service.disband(0)
  pass(edit service, 360 + 200)
  expect not service.disband(0) and service.send_light(0, leg)
  pass(edit service, 360)
  expect not service.disband(0)
  pass(edit service, 260)
  expect service.disband(0) and service.spare_dogs == 120
}

test "serum is six bags in the books, and no more can be posted until it's delivered" {
  var service = Service()
  expect service.form_team(10, 6) and service.post_serum(10, 20)
  expect service.bags_waiting() == 6 and not service.post_serum(10, 30)
  expect service.send(0, leg, 0) and service.bags_on_trail() == 6
  expect service.serum()?.to == 20 and not service.post_serum(10, 30)

  pass(edit service, 600)
  expect service.deliver().size == 1 and service.delivered == 6
  expect service.serum() is none and service.post_serum(10, 30)
}

test "a held team runs out light only to where the serum stands" {
  var service = Service()
  expect service.form_team(10, 6)
  service.set_held(0, true)
  service.post(20, 10, 3)
  expect not service.send_light(0, leg)
  expect service.post_serum(20, 10)
  expect not service.send_light(0, Leg { ..leg, far_end: 30 })
  expect service.send_light(0, leg) and service.teams[0].is_held
}

// ## Reading a Service back

// One team is on the trail, one is having its breather, and a sled stands at each end.
fn busy_service() -> Service {
  var service = Service()
  expect service.form_team(10, 6) and service.form_team(10, 4)
  for bags in [3, 1, 2] { service.post(10, 30, bags) }
  expect service.send(0, leg, 0)
  pass(edit service, 400)
  expect service.send(1, leg, 0)
  pass(edit service, 100)
  service
}

fn edited(was: Str, becomes: Str) -> Service? {
  text = json.encode(busy_service())
  expect text.contains(was)
  json.try_decode<Service>(text.replace(was, becomes))
}

test "a Service reads back as it was written" {
  expect json.try_decode<Service>(json.encode(busy_service())) == busy_service()
  expect busy_service().has_sound_counts()
}

test "a Service that breaks a claim can't be read" {
  (was, becomes) = each(
    (`"spare_dogs":110`, `"spare_dogs":111`),
    (`"posted":6`, `"posted":7`),
    (`"id":4,`, `"id":2,`),
    (`"id":4,`, `"id":3,`),
    (`"next_id":5`, `"next_id":4`),
    (`"Nanook"`, `"Togo"`),
    (`"strength":1400`, `"strength":300`),
    (`"strength":1340`, `"strength":1800`),
    (`"rest_left":180`, `"rest_left":201`),
    (`"rest_left":180`, `"rest_left":0`),
    (`"rest_left":0`, `"rest_left":1`),
  )
  expect edited(was, becomes) is none
}

test "a count that could overflow, or a date in the future, isn't sound" {
  (was, becomes) = each(
    (`"now":500`, `"now":9223372036854775807`),
    (`"next_id":5`, `"next_id":9223372036854775807`),
    (`"swaps":0`, `"swaps":-1`),
    (`"arrived_at":480`, `"arrived_at":501`),
    (`"posted_at":0`, `"posted_at":-9223372036854775808`),
    (`"ticks_hauled":100`, `"ticks_hauled":501`),
  )
  expect edited(was, becomes)?.has_sound_counts() == false
}
