import ../valley { Valley }
import ../world { Resize }

test "every dog and every sled is on stage, and none of them ever jumps" {
  var valley = Valley(3)
  for _ in 0..600 {
    before = copy valley.scenery.troupe
    valley.advance(0.1)
    (troupe, service) = (valley.scenery.troupe, valley.world.service)
    figures = valley.stage().figures
    expect figures.count(it => it.kind is :running_dog | :sitting_dog | :curled_dog)
      == service.dogs_in_teams()
    expect figures.filter(it => it.kind == :sled).sum(it => it.level.to_int_clamped())
      == service.posted - service.delivered

    for id, crew in troupe.crews {
      earlier = before.crews.get(id) else panic("no team was added")
      for k, dog in crew.dogs { expect (dog.at - earlier.dogs[k].at).length() < 1.31 }
    }
  }
}

test "dogs that have been home a while are in their own cabin's yard" {
  var valley = Valley(3)
  valley.advance(30)
  settled = valley.world.service.teams.filter(team => team.duty is :home and team.is_ready())
  expect not settled.is_empty()
  for team in settled {
    yard = valley.world.network.cabin(team.home).at
    expect valley.scenery.troupe.crews.get(team.id)?.dogs.all(dog => (dog.at - yard).length() < 15)
      == true
  }
}

test "a team that's resized is drawn with that many dogs, each in its own place, even while paused" {
  var valley = Valley(1)
  expect valley.world.form_team(0, 6)
  valley.advance(0)

  // These are on the trail, asleep, and new.
  id = valley.world.service.teams[each(0, 6, 15)].id
  for (step, count) in [(Resize.fewer, 4), (:more, 6), (:more, 8), (:fewer, 6)] {
    expect valley.world.resize_team(id, step)
    valley.advance(0)
    dogs = valley.scenery.troupe.crews.get(id)?.dogs else panic("it's on stage")
    expect dogs.size == count
    expect dogs.all(dog => dogs.count(other => (other.at - dog.at).length() < 0.8) == 1)
    expect valley.stage().figures.count(it => it.kind is :running_dog | :sitting_dog | :curled_dog)
      == 90 + count
  }
}

test "a held team of 6 that's given 2 more is drawn with eight dogs in front of the serum" {
  var valley = Valley(1)
  expect valley.world.form_team(0, 6)
  id = valley.world.service.teams[15].id
  valley.world.set_held(id, true)
  valley.advance(0)
  expect valley.world.resize_team(id, :more)
  valley.world.send_serum(:ravensby)
  valley.advance(5)

  troupe = valley.scenery.troupe
  sled = troupe.sleds.get(valley.world.service.serum()?.id else -1) else panic("it's on stage")
  dogs = troupe.crews.get(id)?.dogs else panic("it's on stage")
  expect dogs.size == 8 and dogs.all(dog => 2 < (dog.at - sled.at).dot(sled.heading) < 12)
}
