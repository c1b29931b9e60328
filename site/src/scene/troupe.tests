import ../valley { Valley }

test "every dog and every sled is on stage, and none of them ever jumps" {
  var valley = Valley(3)
  for _ in 0..600 {
    before = copy valley.scenery.troupe
    valley.advance(0.1)
    (troupe, service) = (valley.scenery.troupe, valley.world.service)
    figures = valley.stage().figures
    expect figures.count(it => it.kind is :running_dog | :sitting_dog | :curled_dog)
      == service.dogs_in_teams()
    expect figures.filter(it => it.kind == :sled).sum(it => it.level.to_int_clamped())
      == service.posted - service.delivered

    for id, crew in troupe.crews {
      earlier = before.crews.get(id) else panic("no team was added")
      for k, dog in crew.dogs { expect (dog.at - earlier.dogs[k].at).length() < 1.31 }
    }
  }
}

test "dogs that have been home a while are in their own cabin's yard" {
  var valley = Valley(3)
  valley.advance(30)
  settled = valley.world.service.teams.filter(team => team.duty is :home and team.is_ready())
  expect not settled.is_empty()
  for team in settled {
    yard = valley.world.network.cabin(team.home).at
    expect valley.scenery.troupe.crews.get(team.id)?.dogs.all(dog => (dog.at - yard).length() < 15)
      == true
  }
}
